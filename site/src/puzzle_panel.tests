import test_tabs { BrowserTab, css, wait }
import ./helpers {
  aim_of, choose, near_miss, near_misses, open_page, open_puzzle, open_puzzles, pour, pretzel,
  scores, set_aim, solved, take_hints, to_and_fro, usual_aim,
}

with test_tabs

fn gains(tab: BrowserTab) -> List<Text> { tab.texts(css(".gain")) }

// Patches A and F of puzzle 12, and the score.
fn figures(tab: BrowserTab) -> List<Text> {
  patches = tab.texts(css(".patches li"))
  [patches[0], patches[5]] + tab.texts(css(".outcome strong"))
}

test "each try is compared with the best before it, and the first with nothing" {
  set_time_limit(2m)
  tab = open_page()
  open_puzzle(tab, 12)
  pour(tab, near_misses[0])
  expect figures(tab) == ["A 1,926 of 2,300", "F 522 (50 at most)", "84%"] and gains(tab).is_empty()
  pour(tab, near_misses[1])
  expect figures(tab)
    == ["A 3,560 of 2,300 1,634 more than best", "F 59 (50 at most) 463 fewer than best", "98%"]
  pour(tab, near_misses[2])
  expect figures(tab)
    == ["A 2,507 of 2,300 1,053 fewer than best", "F 214 (50 at most) 155 more than best", "90%"]
  expect gains(tab).size == 8 and scores(tab) == ["90%", "98% best", "84%"]
}

test "the differences stay until the glass changes, and no longer" {
  set_time_limit(2m)
  tab = open_puzzles()
  for _ in 0..2 { pour(tab, near_miss) }
  same = List<Text>.filled(4, "same as best")
  expect gains(tab) == same

  // A new aim, another screen and another tab's better try all leave the glass as it is.
  tab.type("Pull down", "-90")
  for button in ["Free drawing", "Release", "Skip to the end", "Puzzles"] { tab.click(button) }
  pour(open_puzzles(), to_and_fro)
  expect gains(tab) == same

  for button in ["Release", "Catch"] {
    tab.click(button)
    wait(1s)
    expect gains(tab).is_empty()
  }

  pour(tab, to_and_fro)
  expect gains(tab) == same
  open_puzzle(tab, 12)
  expect gains(tab).is_empty()
  pour(tab, near_misses[0])
  expect gains(tab).is_empty()
}

fn words_shown(tab: BrowserTab) -> Text { tab.texts(css(".panel .hint")).join("") }

const knot_is_set = "The knot is set: 3 : 2."
const pull_is_set = "The knot and the ring are set. Only the flick is left."
const all_is_set = "That's the whole answer. Press Release."

test "the panel has the latest hint's words until a puzzle is opened, and no toast does" {
  tab = open_page()
  open_puzzle(tab, 8)
  expect words_shown(tab) == ""
  tab.click("Hint: knot")
  expect words_shown(tab) == knot_is_set
  tab.type("Knot", "5")
  tab.click("Hint: pull")
  expect words_shown(tab) == pull_is_set
  for button in ["Hint: flick", "Show again"] {
    tab.click(button)
    expect words_shown(tab) == all_is_set
  }

  expect tab.count(css(".toast")) == 0
  open_puzzle(tab, 8)
  expect words_shown(tab) == ""
}

test "a hint's words outlast a visit to another screen, but not Next puzzle" {
  tab = open_page()
  open_puzzle(tab, 8)
  take_hints(tab, 2)
  for screen in ["Free drawing", "Puzzles"] { tab.click(screen) }
  expect words_shown(tab) == pull_is_set
  for button in ["Hint: flick", "Release", "Skip to the end", "Next puzzle"] { tab.click(button) }
  expect words_shown(tab) == "" and aim_of(tab) == usual_aim
}

test "a hint's words go when an earlier try is chosen, and Show again makes them true" {
  tab = open_page()
  open_puzzle(tab, 8)
  pour(tab, [60, 200, 0, 0, 100])
  take_hints(tab, 3)
  expect words_shown(tab) == all_is_set
  choose(tab, "18%")
  expect words_shown(tab) == ""
  tab.click("Show again")
  expect aim_of(tab) == pretzel and words_shown(tab) == all_is_set
  for button in ["Release", "Skip to the end"] { tab.click(button) }
  expect solved(tab) == ["Puzzle 8, solved with hints"]
}

test "a hint's words stay while other parts of the aim are moved, and return with their own" {
  tab = open_page()
  open_puzzle(tab, 8)
  tab.click("Hint: knot")
  tab.type("Pull across", "100")
  expect words_shown(tab) == knot_is_set
  tab.type("Knot", "61")
  expect words_shown(tab) == ""
  tab.type("Knot", "60")
  expect words_shown(tab) == knot_is_set
  tab.click("Hint: pull")
  tab.type("Flick down", "100")
  expect words_shown(tab) == pull_is_set
  tab.type("Pull down", "1")
  expect words_shown(tab) == "" and tab.is_visible("Hint: flick")
}

test "whichever parts of the aim are wrong, a hint's words show just when they're true" {
  set_time_limit(3m)

  // The hints set the first one, three and five of the aim's numbers.
  (hints, words, parts_set) = each((1, knot_is_set, 1), (2, pull_is_set, 3), (3, all_is_set, 5))
  tab = open_page()
  open_puzzle(tab, 8)
  take_hints(tab, hints)
  for wrong_parts in reverse 0..32 {
    aim = List.filled_by(5, i => pretzel[i] + ((wrong_parts >> i) & 1))
    set_aim(tab, aim)
    expect words_shown(tab) == if aim[..parts_set] == pretzel[..parts_set] { words } else { "" }
  }
}
