import test_tabs { BrowserTab, css, wait }
import ./helpers {
  aim_of, answer_to, bow, color, drag, near_miss, open_puzzle, open_puzzles, open_with_stored,
  outcome, pour, pretzel, set_aim, take_hints, tally, to_and_fro,
}
import ./rules/bench { poured }
import ./rules/release { Release }

with test_tabs

fn title(tab: BrowserTab) -> Text { tab.texts(css("h2")).join("") }

test "the first puzzle is solved by doing what it says, and stays solved" {
  tab = open_puzzles()
  expect title(tab) == "1. To and Fro"
  drag(tab, (0.0, -54.0), (265.0, -185.0))
  wait(19s)
  expect outcome(tab) == "Pouring…" and tab.is_visible("Puzzle 1")
  wait(2s)
  expect outcome(tab) == "Solved!" and tab.is_visible("Puzzle 1, solved")

  tab.click("Next puzzle")
  expect title(tab) == "2. Halo" and tally(tab) == [200_000, 0, 0]
  tab.reload()
  expect title(tab) == "2. Halo" and tab.is_visible("Puzzle 1, solved")
}

test "each patch shows the grains that lie in it" {
  tab = open_puzzles()
  pour(tab, [3, 250, -130, 20, 0])

  sand = poured(Release { knot: 3, pull_x: 250, pull_y: -130, flick_x: 20 })
  shown = tab.texts(css(".patches li"))
  expect shown.size == 4
  for i, patch in levels.level(1).puzzle().patches {
    var grains = 0
    for row, cells in sand.rows {
      for column, count in cells {
        gap = F64(column - patch.spot.column).hypot(F64(row - patch.spot.row))
        if gap <= F64(patch.spot.radius) { grains += count }
      }
    }

    limit = if i < 2 { "of {patch.limit.with_commas()}" } else { "(50 at most)" }
    expect shown[i] == "{["A", "B", "C", "D"][i]} {grains.with_commas()} {limit}"
  }
}

test "a miss says what's wrong, and the next try starts on clean glass" {
  tab = open_puzzles()
  pour(tab, [0, 0, 0, 0, 0])
  expect outcome(tab) == "Not yet: 2 patches too pale."

  // This line runs through D, and passes between A and C.
  pour(tab, [0, 208, -176, 0, 0])
  expect outcome(tab) == "Not yet: 2 patches too pale, 1 patch spoiled."
  expect tab.is_visible("Puzzle 1")
  pour(tab, to_and_fro)
  expect outcome(tab) == "Solved!" and tally(tab) == [0, 200_000, 0]
}

test "the verdict gives a score once the funnel is empty, and not before" {
  tab = open_puzzles()
  score = css(".outcome strong")
  expect tab.count(score) == 0
  pour(tab, near_miss)
  expect tab.texts(score) == ["93%"]
  pour(tab, to_and_fro)
  expect tab.texts(score) == ["100%"]

  for button in ["Release", "Catch"] {
    tab.click(button)
    wait(1s)
    expect tab.count(score) == 0
  }
}

test "a patch is drawn where it's judged, and its color follows its sand" {
  tab = open_puzzles()
  tab.click("Puzzle 2")
  eye = levels.level(2).puzzle().patches[5].spot.center()
  clear = color(tab, eye.x + 13.0, eye.y + 9.0)
  expect clear.b > clear.r + 10

  // This swing runs through the patch, and leaves the place that's looked at bare.
  pour(tab, [0, eye.x.to_int_clamped(), eye.y.to_int_clamped() - 8, 0, 0])
  spoiled = color(tab, eye.x + 13.0, eye.y + 9.0)
  expect spoiled.r > spoiled.b + 10
}

test "a swing that's caught isn't judged, even if every patch is met" {
  tab = open_puzzles()
  set_aim(tab, to_and_fro)
  tab.click("Release")
  wait(19s)
  tab.click("Catch")
  expect tab.count(css(".patches .met")) == 4
  expect outcome(tab) == "Caught. Only an empty funnel counts." and tab.is_visible("Puzzle 1")
}

test "three hints give the answer, and the puzzle is marked as helped" {
  tab = open_puzzles()
  tab.click("Puzzle 8")
  tab.click("Hint: knot")
  expect aim_of(tab) == [60, -80, 220, 0, 0]
  expect tab.has_text(css(".panel .hint"), "The knot is set: 3 : 2.")
  tab.click("Hint: pull")
  expect aim_of(tab) == [60, 310, 0, 0, 0]
  tab.click("Hint: flick")
  expect aim_of(tab) == pretzel
  tab.type("Knot", "5")
  tab.click("Show again")
  pour(tab, aim_of(tab))
  expect outcome(tab) == "Solved!" and tab.is_visible("Puzzle 8, solved with hints")
  tab.click("Next puzzle")
  expect title(tab) == "9. Ribbon" and tab.is_visible("Hint: knot")
}

test "changing puzzles in the middle of a swing leaves nothing of it" {
  tab = open_puzzles()
  set_aim(tab, to_and_fro)
  tab.click("Release")
  wait(3s)
  tab.click("Wild puzzles")
  wait(20s)
  expect title(tab) == "13. Wild Swing" and tally(tab) == [200_000, 0, 0]
  expect tab.count(css(".picker .unsolved")) == 12
}

test "progress that the first version saved leads on to the same wild puzzle today" {
  tab = open_with_stored([("progress", `{"best":[[1,0],[3,2],[14,0]]}`)])
  expect tab.is_visible("Puzzle 1, solved") and tab.is_visible("Puzzle 3, solved with hints")
  tab.click("Wild puzzles")
  expect title(tab) == "13. Wild Swing"
  expect tab.texts(css(".darken .muted"))
    == ["of 1,000", "of 2,400", "of 3,000", "of 1,000", "of 800"]
  take_hints(tab, 3)
  expect aim_of(tab) == [41, 227, -210, 238, 85]

  // Nothing is skipped, so all of this sand is poured a frame at a time.
  tab.click("Release")
  wait(21s)
  expect outcome(tab) == "Solved!"
  tab.click("Next puzzle")
  expect title(tab) == "15. Wild Swing"
}

test "one hint counts as help, even when the puzzle is opened again and solved without another" {
  tab = open_puzzles()
  tab.click("Hint: knot")
  tab.click("Free drawing")
  tab.click("Puzzles")
  pour(tab, to_and_fro)
  expect tab.is_visible("Puzzle 1, solved with hints")

  tab.click("Puzzle 1, solved with hints")
  expect tab.is_visible("Puzzle 1, solved with hints")
  pour(tab, to_and_fro)
  expect tab.is_visible("Puzzle 1, solved with hints") and tab.count(css(".picker .unsolved")) == 11
}

test "once the first twelve are solved, the page and Next puzzle both lead to the first wild one" {
  set_time_limit(3m)
  tab = open_puzzles()
  for number in 1..=12 {
    open_puzzle(tab, number)
    pour(tab, answer_to(number))
  }

  tab.reload()
  expect title(tab) == "13. Wild Swing"
  expect tab.is_visible("This one is within two notches of 4 : 3.")
  open_puzzle(tab, 3)
  pour(tab, bow)
  tab.click("Next puzzle")
  expect title(tab) == "13. Wild Swing"
}
