// Each solution and change to the gallery is stored, or the page says that it isn't.
import random
import test_tabs { BrowserTab, css, wait }
import ./helpers {
  answer_to, asks_before_leaving, bow, bulb, delete, dismiss_notice, halo, lamps, near_miss,
  open_gallery, open_page, open_puzzle, open_puzzles, pour, says_save_failed, solved, take_hints,
  to_and_fro,
}
import ./rules/lamp { Lamp }

with test_tabs

fn says_solutions_wait(tab: BrowserTab) -> Bool {
  tab.click("Puzzles")
  tab.is_visible("Some solutions aren't saved yet.")
}

fn says_tries_wait(tab: BrowserTab) -> Bool {
  tab.click("Puzzles")
  tab.is_visible("Some tries aren't saved yet.")
}

fn says_changes_wait(tab: BrowserTab) -> Bool {
  tab.click("Gallery")
  tab.is_visible("Some changes aren't saved yet.")
}

fn open_with_two_solutions_waiting() -> BrowserTab {
  tab = open_page()
  tab.set_storage_full(true)
  open_puzzle(tab, 1)
  pour(tab, to_and_fro)
  dismiss_notice(tab)
  wait(61s)
  open_puzzle(tab, 2)
  pour(tab, halo)
  tab
}

test "the browser asks before a solution that isn't stored is left, from any screen" {
  set_time_limit(2m)
  tab = open_with_two_solutions_waiting()
  tab.click(each("Puzzles", "Gallery"))
  expect asks_before_leaving(tab)
}

test "the puzzles say that solutions aren't saved, until they are" {
  set_time_limit(2m)
  tab = open_with_two_solutions_waiting()
  expect says_solutions_wait(tab) and not says_changes_wait(tab)
  tab.set_storage_full(false)
  open_puzzle(tab, 3)
  pour(tab, bow)
  expect not says_solutions_wait(tab) and not asks_before_leaving(tab)
  expect solved(tab) == ["Puzzle 1, solved", "Puzzle 2, solved", "Puzzle 3, solved"]
}

test "a solution stops waiting when another tab stores the same, though its try still waits" {
  set_time_limit(2m)
  first = open_puzzles()
  first.set_storage_full(true)
  pour(first, to_and_fro)
  expect says_solutions_wait(first) and says_tries_wait(first)
  first.set_storage_full(false)
  pour(open_puzzles(), to_and_fro)
  expect not says_solutions_wait(first) and says_tries_wait(first)
  expect not asks_before_leaving(first) and solved(first) == ["Puzzle 1, solved"]
}

test "a hint and a miss that aren't stored get only the line about tries, and no question" {
  tab = open_puzzles()
  tab.set_storage_full(true)
  take_hints(tab, 1)
  pour(tab, near_miss)
  expect says_tries_wait(tab) and not says_solutions_wait(tab) and not asks_before_leaving(tab)
}

const three_drawings: List<Text> = ["rose_0.9.0.0.0.3", "moon_0.9.0.0.0.2", "amber_0.9.0.0.0.1"]

test "the gallery says that changes aren't saved, until they are" {
  set_time_limit(2m)
  tab = open_gallery(three_drawings)
  tab.set_storage_full(true)
  tab.click(bulb(1, "Jade"))
  dismiss_notice(tab)
  wait(61s)
  tab.click(bulb(2, "Jade"))
  expect not says_solutions_wait(tab) and says_changes_wait(tab)
  tab.set_storage_full(false)
  tab.click(bulb(3, "Amber"))
  expect not says_changes_wait(tab) and not asks_before_leaving(tab)
  expect lamps(tab) == ["Amber", "Jade", "Jade"]
}

type Step = solve | hint | save | relight | delete | keep_it

// `choice` picks the puzzle, the card or the lamp.
fn take_step(tab: BrowserTab, step: Step, choice: Int) {
  (puzzle, cards) = (1 + choice % 4, lamps(tab).size)
  match step {
    :solve => {
      open_puzzle(tab, puzzle)
      pour(tab, answer_to(puzzle))
    }
    :hint => {
      open_puzzle(tab, puzzle)
      tab.click("Hint: knot")
    }
    :save => {
      for button in ["Free drawing", "Release"] { tab.click(button) }
      wait(1s)
      for button in ["Catch", "Save"] {
        if tab.is_visible(button) { tab.click(button) }
      }
    }
    :relight => if cards > 0 {
      tab.click(bulb(1 + choice % cards, Lamp.all[choice / 3].label))
    }
    :delete => if cards > 0 { delete(tab, 1 + choice % cards) }
    :keep_it => if tab.count("Keep it") == 1 { tab.click("Keep it") }
  }
}

// The onlooker changes nothing, so it shows just what's stored.
test "whatever two tabs do, each says that something isn't saved just when it isn't" {
  set_time_limit(10m)
  var rng = random.new(each(1, 2))
  tabs = [open_gallery(three_drawings), open_page()]
  onlooker = open_page()
  var plan = List.filled_by(3 * Step.all.size, i => Step.all[i % Step.all.size])
  rng.shuffle(edit plan)
  for step in plan {
    actor = tabs[rng.below(2)]
    actor.set_storage_full(rng.below(3) > 0)
    take_step(actor, step, rng.below(12))
    for tab in tabs {
      if says_save_failed(tab) { dismiss_notice(tab) }
      expect says_solutions_wait(tab) == (solved(tab) != solved(onlooker))
      expect says_changes_wait(tab) == (cards_of(tab) != cards_of(onlooker))
    }
  }

  for tab in tabs {
    // An unsaved drawing on the table would be another reason to ask.
    tab.click("Free drawing")
    if tab.is_enabled("Sweep") { tab.click("Sweep") }
    is_waiting = says_solutions_wait(tab) or says_changes_wait(tab)
    expect asks_before_leaving(tab) == is_waiting
  }
}

fn cards_of(tab: BrowserTab) -> List<Text> { lamps(tab) + tab.texts(css(".caption small")) }

test "the gallery's line goes when a change is undone, and stays for a last card's deletion" {
  tab = open_gallery(["amber_0.9.0.0.0.1"])
  tab.set_storage_full(true)
  tab.click("Delete")
  expect tab.is_visible("No drawings yet") and says_changes_wait(tab)
  tab.click("Keep it")
  expect not says_changes_wait(tab)
  tab.click(bulb(1, "Jade"))
  expect says_changes_wait(tab)
  tab.click(bulb(1, "Amber"))
  expect not says_changes_wait(tab) and not asks_before_leaving(tab)
}

test "the gallery's line is in sight from its last card" {
  tab = open_gallery(List.filled_by(12, i => "amber_0.9.0.0.0.{i + 1}"))
  (width, height) = each((1280, 800), (375, 553))
  tab.resize(width, height)
  tab.set_storage_full(true)
  tab.click(bulb(1, "Jade"))
  expect tab.bounding_box(css("li:first-child")).y < 0.0
  expect 0.0 <= tab.bounding_box(css(".unsaved")).y < 200.0
}
