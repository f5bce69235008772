// Each solution and change to the gallery is stored, or the page says that it isn't.
import test_tabs { BrowserTab, wait }
import ./helpers {
  asks_before_leaving, bulb, dismiss_notice, lamps, open_gallery, open_page, open_puzzle, pour,
  solved,
}

with test_tabs

fn says_solutions_wait(tab: BrowserTab) -> Bool {
  tab.click("Puzzles")
  tab.is_visible("Some solutions aren't saved yet.")
}

fn says_changes_wait(tab: BrowserTab) -> Bool {
  tab.click("Gallery")
  tab.is_visible("Some changes aren't saved yet.")
}

fn open_with_two_solutions_waiting() -> BrowserTab {
  tab = open_page()
  tab.set_storage_full(true)
  open_puzzle(tab, 1)
  pour(tab, [0, 270, -130, 0, 0])
  dismiss_notice(tab)
  wait(61s)
  open_puzzle(tab, 2)
  pour(tab, [0, -240, 0, 0, 240])
  tab
}

test "the browser asks before a solution that isn't stored is left, from any screen" {
  set_time_limit(2m)
  tab = open_with_two_solutions_waiting()
  tab.click(each("Puzzles", "Gallery"))
  expect asks_before_leaving(tab)
}

test "the puzzles say that solutions aren't saved, until they are" {
  set_time_limit(2m)
  tab = open_with_two_solutions_waiting()
  expect says_solutions_wait(tab) and not says_changes_wait(tab)
  tab.set_storage_full(false)
  open_puzzle(tab, 3)
  pour(tab, [120, 270, 220, 0, 0])
  expect not says_solutions_wait(tab) and not asks_before_leaving(tab)
  expect solved(tab) == ["Puzzle 1, solved", "Puzzle 2, solved", "Puzzle 3, solved"]
}

const three_drawings: List<Text> = ["rose_0.9.0.0.0.3", "moon_0.9.0.0.0.2", "amber_0.9.0.0.0.1"]

test "the gallery says that changes aren't saved, until they are" {
  set_time_limit(2m)
  tab = open_gallery(three_drawings)
  tab.set_storage_full(true)
  tab.click(bulb(1, "Jade"))
  dismiss_notice(tab)
  wait(61s)
  tab.click(bulb(2, "Jade"))
  expect not says_solutions_wait(tab) and says_changes_wait(tab)
  tab.set_storage_full(false)
  tab.click(bulb(3, "Amber"))
  expect not says_changes_wait(tab) and not asks_before_leaving(tab)
  expect lamps(tab) == ["Amber", "Jade", "Jade"]
}
