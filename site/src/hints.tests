// A solution is helped exactly when its puzzle had had a hint before the funnel was let go.
import test_tabs { BrowserTab, wait }
import ./helpers { aim_of, open_puzzle, open_puzzles, pour, set_aim, solved }

with test_tabs

const to_and_fro: List<Int> = [0, 270, -130, 0, 0]

fn take_every_hint(tab: BrowserTab) {
  for hint in ["knot", "pull", "flick"] { tab.click("Hint: {hint}") }
}

fn release_then_take_hint() -> BrowserTab {
  tab = open_puzzles()
  set_aim(tab, to_and_fro)
  tab.click("Release")
  wait(5s)
  tab.click("Hint: knot")
  tab
}

test "hints outlast a reload, solve nothing, and count for their own puzzle alone" {
  tab = open_puzzles()
  open_puzzle(tab, 8)
  take_every_hint(tab)
  tab.reload()
  expect tab.is_visible("Draw with a swing") and solved(tab).is_empty()

  open_puzzle(tab, 8)
  expect aim_of(tab) == [0, -80, 220, 0, 0] and tab.is_visible("Hint: knot")
  pour(tab, [60, 310, 0, 0, 240])
  open_puzzle(tab, 1)
  pour(tab, to_and_fro)
  expect solved(tab) == ["Puzzle 1, solved", "Puzzle 8, solved with hints"]
}

test "a hint that's taken while the answer pours doesn't count, and nor do later ones" {
  tab = release_then_take_hint()
  wait(16s)
  expect solved(tab) == ["Puzzle 1, solved"]

  open_puzzle(tab, 1)
  take_every_hint(tab)
  pour(tab, to_and_fro)
  expect tab.is_visible("Solved!")
  tab.reload()
  expect solved(tab) == ["Puzzle 1, solved"]
}

test "a hint that's taken during one swing counts against the next" {
  tab = release_then_take_hint()
  tab.click("Catch")
  pour(tab, to_and_fro)
  expect solved(tab) == ["Puzzle 1, solved with hints"]
}

test "a hint that's taken in one tab counts in another" {
  (first, second) = (open_puzzles(), open_puzzles())
  first.click("Hint: knot")
  pour(second, to_and_fro)
  for tab in [first, second] { expect solved(tab) == ["Puzzle 1, solved with hints"] }
}
