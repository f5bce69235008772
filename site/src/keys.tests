import test_tabs { css, wait }
import ./helpers { aim_of, hold, open_puzzles, tally }

with test_tabs

test "the keys slide the knot, release, catch and skip" {
  tab = open_puzzles()
  for key in ["[", "]", "]", "]", "["] { tab.press(key) }
  expect aim_of(tab)[0] == 2
  tab.press("r")
  wait(1s)
  tab.press("c")
  expect tab.is_visible("Caught. Only an empty funnel counts.")
  tab.press("r")
  tab.press("r")
  expect tally(tab) == [0, 200_000, 0]
}

test "a key doesn't release a funnel that's in the hand" {
  tab = open_puzzles()
  hold(tab, (100.0, 0.0), (200.0, 100.0))
  tab.press("r")
  wait(1s)
  expect tally(tab) == [200_000, 0, 0]
}

test "the knot stops at its lowest notch, and the keys do nothing in the gallery" {
  tab = open_puzzles()
  tab.type("Knot", "126")
  tab.press("]")
  expect aim_of(tab)[0] == 126 and tab.texts(css("output")) == ["6 notches below 2 : 1"]
  tab.press("[")
  expect aim_of(tab)[0] == 125
  tab.click("Gallery")
  for key in ["[", "r"] { tab.press(key) }
  tab.click("Puzzles")
  wait(1s)
  expect aim_of(tab)[0] == 125 and tally(tab) == [200_000, 0, 0]
}
