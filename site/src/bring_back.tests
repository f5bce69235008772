// Choosing a try lays its sand again, and changes nothing that's kept.
import test_tabs { BrowserTab, css, wait }
import ./helpers {
  aim_of, choose, color, hold, listed, near_miss, near_misses, open_after_near_misses, open_page,
  open_puzzle, open_puzzles, outcome, point, pour, scores, set_aim, solved, take_hints, tally,
  to_and_fro,
}

with test_tabs

fn patch(tab: BrowserTab, index: Int) -> Text { tab.texts(css(".patches li"))[index] }

fn all_stored(tab: BrowserTab) -> List<Text?> {
  ["tries", "progress", "gallery"].map(key => tab.stored(:local, key))
}

test "a try comes back as it was after a reload, and releasing it again moves it to the top" {
  set_time_limit(2m)
  tab = open_after_near_misses()
  tab.reload()
  open_puzzle(tab, 12)
  (list, kept) = (listed(tab), all_stored(tab))
  choose(tab, "84%")
  expect aim_of(tab) == near_misses[0] and tally(tab) == [0, 200_000, 0]
  expect patch(tab, 0) == "A 1,926 of 2,300" and patch(tab, 5) == "F 522 (50 at most)"
  expect outcome(tab) == "Not yet: 3 patches too pale, 1 patch spoiled."
  expect tab.texts(css(".outcome strong")) == ["84%"]
  expect tab.texts(css(".tries [aria-current=true] .score")) == ["84%"]
  expect listed(tab) == list and all_stored(tab) == kept

  tab.click("Release")
  wait(21s)
  expect patch(tab, 0) == "A 1,926 of 2,300 1,634 fewer than best"
  expect scores(tab) == ["84%", "90%", "98% best"]

  // This is the very sand that's there already.
  choose(tab, "84%")
  expect patch(tab, 0) == "A 1,926 of 2,300"
}

// Some of the glass along the near miss's line, where single grains show.
fn dust(tab: BrowserTab) -> List<Int> {
  wait(1s)
  List.filled_by(20, i => color(tab, F64(i) - 135.0, 50.0).g)
}

test "choosing a try ends a swing, which is then no try and solves nothing" {
  set_time_limit(2m)
  tab = open_puzzles()
  pour(tab, near_miss)
  seen = dust(tab)
  set_aim(tab, to_and_fro)
  tab.click("Release")
  wait(5s)
  choose(tab, "93%")
  expect tab.is_visible("Release") and patch(tab, 0).starts_with("A 5,781 ")
  wait(20s)
  expect scores(tab) == ["93% best"] and solved(tab).is_empty() and dust(tab) == seen
}

test "choosing a try by the keyboard ends a drag, so lifting the pointer lets nothing go" {
  set_time_limit(2m)
  tab = open_puzzles()
  pour(tab, near_miss)
  set_aim(tab, [0, -200, 150, 0, 0])

  // The funnel, the ring and the knot.
  hold(tab, each((0.0, -54.0), (-200.0, 150.0), (0.0, -424.0)), (40.0, -200.0))
  tab.focus(css(".tries button"))
  tab.press("Enter")
  point(tab, 100.0, -100.0)
  tab.pointer_up()
  wait(1s)
  expect aim_of(tab) == near_miss and tally(tab) == [0, 200_000, 0] and scores(tab) == ["93% best"]
}

test "a solution that had hints still counts as helped when it's brought back" {
  set_time_limit(2m)
  tab = open_page()
  open_puzzle(tab, 8)
  take_hints(tab, 3)
  pour(tab, aim_of(tab))
  expect solved(tab) == ["Puzzle 8, solved with hints"]
  tab.reload()
  open_puzzle(tab, 8)
  choose(tab, "100%")
  expect outcome(tab) == "Solved!" and solved(tab) == ["Puzzle 8, solved with hints"]
  tab.reload()
  expect solved(tab) == ["Puzzle 8, solved with hints"]
}

test "a winning try solves nothing when its record is gone, even after a visit to another screen" {
  set_time_limit(2m)
  tab = open_puzzles()
  pour(tab, to_and_fro)
  tab.store(:local, "progress", `{"best":[]}`)
  tab.reload()
  open_puzzle(tab, 1)
  kept = all_stored(tab)
  tab.click("Release")
  choose(tab, "100%")
  for button in ["Free drawing", "Puzzles"] { tab.click(button) }
  expect outcome(tab) == "Solved!" and solved(tab).is_empty() and all_stored(tab) == kept

  pour(tab, aim_of(tab))
  expect solved(tab) == ["Puzzle 1, solved"]
}
