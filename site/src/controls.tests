import test_tabs { css, wait }
import ./helpers { aim_of, is_bare, is_sandy, open_puzzles, pour, set_aim, tally }

with test_tabs

test "the tally accounts for every grain, all through a swing that spills" {
  tab = open_puzzles()
  total = tally(tab)[0]
  set_aim(tab, [0, 380, 0, 0, 400])
  tab.click("Release")
  for _ in 0..5 {
    wait(2s)
    expect tally(tab).sum() == total
  }

  // Ten seconds pour 100,000 grains, less the frame that starts the clock.
  expect 95_000 <= total - tally(tab)[0] <= 100_000
  expect tally(tab)[2] > 20_000 and tally(tab)[1] > 20_000
}

test "the knot's buttons set its slider, and the drawing follows it" {
  tab = open_puzzles()
  tab.click("3 : 2")
  expect aim_of(tab)[0] == 60
  tab.type("Knot", "62")
  expect tab.texts(css("output")) == ["2 notches below 3 : 2"]

  // At 2 : 1 this is a parabola that opens to the right, with its tip on the left.
  pour(tab, [120, 200, 200, 0, 0])
  expect is_sandy(tab, 192.0, -192.5)
  expect is_bare(tab, 150.0, 0.0) and is_bare(tab, -150.0, -150.0)
}

test "Catch stops the sand, and is only offered during a swing" {
  tab = open_puzzles()
  expect tab.is_disabled("Catch")
  tab.click("Release")
  wait(1s)
  tab.click("Catch")
  caught = tally(tab)
  wait(1s)
  expect tally(tab) == caught and caught[1] > 0 and tab.is_disabled("Catch")
}

// A frame is then a tick and two thirds, and dropping the fraction would pour only 12,000.
test "sand runs at 10,000 grains a second on a screen with 60 frames" {
  tab = open_puzzles()
  tab.set_frame_rate(60)
  tab.click("Release")
  wait(2s)
  expect 19_600 <= tally(tab)[1] <= 20_000
}

test "a swing waits while its tab is hidden" {
  tab = open_puzzles()
  tab.click("Release")
  wait(1s)
  before = tally(tab)[1]
  tab.hide()
  wait(30s)
  tab.show()
  wait(200ms)

  // The gap counts as a quarter of a second, and one more frame may have come.
  expect before < tally(tab)[1] <= before + 4500
}
