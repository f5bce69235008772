import test_tabs { css, wait }
import ./helpers {
  across, aim_of, color, down, is_bare, is_sandy, open_studio, pour, set_aim, tally, to_and_fro,
  usual_aim,
}

with test_tabs

test "swings are laid over each other, and Undo takes back the latest" {
  tab = open_studio()
  expect tally(tab) == [600_000, 0, 0] and tab.is_disabled("Undo")
  pour(tab, across)
  pour(tab, down)
  expect tally(tab) == [200_000, 400_000, 0]
  expect is_sandy(tab, -150.0, 0.0) and is_sandy(tab, 0.0, 120.0)

  tab.click("Undo")
  expect tally(tab) == [400_000, 200_000, 0]

  // The guide lies along the swing that was undone, until the aim is moved.
  set_aim(tab, across)
  expect is_sandy(tab, -150.0, 0.0) and is_bare(tab, 0.0, 120.0)
}

test "a release from an empty funnel starts a new drawing" {
  tab = open_studio()
  for _ in 0..3 { pour(tab, across) }
  expect tally(tab) == [0, 600_000, 0]
  pour(tab, down)
  expect tally(tab) == [400_000, 200_000, 0] and is_bare(tab, -150.0, 0.0)

  // The old one had saved itself.
  expect not tab.is_visible("Put it back")
}

test "the glass is painted again when a drawing replaces one with just as much sand" {
  tab = open_studio()
  pour(tab, across)
  tab.click("Sweep")
  pour(tab, down)
  expect is_bare(tab, -150.0, 0.0) and is_sandy(tab, 0.0, 120.0)
  tab.click("Put it back")
  wait(1s)
  expect is_sandy(tab, -150.0, 0.0) and is_bare(tab, 0.0, 120.0)
}

test "Mirror exchanges left and right in the aim" {
  tab = open_studio()
  set_aim(tab, [7, 100, 50, -30, 20])
  tab.click("Mirror")
  expect aim_of(tab) == [7, -100, 50, 30, 20]
}

test "the lamp colors the glass" {
  tab = open_studio()
  expect color(tab, 340.0, 240.0).r > color(tab, 340.0, 240.0).b + 20
  tab.click("Moon")
  expect color(tab, 340.0, 240.0).b > color(tab, 340.0, 240.0).r + 20
}

test "each mode keeps its own table, and a swing waits while it's out of sight" {
  tab = open_studio()
  set_aim(tab, across)
  tab.click("Release")
  wait(5s)
  paused = tally(tab)
  tab.click("Puzzles")
  wait(30s)
  expect tally(tab) == [200_000, 0, 0] and aim_of(tab) == usual_aim
  tab.click("Free drawing")
  expect tally(tab) == paused and aim_of(tab) == across
  wait(16s)
  expect tally(tab) == [400_000, 200_000, 0]
}

test "a free drawing doesn't solve a puzzle" {
  tab = open_studio()
  for _ in 0..3 { pour(tab, to_and_fro) }
  tab.click("Puzzles")
  expect tab.count(css(".picker .unsolved")) == 12
}
