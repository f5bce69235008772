import test_tabs { BrowserTab, css, wait }
import ./helpers {
  across, aim_of, drag, hold, is_aimed_near, is_bare, is_sandy, open_puzzles, pixel_of, point, pour,
  set_aim, tally,
}

with test_tabs

const start: List<Int> = [0, -200, 100, 0, 0]

fn open_table() -> BrowserTab {
  tab = open_puzzles()
  set_aim(tab, start)
  tab
}

test "a funnel that's pulled aside and let go swings from there" {
  tab = open_table()
  hold(tab, (0.0, -54.0), (300.0, -54.0))
  expect tally(tab)[1] == 0
  tab.pointer_up()
  expect is_aimed_near(tab, across)
  wait(21s)
  expect tally(tab)[1] == 200_000
  expect is_sandy(tab, -180.0, 0.0) and is_bare(tab, -180.0, 60.0)
}

test "a funnel that's moving as it's let go is flicked that way" {
  tab = open_table()
  tab.set_frame_rate(60)
  hold(tab, (100.0, 0.0), (200.0, 100.0))
  for step in 1..=10 {
    wait(20ms)
    point(tab, 200.0, 100.0 - 20.0 * F64(step))
  }

  tab.pointer_up()

  // The hand moves 1,000 cells a second. The funnel takes 600, which carries it 600 × 1.5 / 2π.
  aim = aim_of(tab)
  expect aim[3] == 0 and (aim[4] + 143).abs() < 20
  expect tab.is_visible("Skip to the end")
}

test "the ring, the arrow and the knot change the aim, and don't release the funnel" {
  tab = open_table()
  drag(tab, (-200.0, 100.0), (-250.0, 50.0))
  expect is_aimed_near(tab, [0, -250, 50, 0, 0])
  drag(tab, (-206.0, 50.0), (-250.0, 144.0))
  expect is_aimed_near(tab, [0, -250, 50, 0, 200])
  drag(tab, (0.0, -424.0), (0.0, -248.0))
  expect is_aimed_near(tab, [60, -250, 50, 0, 200])
  expect tab.is_visible("Release") and tally(tab)[1] == 0
}

test "a tap doesn't start a swing, but it catches one" {
  tab = open_table()
  drag(tab, (150.0, 150.0), (150.0, 150.0))
  expect tab.is_visible("Release") and aim_of(tab) == start

  tab.click("Release")
  wait(2s)
  drag(tab, (150.0, 150.0), (150.0, 150.0))
  caught = tally(tab)
  wait(2s)
  expect tally(tab) == caught and 15_000 < caught[1] < 25_000
}

test "Escape puts back what was being dragged" {
  tab = open_table()
  hold(tab, (100.0, 0.0), (200.0, 100.0))
  expect aim_of(tab) != start
  tab.press("escape")
  tab.pointer_up()
  expect tab.is_visible("Release") and aim_of(tab) == start
}

test "a second finger is ignored, and an interrupted touch releases nothing" {
  tab = open_table()
  canvas = css(".stage canvas")
  ((near_x, near_y), (far_x, far_y)) = (pixel_of(tab, 100.0, 0.0), pixel_of(tab, 200.0, 100.0))
  tab.finger_down(canvas, near_x, near_y)
  tab.finger_move(canvas, far_x, far_y)
  tab.finger_down(canvas, near_x, near_y, finger: 2)
  tab.finger_move(canvas, near_x, far_y, finger: 2)
  tab.finger_up(finger: 2)
  expect tab.is_visible("Release") and is_aimed_near(tab, [0, 200, 100, 0, 0])
  tab.cancel_touch()
  expect tab.is_visible("Release") and aim_of(tab) == start
}

test "a strong flick from the sliders isn't weakened by touching its arrow" {
  tab = open_table()
  set_aim(tab, [0, -200, -100, 500, 500])

  // The arrow is 44 + 707 / 4 long, and it's moved away and back.
  hold(tab, (-44.0, 56.0), (0.0, 0.0))
  point(tab, -44.0, 56.0)
  tab.pointer_up()
  expect is_aimed_near(tab, [0, -200, -100, 500, 500])
}

test "a drag that began in a puzzle doesn't pour on a drawing that's put back meanwhile" {
  tab = open_puzzles()
  tab.click("Free drawing")
  pour(tab, start)
  tab.click("Sweep")
  tab.click("Puzzles")
  hold(tab, (100.0, 0.0), (200.0, 100.0))
  tab.press_in("Put it back", "enter")
  tab.pointer_up()
  wait(1s)
  expect tally(tab) == [400_000, 200_000, 0]
}

test "the Release button takes the funnel out of a hand that's holding it" {
  tab = open_table()
  hold(tab, (100.0, 0.0), (200.0, 100.0))
  tab.press_in("Release", "enter")
  wait(1s)
  expect tab.count(css("canvas.held")) == 0 and aim_of(tab) == start
}
