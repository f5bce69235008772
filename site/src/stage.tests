import math
import test_tabs { BrowserTab, TestColor, css, wait }
import ./helpers {
  across, bow, choose, color, drag, is_aimed_near, is_bare, open_after_near_misses, open_in_window,
  open_puzzles, open_studio, point, pour, set_aim, tally,
}
import ./rules/levels
import ./rules/vector { Vector }

with test_tabs

fn is_ink(seen: TestColor) -> Bool { seen.b > seen.g + 60 and seen.r > seen.g }

fn is_green(seen: TestColor) -> Bool { seen.g > seen.r + 60 and seen.g > seen.b + 40 }

fn is_red(seen: TestColor) -> Bool { seen.r > seen.g + 100 }

test "the guide, the ring and the arrow are drawn from the aim" {
  tab = open_studio()
  set_aim(tab, [0, 200, 100, 0, -200])
  expect is_ink(color(tab, 213.0, 100.0))

  // The arrow is 44 + 200 / 4 long.
  expect is_ink(color(tab, 200.0, 40.0)) and is_ink(color(tab, 207.0, 8.0))

  // Half a swing later the funnel is opposite, and 3.5% closer in.
  expect is_ink(color(tab, -192.9, -96.5)) and is_bare(tab, -192.9, 180.0)
}

test "the knot is drawn at its depth on the cord" {
  tab = open_studio()
  tab.click("2 : 1")

  // The cord looks 316 long from -424, and three quarters of it is above the knot.
  expect is_red(color(tab, 6.0, -184.0))
  tab.click("1 : 1")
  expect is_bare(tab, 6.0, -184.0) and is_red(color(tab, 5.0, -420.0))
}

test "the sand sinks in the funnel as it's poured" {
  tab = open_studio()
  expect color(tab, 0.0, -60.0).b < 100
  for _ in 0..2 { pour(tab, across) }
  wait(1s)
  expect color(tab, 0.0, -42.0).b < 100 and color(tab, 0.0, -74.0).b > 200
}

// The cord and the funnel's spout, where no sand has fallen.
fn is_rig_solid(tab: BrowserTab) -> List<Bool> {
  wait(1s)
  [-150.0, -26.0].map(y => color(tab, 0.0, y).b < 130)
}

test "an empty funnel and its cord are faint until it's taken hold of" {
  set_time_limit(2m)
  (screen, swings) = each(("Puzzles", 1), ("Free drawing", 3))
  tab = open_puzzles()
  tab.click(screen)
  for _ in 0..swings {
    expect is_rig_solid(tab) == [true, true]
    pour(tab, across)
  }

  expect is_rig_solid(tab) == [false, false]
  point(tab, 0.0, -54.0)
  tab.pointer_down()
  expect is_rig_solid(tab) == [true, true]
  tab.pointer_up()
  expect is_rig_solid(tab) == [false, false]

  // The knot, the ring and the arrow's handle are still there to be moved.
  expect is_red(color(tab, 5.0, -420.0))
  drag(tab, (0.0, -424.0), (0.0, -187.0))
  drag(tab, (300.0, 0.0), (200.0, 100.0))
  drag(tab, (156.0, 100.0), (200.0, 6.0))
  expect is_aimed_near(tab, [120, 200, 100, 0, -200]) and tally(tab)[0] == 0
}

test "each patch to darken is shaded where it's judged, and its rim turns green when it's full" {
  tab = open_puzzles()
  tab.click("Puzzle 3")
  centers = levels.level(3).puzzle().patches[..3].map(patch => patch.spot.center())
  for center in centers {
    expect 130 < color(tab, center.x - 20.0, center.y).g < 195
    expect is_bare(tab, center.x - 34.0, center.y)
  }

  pour(tab, bow)
  for center in centers { expect is_green(color(tab, center.x - 28.0, center.y)) }
}

// How many of twelve places around a patch's rim are green.
fn green_places(tab: BrowserTab, center: Vector) -> Int {
  List.filled_by(12, hour => F64(hour) * math.tau / 12.0).count(angle => {
    is_green(color(tab, center.x + 28.0 * angle.cos(), center.y + 28.0 * angle.sin()))
  })
}

test "only a patch that's met has any green on it, however nearly full the others are" {
  set_time_limit(2m)
  tab = open_after_near_misses()
  choose(tab, "84%")
  wait(1s)
  patches = levels.level(12).puzzle().patches
  expect patches[..5].map(patch => green_places(tab, patch.spot.center())) == [0, 0, 12, 0, 12]
}

test "the table isn't stretched in a window that's as wide as a new canvas" {
  tab = open_in_window(300, 700)
  tab.click("Free drawing")
  expect is_bare(tab, 300.0, -220.0) and is_bare(tab, 300.0, 220.0)
}

// A canvas that doesn't give its size is 300 by 150.
fn has_screens_pixels(tab: BrowserTab, pixel_ratio: F64) -> Bool {
  canvas = css(".stage canvas")
  box = tab.bounding_box(canvas)
  [("width", "300", box.width), ("height", "150", box.height)].all(((side, default, shown)) => {
    pixels = (tab.attribute(canvas, side) else default).to_float() else panic("it's a number")
    (pixels - shown * pixel_ratio).abs() <= 2.0 * pixel_ratio
  })
}

test "a canvas has the screen's pixels both ways, whether it's new or has been resized" {
  set_time_limit(2m)
  tab = open_studio()
  for pixel_ratio in [1.0, 1.25, 2.0] {
    for width in [240, 300, 301, 390, 1280] {
      tab.resize(width, 700, pixel_ratio: pixel_ratio)
      wait(1s)
      expect has_screens_pixels(tab, pixel_ratio)
      tab.click("Gallery")
      tab.click("Free drawing")
      expect has_screens_pixels(tab, pixel_ratio)
    }
  }
}

// The edge of a line, where single grains show.
fn dust(tab: BrowserTab) -> List<Int> { List.filled_by(20, i => color(tab, F64(i) - 150.0, 5.0).g) }

test "a puzzle shows its own grains after the same swing has been made on the free table" {
  set_time_limit(2m)
  tab = open_puzzles()
  pour(tab, across)
  own = dust(tab)
  tab.click("Free drawing")
  pour(tab, across)
  expect dust(tab) != own
  tab.click("Puzzles")
  expect dust(tab) == own
}
