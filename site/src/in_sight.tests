// The player sees the sand that a press pours, however far the window had to be scrolled for it.
import test_tabs { BoundingBox, BrowserTab, css, wait }
import ./helpers { gallery_text, is_inside, on_card, open_in_window, open_puzzle, pour_again }

with test_tabs

fn window_of(width: Int, height: Int) -> BoundingBox {
  BoundingBox { x: 0, y: 0, width: F64(width), height: F64(height) }
}

fn expect_glass_in(tab: BrowserTab, window: BoundingBox) {
  expect is_inside(tab.bounding_box(css(".stage canvas")), window)
}

fn expect_clear_of_glass(tab: BrowserTab, control: Str, window: BoundingBox) {
  expect_glass_in(tab, window)
  box = tab.bounding_box(control)

  // A page scrolls by whole pixels.
  inner = BoundingBox { ..box, y: box.y + 1.0, height: box.height - 2.0 }
  expect is_inside(inner, window) and not inner.overlaps(tab.bounding_box(css(".stage")))
}

fn store_eight_drawings(tab: BrowserTab) {
  codes = List.filled_by(8, i => "jade_60.310.0.0.240.{2000 - i}")
  tab.store(:local, "gallery", gallery_text(codes))
}

test "a short phone keeps the whole glass in sight, and each slider can be reached" {
  set_time_limit(2m)
  (width, height) = each((375, 553), (320, 568), (667, 375))
  (tab, window) = (open_in_window(width, height, has_touch: true), window_of(width, height))
  store_eight_drawings(tab)
  open_puzzle(tab, 12)
  tab.tap("Release")
  expect_clear_of_glass(tab, "Skip to the end", window)
  tab.tap("Skip to the end")
  tab.tap(css(".tries button"))
  expect_glass_in(tab, window)

  for slider in ["Flick down", "Flick across", "Pull down", "Pull across", "Knot"] {
    before = tab.value(slider)
    tab.focus(slider)
    expect_clear_of_glass(tab, slider, window)
    box = tab.bounding_box(slider)
    tab.finger_down(slider, box.width * 0.7, box.height / 2.0)
    tab.finger_up()
    expect tab.value(slider) != before
  }

  for button in ["Free drawing", "Release"] { tab.tap(button) }
  expect_clear_of_glass(tab, "Skip to the end", window)
  tab.tap("Gallery")
  tab.tap(on_card(6, "Pour it again"))
  expect_glass_in(tab, window)
}

// Leaves the control as much as half a window from the middle, where it may be partly hidden.
fn press_after_scrolling(tab: BrowserTab, control: Str, distance: Int) {
  tab.focus(control)
  tab.scroll_by(control, 0, F64(distance))
  wait(200ms)
  tab.press("enter")
}

// The sizes are on both sides of each one at which the layout changes, or used to.
test "whatever the window and however it's scrolled, a press leaves the glass in sight" {
  set_time_limit(10m)
  tab = open_in_window(1280, 800, has_touch: each(false, true))
  store_eight_drawings(tab)
  open_puzzle(tab, 12)
  for width in [320, 416, 735, 736, 1088] {
    for i, height in [375, 576, 577, 900] {
      tab.resize(width, height)
      (window, distance) = (window_of(width, height), [1, -1][(i + width) % 2] * height / 2)
      for screen in ["Puzzles", "Free drawing"] {
        tab.click(screen)
        press_after_scrolling(tab, "Release", distance)
        expect_clear_of_glass(tab, "Skip to the end", window)
        tab.click("Skip to the end")
      }

      tab.click("Puzzles")
      press_after_scrolling(tab, css(".tries button"), distance)
      expect_glass_in(tab, window)
      pour_again(tab, 2 + 2 * i)
      expect_glass_in(tab, window)
      tab.click("Skip to the end")
      wait(11s)
    }
  }
}

test "the toast for a drawing that a release sweeps away doesn't cover Skip to the end" {
  set_time_limit(2m)
  (width, height) = each((320, 375), (320, 568), (384, 375), (736, 375))
  tab = open_in_window(width, height, has_touch: true)
  tab.visit("/?drawing=jade{"_60.310.0.0.240.2000".repeat(3)}")
  tab.tap("Skip to the end")
  press_after_scrolling(tab, "Release", -height)
  expect_clear_of_glass(tab, "Skip to the end", window_of(width, height))
  expect not tab.bounding_box("Skip to the end").overlaps(tab.bounding_box(css(".toast")))
}
