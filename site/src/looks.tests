// What a player needs is in view together, and nothing lies over anything else.
import test_tabs { BoundingBox, BrowserTab, css }
import ./helpers {
  is_inside, near_misses, open_in_window, open_puzzle, pour, scores, take_hints, to_and_fro,
}

with test_tabs

const parts = [
  ".stage canvas", ".picker", "hgroup", ".count", ".gain", ".outcome", ".hint", ".swing-buttons",
  ".knot", ".sliders", ".tally", ".tries li", ".toast", ".unsaved",
]

fn expect_to_fit(tab: BrowserTab, room: BoundingBox) {
  boxes = tab.bounding_boxes(css(parts.join(", ")))
  for i, box in boxes {
    expect is_inside(box, room)
    for earlier in boxes[..i] { expect not box.overlaps(earlier) }
  }

  expect is_inside(tab.bounding_box(css(".outcome p")), tab.bounding_box(css(".outcome")))
  for part in ["html", "[role=tablist]", ".panel", ".patches", ".outcome", ".tries"] {
    expect not tab.overflows_horizontally(css(part))
  }
}

// Puzzle 12 with eleven tries, of which the best is last, and with two hints taken.
fn crowd(tab: BrowserTab) {
  open_puzzle(tab, 12)
  pour(tab, near_misses[1])
  for pull in 0..9 { pour(tab, [120, pull - 380, -280, -600, -600]) }

  // This lays tens of thousands of grains in patch F.
  pour(tab, [0, 0, -60, 0, 0])
  take_hints(tab, 2)
  expect scores(tab).size == 11 and scores(tab)[10] == "98% best"
  expect tab.is_visible("The knot and the ring are set. Only the flick is left.")
}

const laptop = BoundingBox { x: 0, y: 0, width: 1280, height: 800 }

test "the patches, the controls, the tally and all the tries are in view at 1280 by 800" {
  set_time_limit(3m)
  tab = open_in_window(1280, 800, has_touch: each(false, true))
  crowd(tab)
  expect_to_fit(tab, laptop)
}

test "every puzzle's panel fits at 1280 by 800, with a hint's words in it" {
  set_time_limit(3m)
  tab = open_in_window(1280, 800, has_touch: each(false, true))
  for number in 1..=13 {
    open_puzzle(tab, number)
    tab.click("Hint: knot")
    expect_to_fit(tab, laptop)
  }
}

test "the longest panel still fits at 1280 by 800 while a solution isn't saved" {
  set_time_limit(2m)
  tab = open_in_window(1280, 800, has_touch: each(false, true))
  tab.set_storage_full(true)
  open_puzzle(tab, 1)
  pour(tab, to_and_fro)
  open_puzzle(tab, 12)
  pour(tab, [0, 0, -60, 0, 0])
  take_hints(tab, 2)
  expect tab.is_visible("Some solutions aren't saved yet.")
  expect_to_fit(tab, laptop)
}

test "nothing overlaps or is cut off on a phone" {
  set_time_limit(3m)

  // A tall window doesn't scroll, so the table isn't held over what's below it.
  tab = open_in_window(390, 2000, has_touch: each(false, true))
  crowd(tab)
  for width in [430, 390, 360, 320] {
    tab.resize(width, 2000)
    expect_to_fit(tab, BoundingBox { x: 0, y: 0, width: F64(width), height: 2000 })
  }
}

test "nothing on a gallery's card overlaps or is cut off on a phone" {
  set_time_limit(3m)
  tab = open_in_window(390, 2000, has_touch: each(false, true))
  tab.visit("/?drawing=rose{"_60.310.0.0.240.500".repeat(12)}")
  for button in ["Skip to the end", "Save", "Gallery"] { tab.click(button) }
  for width in [430, 390, 360, 320] {
    tab.resize(width, 2000)
    card = tab.bounding_box(css(".gallery li"))
    boxes = tab.bounding_boxes(css(".gallery li :is(canvas, p, button)"))
    expect boxes.size == 10 and not tab.overflows_horizontally(css(".caption p"))
    expect is_inside(card, BoundingBox { x: 0, y: 0, width: F64(width), height: 2000 })
    for i, box in boxes {
      expect is_inside(box, card)
      for earlier in boxes[..i] { expect not box.overlaps(earlier) }
    }
  }
}

test "the sliders stay put on a phone as a long hint's words go" {
  tab = open_in_window(320, 2000, has_touch: true)
  open_puzzle(tab, 8)
  take_hints(tab, 2)
  before = tab.bounding_box(css(".sliders"))
  tab.type("Pull down", "1")
  expect tab.texts(css(".hint")) == [""] and tab.bounding_box(css(".sliders")) == before
}
