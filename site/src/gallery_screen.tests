import test_tabs { BrowserTab, css, role, wait }
import ./helpers {
  across, aim_of, captions, down, open_after_saving, open_gallery, open_page, open_studio,
  open_with_stored, pour, pour_again, tally,
}

with test_tabs

// The green of a drawing's picture, at a share of its width and height.
fn green(tab: BrowserTab, name: Str, x: F64, y: F64) -> Int {
  box = tab.bounding_box(role(:img, name))
  tab.color_at(role(:img, name), box.width * x, box.height * y).g
}

test "saved drawings outlast a reload, and each has its own picture" {
  tab = open_after_saving(across)
  expect tab.is_disabled("Saved")
  tab.click("Sweep")
  pour(tab, down)
  pour(tab, [60, 0, 200, 0, 0])
  tab.click("Save")
  tab.reload()
  expect captions(tab) == ["2 swings, 400,000 grains", "1 swing, 200,000 grains"]
  expect green(tab, "Drawing 1", 0.3, 0.5) < 110 and green(tab, "Drawing 1", 0.5, 0.3) > 200
  expect green(tab, "Drawing 2", 0.3, 0.5) > 200 and green(tab, "Drawing 2", 0.5, 0.3) < 110
}

test "a finished drawing saves itself, and stays deleted" {
  tab = open_page()
  expect captions(tab).is_empty() and tab.is_visible("No drawings yet")
  tab.click("Make one")
  for _ in 0..3 { pour(tab, across) }
  expect tab.has_text(css(".panel"), "Finished and saved.")
  expect captions(tab) == ["3 swings, 600,000 grains"]
  tab.click("Delete")
  tab.click("Free drawing")
  expect not tab.has_text(css(".panel"), "Finished and saved.") and tab.is_enabled("Save")
  expect captions(tab).is_empty()
}

test "the same swings under another lamp save themselves too" {
  tab = open_studio()
  for lamp in ["Amber", "Jade"] {
    tab.click("Release")
    tab.click(lamp)
    tab.click("Skip to the end")
    for _ in 0..2 { pour(tab, aim_of(tab)) }
    expect tab.has_text(css(".panel"), "Finished and saved.")
  }

  expect captions(tab).size == 2
}

test "a deleted drawing isn't brought back by playing a puzzle, but is by finishing it again" {
  tab = open_studio()
  for _ in 0..3 { pour(tab, across) }
  tab.click("Gallery")
  tab.click("Delete")
  tab.click("Puzzles")
  pour(tab, down)
  tab.click("Free drawing")
  expect captions(tab).is_empty()

  tab.click("Free drawing")
  tab.click("Undo")
  pour(tab, across)
  expect captions(tab) == ["3 swings, 600,000 grains"]
}

test "a large gallery shows its newest drawings first, and the rest on request" {
  tab = open_gallery(List.filled_by(13, i => "rose_0.0.0.0.0.{i + 1}"))
  expect captions(tab).size == 12 and captions(tab)[0] == "1 swing, 100 grains"
  tab.click("Show older drawings")
  expect captions(tab).last() == "1 swing, 1,300 grains"
  expect not tab.is_visible("Show older drawings")
}

// The page runs as JavaScript, so this also shows that it agrees with the rules' own tests.
test "a drawing that the first version saved pours the same grains today" {
  saved = `{"drawings":[{"swings":[{"release":`
    + `{"knot":126,"pull_x":-380,"pull_y":280,"flick_x":600,"flick_y":-600},`
    + `"ticks":2000}],"lamp":"moon"}]}`
  tab = open_with_stored([("gallery", saved)])
  pour_again(tab, 1)
  wait(3s)
  tab.click("Skip to the end")
  expect tally(tab) == [400_000, 94_145, 105_855]
    and tab.attribute("Moon", "aria-pressed") == "true"
}

test "pouring a finished drawing again doesn't save it, whatever was on the table before" {
  tab = open_studio()
  for _ in 0..3 { pour(tab, across) }
  pour(tab, down)
  pour_again(tab, 1)
  tab.click("Jade")
  tab.click("Skip to the end")
  expect tally(tab) == [0, 600_000, 0] and captions(tab).size == 1
}
