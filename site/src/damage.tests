// A stored drawing or puzzle record that can't be read costs nothing but itself.
import test_tabs { BrowserTab, css, open_blank_tab }
import ./helpers { captions, open_puzzle, pour, solved }

with test_tabs

fn open_with(name: Str, text: Str) -> BrowserTab {
  tab = open_blank_tab()
  tab.store(:local, name, text)
  tab.visit("/")
  tab.set_frame_rate(5)
  tab
}

// These are written as the first version wrote them.
fn drawing_text(lamp: Str, pull: Int, ticks: Int) -> Text {
  release = "\{\"knot\":0,\"pull_x\":{pull},\"pull_y\":0,\"flick_x\":0,\"flick_y\":0}"
  "\{\"swings\":[\{\"release\":{release},\"ticks\":{ticks}}],\"lamp\":\"{lamp}\"}"
}

fn list_text(name: Str, entries: [Text]) -> Text { "\{\"{name}\":[{entries.join(",")}]}" }

// Each drawing's name and caption.
fn cards(tab: BrowserTab) -> List<Text> {
  shown = captions(tab)
  List.filled_by(shown.size, i => "{tab.name_of(css("li:nth-child({i + 1}) canvas"))}: {shown[i]}")
}

test "a drawing with an unknown lamp hides no other, and outlasts a deletion and a save" {
  neon = drawing_text("neon", 123, 2000)
  drawings = [drawing_text("amber", 300, 2000), neon, drawing_text("jade", 200, 1000)]
  tab = open_with("gallery", list_text("drawings", drawings))
  expect cards(tab) == ["Drawing 2: 1 swing, 200,000 grains", "Drawing 1: 1 swing, 100,000 grains"]
  expect tab.texts(css(".unreadable")) == ["1 drawing can't be read."]
  expect tab.count(css(".toast")) == 0

  tab.click(css("li:last-child [aria-label='Delete']"))
  tab.click("Free drawing")
  for _ in 0..2 { pour(tab, [0, 0, 230, 0, 0]) }
  tab.click("Save")
  tab.reload()
  expect cards(tab) == ["Drawing 2: 2 swings, 400,000 grains", "Drawing 1: 1 swing, 200,000 grains"]
  expect tab.texts(css(".unreadable")) == ["1 drawing can't be read."]
  expect (tab.stored(:local, "gallery") else "").contains(neon)
}

test "a bad record costs only its own puzzle" {
  progress = `{"best":[[1,0],[2,9],[3,2]]}`
  tab = open_with("progress", progress)
  expect tab.has_text(css(".toast"), "couldn't be read")
  expect solved(tab) == ["Puzzle 1, solved", "Puzzle 3, solved with hints"]

  open_puzzle(tab, 2)
  pour(tab, [0, -240, 0, 0, 240])
  tab.reload()
  expect solved(tab) == ["Puzzle 1, solved", "Puzzle 2, solved", "Puzzle 3, solved with hints"]
  expect tab.count(css(".toast")) == 0 and tab.stored(:local, "progress.unread") == progress
}
