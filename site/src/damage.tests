// A stored drawing, puzzle record or try that can't be read costs nothing but itself. Text that's
// too damaged to divide up is reported, and kept.
import random
import test_tabs { BrowserTab, css }
import ./helpers {
  bow, captions, delete, down, halo, names, open_after_near_misses, open_page, open_puzzle,
  open_with_stored, pour, scores, solved, to_and_fro,
}

with test_tabs

// These are written as the first version wrote them.
fn drawing_text(lamp: Str, pull: Int, ticks: Int) -> Text {
  release = "\{\"knot\":0,\"pull_x\":{pull},\"pull_y\":0,\"flick_x\":0,\"flick_y\":0}"
  "\{\"swings\":[\{\"release\":{release},\"ticks\":{ticks}}],\"lamp\":\"{lamp}\"}"
}

fn list_text(name: Str, entries: [Text]) -> Text { "\{\"{name}\":[{entries.join(",")}]}" }

// Each drawing's name and caption.
fn cards(tab: BrowserTab) -> List<Text> {
  (shown, named) = (captions(tab), names(tab))
  List.filled_by(shown.size, i => "{named[i]}: {shown[i]}")
}

test "a drawing with an unknown lamp hides no other, and outlasts a deletion and a save" {
  neon = drawing_text("neon", 123, 2000)
  drawings = [drawing_text("amber", 300, 2000), neon, drawing_text("jade", 200, 1000)]
  tab = open_with_stored([("gallery", list_text("drawings", drawings))])
  expect cards(tab) == ["Drawing 2: 1 swing, 200,000 grains", "Drawing 1: 1 swing, 100,000 grains"]
  expect tab.texts(css(".unreadable")) == ["1 drawing can't be read."]
  expect tab.count(css(".toast")) == 0

  delete(tab, 2)
  tab.click("Free drawing")
  for _ in 0..2 { pour(tab, down) }
  tab.click("Save")
  tab.reload()
  expect cards(tab) == ["Drawing 2: 2 swings, 400,000 grains", "Drawing 1: 1 swing, 200,000 grains"]
  expect tab.texts(css(".unreadable")) == ["1 drawing can't be read."]
  expect (tab.stored(:local, "gallery") else "").contains(neon)
}

test "a bad record costs only its own puzzle" {
  progress = `{"best":[[1,0],[2,9],[3,2]]}`
  tab = open_with_stored([("progress", progress)])
  expect tab.has_text(css(".toast"), "couldn't be read")
  expect solved(tab) == ["Puzzle 1, solved", "Puzzle 3, solved with hints"]

  // Its record shows that puzzle 3 has had hints, so it needs no new one to stay helped.
  open_puzzle(tab, 3)
  pour(tab, bow)
  expect tab.is_visible("Solved!") and tab.is_visible("Puzzle 3, solved with hints")

  open_puzzle(tab, 2)
  pour(tab, halo)
  tab.reload()
  expect solved(tab) == ["Puzzle 1, solved", "Puzzle 2, solved", "Puzzle 3, solved with hints"]
  expect tab.count(css(".toast")) == 0 and tab.stored(:local, "progress.unread") == progress
}

// Puts each of `bad` at a drawn place among `sound`, which keep their order.
fn scattered(bad: [Text], sound: [Text], seed: Int) -> List<Text> {
  var rng = random.new(seed), entries: List<Text> = sound
  for entry in bad { entries.insert(rng.below(entries.size + 1), entry) }
  entries
}

const junk: List<Text> = ["null", "7", `"\ud800"`, "[]", `{}`, "1e999"]

test "whatever is wrong with other drawings, the sound ones show, and none is lost" {
  set_time_limit(2m)
  whole = drawing_text("rose", 5, 2000)
  bad = junk + [
    drawing_text("neon", 5, 9),
    drawing_text("neon", 5, 9),
    drawing_text("rose", 381, 9),
    drawing_text("rose", 5, 0),
    whole.replace(`"lamp"`, `"lamp":"jade","lamp"`),
    whole.replace(`"swings":[`, `"swings":[` + `{"release":{}},`.repeat(3)),
    "[".repeat(500) + "]".repeat(500),
  ]

  sound = [3, 2, 1].map(ticks => drawing_text("rose", 5, ticks))
  drawings = scattered(bad, sound, each(1, 2, 3))
  tab = open_with_stored([("gallery", list_text("drawings", drawings))])
  before = [3, 2, 1].map(n => "Drawing {n}: 1 swing, {n}00 grains")
  expect cards(tab) == before
  delete(tab, 2)
  tab.click("Keep it")
  expect cards(tab) == before

  for _ in sound { delete(tab, 1) }
  tab.reload()
  expect cards(tab).is_empty()
  expect tab.texts(css(".unreadable")) == ["{bad.size} drawings can't be read."]
  expect bad.all(entry => (tab.stored(:local, "gallery") else "").contains(entry))
}

test "whatever is wrong with other records, the sound ones stand" {
  set_time_limit(2m)
  bad = junk + ["[2,4]", "[2,-1]", "[2]", "[2,0,0]", `["2",0]`, "[2,0.5]", "[1,9]", "[1,3]"]
  records = scattered(bad, ["[1,0]", "[3,2]"], each(1, 2, 3))
  tab = open_with_stored([("progress", list_text("best", records))])
  expect tab.has_text(css(".toast"), "couldn't be read")
  expect solved(tab) == ["Puzzle 1, solved", "Puzzle 3, solved with hints"]
}

test "a damaged try costs nothing else" {
  set_time_limit(2m)
  tab = open_after_near_misses()
  tab.click("Wild puzzles")
  pour(tab, [41, 200, -210, 238, 85])
  text = tab.stored(:local, "tries") else ""
  tab.store(:local, "tries", text.replace(`"knot":61,"pull_x":-280`, `"knot":999,"pull_x":-280`))
  tab.reload()
  open_puzzle(tab, 12)
  expect scores(tab) == ["98% best", "84%"] and tab.count(css(".toast")) == 0
  tab.click("Wild puzzles")
  expect scores(tab) == ["98% best"] and captions(tab).is_empty()
}

test "saved text that's been damaged is no obstacle" {
  tab = open_with_stored([
    ("progress", `{"best": {"1": 9}}`),
    ("gallery", `{"drawings": [{"swings": [{"ticks": -1}]}]}`),
  ])

  tab.click("Puzzles")
  expect tab.texts(css("h2")) == ["1. To and Fro"]
  tab.click("Gallery")
  expect tab.is_visible("No drawings yet")
}

test "saved text of the right shape is refused if it breaks a limit" {
  swing = `{"release":{"knot":0,"pull_x":9,"pull_y":0,"flick_x":0,"flick_y":0},"ticks":2000}`
  tab = open_page()
  for (hints, swings, is_sound) in [(3, 3, true), (4, 4, false)] {
    listed = List.filled(swings, Text(swing)).join(",")
    tab.store(:local, "progress", "\{\"best\":[[1,{hints}]]}")
    tab.store(:local, "gallery", `{"drawings":[{"lamp":"rose","swings":[` + listed + "]}]}")
    tab.reload()
    tab.click("Puzzles")
    expect tab.texts(css("h2")) == [if is_sound { "2. Halo" } else { "1. To and Fro" }]
    tab.click("Gallery")
    expect tab.is_visible("No drawings yet") != is_sound
  }
}

test "a gallery that has a lamp from a later version doesn't vanish without a word" {
  tab = open_with_stored([("gallery", `{"drawings":[{"swings":[],"lamp":"neon"}]}`)])
  tab.click("Gallery")
  expect tab.is_visible("1 drawing can't be read.")
}

test "whatever the page saves is reported if it can't be read, and its text is kept" {
  set_time_limit(2m)
  tab = open_page()
  solve_and_save(tab, 300)
  tab.reload()
  expect not tab.has_text(css("body"), "couldn't be read")

  keys = tab.stored_keys(:local)
  expect keys.size >= 2
  for i, key in keys {
    damaged = (tab.stored(:local, key) else "").first_bytes(9)
    tab.store(:local, key, damaged)
    tab.reload()
    expect tab.has_text(css("body"), "couldn't be read")
    solve_and_save(tab, 100 + i)
    expect tab.stored(:local, "{key}.unread") == damaged
  }
}

fn solve_and_save(tab: BrowserTab, pull: Int) {
  open_puzzle(tab, 1)
  pour(tab, to_and_fro)
  tab.click("Free drawing")
  pour(tab, [0, pull, 0, 0, 0])
  tab.click("Save")
}

test "each damaged text has its own toast, in the same order every time" {
  tab = open_with_stored([("gallery", "7"), ("progress", "7"), ("tries", "7")])
  expect tab.texts(css(".toast")).map(text => text.cut('.').0) == [
    "The drawings that this browser had saved couldn't be read",
    "The tries that this browser had saved couldn't be read",
    "The record of the puzzles that you've solved couldn't be read",
  ]
}
