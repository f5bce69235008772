// Steps that the page tests share. Places are given in cells from the middle of the glass.
import json
import test_tabs { BoundingBox, BrowserTab, TestColor, css, open_blank_tab, open_tab, wait }
import ./rules/drawing
import ./rules/levels { Number }

// An aim is the knot, the pull across and down, and the flick across and down. Every puzzle opens
// with this one.
pub const usual_aim: List<Int> = [0, -80, 220, 0, 0]

// Two straight lines through the middle of the glass.
pub const across: List<Int> = [0, 300, 0, 0, 0]
pub const down: List<Int> = [0, 0, 230, 0, 0]

// The answers to puzzles 1, 2, 3 and 8, under their titles. They're written out, so that a change
// to a puzzle is noticed.
pub const to_and_fro: List<Int> = [0, 270, -130, 0, 0]
pub const halo: List<Int> = [0, -240, 0, 0, 240]
pub const bow: List<Int> = [120, 270, 220, 0, 0]
pub const pretzel: List<Int> = [60, 310, 0, 0, 240]

// This scores 93% on puzzle 1.
pub const near_miss: List<Int> = [0, 270, -100, 0, 0]

// Three near misses on puzzle 12, which score 84%, 98% and 90%.
pub const near_misses: List<List<Int>> = [
  [60, -290, 70, 100, 220],
  [61, -300, 60, 60, 230],
  [61, -280, 80, 100, 200],
]

// The aim that a puzzle was made from.
pub fn answer_to(number: Number) -> List<Int> {
  release = levels.level(number).release
  [release.knot, release.pull_x, release.pull_y, release.flick_x, release.flick_y]
}

// Few frames make a long swing quick to test.
pub fn open_page(address: Str = "/", browser: Str = "tab") -> BrowserTab {
  tab = open_tab(address, browser: browser)
  tab.set_frame_rate(5)
  tab
}

// A touch screen has larger controls, so most tests of the layout are run with one and without.
pub fn open_in_window(width: Int, height: Int, has_touch: Bool = false) -> BrowserTab {
  tab = open_blank_tab()
  if has_touch { tab.add_touch_screen() }
  tab.resize(width, height)
  tab.visit("/")
  tab.set_frame_rate(5)
  tab
}

// Opens the page in a browser that already has each of these texts stored under its key.
pub fn open_with_stored(texts: [(Text, Text)], address: Str = "/") -> BrowserTab {
  tab = open_blank_tab()
  for (key, text) in texts { tab.store(:local, key, text) }
  tab.visit(address)
  tab.set_frame_rate(5)
  tab
}

// A gallery as the first version stored it. It has the drawings that these links' codes give, with
// the newest first.
pub fn gallery_text(codes: [Text]) -> Text {
  drawings = codes.map(code => drawing.from_code(code) else panic("the code is sound"))
  "\{\"drawings\":{json.encode(drawings)}}"
}

pub fn open_gallery(codes: [Text]) -> BrowserTab {
  tab = open_with_stored([("gallery", gallery_text(codes))])
  tab.click("Gallery")
  tab
}

pub fn open_studio() -> BrowserTab {
  tab = open_page()
  tab.click("Free drawing")
  tab
}

// The free table has one swing on it, and that drawing is saved.
pub fn open_after_saving(aim: [Int]) -> BrowserTab {
  tab = open_studio()
  pour(tab, aim)
  tab.click("Save")
  tab
}

pub fn open_puzzles() -> BrowserTab {
  tab = open_page()
  tab.click("Puzzles")
  tab
}

pub fn pixel_of(tab: BrowserTab, x: F64, y: F64) -> (F64, F64) {
  scale = tab.bounding_box(css(".stage canvas")).width / 840.0
  ((x + 420.0) * scale, (y + 456.0) * scale)
}

pub fn point(tab: BrowserTab, x: F64, y: F64) {
  (left, top) = pixel_of(tab, x, y)
  tab.point_at(css(".stage canvas"), left, top)
}

// Presses at one place, moves to another, and rests there with the button down.
pub fn hold(tab: BrowserTab, from: (F64, F64), to: (F64, F64)) {
  point(tab, from.0, from.1)
  tab.pointer_down()
  point(tab, to.0, to.1)
  wait(500ms)
}

pub fn drag(tab: BrowserTab, from: (F64, F64), to: (F64, F64)) {
  hold(tab, from, to)
  tab.pointer_up()
}

pub fn color(tab: BrowserTab, x: F64, y: F64) -> TestColor {
  (left, top) = pixel_of(tab, x, y)
  tab.color_at(css(".stage canvas"), left, top)
}

pub fn is_sandy(tab: BrowserTab, x: F64, y: F64) -> Bool { color(tab, x, y).g < 110 }

pub fn is_bare(tab: BrowserTab, x: F64, y: F64) -> Bool { color(tab, x, y).g > 200 }

const sliders: List<Text> = ["Knot", "Pull across", "Pull down", "Flick across", "Flick down"]

// The knot, the pull and the flick, as the sliders show them.
pub fn aim_of(tab: BrowserTab) -> List<Int> {
  sliders.map(name => tab.value(name).to_int() else panic("a slider has a number"))
}

pub fn set_aim(tab: BrowserTab, aim: [Int]) {
  for i, name in sliders { tab.type(name, "{aim[i]}") }
}

// A pointer is only as exact as the screen's pixels.
pub fn is_aimed_near(tab: BrowserTab, aim: [Int]) -> Bool {
  shown = aim_of(tab)
  every i in 0..5 { (shown[i] - aim[i]).abs() <= [1, 2, 2, 6, 6][i] }
}

pub fn pour(tab: BrowserTab, aim: [Int]) {
  set_aim(tab, aim)
  tab.click("Release")
  tab.click("Skip to the end")
  wait(1s)
}

// The grains in the funnel, on the glass and off the edge.
pub fn tally(tab: BrowserTab) -> List<Int> {
  tab.texts(css(".tally dd"))
    .map(text => text.replace(",", "").to_int() else panic("it's a number"))
}

pub fn captions(tab: BrowserTab) -> List<Text> {
  tab.click("Gallery")
  wait(1s)
  tab.texts(css(".caption small"))
}

// The cards' names, from the top.
pub fn names(tab: BrowserTab) -> List<Text> {
  List.filled_by(tab.count(css(".gallery li")), i => {
    tab.name_of(css(".gallery li:nth-child({i + 1}) canvas"))
  })
}

// A button on the card at this place in the gallery, where the top one is 1.
pub fn on_card(place: Int, label: Str) -> Text {
  css(".gallery li:nth-child({place}) [aria-label='{label}']")
}

pub fn delete(tab: BrowserTab, place: Int) { tab.click(on_card(place, "Delete")) }

pub fn pour_again(tab: BrowserTab, place: Int) {
  tab.click("Gallery")
  tab.click(on_card(place, "Pour it again"))
}

// One of the bulbs on the card of the drawing that has this number.
pub fn bulb(number: Int, lamp: Str) -> Text {
  css("[aria-label='Lamp for Drawing {number}'] [aria-label='{lamp}']")
}

// The lamp that's marked on each card.
pub fn lamps(tab: BrowserTab) -> List<Text> {
  tab.click("Gallery")
  List.filled_by(tab.count(css(".gallery li")), i => {
    tab.name_of(css(".gallery li:nth-child({i + 1}) [aria-pressed='true']"))
  })
}

// Opens one of the first twelve puzzles, whether or not it's solved.
pub fn open_puzzle(tab: BrowserTab, number: Int) {
  tab.click("Puzzles")
  tab.click(css(".picker button:nth-child({number})"))
}

// Takes this many of a puzzle's hints, from the first.
pub fn take_hints(tab: BrowserTab, count: Size) {
  for hint in ["knot", "pull", "flick"][..count] { tab.click("Hint: {hint}") }
}

// The labels of the puzzles that are marked as solved.
pub fn solved(tab: BrowserTab) -> List<Text> {
  tab.click("Puzzles")
  wait(1s)
  tab.texts(css(".picker :is(.helped, .unaided)"))
    .map(number => tab.name_of(css(".picker button:nth-child({number})")))
}

pub fn says_save_failed(tab: BrowserTab) -> Bool { tab.has_text(css("body"), "couldn't be saved") }

pub fn dismiss_notice(tab: BrowserTab) { tab.click(css("[role=alert] button", text: "Dismiss")) }

pub fn asks_before_leaving(tab: BrowserTab) -> Bool {
  before = tab.browser_messages()
  tab.reload()
  tab.browser_messages() == before + ["Leave site?"]
}

// The puzzle's tries, from the top.
pub fn listed(tab: BrowserTab) -> List<Text> { tab.texts(css(".tries li")) }

pub fn scores(tab: BrowserTab) -> List<Text> { tab.texts(css(".tries .score")) }

// Brings back the first listed try whose score starts like this.
pub fn choose(tab: BrowserTab, score: Str) {
  at = scores(tab).find_where(shown => shown.starts_with(score)) else panic("it's listed")
  tab.click(css(".tries li:nth-child({at + 1}) button"))
}

pub fn outcome(tab: BrowserTab) -> Text { tab.texts(css(".outcome p")).join("") }

pub fn open_after_near_misses() -> BrowserTab {
  tab = open_page()
  open_puzzle(tab, 12)
  for aim in near_misses { pour(tab, aim) }
  tab
}

pub fn is_inside(inner: BoundingBox, outer: BoundingBox) -> Bool {
  outer.x <= inner.x
    and outer.y <= inner.y
    and inner.x + inner.width <= outer.x + outer.width
    and inner.y + inner.height <= outer.y + outer.height
}
