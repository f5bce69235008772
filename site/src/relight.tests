// A drawing's lamp is chosen on its card.
import test_tabs { BrowserTab, becomes_true, css, role, wait }
import ./helpers {
  across, bulb, captions, color, down, is_sandy, lamps, on_card, open_gallery, open_page, pour,
  pour_again, says_save_failed, tally,
}
import ./rules/lamp { Lamp }

with test_tabs

// Drawings 3, 2 and 1.
const codes: List<Text> = [
  "rose_120.270.220.0.0.2000_0.-380.280.600.600.500",
  "amber_60.310.0.0.240.2000",
  "amber_0.300.0.0.0.2000",
]

fn is_green(tab: BrowserTab, name: Str) -> Bool {
  wait(1s)
  corner = tab.color_at(role(:img, name), 14.0, 14.0)
  corner.g > corner.r and corner.g > corner.b
}

fn download(tab: BrowserTab, place: Int) -> List<u8> {
  before = tab.downloads().size
  tab.click(on_card(place, "Download a picture"))
  expect becomes_true(10s, () => tab.downloads().size > before)
  tab.downloads()[before].body
}

fn copy_link(tab: BrowserTab, place: Int) -> Text {
  tab.click(on_card(place, "Copy a link"))
  wait(1s)
  (_, query) = (tab.copied() else "").cut('?')
  "?{query else ""}"
}

test "a relit drawing keeps its place, number and caption, in other tabs and after a reload" {
  set_time_limit(2m)
  tab = open_page()
  for code in codes.reversed() {
    tab.visit("/?drawing={code}")
    for button in ["Skip to the end", "Save"] { tab.click(button) }
  }

  tab.reload()
  other = open_page()
  for shown in [tab, other] {
    expect lamps(shown) == ["Rose", "Amber", "Amber"] and not is_green(shown, "Drawing 2")
  }

  tab.click(bulb(2, "Jade"))
  for _ in 0..2 {
    for shown in [tab, other] {
      expect lamps(shown) == ["Rose", "Jade", "Amber"]
      expect is_green(shown, "Drawing 2") and not is_green(shown, "Drawing 1")
      expect shown.name_of(css("li:nth-child(2) canvas")) == "Drawing 2"
      expect captions(shown)
        == ["2 swings, 250,000 grains", "1 swing, 200,000 grains", "1 swing, 200,000 grains"]
    }

    tab.reload()
  }
}

test "a card glows in its own lamp's color" {
  tab = open_gallery(codes)
  chosen = each(Lamp.all)
  tab.click(bulb(2, chosen.label))
  for i, lamp in [Lamp.rose, chosen, :amber] {
    style = tab.attribute(css(".gallery li:nth-child({i + 1})"), "style") else ""
    expect style.contains(lamp.glow)
  }
}

test "the link and the download have the new lamp, and an earlier link has the old one" {
  set_time_limit(2m)
  tab = open_gallery(codes)
  (earlier, under_amber) = (copy_link(tab, 2), download(tab, 2))
  tab.click(bulb(2, "Jade"))
  expect copy_link(tab, 2) == "?drawing=jade_60.310.0.0.240.2000"
  under_jade = download(tab, 2)
  expect under_jade != under_amber

  stored = tab.stored(:local, "gallery")
  tab.visit("/{earlier}")
  tab.click("Skip to the end")
  expect earlier == "?drawing=amber_60.310.0.0.240.2000" and tally(tab) == [400_000, 200_000, 0]
  expect tab.attribute("Amber", "aria-pressed") == "true"
  expect color(tab, 340.0, 240.0).r > color(tab, 340.0, 240.0).g
  expect lamps(tab) == ["Rose", "Jade", "Amber"] and tab.stored(:local, "gallery") == stored

  // It's the very file that a drawing saved under Jade gives.
  saved_so = open_gallery(["jade_60.310.0.0.240.2000"])
  expect is_green(saved_so, "Drawing 1") and download(saved_so, 1) == under_jade
}

test "a relit drawing pours the same grains again, under its new lamp" {
  tab = open_gallery(codes)
  chosen = each("Rose", "Moon")
  tab.click(bulb(3, chosen))
  pour_again(tab, 1)
  tab.click("Skip to the end")
  expect tab.attribute(chosen, "aria-pressed") == "true" and tab.is_disabled("Saved")
  expect tally(tab) == [350_000, 201_168, 48_832]
}

// Points along the sand of Drawing 1, and across it.
fn samples(tab: BrowserTab) -> List<List<Int>> {
  wait(1s)
  box = tab.bounding_box(role(:img, "Drawing 1"))
  List.filled_by(18, i => {
    (x, y) = (0.1 + 0.1 * F64(i / 2), if i % 2 == 0 { 0.5 } else { 0.1 + 0.05 * F64(i - 1) })
    found = tab.color_at(role(:img, "Drawing 1"), box.width * x, box.height * y)
    [found.r, found.g, found.b]
  })
}

test "the keyboard chooses lamps, the focus stays, and the first lamp gives the first picture" {
  set_time_limit(2m)
  tab = open_gallery(codes)
  (picture, file, order) = (samples(tab), download(tab, 3), captions(tab))
  tab.focus(bulb(1, "Amber"))
  steps: [(Str, List<Text>)] = [
    ("Moon", ["tab", "enter"]),
    ("Jade", ["tab", "tab", "space"]),
    ("Amber", ["shift+tab", "shift+tab", "shift+tab", "enter"]),
    ("Amber", ["space"]),
  ]

  for (lamp, keys) in steps {
    for key in keys { tab.press(key) }
    expect (samples(tab) == picture) == (lamp == "Amber")
    expect tab.is_focused(bulb(1, lamp)) and tab.attribute(bulb(1, lamp), "aria-pressed") == "true"
  }

  expect download(tab, 3) == file
  expect captions(tab) == order and lamps(tab) == ["Rose", "Amber", "Amber"]
}

test "choosing the lamp that a drawing has saves nothing" {
  tab = open_gallery(codes)
  tab.set_storage_full(true)
  tab.click(bulb(2, "Amber"))
  expect not says_save_failed(tab)
  tab.click(bulb(2, "Jade"))
  stored = tab.stored(:local, "gallery")
  tab.set_storage_full(false)
  tab.click(bulb(2, "Jade"))
  expect says_save_failed(tab) and tab.stored(:local, "gallery") == stored
}

test "a lamp that couldn't be saved shows in its own tab, and is stored with its next change" {
  (first, second) = (open_gallery(codes), open_page())
  first.set_storage_full(true)
  first.click(bulb(2, "Jade"))
  expect is_green(first, "Drawing 2") and says_save_failed(first)
  expect lamps(first) == ["Rose", "Jade", "Amber"] and lamps(second) == ["Rose", "Amber", "Amber"]

  first.set_storage_full(false)
  first.click(bulb(3, "Moon"))
  for tab in [first, second] {
    expect lamps(tab) == ["Moon", "Jade", "Amber"] and not says_save_failed(tab)
  }
}

// Goes to the free table, and gives its lamp.
fn table_lamp(tab: BrowserTab) -> Text {
  tab.click("Free drawing")
  wait(1s)
  tab.texts(css(".lamps [aria-pressed='true']")).join("")
}

test "the free table's lamp changes with its own drawing's, and it's still called saved" {
  set_time_limit(2m)
  tab = open_gallery(codes)
  tab.click("Free drawing")
  for _ in 0..3 { pour(tab, across) }
  expect lamps(tab) == ["Amber", "Rose", "Amber", "Amber"]
  tab.click(bulb(4, "Rose"))
  tab.click(bulb(1, "Moon"))
  expect table_lamp(tab) == "Rose" and tab.has_text(css(".panel"), "Finished and saved.")
  expect tally(tab) == [0, 600_000, 0] and is_sandy(tab, -150.0, 0.0)
  expect color(tab, 340.0, 240.0).b > color(tab, 340.0, 240.0).g
  tab.reload()
  expect tab.browser_messages().is_empty() and lamps(tab) == ["Rose", "Rose", "Amber", "Moon"]
}

test "a drawing that's only half poured again takes its card's new lamp too" {
  tab = open_gallery(codes)
  pour_again(tab, 1)
  wait(3s)
  tab.click("Gallery")
  tab.click(bulb(3, "Jade"))
  expect table_lamp(tab) == "Jade"
  tab.click("Skip to the end")
  expect tally(tab) == [350_000, 201_168, 48_832] and tab.is_disabled("Saved")
}

test "a table with another lamp, with more swings or in another tab is left alone" {
  set_time_limit(2m)
  tab = open_gallery(codes)
  pour_again(tab, 3)
  tab.click("Skip to the end")
  difference = each("lamp", "swing", "tab")
  if difference == "lamp" { tab.click("Moon") }
  if difference == "swing" { pour(tab, down) }
  before = (table_lamp(tab), tally(tab))
  chooser = if difference == "tab" { open_page() } else { tab }
  chooser.click("Gallery")
  chooser.click(bulb(1, "Jade"))
  expect (table_lamp(tab), tally(tab)) == before and tab.is_enabled("Save")
  tab.click("Save")
  expect lamps(tab) == [before.0, "Rose", "Amber", "Jade"]
}

test "the table isn't called saved until its new lamp is stored, which Save sees to" {
  tab = open_gallery(codes)
  pour_again(tab, 2)
  tab.click("Skip to the end")
  tab.click("Gallery")
  tab.set_storage_full(true)
  tab.click(bulb(2, "Jade"))
  tab.set_storage_full(false)
  expect table_lamp(tab) == "Jade" and tab.is_enabled("Save")
  tab.click("Save")
  expect tab.is_disabled("Saved") and lamps(open_page()) == ["Rose", "Jade", "Amber"]
}
