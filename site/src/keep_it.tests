// Keep it takes a deletion back, and deletions can be taken back in any order.
import random
import test_tabs { BrowserTab, css, wait }
import ./helpers {
  across, aim_of, bulb, captions, delete, down, lamps, names, open_after_saving, open_gallery,
  open_page, open_studio, pour, pour_again,
}
import ./rules/lamp { Lamp }

with test_tabs

// Presses Keep it on one of the toasts, where the oldest is 1.
fn keep_it(tab: BrowserTab, toast: Int) {
  tab.click(css(".toast:nth-last-child({toast}) button", text: "Keep it"))
}

fn place_of(lamp: Text, among: [Text]) -> Int { 1 + (among.find(lamp) else panic("it's there")) }

fn numbered(from: Int, down_to: Int) -> List<Text> {
  List.filled_by(from - down_to + 1, i => "Drawing {from - i}")
}

test "a deleted drawing can be kept after all" {
  tab = open_after_saving(across)
  tab.click("Gallery")
  tab.click("Delete")
  tab.click("Keep it")
  expect captions(tab).size == 1
}

test "a deleted drawing that's kept after all goes back to its own place" {
  tab = open_after_saving(across)
  pour(tab, down)
  tab.click("Save")
  before = captions(tab)
  delete(tab, 2)
  tab.click("Keep it")
  expect captions(tab) == before
}

test "of two cards that look alike, just one is deleted, and it goes back to its own place" {
  (alike, other) = ("jade_0.300.0.0.0.1", "jade_0.300.0.0.0.2")
  tab = open_gallery([alike, other, alike])
  expect captions(tab) == ["1 swing, 100 grains", "1 swing, 200 grains", "1 swing, 100 grains"]
  delete(tab, 3)
  expect captions(tab) == ["1 swing, 100 grains", "1 swing, 200 grains"]
  tab.click("Keep it")
  tab.reload()
  expect captions(tab) == ["1 swing, 100 grains", "1 swing, 200 grains", "1 swing, 100 grains"]
}

test "two cards that look alike both come back, in the order that they were deleted" {
  tab = open_page("/?drawing=amber_60.310.0.0.240.2000")
  for button in ["Skip to the end", "Save", "Jade", "Save", "Gallery"] { tab.click(button) }
  lamp = each("Jade", "Amber")
  tab.click(bulb(1, lamp))
  for _ in 0..2 { delete(tab, 1) }
  keep_it(tab, 1)
  tab.click(bulb(1, lamp))
  keep_it(tab, 1)
  expect lamps(tab) == [lamp, lamp]
  tab.reload()
  expect lamps(tab) == [lamp, lamp]
}

test "a deleted drawing is put back though its twin has taken its lamp" {
  tab = open_gallery(["jade_0.300.0.0.0.1", "amber_0.300.0.0.0.1"])
  delete(tab, 2)
  tab.click(bulb(1, "Amber"))
  tab.click("Keep it")
  expect lamps(tab) == ["Amber", "Amber"]
}

test "a relit drawing that's deleted and saved again is put back only if its lamp differs" {
  tab = open_gallery(["amber_0.300.0.0.0.1"])
  pour_again(tab, 1)
  wait(1s)
  tab.click("Gallery")
  tab.click(bulb(1, "Jade"))
  delete(tab, 1)
  (lamp, expected) = each(("Jade", "Jade"), ("Amber", "Amber Jade"))
  for button in ["Free drawing", lamp, "Save", "Keep it"] { tab.click(button) }
  expect lamps(open_page()).join(" ") == expected
}

test "taking back a deletion that failed leaves the lamp that another tab has chosen" {
  (first, second) = (open_gallery(["amber_0.300.0.0.0.1"]), open_page())
  first.set_storage_full(true)
  delete(first, 1)
  first.set_storage_full(false)
  second.click("Gallery")
  second.click(bulb(1, "Rose"))
  expect lamps(first).is_empty()
  first.click("Keep it")
  expect lamps(first) == ["Rose"] and lamps(second) == ["Rose"]
}

test "a deletion that has run out stays, while a later one is taken back" {
  set_time_limit(2m)
  tab = open_studio()
  for i, lamp in ["Amber", "Moon", "Rose", "Jade"] {
    pour(tab, [0, 100 + 50 * i, 0, 0, 0])
    for button in [lamp, "Save", "Sweep"] { tab.click(button) }
  }

  for lamp in ["Moon", "Rose"] {
    delete(tab, place_of(lamp, lamps(tab)))
    wait(6s)
  }

  expect tab.count("Keep it") == 1
  tab.click("Keep it")
  for _ in 0..2 {
    expect lamps(tab) == ["Jade", "Rose", "Amber"] and names(tab) == numbered(3, down_to: 1)
    tab.reload()
  }
}

test "deleting a thirteenth drawing shows the oldest, and Keep it hides that again" {
  set_time_limit(3m)
  tab = open_studio()
  for pull in 1..=13 {
    pour(tab, [0, pull, 0, 0, 0])
    for button in ["Save", "Sweep"] { tab.click(button) }
  }

  tab.click("Gallery")
  expect names(tab) == numbered(13, down_to: 2) and tab.is_visible("Show older drawings")
  delete(tab, 1)
  expect names(tab) == numbered(12, down_to: 1) and not tab.is_visible("Show older drawings")
  tab.click("Keep it")
  expect names(tab) == numbered(13, down_to: 2) and tab.is_visible("Show older drawings")
  pour_again(tab, 1)
  expect aim_of(tab) == [0, 13, 0, 0, 0]
}

test "a frozen tab offers back the card that it showed, whatever has become of that since" {
  tab = open_gallery(["jade_0.9.0.0.0.2", "amber_0.9.0.0.0.1"])
  other = open_page()
  other.click("Gallery")
  before = tab.stored(:local, "gallery") else ""
  if each(false, true) { delete(other, 1) } else { other.click(bulb(2, "Rose")) }

  // The same change is made again, and this time the tab doesn't hear of it.
  changed = tab.stored(:local, "gallery") else ""
  tab.store(:local, "gallery", before)
  tab.store(:local, "gallery", changed, is_heard: false)
  delete(tab, 1)
  expect lamps(tab) == ["Amber"] and lamps(open_page()) == ["Amber"]
  tab.click("Keep it")
  expect lamps(tab) == ["Jade", "Amber"] and lamps(open_page()) == ["Jade", "Amber"]
}

const orders: List<List<Text>> = [
  ["Amber", "Moon", "Rose"],
  ["Amber", "Rose", "Moon"],
  ["Moon", "Amber", "Rose"],
  ["Moon", "Rose", "Amber"],
  ["Rose", "Amber", "Moon"],
  ["Rose", "Moon", "Amber"],
]

test "three deletions in any order, taken back in any order, leave the cards as they were" {
  set_time_limit(10m)
  tab = open_gallery([
    "jade_0.9.0.0.0.4", "rose_0.9.0.0.0.3", "moon_0.9.0.0.0.2", "amber_0.9.0.0.0.1",
  ])
  deleted = each(orders)
  for kept in orders {
    for lamp in deleted { delete(tab, place_of(lamp, lamps(tab))) }
    for i, lamp in kept {
      keep_it(tab, place_of(lamp, deleted.filter(it => kept[i..].has(it))))
    }

    for _ in 0..2 {
      expect lamps(tab) == ["Jade", "Rose", "Moon", "Amber"]
      expect tab.texts(css(".caption p"))
        == [4, 3, 2, 1].map(n => "Drawing {n} 1 swing, {n}00 grains")
      tab.reload()
    }

    tab.click("Gallery")
  }
}

// The model never takes a card out of its list, and only hides the deleted ones.
data Hideable { number: Int, ticks: Int, lamp: Text, is_hidden: Bool = false }

fn expect_to_show(tab: BrowserTab, model: [Hideable]) {
  shown = model.filter(card => not card.is_hidden)
  expect lamps(tab) == shown.map(card => card.lamp)
  expect tab.texts(css(".caption small")) == shown.map(card => "1 swing, {card.ticks}00 grains")
}

test "whatever is saved or relit meanwhile, and whether or not there's room, each card returns" {
  set_time_limit(5m)
  var rng = random.new(each(1, 2, 3, 4))
  var model = List.filled_by(5, number => {
    Hideable { number, ticks: 1 + number % 2, lamp: Lamp.all[number / 3].label }
  })

  tab = open_gallery(model.map(card => "{card.lamp.lower_ascii()}_0.9.0.0.0.{card.ticks}"))
  pour_again(tab, 1)
  for button in ["Skip to the end", "Gallery"] { tab.click(button) }

  // These are the numbers of the cards that have a toast, with the oldest toast first.
  var offered = List<Int>(), steps = 0
  while steps < 30 or not offered.is_empty() {
    steps += 1
    tab.set_storage_full(rng.below(2) == 0)
    (shown, lamp) = (model.filter(card => not card.is_hidden), Lamp.all[rng.below(4)].label)
    choice = if steps < 30 and shown.size > 1 { rng.below(8) } else { 7 }
    match choice {
      0..=3 => {
        at = rng.below(shown.size)
        if choice == 0 { tab.click(bulb(shown.size - at, lamp)) } else { delete(tab, at + 1) }
        for edit card in model {
          if card.number != shown[at].number { continue }
          if choice == 0 { card.lamp = lamp } else { card.is_hidden = true }
        }

        if choice > 0 { offered.push(shown[at].number) }
      }
      4 => if not model.any(card => card.ticks == 1 and card.lamp == lamp) {
        for button in ["Free drawing", lamp, "Save"] { tab.click(button) }
        model.insert(0, Hideable { number: model.size, ticks: 1, lamp })
      }
      else => if not offered.is_empty() {
        at = rng.below(offered.size)
        keep_it(tab, at + 1)
        number = offered.remove(at)
        for edit card in model {
          if card.number == number { card.is_hidden = false }
        }
      }
    }

    expect_to_show(tab, model)
  }

  // One more change stores whatever was waiting.
  tab.set_storage_full(false)
  delete(tab, 1)
  keep_it(tab, 1)
  expect_to_show(open_page(), model)
}
