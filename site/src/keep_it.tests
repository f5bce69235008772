// Deletions can be taken back in any order.
import random
import test_tabs { BrowserTab, css }
import ./helpers { bulb, delete, lamps, open_gallery, open_page, pour_again }
import ./rules/lamp { Lamp }

with test_tabs

// Presses Keep it on one of the toasts, where the oldest is 1.
fn keep(tab: BrowserTab, toast: Int) {
  tab.click(css(".toast:nth-last-child({toast}) button", text: "Keep it"))
}

test "two cards that look alike both come back, in the order that they were deleted" {
  tab = open_page("/?drawing=amber_60.310.0.0.240.2000")
  for button in ["Skip to the end", "Save", "Jade", "Save", "Gallery"] { tab.click(button) }
  lamp = each("Jade", "Amber")
  tab.click(bulb(1, lamp))
  for _ in 0..2 { delete(tab, 1) }
  keep(tab, 1)
  tab.click(bulb(1, lamp))
  keep(tab, 1)
  expect lamps(tab) == [lamp, lamp]
  tab.reload()
  expect lamps(tab) == [lamp, lamp]
}

const orders: List<List<Text>> = [
  ["Amber", "Moon", "Rose"],
  ["Amber", "Rose", "Moon"],
  ["Moon", "Amber", "Rose"],
  ["Moon", "Rose", "Amber"],
  ["Rose", "Amber", "Moon"],
  ["Rose", "Moon", "Amber"],
]

fn place_of(lamp: Text, among: [Text]) -> Int { 1 + (among.find(lamp) else panic("it's there")) }

test "three deletions in any order, taken back in any order, leave the cards as they were" {
  set_time_limit(10m)
  tab = open_gallery([
    "jade_0.9.0.0.0.4", "rose_0.9.0.0.0.3", "moon_0.9.0.0.0.2", "amber_0.9.0.0.0.1",
  ])
  deleted = each(orders)
  for kept in orders {
    for lamp in deleted { delete(tab, place_of(lamp, lamps(tab))) }
    for i, lamp in kept {
      keep(tab, place_of(lamp, deleted.filter(it => kept[i..].has(it))))
    }

    for _ in 0..2 {
      expect lamps(tab) == ["Jade", "Rose", "Moon", "Amber"]
      expect tab.texts(css(".caption p"))
        == [4, 3, 2, 1].map(n => "Drawing {n} 1 swing, {n}00 grains")
      tab.reload()
    }

    tab.click("Gallery")
  }
}

// The model never takes a card out of its list, and only hides the deleted ones.
data Hung { number: Int, ticks: Int, lamp: Text, is_hidden: Bool = false }

fn expect_to_show(tab: BrowserTab, model: [Hung]) {
  shown = model.filter(hung => not hung.is_hidden)
  expect lamps(tab) == shown.map(hung => hung.lamp)
  expect tab.texts(css(".caption small")) == shown.map(hung => "1 swing, {hung.ticks}00 grains")
}

test "whatever is saved or relit meanwhile, and whether or not there's room, each card returns" {
  set_time_limit(5m)
  var rng = random.new(each(1, 2, 3, 4))
  var model = List.filled_by(5, number => {
    Hung { number, ticks: 1 + number % 2, lamp: Lamp.all[number / 3].label }
  })

  tab = open_gallery(model.map(hung => "{hung.lamp.lower_ascii()}_0.9.0.0.0.{hung.ticks}"))
  pour_again(tab, 1)
  for button in ["Skip to the end", "Gallery"] { tab.click(button) }

  // These are the numbers of the cards that have a toast, with the oldest toast first.
  var offered = List<Int>(), steps = 0
  while steps < 30 or not offered.is_empty() {
    steps += 1
    tab.set_storage_full(rng.below(2) == 0)
    (shown, lamp) = (model.filter(hung => not hung.is_hidden), Lamp.all[rng.below(4)].label)
    choice = if steps < 30 and shown.size > 1 { rng.below(8) } else { 7 }
    match choice {
      0..=3 => {
        at = rng.below(shown.size)
        if choice == 0 { tab.click(bulb(shown.size - at, lamp)) } else { delete(tab, at + 1) }
        for edit hung in model {
          if hung.number != shown[at].number { continue }
          if choice == 0 { hung.lamp = lamp } else { hung.is_hidden = true }
        }

        if choice > 0 { offered.push(shown[at].number) }
      }
      4 => if not model.any(hung => hung.ticks == 1 and hung.lamp == lamp) {
        for button in ["Free drawing", lamp, "Save"] { tab.click(button) }
        model.insert(0, Hung { number: model.size, ticks: 1, lamp })
      }
      else => if not offered.is_empty() {
        at = rng.below(offered.size)
        keep(tab, at + 1)
        number = offered.remove(at)
        for edit hung in model {
          if hung.number == number { hung.is_hidden = false }
        }
      }
    }

    expect_to_show(tab, model)
  }

  // One more change stores whatever was waiting.
  tab.set_storage_full(false)
  delete(tab, 1)
  keep(tab, 1)
  expect_to_show(open_page(), model)
}
