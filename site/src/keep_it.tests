// Deletions can be taken back in any order.
import test_tabs { BrowserTab, css }
import ./helpers { bulb, delete, lamps, open_gallery, open_page }

with test_tabs

// Presses Keep it on one of the toasts, where the oldest is 1.
fn keep(tab: BrowserTab, toast: Int) {
  tab.click(css(".toast:nth-last-child({toast}) button", text: "Keep it"))
}

test "two cards that look alike both come back, in the order that they were deleted" {
  tab = open_page("/?drawing=amber_60.310.0.0.240.2000")
  for button in ["Skip to the end", "Save", "Jade", "Save", "Gallery"] { tab.click(button) }
  lamp = each("Jade", "Amber")
  tab.click(bulb(1, lamp))
  for _ in 0..2 { delete(tab, 1) }
  keep(tab, 1)
  tab.click(bulb(1, lamp))
  keep(tab, 1)
  expect lamps(tab) == [lamp, lamp]
  tab.reload()
  expect lamps(tab) == [lamp, lamp]
}

const orders: List<List<Text>> = [
  ["Amber", "Moon", "Rose"],
  ["Amber", "Rose", "Moon"],
  ["Moon", "Amber", "Rose"],
  ["Moon", "Rose", "Amber"],
  ["Rose", "Amber", "Moon"],
  ["Rose", "Moon", "Amber"],
]

fn place_of(lamp: Text, among: [Text]) -> Int { 1 + (among.find(lamp) else panic("it's there")) }

test "three deletions in any order, taken back in any order, leave the cards as they were" {
  set_time_limit(3m)
  tab = open_gallery([
    "jade_0.9.0.0.0.4", "rose_0.9.0.0.0.3", "moon_0.9.0.0.0.2", "amber_0.9.0.0.0.1",
  ])
  deleted = each(orders)
  for kept in orders {
    for lamp in deleted { delete(tab, place_of(lamp, lamps(tab))) }
    for i, lamp in kept {
      keep(tab, place_of(lamp, deleted.filter(it => kept[i..].has(it))))
    }

    for _ in 0..2 {
      expect lamps(tab) == ["Jade", "Rose", "Moon", "Amber"]
      expect tab.texts(css(".caption p"))
        == [4, 3, 2, 1].map(n => "Drawing {n} 1 swing, {n}00 grains")
      tab.reload()
    }

    tab.click("Gallery")
  }
}
