// A save that fails is made good by the next, and takes nothing from another tab. This has
// drawings and solutions. Lamps are in relight.tests and twins.tests, hints in hints.tests, and
// tries in journal.tests.
import random
import test_tabs { BrowserTab, css, wait }
import ./helpers {
  across, answer_to, captions, delete, down, halo, lamps, open_after_saving, open_page, open_puzzle,
  open_studio, pour, pretzel, says_save_failed, solved, to_and_fro,
}
import ./rules/lamp { Lamp }

with test_tabs

test "a drawing isn't called saved when the browser has no room for it" {
  tab = open_page()
  tab.set_storage_full(true)
  tab.click("Free drawing")
  for _ in 0..3 { pour(tab, across) }
  expect not tab.has_text(css(".panel"), "Finished and saved.")
  tab.set_storage_full(false)
  tab.click("Save")
  tab.reload()
  expect captions(tab).size == 1
}

test "two tabs save into one gallery" {
  first = open_after_saving(across)
  second = open_after_saving(down)
  expect captions(first).size == 2 and captions(second).size == 2
}

test "a drawing that there was no room for is saved later, beside another tab's" {
  first = open_studio()
  pour(first, across)
  first.set_storage_full(true)
  first.click("Save")
  expect says_save_failed(first)
  first.set_storage_full(false)

  second = open_studio()
  for _ in 0..2 { pour(second, down) }
  second.click("Save")

  first.click("Save")
  expect first.is_visible("Saved") and not says_save_failed(first)
  for tab in [first, second, open_page()] {
    expect captions(tab) == ["1 swing, 200,000 grains", "2 swings, 400,000 grains"]
  }

  first.reload()
  expect first.browser_messages().is_empty()
}

test "a solution that there was no room for is saved with the next, beside another tab's" {
  first = open_page()
  first.set_storage_full(true)
  open_puzzle(first, 1)
  pour(first, to_and_fro)
  expect says_save_failed(first)
  first.set_storage_full(false)

  second = open_page()
  open_puzzle(second, 8)
  pour(second, pretzel)

  open_puzzle(first, 2)
  pour(first, halo)
  for tab in [open_page(), first, second] {
    expect solved(tab) == ["Puzzle 1, solved", "Puzzle 2, solved", "Puzzle 8, solved"]
    expect not says_save_failed(tab)
  }
}

// The drawings below are one short swing, and are told apart by their lamps.
fn open_with_swing() -> BrowserTab {
  tab = open_page("/?drawing=amber_0.300.0.0.0.1")
  wait(1s)
  tab
}

test "a save takes in what a frozen tab has missed" {
  tab = open_with_swing()
  tab.click("Save")
  with_amber = tab.stored(:local, "gallery") else ""
  tab.click("Jade")
  tab.click("Save")
  tab.store(:local, "gallery", with_amber.replace("amber", "rose"), is_heard: false)
  tab.click("Moon")
  tab.click("Save")
  expect lamps(open_page()) == ["Moon", "Rose"]
}

test "a frozen tab can save a drawing again, having missed its deletion" {
  tab = open_studio()
  for _ in 0..3 { pour(tab, across) }
  tab.store(:local, "gallery", `{"drawings":[]}`, is_heard: false)
  tab.click("Undo")
  pour(tab, across)
  expect tab.is_visible("Saved") and lamps(open_page()) == ["Amber"]
}

test "a drawing that failed here, and that another tab has saved and deleted, stays deleted" {
  (first, second) = (open_with_swing(), open_with_swing())
  first.set_storage_full(true)
  first.click("Save")
  first.set_storage_full(false)
  second.click("Save")
  second.click("Gallery")
  second.click("Delete")
  first.click("Jade")
  first.click("Save")
  expect lamps(second) == ["Jade"]
}

// A wish is whether a tab wants a drawing in the gallery.
fn granted(wishes: Map<Text, Bool>, stored: [Text]) -> List<Text> {
  Lamp.all.map(lamp => Text(lamp.label)).filter(name => wishes.get(name) else stored.has(name))
}

test "two tabs that save and delete as room comes and goes lose nothing, and bring nothing back" {
  set_time_limit(5m)
  var rng = random.new(each(1, 2, 3))
  tabs = [open_with_swing(), open_with_swing()]
  onlooker = open_page()
  var stored = List<Text>(), wishes = List.filled(2, Map<Text, Bool>())
  for _ in 0..24 {
    (who, lamp, is_full) = (rng.below(2), Lamp.all[rng.below(3)], rng.below(2) == 0)
    tab = tabs[who]
    tab.set_storage_full(is_full)
    at = lamps(tab).find(lamp.label)
    is_shown = at is not none
    saves: List<Bool> = if is_shown and rng.below(3) == 0 { [false, true] } else { [not is_shown] }
    for is_wanted in saves {
      if not is_wanted {
        delete(tab, 1 + (at else panic("it's shown")))
      } else if is_shown {
        tab.click("Keep it")
      } else {
        for button in ["Free drawing", lamp.label, "Save"] { tab.click(button) }
      }

      wishes[who][lamp.label] = is_wanted
      if not is_full { expect not says_save_failed(tab) }
      if not says_save_failed(tab) { stored = granted(wishes[who], stored) }

      // A wish that has come true is over, whichever tab it was that saved.
      for edit left in wishes { left.retain((name, wanted) => wanted != stored.has(name)) }
    }

    if tab.is_visible("Keep it") { wait(11s) }
    in_order = lamps(onlooker)
    expect in_order.sorted() == stored.sorted()
    for i, other in tabs {
      shown = lamps(other)
      expect shown.sorted() == granted(wishes[i], stored).sorted()
      if wishes[i].is_empty() { expect shown == in_order }
    }
  }
}

test "two tabs that solve puzzles as room comes and goes lose none of them" {
  set_time_limit(5m)
  var rng = random.new(each(1, 2))
  tabs = [open_page(), open_page()]
  onlooker = open_page()
  var stored = List<Int>(), unsaved = List.filled(2, List<Int>())
  for number in 1..=8 {
    (who, is_full) = (rng.below(2), rng.below(2) == 0)
    tabs[who].set_storage_full(is_full)
    open_puzzle(tabs[who], number)
    pour(tabs[who], answer_to(number))
    unsaved[who].push(number)
    if not is_full { stored.append(replace(edit unsaved[who], [])) }

    expect solved(onlooker) == stored.sorted().map(n => "Puzzle {n}, solved")
    for i, tab in tabs {
      expect solved(tab) == (stored + unsaved[i]).sorted().map(n => "Puzzle {n}, solved")
      expect says_save_failed(tab) == not unsaved[i].is_empty()
    }
  }
}
