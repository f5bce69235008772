// A drawing that isn't in the gallery is never lost without a word, however it came to be unsaved.
// Clearing the glass offers to put it back, and the browser asks before the page is left.
import json
import test_tabs { BrowserTab, wait }
import ./helpers {
  across, asks_before_leaving, delete, down, drag, gallery_text, is_sandy, lamps, open_after_saving,
  open_page, open_studio, open_with_stored, pour, pour_again, set_aim, tally,
}
import ./rules/gallery { Gallery }

with test_tabs

const swing_across = "_0.300.0.0.0.2000"

test "swept sand can be put back, even from the middle of a swing" {
  tab = open_studio()
  set_aim(tab, across)
  tab.click("Release")
  wait(15s)
  before = tally(tab)
  tab.click("Sweep")
  expect tally(tab) == [600_000, 0, 0]
  tab.click("Put it back")
  wait(1s)
  expect tally(tab) == before and is_sandy(tab, -150.0, 0.0)
}

test "pouring a drawing again doesn't cost the unsaved one that's on the table" {
  tab = open_after_saving(across)
  tab.click("Sweep")
  pour(tab, down)
  pour(tab, down)
  pour_again(tab, 1)
  wait(5s)
  expect 40_000 < tally(tab)[1] <= 50_000
  tab.click("Skip to the end")
  expect is_sandy(tab, -150.0, 0.0) and tab.is_disabled("Saved")

  tab.click("Put it back")
  wait(1s)
  expect tally(tab) == [200_000, 400_000, 0] and is_sandy(tab, 0.0, 120.0)
}

test "a saved drawing isn't called unsaved because it's only half poured" {
  tab = open_after_saving(across)
  for _ in 0..2 {
    pour_again(tab, 1)
    wait(2s)
  }

  expect not tab.is_visible("Put it back")
}

test "a friend's finished drawing can be put back after a release has swept it away" {
  tab = open_page("/?drawing=moon{"_5.300.0.0.200.2000".repeat(3)}")
  tab.click("Skip to the end")
  tab.click("Release")
  tab.click("Put it back")
  wait(1s)
  expect tally(tab) == [0, 600_000, 0]
}

test "a friend's drawing that's swept while it's being poured is put back whole" {
  tab = open_page("/?drawing=moon{"_5.300.0.0.200.2000".repeat(3)}")
  wait(2s)
  tab.click("Sweep")
  tab.click("Put it back")
  wait(1s)
  expect tally(tab) == [0, 600_000, 0]
}

test "the browser asks before a reload loses a swing that isn't saved" {
  tab = open_studio()
  pour(tab, across)
  tab.reload()
  expect tab.browser_messages() == ["Leave site?"]
}

// The ways that the free table can come to hold such a drawing.
table Unsaved | lamp: Str | swings: Size {
  begun       | "amber"   | 1
  arriving    | "moon"    | 3
  linked      | "moon"    | 3
  relit       | "jade"    | 3
  deleted     | "amber"   | 3
}

fn Unsaved.code(self) -> Text { @lamp + swing_across.repeat(@swings) }

// The gallery has one other drawing, to pour in its place.
fn open_with(unsaved: Unsaved) -> BrowserTab {
  is_from_link = unsaved is :arriving | :linked
  address = if is_from_link { "/?drawing={unsaved.code()}" } else { "/" }
  tab = open_with_stored([("gallery", gallery_text(["rose_0.0.200.0.0.50"]))], address: address)
  tab.click("Free drawing")
  if not is_from_link {
    for _ in 0..unsaved.swings { pour(tab, across) }
  }

  match unsaved {
    :begun => {}
    :arriving => wait(2s)
    :linked => tab.click("Skip to the end")
    :relit => tab.click("Jade")
    :deleted => {
      tab.click("Gallery")
      delete(tab, 1)
      tab.click("Free drawing")
    }
  }

  tab
}

type Clearing = sweep | other_drawing | button | key | drag

fn clear_by(tab: BrowserTab, clearing: Clearing) {
  match clearing {
    :sweep => tab.click("Sweep")
    :other_drawing => pour_again(tab, lamps(tab).size)
    :button => tab.click("Release")
    :key => tab.press("r")
    :drag => drag(tab, (100.0, 150.0), (200.0, 100.0))
  }
}

fn newest_saved(tab: BrowserTab) -> Text {
  json.decode<Gallery>(tab.stored(:local, "gallery") else "").cards[0].drawing().code()
}

test "whatever clears the glass offers to put back the whole of an unsaved drawing" {
  set_time_limit(3m)
  (unsaved, clearing) = (each(Unsaved.all), each(Clearing.all))

  // A release only clears the glass when the funnel is empty.
  if unsaved is :begun | :arriving and clearing is :button | :key | :drag { return }

  tab = open_with(unsaved)
  clear_by(tab, clearing)
  tab.click("Put it back")
  wait(1s)
  tab.click("Save")
  expect newest_saved(tab) == unsaved.code()
}

test "the browser asks before any unsaved drawing is left, in or out of sight" {
  set_time_limit(3m)
  tab = open_with(each(Unsaved.all))
  tab.click(each("Free drawing", "Gallery"))
  expect asks_before_leaving(tab)
}

test "it asks in the middle of a first swing, and from every screen" {
  set_time_limit(2m)
  tab = open_studio()
  tab.click("Release")
  wait(1s)
  tab.click(each("Intro", "Puzzles", "Free drawing", "Gallery"))
  expect asks_before_leaving(tab)
}

test "it asks if the gallery has a drawing that the browser had no room for" {
  tab = open_with(:begun)
  tab.set_storage_full(true)
  tab.click("Save")
  tab.click("Undo")
  expect asks_before_leaving(tab)
}

test "it doesn't ask when nothing would be lost" {
  set_time_limit(2m)
  steps: [List<Text>] = [
    ["Save"],
    ["Undo"],
    ["Save", "Intro"],
    ["Save", "Puzzles", "Release"],
    ["Sweep", "Gallery", "Pour it again"],
  ]

  tab = open_with(:begun)
  for button in each(steps) { tab.click(button) }
  expect not asks_before_leaving(tab)
}
