import test_tabs { becomes_true, css, wait }
import ./helpers {
  aim_of, captions, color, down, is_sandy, lamps, open_page, open_studio, pour, set_aim, tally,
}

with test_tabs

test "a copied link pours the same drawing in another browser" {
  tab = open_studio()
  tab.click("Jade")
  pour(tab, [0, 380, 0, 0, 0])
  pour(tab, [61, -300, 60, 120, -230])
  poured = tally(tab)
  tab.click("Save")
  tab.click("Gallery")
  tab.click("Copy a link")
  wait(1s)
  (_, query) = (tab.copied() else "").cut('?')
  expect query == "drawing=jade_0.380.0.0.0.2000_61.-300.60.120.-230.2000"

  friend = open_page("/?{query else ""}", browser: "friend")
  friend.click("Skip to the end")
  expect tally(friend) == poured and aim_of(friend) == [61, -300, 60, 120, -230]
  expect is_sandy(friend, -330.0, 0.0)
    and color(friend, 340.0, 240.0).g > color(friend, 340.0, 240.0).r
  expect friend.is_enabled("Save") and not friend.address().contains("drawing")
}

test "a friend's finished drawing isn't saved unless that's asked for" {
  tab = open_page("/?drawing=moon{"_5.300.0.0.200.2000".repeat(3)}")
  tab.click("Skip to the end")
  expect tally(tab) == [0, 600_000, 0]
  tab.click("Gallery")
  expect tab.is_visible("No drawings yet")
}

test "a damaged link says so, and leaves the page usable" {
  tab = open_page("/?drawing=jade_0.380.0")
  expect tab.has_text(css(".toast"), "damaged")
  tab.click("Puzzles")
  expect tally(tab) == [200_000, 0, 0]
}

test "a downloaded picture is a PNG with a pixel for each cell" {
  code = "rose_60.300.100.0.200.2000"
  tab = open_page("/?drawing={code}")
  tab.click("Skip to the end")
  tab.click("Save")
  tab.click("Gallery")
  tab.click("Download a picture")
  expect becomes_true(10s, () => tab.downloads().size == 1)
  file = tab.downloads()[0]
  expect file.name == "sand-drawing.png"
  expect file.body[1..4] == "PNG".bytes and file.body.be32(16) == 720 and file.body.be32(20) == 520

  // A blank picture would pack into far less.
  expect file.body.size > 100_000
}

test "a friend's drawing saves itself when the player's own swing finishes it" {
  tab = open_page("/?drawing=moon_0.300.0.0.0.2000_0.0.230.0.0.2000_0.300.0.0.0.1500")
  tab.click("Skip to the end")
  expect tally(tab) == [50_000, 550_000, 0]
  set_aim(tab, down)
  tab.click("Release")
  wait(6s)
  expect tally(tab) == [0, 600_000, 0] and tab.has_text(css(".panel"), "Finished and saved.")
  expect lamps(tab) == ["Moon"] and captions(tab) == ["4 swings, 600,000 grains"]
}
