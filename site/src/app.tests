import test_tabs { BrowserTab, css, wait }
import ./helpers { open_page, open_puzzle, open_with_stored, pour, to_and_fro }

with test_tabs

test "every screen fits a small phone" {
  tab = open_page()
  tab.resize(340, 700)
  tab.click("Free drawing")
  pour(tab, [60, 300, 200, 0, 0])
  tab.click("Save")
  for screen in ["Intro", "Puzzles", "Free drawing", "Gallery"] {
    tab.click(screen)
    expect not tab.overflows_horizontally(css("html"))
  }
}

test "the page survives a careless visitor" {
  set_time_limit(5m)
  tab = open_page()
  tab.run_random_steps(120)
  tab.visit("/")
  wait(1s)
  expect tab.count(css(".stage canvas")) == 1
}

test "saved text that's been damaged is no obstacle" {
  tab = open_with_stored([
    ("progress", `{"best": {"1": 9}}`),
    ("gallery", `{"drawings": [{"swings": [{"ticks": -1}]}]}`),
  ])

  tab.click("Puzzles")
  expect tab.texts(css("h2")) == ["1. To and Fro"]
  tab.click("Gallery")
  expect tab.is_visible("No drawings yet")
}

test "saved text of the right shape is refused if it breaks a limit" {
  swing = `{"release":{"knot":0,"pull_x":9,"pull_y":0,"flick_x":0,"flick_y":0},"ticks":2000}`
  tab = open_page()
  for (hints, swings, is_sound) in [(3, 3, true), (4, 4, false)] {
    listed = List.filled(swings, Text(swing)).join(",")
    tab.store(:local, "progress", "\{\"best\":[[1,{hints}]]}")
    tab.store(:local, "gallery", `{"drawings":[{"lamp":"rose","swings":[` + listed + "]}]}")
    tab.reload()
    tab.click("Puzzles")
    expect tab.texts(css("h2")) == [if is_sound { "2. Halo" } else { "1. To and Fro" }]
    tab.click("Gallery")
    expect tab.is_visible("No drawings yet") != is_sound
  }
}

test "a gallery that has a lamp from a later version doesn't vanish without a word" {
  tab = open_with_stored([("gallery", `{"drawings":[{"swings":[],"lamp":"neon"}]}`)])
  tab.click("Gallery")
  expect tab.is_visible("1 drawing can't be read.")
}

test "whatever the page saves is reported if it can't be read, and its text is kept" {
  set_time_limit(2m)
  tab = open_page()
  solve_and_save(tab, 300)
  tab.reload()
  expect not tab.has_text(css("body"), "couldn't be read")

  keys = tab.stored_keys(:local)
  expect keys.size >= 2
  for i, key in keys {
    damaged = (tab.stored(:local, key) else "").first_bytes(9)
    tab.store(:local, key, damaged)
    tab.reload()
    expect tab.has_text(css("body"), "couldn't be read")
    solve_and_save(tab, 100 + i)
    expect tab.stored(:local, "{key}.unread") == damaged
  }
}

fn solve_and_save(tab: BrowserTab, pull: Int) {
  open_puzzle(tab, 1)
  pour(tab, to_and_fro)
  tab.click("Free drawing")
  pour(tab, [0, pull, 0, 0, 0])
  tab.click("Save")
}
