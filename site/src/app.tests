import test_tabs { css, wait }
import ./helpers { open_page, pour, tally }

with test_tabs

test "every screen fits a small phone" {
  tab = open_page()
  tab.resize(340, 700)
  tab.click("Free drawing")
  pour(tab, [60, 300, 200, 0, 0])
  tab.click("Save")
  for screen in ["Intro", "Puzzles", "Free drawing", "Gallery"] {
    tab.click(screen)
    expect not tab.overflows_horizontally(css("html"))
  }
}

test "the page survives a careless visitor" {
  set_time_limit(5m)
  tab = open_page()
  tab.run_random_steps(120)
  tab.visit("/")
  wait(1s)
  expect tab.count(css(".stage canvas")) == 1
}

test "the examples in README.md run as they're shown" {
  tab = open_page()
  tab.click("Play the puzzles")
  expect tab.texts(css("h2")) == ["1. To and Fro"]
  tab.type("Pull across", "270")
  tab.type("Pull down", "-130")
  for button in ["Release", "Skip to the end"] { tab.click(button) }
  expect tab.texts(css(".outcome :is(strong, p, button)")) == ["100%", "Solved!", "Next puzzle"]

  tab.visit("/?drawing=jade_60.310.0.0.240.2000")
  tab.click("Skip to the end")
  expect tally(tab) == [400_000, 200_000, 0]
  for button in ["Save", "Gallery"] { tab.click(button) }
  expect tab.texts(css(".caption p")) == ["Drawing 1 1 swing, 200,000 grains"]
}
