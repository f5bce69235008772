import test_tabs { css, wait }
import ./helpers { open_page, pour }

with test_tabs

test "every screen fits a small phone" {
  tab = open_page()
  tab.resize(340, 700)
  tab.click("Free drawing")
  pour(tab, [60, 300, 200, 0, 0])
  tab.click("Save")
  for screen in ["Intro", "Puzzles", "Free drawing", "Gallery"] {
    tab.click(screen)
    expect not tab.overflows_horizontally(css("html"))
  }
}

test "the page survives a careless visitor" {
  set_time_limit(5m)
  tab = open_page()
  tab.run_random_steps(120)
  tab.visit("/")
  wait(1s)
  expect tab.count(css(".stage canvas")) == 1
}
