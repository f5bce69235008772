import test_tabs { css, open_blank_tab, wait }
import ./helpers { color, drag, is_aimed_near, open_page, pour, tally, to_and_fro }

with test_tabs

test "the page opens on a drawing that's under way, and goes on to another" {
  tab = open_page()
  expect tab.is_visible("Draw with a swing") and 260_000 <= tally(tab)[1] < 270_000
  wait(16s)
  expect tally(tab) == [0, 400_000, 0]
  wait(5s)
  expect 0 < tally(tab)[1] < 30_000 and color(tab, 350.0, 250.0).b > color(tab, 350.0, 250.0).r
  tab.click("Gallery")
  expect tab.is_visible("No drawings yet")
}

test "someone who wants less motion gets one finished drawing" {
  tab = open_blank_tab()
  tab.set_reduced_motion(true)
  tab.visit("/")
  expect tally(tab) == [0, 400_000, 0]
  wait(7s)
  expect tally(tab) == [0, 400_000, 0]
}

test "taking the funnel on the first screen starts a free drawing" {
  tab = open_page()
  drag(tab, (200.0, 150.0), (250.0, 100.0))
  expect tab.is_visible("Skip to the end") and tally(tab).sum() == 600_000
  expect is_aimed_near(tab, [3, 250, 100, 0, 0])
}

test "someone who has solved a puzzle comes back to the next one" {
  tab = open_page()
  tab.click("Play the puzzles")
  pour(tab, to_and_fro)
  tab.reload()
  expect tab.texts(css("h2")) == ["2. Halo"]
}
