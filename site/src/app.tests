import test_tabs { css, open_tab, wait }

with test_tabs

test "a release dims the glass" {
  tab = open_tab("/")
  tab.set_frame_rate(4)
  expect tab.color_at(css("canvas"), 297.0, 410.0).g > 200
  tab.click("Release")
  wait(21s)
  expect tab.color_at(css("canvas"), 297.0, 410.0).g < 150
}
