import test_tabs { css, open_tab, wait }

with test_tabs

test "a release dims the glass" {
  tab = open_tab("/")
  tab.set_frame_rate(4)
  expect tab.color_at(css("canvas"), 297.0, 410.0).g > 200
  tab.click("Release")
  wait(21s)
  expect tab.color_at(css("canvas"), 297.0, 410.0).g < 150
}

test "a funnel that's pulled aside and let go swings from there" {
  tab = open_tab("/")
  tab.set_frame_rate(4)
  tab.point_at(css("canvas"), 420.0, 456.0)
  tab.pointer_down()
  tab.point_at(css("canvas"), 720.0, 456.0)
  wait(1s)
  tab.pointer_up()
  wait(21s)
  expect tab.color_at(css("canvas"), 600.0, 456.0).g < 100
  expect tab.color_at(css("canvas"), 600.0, 556.0).g > 200
}
