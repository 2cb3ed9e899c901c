import test_tabs { css, open_tab, wait }

with test_tabs

test "the light goes where the wall is clicked" {
  set_time_limit(120s)
  tab = open_tab("/")
  tab.set_frame_rate(2)
  wait(1s)
  expect tab.color_at(css("#rock"), 200, 300).r < tab.color_at(css("#rock"), 700, 300).r
  tab.point_at(css(".wall"), 200, 300)
  tab.pointer_down()
  tab.pointer_up()
  wait(1s)
  expect tab.color_at(css("#rock"), 200, 300).r > tab.color_at(css("#rock"), 700, 300).r
}
