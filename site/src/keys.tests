import test_tabs { BrowserTab, css, wait }
import ./playing { arrive }

with test_tabs

fn hold(tab: BrowserTab, key: Str, time: Duration) {
  tab.key_down(key)
  wait(time)
  tab.key_up(key)
}

test "the keyboard alone moves the flame and traces" {
  set_time_limit(120s)
  player = arrive()
  player.tab.press("enter")
  expect player.tab.is_visible(css("#key-help"))
  hold(player.tab, "up", 1500ms)
  player.tab.press("space")
  wait(1s)
  expect player.is_flame_at(point(700, 105))

  hold(player.tab, "down", 1500ms)
  expect player.captions(1) == ["Not found"]
  player.tab.key_down("space")
  hold(player.tab, "right", 1s)
  player.tab.key_up("space")
  expect player.captions(1)[0].ends_with("%")
}

test "a stroke ends if the focus leaves while Space is down" {
  set_time_limit(120s)
  player = arrive()
  player.tab.press("enter")
  wait(2s)
  player.tab.key_down("space")
  player.tab.focus("Slant of the light")
  player.tab.key_up("space")
  player.tab.focus("The cave wall")
  hold(player.tab, "right", 1s)
  expect player.captions(1) == ["Not found"]
}
