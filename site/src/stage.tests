import test_tabs { css, wait }
import ./playing { arrive }
import ./rules/cave { Cave, panels }

with test_tabs

test "a groove is blank head on, and its bright side is the one that faces a low flame" {
  set_time_limit(120s)
  (player, cave) = (arrive(), Cave(1))
  expect player.contrast_of_back(cave, 0).abs() <= 3

  player.tab.type("Slant of the light", "100")
  player.hold_torch_at(point(700, 60))
  expect player.contrast_of_back(cave, 0) > 25
  player.hold_torch_at(point(700, 640))
  expect player.contrast_of_back(cave, 0) < -25

  player.tab.type("Slant of the light", "0")
  wait(2s)
  expect player.contrast_of_back(cave, 0).abs() <= 3
}

test "the flame can be dragged, and doesn't jump as it's picked up" {
  set_time_limit(120s)
  player = arrive()
  expect player.is_flame_at(point(700, 250))
  player.drag([point(730, 250), point(530, 400)])
  wait(1s)
  expect player.is_flame_at(point(500, 400)) and not player.is_flame_at(point(700, 250))
}

test "walking on brings the next panel's animals under the torch" {
  set_time_limit(120s)
  var player = arrive()
  expect player.tab.is_disabled("Walk back")
  player.tab.type("Slant of the light", "100")
  player.hold_torch_at(point(700, 40))
  player.tab.click("Walk on")
  wait(3s)
  player.place = panels[1].middle.x
  expect player.contrast_of_back(Cave(1), 2) > 15
  for _ in 0..2 { player.tab.click("Walk on") }
  expect player.tab.is_disabled("Walk on")
}

test "she walks when the flame is held at the edge, or when the wheel turns" {
  set_time_limit(120s)
  player = arrive()
  player.point_at(point(700, 250))
  player.tab.pointer_down()
  player.tab.point_at(css(".wall"), 895, 100)
  wait(4s)
  player.tab.pointer_up()
  expect player.tab.attribute(css("#panel-2"), "aria-current") == "location"
  player.tab.scroll_by(css(".wall"), 0, -900)
  expect player.tab.attribute(css("#panel-1"), "aria-current") == "location"
}

test "a right click doesn't call the flame, and the wheel does nothing while the button is down" {
  set_time_limit(120s)
  player = arrive()
  tab = player.tab
  tab.click("Hold the torch to one side")
  tab.right_click(css(".wall"))
  wait(2s)
  expect player.is_flame_at(point(440, 130))

  player.point_at(point(250, 560))
  tab.pointer_down()
  tab.scroll_by(css(".wall"), 0, 900)
  expect tab.attribute(css("#panel-1"), "aria-current") == "location"
  tab.pointer_up()
  tab.scroll_by(css(".wall"), 0, 900)
  expect tab.attribute(css("#panel-2"), "aria-current") == "location"
}

test "a touch that's interrupted moves nothing, and nor does a second finger" {
  set_time_limit(120s)
  player = arrive()
  player.tab.finger_down(css(".wall"), 200, 100)
  player.tab.finger_down(css(".wall"), 300, 100, finger: 2)
  player.tab.finger_up(finger: 2)
  player.tab.cancel_touch()
  wait(1s)
  expect player.is_flame_at(point(700, 250))
  player.hold_torch_at(point(500, 100))
  expect player.is_flame_at(point(500, 100))
}

// Presses the rock, slides this many pixels to the right, and says whether the flame then comes.
fn calls_the_flame(window: (Int, Int), is_finger: Bool, slide: F64) -> Bool {
  tab = arrive().tab
  tab.resize(window.0, window.1)
  tab.type("Slant of the light", "100")
  wait(1s)
  box = tab.bounding_box(css(".wall"))
  (x, y) = (0.25 * box.width, 0.2 * box.height)
  if is_finger {
    tab.finger_down(css(".wall"), x, y)
    tab.finger_move(css(".wall"), x + slide, y)
    tab.finger_up()
  } else {
    tab.point_at(css(".wall"), x, y)
    tab.pointer_down()
    tab.point_at(css(".wall"), x + slide, y)
    tab.pointer_up()
  }

  wait(2s)
  color = tab.color_at(css("#overlay"), x, y)
  color.a == 255 and color.r == 255
}

test "on a phone that's on its side, a tap that wobbles still sends the flame" {
  set_time_limit(120s)
  expect calls_the_flame((740, 360), is_finger: true, slide: 5.0)
}

test "in any window, a press is a tap or a stroke by how far it moves on the screen" {
  set_time_limit(240s)
  window = each((740, 360), (360, 740), (1000, 1100))
  (is_finger, slide, is_tap) =
    each((true, 8.0, true), (true, 14.0, false), (false, 5.0, true), (false, 9.0, false))
  expect calls_the_flame(window, is_finger, slide) == is_tap
}
