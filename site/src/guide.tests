import test_tabs { css, wait }
import ./playing { arrive }
import ./rules/cave { Cave }
import ./rules/crossings { Crossing, crossings_in }
import ./rules/geometry { point }

with test_tabs

test "the first button lowers the torch to one side, and the hints follow what she does" {
  set_time_limit(120s)
  player = arrive()
  player.tab.click("Hold the torch to one side")
  wait(2s)
  expect player.tab.value("Slant of the light") == "100" and player.is_flame_at(point(440, 130))
  expect player.hint().starts_with("Drag the flame") and not player.tab.is_visible(css("#key-help"))

  player.drag([point(250, 500), point(250, 600)])
  expect player.hint().starts_with("No groove shows there")
  wait(5s)
  expect player.hint().starts_with("Drag the flame")

  player.trace(Cave(1).animals[0].lines[0])
  expect player.hint().starts_with("A line hides")
  player.tab.type("Slant of the light", "20")
  expect player.hint().starts_with("The light is too straight")
}

test "moving the flame without pressing the button lowers it too" {
  set_time_limit(120s)
  player = arrive()
  expect player.tab.is_visible("Hold the torch to one side")
  player.drag([point(700, 250), point(500, 100)])
  expect player.tab.value("Slant of the light") == "100"
  expect not player.tab.is_visible("Hold the torch to one side")
}

test "a stroke that turns onto another animal is told so, and traces only the first" {
  set_time_limit(120s)
  var player = arrive()
  player.tab.click("Hold the torch to one side")
  player.walk_to_panel(2)
  Crossing { at, older, newer, .. } = crossings_in(Cave(1))[0]
  player.hold_torch_at(at - point(200, 200))
  player.drag([at - older.heading * 25.0, at, at + newer.heading * 25.0, at + newer.heading * 30.0])
  expect player.hint().starts_with("That groove belongs to another animal.")
  expect player.captions(2)[0].ends_with("%") and player.captions(2)[1] == "Not found"
}

test "in light that's only half slanting, the hint doesn't deny the grooves that she can trace" {
  set_time_limit(120s)
  player = arrive()
  player.hold_torch_at(point(700, 30))
  player.tab.type("Slant of the light", "59")
  wait(3s)
  player.trace(Cave(1).animals[0].lines[5])
  expect player.captions(1)[0].ends_with("%")
  expect player.hint().starts_with("The light is too straight to show the grooves well.")
}
