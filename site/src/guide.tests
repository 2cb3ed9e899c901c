import test_tabs { css, wait }
import ./playing { all_ten, arrive, journal_with }
import ./rules/cave { Cave }
import ./rules/crossings { Crossing, crossings_in }
import ./rules/geometry { point }

with test_tabs

test "the first button lowers the torch to one side, and the hints follow what she does" {
  set_time_limit(120s)
  player = arrive().begin()
  wait(2s)
  expect player.tab.value("Slant of the light") == "100" and player.is_flame_at(point(440, 130))
  expect player.hint().starts_with("Drag the flame") and not player.tab.is_visible(css("#key-help"))

  player.drag([point(250, 500), point(250, 600)])
  expect player.hint().starts_with("No groove shows there")
  wait(5s)
  expect player.hint().starts_with("Drag the flame")

  player.trace(Cave(1).animals[0].lines[0])
  expect player.hint().starts_with("A line hides")
  player.tab.type("Slant of the light", "20")
  expect player.hint().starts_with("The light is too straight")
}

test "moving the flame without pressing the button lowers it too" {
  set_time_limit(120s)
  player = arrive()
  expect player.tab.is_visible("Hold the torch to one side")
  player.drag([point(700, 250), point(500, 100)])
  expect player.tab.value("Slant of the light") == "100"
  expect not player.tab.is_visible("Hold the torch to one side")
}

test "a stroke that turns onto another animal is told so, and traces only the first" {
  set_time_limit(120s)
  var player = arrive().begin()
  player.walk_to_panel(2)
  Crossing { at, older, newer, .. } = crossings_in(Cave(1))[0]
  player.hold_torch_at(at - point(200, 200))
  player.drag([at - older.heading * 25.0, at, at + newer.heading * 25.0, at + newer.heading * 30.0])
  expect player.hint().starts_with("That groove belongs to another animal.")
  expect player.captions(2)[0].ends_with("%") and player.captions(2)[1] == "Not found"
}

test "in light that's only half slanting, the hint doesn't deny the grooves that she can trace" {
  set_time_limit(120s)
  player = arrive()
  player.hold_torch_at(point(700, 30))
  player.tab.type("Slant of the light", "59")
  wait(3s)
  player.trace(Cave(1).animals[0].lines[5])
  expect player.captions(1)[0].ends_with("%")
  expect player.hint().starts_with("The light is too straight to show the grooves well.")
}

test "the hint asks for lower light with the slider at 59, and not at 60" {
  set_time_limit(120s)
  player = arrive().begin()
  player.tab.type("Slant of the light", "59")
  expect player.hint()
    == "The light is too straight to show the grooves well. Slide it toward Slanting."
  player.tab.type("Slant of the light", "60")
  expect player.hint()
    == "Drag the flame to move the light. Draw along any groove that you can see."
}

test "with one of a panel's two animals finished, the hint says that there's another" {
  set_time_limit(120s)
  var player = arrive(journal_with([1])).begin()
  player.walk_to_panel(2)
  expect player.captions(2) == ["Grazing mare", "Not found"]
  expect player.hint() == "Another animal is tangled up in this rock."
}

test "with every animal finished, the hint speaks of an unread ring only at that ring's panel" {
  set_time_limit(120s)

  // Ring 9 is that of the bison and the hind.
  var player = arrive(journal_with(all_ten, crossings: all_ten.filter(ring => ring != 9))).begin()
  player.walk_to_panel(3)
  expect player.hint() == "You have drawn every animal in the cave. They're all in your notebook."
  player.walk_to_panel(4)
  expect player.hint()
    == "Which groove was cut later? Put the lens to a ring, where two grooves cross."
}
