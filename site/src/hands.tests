import json
import test_tabs { css, wait }
import ./playing { arrive }
import ./rules/cave { Cave }
import ./rules/journal { Journal }

with test_tabs

test "a groove can be traced once the light picks it out, and not before" {
  set_time_limit(120s)
  player = arrive()
  back = Cave(1).animals[0].lines[0]
  player.hold_torch_at(point(700, 60))
  player.tab.type("Slant of the light", "0")
  wait(2s)
  player.trace(back[35..55])
  expect player.captions(1) == ["Not found"] and not player.is_marked_at(back[45])

  // These 20 points, and 3 more at each end, are 26 of about 430 that are needed.
  player.tab.type("Slant of the light", "100")
  wait(2s)
  player.trace(back[35..55])
  expect player.captions(1) == ["6%"] and player.captions(2) == ["Not found", "Not found"]
  expect player.is_marked_at(back[45]) and not player.is_marked_at(back[20])

  // Drawing leaves the torch where it was, and moving with no button down draws nothing.
  player.point_at(back[20])
  wait(1s)
  expect player.is_flame_at(point(700, 60)) and player.captions(1) == ["6%"]
}

test "a groove that's out in the dark can't be traced until the flame comes nearer" {
  set_time_limit(120s)
  player = arrive()

  // The flame lights 840 cells each way, and this is further than that from the horse's face.
  (far_off, face) = (point(170, 680), Cave(1).animals[0].lines[1][..20])
  expect face.all(at => distance(at, far_off) > 840.0)
  player.hold_torch_at(far_off)
  player.trace(face)
  expect player.captions(1) == ["Not found"]
  player.hold_torch_at(point(700, 600))
  player.trace(face)
  expect player.captions(1)[0].ends_with("%")
}

test "a stroke that's interrupted keeps what it had traced, and doesn't go on" {
  set_time_limit(120s)
  player = arrive()
  back = Cave(1).animals[0].lines[0]
  player.tab.type("Slant of the light", "100")
  player.hold_torch_at(point(700, 60))
  (from, to) = (player.on_screen(back[40]), player.on_screen(back[50]))
  player.tab.finger_down(css(".wall"), from.x, from.y)
  player.tab.finger_move(css(".wall"), to.x, to.y)
  player.tab.cancel_touch()
  player.point_at(back[62])
  wait(1s)
  expect player.is_marked_at(back[45]) and not player.is_marked_at(back[60])
  player.tab.reload()
  wait(1s)
  expect player.is_marked_at(back[45])
}

test "the stroke that finishes an animal makes all of it flare, and then that fades" {
  set_time_limit(120s)
  cave = Cave(1)
  var journal = Journal {}

  // This leaves it a few spots short, with none of its back traced.
  count = cave.spots.count(spot => spot.animal == 0)
  for i in count / 5 + 5..count { journal.tracing.spots.add(i) }
  player = arrive(json.encode(journal))
  back = cave.animals[0].lines[0]
  beside = player.on_screen(back[60] - point(0, 7))
  player.hold_torch_at(point(700, 60))
  player.trace(back[35..50])
  wait(600ms)
  expect player.tab.color_at(css("#overlay"), beside.x, beside.y).a > 0
  wait(3s)
  expect player.tab.color_at(css("#overlay"), beside.x, beside.y).a == 0
  expect player.is_marked_at(back[60]) and player.captions(1) == ["Galloping horse"]
}
