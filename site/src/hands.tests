import test_tabs { css, wait }
import ./playing { Player, arrive }
import ./rules/cave { Cave }
import ./rules/geometry { Point }
import ./rules/journal { key_of }

with test_tabs

test "a groove can be traced once the light picks it out, and not before" {
  set_time_limit(120s)
  player = arrive()
  back = Cave(1).animals[0].lines[0]
  player.hold_torch_at(point(700, 60))
  player.tab.type("Slant of the light", "0")
  wait(2s)
  player.trace(back[35..55])
  expect player.captions(1) == ["Not found"] and not player.is_marked_at(back[45])

  // These 20 points, and 3 more at each end, are 26 of about 430 that are needed.
  player.tab.type("Slant of the light", "100")
  wait(2s)
  player.trace(back[35..55])
  expect player.captions(1) == ["6%"] and player.captions(2) == ["Not found", "Not found"]
  expect player.is_marked_at(back[45]) and not player.is_marked_at(back[20])

  // Drawing leaves the torch where it was, and moving with no button down draws nothing.
  player.point_at(back[20])
  wait(1s)
  expect player.is_flame_at(point(700, 60)) and player.captions(1) == ["6%"]
}

test "a groove that's out in the dark can't be traced until the flame comes nearer" {
  set_time_limit(120s)
  player = arrive()

  // The flame lights 840 cells each way, and this is further than that from the horse's face.
  (far_off, face) = (point(170, 680), Cave(1).animals[0].lines[1][..20])
  expect face.all(at => distance(at, far_off) > 840.0)
  player.hold_torch_at(far_off)
  player.trace(face)
  expect player.captions(1) == ["Not found"]
  player.hold_torch_at(point(700, 600))
  player.trace(face)
  expect player.captions(1)[0].ends_with("%")
}

test "a stroke that's interrupted keeps what it had traced, and doesn't go on" {
  set_time_limit(120s)
  player = arrive()
  back = Cave(1).animals[0].lines[0]
  player.tab.type("Slant of the light", "100")
  player.hold_torch_at(point(700, 60))
  (from, to) = (player.on_screen(back[40]), player.on_screen(back[50]))
  player.tab.finger_down(css(".wall"), from.x, from.y)
  player.tab.finger_move(css(".wall"), to.x, to.y)
  player.tab.cancel_touch()
  player.point_at(back[62])
  wait(1s)
  expect player.is_marked_at(back[45]) and not player.is_marked_at(back[60])
  player.tab.reload()
  wait(1s)
  expect player.is_marked_at(back[45])
}

fn Player.touch(self, at: Point, finger: Int = 1) {
  spot = @on_screen(at)
  @tab.finger_down(css(".wall"), spot.x, spot.y, finger: finger)
}

fn Player.slide(self, path: [Point], finger: Int = 1) {
  for part in path.chunks(9) {
    spot = @on_screen(part[0])
    @tab.finger_move(css(".wall"), spot.x, spot.y, finger: finger)
  }
}

const bare_rock = point(250, 560)
const to_one_side = point(440, 130)

test "a mouse traces as usual past a resting finger, which then does nothing" {
  set_time_limit(180s)
  lines = Cave(1).animals[0].lines
  (back, belly) = (lines[0], lines[5])

  // Each has its own browser, so that neither takes in what the other has traced.
  unhindered = arrive(browser: "with no finger down").begin()
  wait(4s)
  unhindered.trace(back)
  traced = unhindered.captions(1)
  expect traced[0].ends_with("%")
  unhindered.tab.close()

  player = arrive(browser: "with a finger down").begin()
  wait(4s)
  player.touch(bare_rock)
  player.trace(back)
  expect player.captions(1) == traced
  journal = player.tab.stored(:local, key_of(1))
  if each(true, false) { player.slide(belly) }
  player.tab.finger_up()
  wait(2s)
  expect player.tab.stored(:local, key_of(1)) == journal and player.is_flame_at(to_one_side)

  player.touch(belly[0])
  player.slide(belly)
  player.tab.finger_up()
  expect player.captions(1) != traced
}

test "what a finger had traced is kept, and its lifting doesn't end the mouse's stroke" {
  set_time_limit(120s)
  (player, back) = (arrive().begin(), Cave(1).animals[0].lines[0])
  wait(4s)
  player.touch(back[35])
  player.slide(back[44..45])
  player.point_at(back[55])
  player.tab.pointer_down()
  player.tab.finger_up()
  player.point_at(back[65])
  player.tab.pointer_up()
  wait(1s)
  expect player.is_marked_at(back[39]) and player.is_marked_at(back[60])
  expect not player.is_marked_at(back[50])
}

test "more of a palm that lands between the mouse's strokes doesn't move the flame" {
  set_time_limit(120s)
  (player, back) = (arrive().begin(), Cave(1).animals[0].lines[0])
  wait(4s)
  player.touch(bare_rock)
  player.trace(back[35..55])
  player.touch(bare_rock + point(40, 0), finger: 2)
  player.tab.finger_up(finger: 2)
  wait(2s)
  expect player.is_marked_at(back[45]) and player.is_flame_at(to_one_side)

  // An interrupted touch is over too.
  player.tab.cancel_touch()
  player.touch(bare_rock)
  player.tab.finger_up()
  wait(2s)
  expect player.is_flame_at(bare_rock)
}

test "fingers that lift while the notebook is open don't shut out the next" {
  set_time_limit(120s)
  player = arrive().begin()
  wait(4s)
  player.touch(bare_rock)
  player.touch(bare_rock + point(40, 0), finger: 2)
  player.drag([to_one_side])
  player.tab.click("Notebook (0)")
  for finger in [1, 2] { player.tab.finger_up(finger: finger) }
  player.tab.click("Back to the wall")
  player.touch(bare_rock)
  player.tab.finger_up()
  wait(2s)
  expect player.is_flame_at(bare_rock)
}
