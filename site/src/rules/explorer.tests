import ./geometry { distance }

fn Explorer.settle(edit self) {
  for _ in 0..200 { @advance(0.05) }
}

test "she carries the flame with her as she walks" {
  var explorer = Explorer()
  explorer.reach_to(point(500, 100))
  explorer.walk_to(1700.0)
  explorer.settle()
  expect explorer.left() == 1000 and distance(explorer.light().at, point(1500, 100)) < 0.01
}

test "she walks no faster than her pace" {
  var explorer = Explorer()
  explorer.walk_to(3000.0)
  explorer.advance(0.1)
  expect explorer.now.place.is_near(810.0, 0.01)
}

type Move = walk(i16) | reach(i16, i16) | slant(i8) | resize(u8, u8) | pass(u8)

test "the view stays on the wall, and the flame stays in view" (moves: List<Move>) {
  var explorer = Explorer()
  for move in moves {
    match move {
      :walk(x) => explorer.walk_to(F64(x))
      :reach(x, y) => explorer.reach_to(point(F64(x), F64(y)))
      :slant(tenths) => explorer.set_slant(F64(tenths) / 10.0)
      :resize(width, height) => explorer.fit_view(F64(width) / F64(height))
      :pass(hundredths) => explorer.advance(F64(hundredths) / 100.0)
    }

    (left, light) = (explorer.left(), explorer.light())
    expect 0 <= left <= wall_width - explorer.view_width
    expect F64(left) < light.at.x < F64(left + explorer.view_width)
    expect 0.0 < light.at.y < F64(wall_height) and light.lift > 0.0
  }
}

test "she can get to every panel, whatever the screen's shape" (width: u8, height: u8) {
  var explorer = Explorer()
  explorer.fit_view(F64(width) / F64(height))
  for i, panel in panels {
    explorer.walk_to(panel.middle.x)
    expect explorer.panel() == i
  }
}

test "she stops at each panel, or on a narrow screen at its sides too" {
  var explorer = Explorer()
  expect explorer.next_stop(1.0) == 1600.0 and explorer.next_stop(-1.0) is none
  explorer.fit_view(0.8)
  expect explorer.next_stop(1.0) == 880.0 and explorer.next_stop(-1.0) == 520.0
}
