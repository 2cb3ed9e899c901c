import ./geometry { curve_through }

const chisel = Chisel { half_width: 2.0, depth: 1.0 }

test "a groove is deepest along its middle, and shallower at its ends" {
  grooves = chisel.follow([curve_through([point(5, 10), point(55, 10)], 5.0)], 60, 20)
  expect List.filled_by(5, i => grooves.get((8 + i) * 60 + 30) else 0) == [0, 576, 1024, 576, 0]
  expect grooves.get(10 * 60 + 5) == 716
}

test "a line that runs off the edge doesn't come back on the other side" {
  grooves = chisel.follow([[point(-20, -3), point(5, 3)]], 60, 20)
  expect grooves.size > 0 and grooves.all((cell, _) => cell >= 0 and cell % 60 < 8)
}
