import ./geometry { curve_through }

const chisel = Chisel { half_width: 2.0, depth: 1.0 }

test "a groove is deepest along its middle, and shallower at its ends" {
  grooves = chisel.follow([curve_through([point(5, 10), point(55, 10)], 5.0)], 60, 20)
  expect List.filled_by(5, i => grooves.get((8 + i) * 60 + 30) else 0) == [0, 576, 1024, 576, 0]
  expect grooves.get(10 * 60 + 5) == 716
}

test "a line that runs off the edge doesn't come back on the other side" {
  grooves = chisel.follow([[point(-20, -3), point(5, 3)]], 60, 20)
  expect grooves.size > 0 and grooves.all((cell, _) => cell >= 0 and cell % 60 < 8)
}

// Works out one cell's depth by trying every piece of every line.
fn plain_depth(at: Point, lines: [Line]) -> Int {
  var deepest = 0.0
  for line in lines {
    for i in 1..line.size {
      weight = [0.7, 0.85].get(min(i, line.size - i) - 1) else 1.0
      share = distance_to_segment(at, line[i - 1], line[i]) / chisel.half_width
      if share < 1.0 {
        deepest = max(deepest, weight * (1.0 - share * share).powi(2))
      }
    }
  }

  (deepest * 1024.0).to_int_clamped()
}

test "each cell is as deep as the deepest pass over it, on any lines" (knots: [[(i8, i8)]]) {
  lines = knots.map(line => line.map(((x, y)) => point(F64(x), F64(y)) / 7.0 + 6.0))
  grooves = chisel.follow(lines, 16, 12)
  for cell in 0..16 * 12 {
    // The two round differently, by at most one step in 1,024.
    expected = plain_depth(point(F64(cell % 16), F64(cell / 16)), lines)
    expect (Int(grooves.get(cell) else 0) - expected).abs() <= 1
  }
}
