import ./carving { carve, layer }
import ./chisel { Chisel }
import ./geometry { curve_through, point }
import ./helpers { slab }

// A flat wall with one upright groove, down the middle.
fn grooved_wall() -> Surface {
  line = curve_through([point(50, 0), point(50, 100)], 5.0)
  grooves = Chisel { half_width: 3.0, depth: 0.6 }.follow([line], 101, 101)
  carve(slab(101, 101, _ => 0.0), layer([grooves]))
}

// How bright the groove's right side is, compared with its left.
fn contrast(at: Point, lift: F64) -> F64 {
  (wall, light) = (grooved_wall(), Light { at, lift, reach: 600.0 })
  brightness(wall, light, point(52, 50)) / brightness(wall, light, point(48, 50))
}

test "low light from one side lights a groove's far side, and leaves its near side dark" {
  expect contrast(point(-150, 50), lift: 60.0) > 4.0
  expect contrast(point(250, 50), lift: 60.0) < 0.25
}

test "a groove doesn't show head on, or under the flame, or in light that runs along it" {
  expect contrast(point(-150, 50), lift: 3000.0).is_near(1.0, 0.02)
  expect contrast(point(50, 50), lift: 60.0) == 1.0
  expect contrast(point(50, -150), lift: 60.0) == 1.0
}

test "nothing is lit beyond the flame's reach, or off the wall" {
  light = Light { at: point(10, 50), lift: 60.0, reach: 30.0 }
  expect brightness(grooved_wall(), light, point(10, 50)) == 1.0
  expect brightness(grooved_wall(), light, each(point(40, 50), point(-5, 50))) == 0.0
}

test "a picture shows the columns that were asked for" {
  pixels = picture(grooved_wall(), Light { at: point(-150, 50), lift: 60, reach: 600 }, 40, 30)
  reds = List.filled_by(30, x => pixels[(50 * 30 + x) * 4])
  expect reds[8] == reds.min() and reds[12] == reds.max()
}

test "each pixel has its own cell's brightness, wherever the flame is" (x: i8, y: i8) {
  wall = slab(12, 9, at => (at.x * at.y).sin())
  light = Light { at: point(F64(x), F64(y)), lift: 60, reach: 100 }

  // The picture runs past the end of the wall.
  pixels = picture(wall, light, 3, 20)
  for row in 1..8 {
    for column in 3..23 {
      lit = F32(brightness(wall, light, point(F64(column), F64(row))))
      expected = if column < 11 { firelit_color(lit * 160.0, 0.0) } else { 0 }
      expect pixels.le32((row * 20 + column - 3) * 4) == expected
    }
  }
}
