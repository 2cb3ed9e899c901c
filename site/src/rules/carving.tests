import ./chisel { Chisel }
import ./geometry { curve_through, point }
import ./helpers { slab }

const deep_across = Chisel { half_width: 4.0, depth: 2.0 }.follow(
  [curve_through([point(0, 20), point(40, 20)], 2.0)],
  41,
  41,
)

const shallow_down = Chisel { half_width: 2.0, depth: 1.0 }.follow(
  [curve_through([point(20, 0), point(20, 40)], 2.0)],
  41,
  41,
)

test "a later groove runs unbroken through an earlier one, even if that's deeper" {
  wall = carve(slab(41, 41, _ => 0.0), layer([deep_across, shallow_down]))
  for y in 10..=30 {
    expect wall.heights[y * 41 + 19..y * 41 + 22] == [-576, -1024, -576]
  }

  expect wall.height_at(point(18, 20)) == -2048
}

test "the cell where two grooves cross belongs to the later" {
  middle = 20 * 41 + 20
  expect layer([deep_across, shallow_down]).get(middle) == Cut { animal: 1, depth: 1024 }
  expect layer([shallow_down, deep_across]).get(middle) == Cut { animal: 1, depth: 2048 }
}

test "with no animals, the rock is as it was" {
  rock = slab(5, 4, at => at.x)
  expect carve(rock, layer([])) == rock
}
