import ./crossings { crossings_in }
import ./dots { Strand }
import ./geometry { distance, point }
import ./surface { steps_per_cell }

// The highest step, in cells, that's met in going along a groove's floor through a close-up's
// middle.
fn highest_step(surface: Surface, strand: Strand) -> F64 {
  floor =
    List.filled_by(100, i => surface.height_at(point(200, 200) + strand.heading * F64(i - 50)))
  List.filled_by(99, i => F64(floor[i + 1] - floor[i]).abs() / steps_per_cell).max() else 0.0
}

test "close up, the newer groove's floor is unbroken, and the older's is blocked" {
  set_time_limit(120s)
  cave = Cave(each(1..=20))
  crossings = crossings_in(cave)

  // Each animal but a panel's first has one, apart from one in cave 19 that has none that's clear.
  newer: List<Int> = if cave.number == 19 { [2, 4, 5, 8, 9] } else { [2, 4, 5, 7, 8, 9] }
  expect crossings.map(crossing => crossing.newer.animal).sorted() == newer
  for crossing in crossings {
    surface = close_up(cave, Layers(), crossing.at)
    expect highest_step(surface, crossing.newer) < 1.5
    expect highest_step(surface, crossing.older) > 3.0
  }
}

test "close up, both grooves are dotted, and each dot is in the glass and in its own animal's cut" {
  set_time_limit(120s)
  cave = Cave(each(1..=20))
  for crossing in crossings_in(cave) {
    surface = patch_at(cave.wall, crossing.at)
    carving = layer(cave.animals.map(animal => magnified_grooves(animal, crossing.at)))
    for strand in [crossing.older, crossing.newer] {
      expect strand.dots.size > 0
      for dot in magnified(strand.dots, crossing.at) {
        expect carving.get(surface.cell_at(dot))?.animal == strand.animal

        // In the middle, where the grooves cross, it would hide what she's looking for.
        expect 40.0 < distance(dot, point(200, 200)) < 180.0
      }
    }
  }
}
