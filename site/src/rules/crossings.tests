import math { tau }
import ./geometry { point }
import ./helpers { cave_of_lines, is_well_inside }
import ./surface { steps_per_cell }

// The highest step, in cells, that's met in going along a groove's floor through a close-up's
// middle.
fn highest_step(surface: Surface, strand: Strand) -> F64 {
  floor =
    List.filled_by(100, i => surface.height_at(point(200, 200) + strand.heading * F64(i - 50)))
  List.filled_by(99, i => F64(floor[i + 1] - floor[i]).abs() / steps_per_cell).max() else 0.0
}

test "a crossing is found where two lines meet" {
  cave = cave_of_lines([(point(50, 101), point(150, 101)), (point(82, 50), point(82, 150))])
  [crossing] = crossings_in(cave) else panic("there should be just one")
  expect distance(crossing.at, point(82, 101)) < 0.01
  expect (crossing.older.animal, crossing.newer.animal) == (0, 1)
}

test "lines that miss each other, or barely lean across, have no crossing to read" {
  other = each((point(50, 150), point(150, 150)), (point(50, 90), point(150, 110)))
  expect crossings_in(cave_of_lines([(point(50, 100), point(150, 100)), other])) == []
}

test "close up, the newer groove's floor is unbroken, and the older's is blocked" {
  set_time_limit(120s)
  cave = Cave(each(1..=20))
  crossings = crossings_in(cave)

  // Each animal but a panel's first has one, apart from one in cave 19 that has none that's clear.
  newer: List<Int> = if cave.number == 19 { [2, 4, 5, 8, 9] } else { [2, 4, 5, 7, 8, 9] }
  expect crossings.map(crossing => crossing.newer.animal) == newer
  for crossing in crossings {
    surface = close_up(cave, Layers(), crossing.at)
    expect highest_step(surface, crossing.newer) < 1.5
    expect highest_step(surface, crossing.older) > 3.0
  }
}

test "close up, both grooves are tagged, and each tag is in the glass and in its own animal's cut" {
  set_time_limit(120s)
  cave = Cave(each(1..=20))
  for crossing in crossings_in(cave) {
    surface = patch_at(cave.wall, crossing.at)
    carving = layer(cave.animals.map(animal => magnified_grooves(animal, crossing.at)))
    for strand in [crossing.older, crossing.newer] {
      expect strand.tags.size > 0
      for tag in magnified(strand.tags, crossing.at) {
        expect carving.get(surface.cell_at(tag))?.animal == strand.animal

        // In the middle, where the grooves cross, it would hide what she's looking for.
        expect 40.0 < distance(tag, point(200, 200)) < 180.0
      }
    }
  }
}

// Real caves seldom crowd a crossing, so this draws grooves that pass close by one.
test "however a crossing is crowded, its ring has a tag well inside each groove" (seed: u32) {
  set_time_limit(120s)
  var rng = random.new(seed)
  for _ in 0..10 {
    var lines = [(point(50, 100), point(150, 100)), (point(100, 50), point(100, 150))].list()
    for _ in 0..rng.below(7) {
      (near, angle) = (point(rng.float(), rng.float()) * 50.0 + 75.0, tau * rng.float())
      lines.push((near, near + point(angle.cos(), angle.sin()) * (5.0 + 35.0 * rng.float())))
    }

    cave = cave_of_lines(lines)
    for strand in crossings_in(cave).flat_map(it => [it.older, it.newer].list()) {
      expect strand.tags.size > 0
      expect strand.tags.all(tag => is_well_inside(cave, strand.animal, tag))
    }
  }
}
