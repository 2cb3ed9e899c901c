import math { tau }
import random
import ./geometry { point }
import ./helpers { cave_of_lines, is_well_inside, orders_of }

test "a crossing is found where two lines meet" {
  cave = cave_of_lines([(point(50, 101), point(150, 101)), (point(82, 50), point(82, 150))])
  [crossing] = crossings_in(cave) else panic("there should be just one")
  expect distance(crossing.at, point(82, 101)) < 0.01
  expect (crossing.older.animal, crossing.newer.animal) == (0, 1)
}

test "lines that miss each other, or barely lean across, have no crossing to read" {
  other = each((point(50, 150), point(150, 150)), (point(50, 90), point(150, 110)))
  expect crossings_in(cave_of_lines([(point(50, 100), point(150, 100)), other])) == []
}

// Real caves seldom crowd a crossing, so this draws grooves that pass close by one.
test "however a crossing is crowded, its ring has a dot well inside each groove" (seed: u32) {
  set_time_limit(120s)
  var rng = random.new(seed)
  for _ in 0..10 {
    var lines = [(point(50, 100), point(150, 100)), (point(100, 50), point(100, 150))].list()
    for _ in 0..rng.below(7) {
      (near, angle) = (point(rng.float(), rng.float()) * 50.0 + 75.0, tau * rng.float())
      lines.push((near, near + point(angle.cos(), angle.sin()) * (5.0 + 35.0 * rng.float())))
    }

    cave = cave_of_lines(lines)
    for strand in crossings_in(cave).flat_map(it => [it.older, it.newer].list()) {
      expect strand.dots.size > 0
      expect strand.dots.all(dot => is_well_inside(cave, strand.animal, dot))
    }
  }
}

// Each ring's older animal, its newer one and its place, in the order of the newer.
fn rings_of(number: Int) -> List<(Int, Int, Text)> {
  crossings_in(Cave(number))
    .map(it => (it.older.animal, it.newer.animal, "{it.at.x.to_fixed(1)},{it.at.y.to_fixed(1)}"))
    .sorted_by(ring => ring.1)
}

test "a ring that can't carry both dots gives way to another of the same two animals, or to none" {
  set_time_limit(120s)
  expect rings_of(990) == [
    (1, 2, "1715.3,462.6"),
    (3, 4, "2409.4,277.4"),
    (4, 5, "2387.4,367.4"),
    (6, 7, "3259.1,258.2"),
    (7, 8, "3460.9,301.2"),
    (8, 9, "3385.5,385.7"),
  ]
  expect rings_of(1048) == [
    (1, 2, "1498.9,209.8"),
    (3, 4, "2747.2,305.0"),
    (4, 5, "2509.5,342.1"),
    (7, 8, "3324.2,485.5"),
    (8, 9, "3528.4,308.7"),
  ]
  expect rings_of(999_683) == [
    (1, 2, "1665.2,302.4"),
    (3, 4, "2397.4,243.4"),
    (4, 5, "2732.7,381.7"),
    (6, 7, "3617.4,356.6"),
    (8, 9, "3728.8,393.6"),
  ]
}

test "a ring stays where it is if its dot can be moved off another animal's cut" {
  set_time_limit(120s)
  expect rings_of(1374) == [
    (1, 2, "1505.9,374.7"),
    (3, 4, "2746.0,395.4"),
    (4, 5, "2491.1,294.2"),
    (6, 7, "3390.2,418.3"),
    (7, 8, "3437.3,303.9"),
    (8, 9, "3477.9,384.0"),
  ]
}

test "a ring stays where it is if its one dot only just clears another animal's cut" {
  set_time_limit(120s)
  expect rings_of(2419).has((6, 7, "3463.4,377.5"))
}

test "an animal's ring never passes to an older partner, which a saved journal would take as read" {
  oldest = (point(50, 30), point(150, 30))
  crossed = (point(50, 100), point(150, 100))
  newest = (point(100, 5), point(100, 195))
  expect crossings_in(cave_of_lines([oldest, crossed, newest])).map(it => it.older.animal) == [1]

  // These cut away the middle animal's groove on both sides of its crossing.
  spoilers = [(point(60, 100), point(90, 100)), (point(110, 100), point(140, 100))]
  expect crossings_in(cave_of_lines([oldest, crossed, newest].list() + spoilers.list())) == []
}

test "rings are in the same order whichever animals are older, and the higher is first on a tie" {
  // These make three crossings, of which two are one above the other.
  lines = [
    (point(20, 50), point(180, 50)),
    (point(100, 20), point(100, 180)),
    (point(20, 150), point(120, 150)),
    (point(150, 20), point(150, 80)),
  ]

  places = [point(100, 50), point(100, 150), point(150, 50)]
  for by_age in orders_of(lines) {
    rings = crossings_in(cave_of_lines(by_age)).map(ring => ring.at)
    expect rings.size >= 2 and rings == places.filter(at => rings.has(at))
  }
}
