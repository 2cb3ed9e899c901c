// Makes a whole cave from its number: first the rock, then the animals that fit it, then their
// grooves.
import random { Rng }
import ./bestiary { Kind, sketch_of }
import ./carving { Carving, carve, is_carved, is_last_to_dig, layer, uncarve }
import ./chisel { Chisel }
import ./fitting { Figure, Panel, Pose, arrange, is_arranged }
import ./geometry { Line, Point, heading_at, point }
import ./rock { bare_rock }
import ./surface { Surface }

pub const wall_width = 4160
pub const wall_height = 720

// The first has one animal, and each has one more than the last. An animal's elbow room covers at
// most one corner of the two largest, so there's always a place left for the next.
pub const panels = [
  Panel { middle: point(700, 360), steps_across: 7, steps_down: 5 },
  Panel { middle: point(1600, 360), steps_across: 7, steps_down: 5 },
  Panel { middle: point(2500, 360), steps_across: 10, steps_down: 5 },
  Panel { middle: point(3460, 360), steps_across: 10, steps_down: 5 },
]

const smallest_size = point(4.4, 4.3)
const largest_size = point(5.2, 5.2)

pub const flint = Chisel { half_width: 3.2, depth: 0.85 }

// Its lines are where they lie on the wall.
pub data Animal { kind: Kind, panel: Int, pose: Pose, lines: List<Line> }

// A point of an animal's line that no later groove has cut away. It's `lines[line][index]`.
pub data Spot { animal: Int, line: Int, index: Int, at: Point, heading: Point }

// Lines have a point every five cells or so, so two that cross have points as near as this.
pub const meeting_distance = 4.5

// The animals go from oldest to newest.
pub data Cave {
  number: Int,
  wall: Surface,
  carving: Carving,
  animals: List<Animal>,
  spots: List<Spot>,
}

pub fn Cave.new(number: Int) -> Cave {
  claim result.number == number

  // Each animal is its own sketch, laid where the bare rock fits it best.
  claim every animal in result.animals { is_drawn_in_pose(animal) }
  claim every panel in 0..panels.size {
    is_filled(uncarved(number), panel, poses_on(panel, result.animals))
  }

  // Those animals, and nothing else, are cut into that same rock.
  claim is_engraved(result, uncarved(number))
  claim if result.rock() returns bare { bare == uncarved(number) }

  var rng = random.new(number)
  rock = bare_rock(wall_width, wall_height, edit rng)
  prove identical(rock, uncarved(number))
  var animals = List<Animal>()
  for panel, kinds in choose_kinds(edit rng) {
    invariant every animal in animals { animal.panel < panel and is_drawn_in_pose(animal) }
    invariant every done in 0..panel { is_filled(rock, done, poses_on(done, animals)) }

    figures = kinds.map(kind => Figure { kind, size: choose_size(edit rng) })
    add_panel(edit animals, panel, arrange(rock, panels[panel], figures))
  }

  engrave(number, rock, animals)
}

fn add_panel(edit animals: List<Animal>, panel: Int, poses: [Pose]) {
  proved require every animal in animals { animal.panel < panel and is_drawn_in_pose(animal) }
  proved require 0 <= panel < panels.size
  claim every animal in animals { animal.panel <= panel and is_drawn_in_pose(animal) }
  claim identical(poses_on(panel, animals), poses)
  claim every done in 0..panel {
    identical(poses_on(done, animals), poses_on(done, old animals))
  }

  for pose in poses {
    kind = pose.figure.kind
    lines = sketch_of(kind).lines.map(line => line.map(at => pose.place(at)))
    animals.push(Animal { kind, panel, pose, lines })
  }
}

// A cave's rock before anything was cut into it. Only claims and tests use this.
fn uncarved(number: Int) -> Surface {
  var rng = random.new(number)
  bare_rock(wall_width, wall_height, edit rng)
}

// The first panel has one animal and each has one more, in the best poses that were open to them.
spec fn is_filled(rock: Surface, panel: Int, poses: [Pose]) -> Bool {
  poses.size == panel + 1 and is_arranged(rock, panels[panel], poses)
}

spec fn poses_on(panel: Int, animals: [Animal]) -> [Pose] {
  animals.filter(animal => animal.panel == panel).map(animal => animal.pose)
}

spec fn is_drawn_in_pose(animal: Animal) -> Bool {
  Animal { kind, panel, pose, lines } = animal
  0 <= panel < panels.size
    and kind == pose.figure.kind
    and identical(lines, sketch_of(kind).lines.map(line => line.map(at => pose.place(at))))
}

pub fn engrave(number: Int, take rock: Surface, take animals: List<Animal>) -> Cave {
  claim result.number == number and identical(result.animals, old animals)
  claim is_engraved(result, old rock)
  claim if result.rock() returns bare { bare == old rock }

  carving = layer(animals.map(animal => flint.follow(animal.lines, rock.width, rock.height)))
  spots = surviving_spots(animals, rock, carving)
  Cave { number, wall: carve(rock, carving), carving, animals, spots }
}

// The wall as it was before any animal was cut. Making that again would take about a second.
pub fn Cave.rock(self) -> Surface { uncarve(@wall, @carving) }

// The wall is the rock with the animals' lines cut into it, oldest first. The spots are just those
// points of the lines where no later animal has dug.
spec fn is_engraved(cave: Cave, rock: Surface) -> Bool {
  grooves = cave.animals.map(animal => flint.follow(animal.lines, rock.width, rock.height))
  left = all_spots(cave.animals)
    .filter(spot => is_last_to_dig(grooves, spot.animal, rock.cell_at(spot.at)))
  is_carved(cave.wall, rock, grooves) and identical(cave.spots[..], left)
}

spec fn all_spots(animals: [Animal]) -> [Spot] {
  range_list(0, animals.size).flat_map(animal => spots_of(animal, animals[animal].lines))
}

spec fn spots_of(animal: Int, lines: [Line]) -> [Spot] {
  range_list(0, lines.size).flat_map(line => spots_along(animal, line, lines[line]))
}

spec fn spots_along(animal: Int, line: Int, points: [Point]) -> [Spot] {
  range_list(0, points.size).map(index => Spot {
    animal,
    line,
    index,
    at: points[index],
    heading: heading_at(points, index),
  })
}

// A horse comes first, the next two panels have the other five kinds, and the last has any four.
fn choose_kinds(edit rng: Rng) -> List<List<Kind>> {
  claim result.size == panels.size and every panel, kinds in result { kinds.size == panel + 1 }

  first = [Kind.horse, :galloping_horse, :grazing_horse][rng.below(3)]
  others = rng.sample(Kind.all.filter(kind => kind != first), 5)
  [[first], others[..2], others[2..], rng.sample(Kind.all, 4)]
}

fn choose_size(edit rng: Rng) -> Point {
  smallest_size + (largest_size - smallest_size) * point(rng.float(), rng.float())
}

fn surviving_spots(animals: [Animal], rock: Surface, carving: Carving) -> List<Spot> {
  claim every spot in result { carving.get(rock.cell_at(spot.at))?.animal == spot.animal }
  claim identical(
    result[..],
    all_spots(animals).filter(spot => carving.get(rock.cell_at(spot.at))?.animal == spot.animal),
  )

  var spots = List<Spot>()
  for animal in 0..animals.size {
    invariant identical(
      spots[..],
      range_list(0, animal).flat_map(i => spots_of(i, animals[i].lines)),
    )

    spec of_older = spots
    for line, points in animals[animal].lines {
      invariant identical(
        spots[..],
        of_older
          + range_list(0, line).flat_map(i => spots_along(animal, i, animals[animal].lines[i])),
      )

      spec of_earlier_lines = spots
      for index, at in points {
        invariant identical(
          spots[..],
          of_earlier_lines + spots_along(animal, line, points)[..index],
        )

        spots.push(Spot { animal, line, index, at, heading: heading_at(points, index) })
      }
    }
  }

  spots.filter(spot => carving.get(rock.cell_at(spot.at))?.animal == spot.animal)
}
