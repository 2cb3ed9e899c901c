// The places where one animal's groove cuts through another's. They're the only evidence of which
// came first.
import random
import ./carving { carve, is_carved, layer }
import ./cave { Animal, Cave, Spot, flint }
import ./chisel { Chisel, Grooves }
import ./geometry { Point, distance, distance_to_segment, heading_at }
import ./layers { Layers }
import ./rock { magnified_rock }
import ./surface { Surface }

// One animal's groove, and the way that it runs through a crossing. The lens puts that animal's
// letter and color at each of its `tags`, which are points of the wall.
pub data Strand { animal: Int, heading: Point, tags: List<Point> }

pub data Crossing { panel: Int, at: Point, older: Strand, newer: Strand }

// The number by which a journal knows a ring. It's that of its newer animal, which has no other.
pub fn Crossing.id(self) -> Int { @newer.animal }

// Lines have a point every five cells or so, so two that cross have points as near as this.
const meeting_distance = 4.5

// Each animal's clearest crossing with the latest animal that it crosses, of those that can carry a
// tag on both grooves. If none can, it has no ring. One with a still older animal won't do, since a
// journal that has this animal's ring as read would then tell her something that she never read.
pub fn crossings_in(cave: Cave) -> List<Crossing> {
  // The one that it calls newer really was cut later, and both are on the crossing's panel.
  claim every crossing in result {
    0 <= crossing.older.animal < crossing.newer.animal < cave.animals.size
      and cave.animals[crossing.older.animal].panel == crossing.panel
      and cave.animals[crossing.newer.animal].panel == crossing.panel
  }

  // No groove is given another animal's color.
  claim every crossing in result {
    is_truly_tagged(cave, crossing.older) and is_truly_tagged(cave, crossing.newer)
  }

  // She can always tell which two grooves she's asked about.
  claim every crossing in result {
    crossing.older.tags.size > 0 and crossing.newer.tags.size > 0
  }

  claim every crossing in result {
    is_plainly_tagged(cave, crossing.older) and is_plainly_tagged(cave, crossing.newer)
  }

  // No two have the same newer animal, and so the same id.
  claim every later in 0..result.size {
    every earlier in 0..later { result[earlier].newer.animal != result[later].newer.animal }
  }

  // They go panel by panel, from left to right, and then downward. None of that goes by age.
  claim every later in 0..result.size {
    every earlier in 0..later {
      (a, b) = (result[earlier], result[later])
      (a.panel, a.at.x.ordered_bits(), a.at.y.ordered_bits())
        <= (b.panel, b.at.x.ordered_bits(), b.at.y.ordered_bits())
    }
  }

  var crossings = List<Crossing>()
  for newer in 0..cave.animals.size {
    invariant every crossing in crossings { crossing.newer.animal < newer }
    invariant every later in 0..crossings.size {
      every earlier in 0..later {
        crossings[earlier].newer.animal != crossings[later].newer.animal
      }
    }

    for older in reverse 0..newer {
      if cave.animals[older].panel != cave.animals[newer].panel { break }
      found = crossings_of(cave, older, newer)
      if found.is_empty() { continue }
      tagged = found.filter(it => not it.older.tags.is_empty() and not it.newer.tags.is_empty())
      if tagged.max_by(it => clarity(cave, it)) is some(clearest) { crossings.push(clearest) }
      break
    }
  }

  crossings.sorted_by(it => (it.panel, it.at.x.ordered_bits(), it.at.y.ordered_bits()))
}

fn crossings_of(cave: Cave, older: Int, newer: Int) -> List<Crossing> {
  claim are_between(result, cave, older, newer)

  var found = List<Crossing>()
  spots = cave.spots.filter(
    spot => spot.animal == newer and runs_on(cave.animals[newer].lines[spot.line], spot.index)
  )
  for line in cave.animals[older].lines {
    invariant are_between(found, cave, older, newer)

    for i, at in line {
      if not runs_on(line, i) { continue }
      spot = spots.first_where(it => distance(it.at, at) < meeting_distance) else continue
      heading = heading_at(line, i)
      sine = heading.cross(spot.heading)

      // Grooves that meet at a narrow angle run together, and are too hard to read.
      if sine.abs() < 0.7 { continue }
      middle = at + heading * ((spot.at - at).cross(spot.heading) / sine)
      found.push(Crossing {
        panel: cave.animals[newer].panel,
        at: middle,
        older: strand_through(cave, middle, older, heading),
        newer: strand_through(cave, middle, newer, spot.heading),
      })
    }
  }

  found.filter(crossing => not is_disturbed(cave, crossing))
}

spec fn are_between(crossings: [Crossing], cave: Cave, older: Int, newer: Int) -> Bool {
  every crossing in crossings {
    crossing.older.animal == older
      and crossing.newer.animal == newer
      and crossing.panel == cave.animals[newer].panel
      and is_truly_tagged(cave, crossing.older)
      and is_truly_tagged(cave, crossing.newer)
      and is_plainly_tagged(cave, crossing.older)
      and is_plainly_tagged(cave, crossing.newer)
  }
}

// Each tag is on a point of the strand's own animal that no later one has cut away.
spec fn is_truly_tagged(cave: Cave, strand: Strand) -> Bool {
  every tag in strand.tags {
    any spot in cave.spots { spot.animal == strand.animal and identical(spot.at, tag) }
  }
}

spec fn is_plainly_tagged(cave: Cave, strand: Strand) -> Bool {
  every tag in strand.tags { is_beyond_later_cuts(cave, strand.animal, tag) }
}

// A point is more than a cell beyond the edge of each. An older cut doesn't count, since this
// animal's own groove has wiped that out.
spec fn is_beyond_later_cuts(cave: Cave, animal: Int, at: Point) -> Bool {
  every number, other in cave.animals {
    number <= animal or every line in other.lines {
      every i in 1..line.size {
        distance_to_segment(at, line[i - 1], line[i]) > flint.half_width + 1.0
      }
    }
  }
}

// A groove may bend, end or be cut away before it reaches the rim. So on each side, its tag goes on
// the furthest of its spots that's clear of the other animals. If there's none, that side has no
// tag.
fn strand_through(cave: Cave, middle: Point, animal: Int, heading: Point) -> Strand {
  claim result.animal == animal and is_truly_tagged(cave, result)
  claim is_plainly_tagged(cave, result)

  var strand = Strand { animal, heading, tags: [] }
  near = cave.spots.filter(spot => distance(spot.at, middle) < tag_reach + meeting_distance)
  clear = near.filter(spot => {
    strand.has(middle, spot)
      and 2.0 * flint.half_width < distance(spot.at, middle) < tag_reach
      and near.all(it => it.animal == animal or distance(it.at, spot.at) > meeting_distance)
      and is_clear_of_later(cave, animal, spot.at)
  })

  for way in [heading, -heading] {
    on_this_side = clear.filter(spot => (spot.at - middle).dot(way) > 0.0)
    furthest = on_this_side.max_by(spot => distance(spot.at, middle)) else continue
    strand.tags.push(furthest.at)
  }

  strand
}

// It goes by their lines, since a cut runs on between its spots, and where they've been cut away.
fn is_clear_of_later(cave: Cave, animal: Int, at: Point) -> Bool {
  claim if result { is_beyond_later_cuts(cave, animal, at) }

  for later in animal + 1..cave.animals.size {
    for line in cave.animals[later].lines {
      for i in 1..line.size {
        if not distance_to_segment(at, line[i - 1], line[i]) > tag_clearance { return false }
      }
    }
  }

  true
}

// A groove that ends or turns at a crossing can't be told from one that's been cut off there.
fn runs_on(line: [Point], index: Int) -> Bool {
  3 <= index < line.size - 3 and heading_at(line, index - 2).dot(heading_at(line, index + 2)) > 0.8
}

// A third groove could cut through both, and make the newer one look broken too.
fn is_disturbed(cave: Cave, crossing: Crossing) -> Bool {
  cave.spots.any(
    spot => distance(spot.at, crossing.at) < 3.0 * flint.half_width and not crossing.has(spot)
  )
}

// A clear crossing has two straight grooves that go right across the lens, and nothing else.
fn clarity(cave: Cave, crossing: Crossing) -> Int {
  cave.spots.sum(spot => {
    if distance(spot.at, crossing.at) > lens_radius { return 0 }
    if crossing.has(spot) { 1 } else { -1 }
  })
}

fn Crossing.has(self, spot: Spot) -> Bool { @older.has(@at, spot) or @newer.has(@at, spot) }

fn Strand.has(self, middle: Point, spot: Spot) -> Bool {
  spot.animal == @animal and (spot.at - middle).cross(@heading).abs() < flint.half_width
}

pub const close_up_size = 400
const magnification = 8.0
const lens_radius = F64(close_up_size) / magnification / 2.0

// A tag that's no further than this from the middle stays inside the glass.
const tag_reach = lens_radius - 3.0

// A tag that's any nearer than this to a later animal's line is on the edge of its cut.
const tag_clearance = flint.half_width + 1.0

// The rock round a crossing, carved again by the same rules on a finer grid, without the animals
// that are lifted.
pub fn close_up(cave: Cave, layers: Layers, at: Point) -> Surface {
  claim is_carved(
    result,
    patch_at(cave.wall, at),
    layers.remaining(cave).map(animal => magnified_grooves(animal, at)),
  )

  grooves = layers.remaining(cave).map(animal => magnified_grooves(animal, at))
  carve(patch_at(cave.wall, at), layer(grooves))
}

fn patch_at(wall: Surface, at: Point) -> Surface {
  var rng = random.new(wall.cell_at(at))
  magnified_rock(close_up_size, wall.stains[wall.cell_at(at)], edit rng)
}

fn magnified_grooves(animal: Animal, middle: Point) -> Grooves {
  chisel = Chisel {
    half_width: flint.half_width * magnification,
    depth: flint.depth * magnification,
  }

  chisel.follow(animal.lines.map(line => magnified(line, middle)), close_up_size, close_up_size)
}

// Where some points of the wall are in the close-up round `middle`.
pub fn magnified(points: [Point], middle: Point) -> List<Point> {
  points.map(at => (at - middle + lens_radius) * magnification)
}
