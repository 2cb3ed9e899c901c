// The places where one animal's groove cuts through another's. They're the only evidence of which
// came first.
import ./cave { Cave, Spot, flint, meeting_distance }
import ./close_up { lens_radius }
import ./dots { Strand, has_dots_beyond_later_cuts, has_dots_on_own_spots, strand_through }
import ./geometry { Point, distance, heading_at }

pub data Crossing { panel: Int, at: Point, older: Strand, newer: Strand }

// The number by which a journal knows a ring. It's that of its newer animal, which has no other.
pub fn Crossing.id(self) -> Int { @newer.animal }

// The crossings that have rings.
pub fn crossings_in(cave: Cave) -> List<Crossing> {
  // The one that it calls newer really was cut later, and both are on the crossing's panel.
  claim every crossing in result {
    0 <= crossing.older.animal < crossing.newer.animal < cave.animals.size
      and cave.animals[crossing.older.animal].panel == crossing.panel
      and cave.animals[crossing.newer.animal].panel == crossing.panel
  }

  // No groove is given another animal's color.
  claim every crossing in result {
    has_dots_on_own_spots(cave, crossing.older) and has_dots_on_own_spots(cave, crossing.newer)
  }

  // She can always tell which two grooves she's asked about.
  claim every crossing in result {
    crossing.older.dots.size > 0 and crossing.newer.dots.size > 0
  }

  claim every crossing in result {
    has_dots_beyond_later_cuts(cave, crossing.older)
      and has_dots_beyond_later_cuts(cave, crossing.newer)
  }

  // No two have the same newer animal, and so the same id.
  claim every later in 0..result.size {
    every earlier in 0..later { result[earlier].newer.animal != result[later].newer.animal }
  }

  // They go panel by panel, from left to right, and then downward. None of that goes by age.
  claim every later in 0..result.size {
    every earlier in 0..later {
      (a, b) = (result[earlier], result[later])
      (a.panel, a.at.x.ordered_bits(), a.at.y.ordered_bits())
        <= (b.panel, b.at.x.ordered_bits(), b.at.y.ordered_bits())
    }
  }

  var crossings = List<Crossing>()
  for newer in 0..cave.animals.size {
    invariant every crossing in crossings { crossing.newer.animal < newer }
    invariant every later in 0..crossings.size {
      every earlier in 0..later {
        crossings[earlier].newer.animal != crossings[later].newer.animal
      }
    }

    if ring_of(cave, newer) is some(ring) { crossings.push(ring) }
  }

  crossings.sorted_by(it => (it.panel, it.at.x.ordered_bits(), it.at.y.ordered_bits()))
}

// An animal's clearest crossing with its partner, of those that can carry a dot on both grooves. If
// none can, it has no ring. One with a still older animal won't do, since a journal that has this
// animal's ring as read would then tell her something that she never read.
fn ring_of(cave: Cave, newer: Int) -> Crossing? {
  crossings_with_partner(cave, newer)
    .filter(it => not it.older.dots.is_empty() and not it.newer.dots.is_empty())
    .max_by(it => clarity(cave, it))
}

// An animal's partner is the latest of the older ones on its panel that it readably crosses.
fn crossings_with_partner(cave: Cave, newer: Int) -> List<Crossing> {
  for older in reverse 0..newer {
    if cave.animals[older].panel == cave.animals[newer].panel {
      found = crossings_of(cave, older, newer)
      if not found.is_empty() { return found }
    }
  }

  []
}

fn crossings_of(cave: Cave, older: Int, newer: Int) -> List<Crossing> {
  claim are_between(result, cave, older, newer)

  var found = List<Crossing>()
  spots = cave.spots.filter(
    spot => spot.animal == newer and runs_on(cave.animals[newer].lines[spot.line], spot.index)
  )
  for line in cave.animals[older].lines {
    invariant are_between(found, cave, older, newer)

    for i, at in line {
      if not runs_on(line, i) { continue }
      spot = spots.first_where(it => distance(it.at, at) < meeting_distance) else continue
      heading = heading_at(line, i)
      sine = heading.cross(spot.heading)

      // Grooves that meet at a narrow angle run together, and are too hard to read.
      if sine.abs() < 0.7 { continue }
      middle = at + heading * ((spot.at - at).cross(spot.heading) / sine)
      found.push(Crossing {
        panel: cave.animals[newer].panel,
        at: middle,
        older: strand_through(cave, middle, older, heading),
        newer: strand_through(cave, middle, newer, spot.heading),
      })
    }
  }

  found.filter(crossing => not is_disturbed(cave, crossing))
}

spec fn are_between(crossings: [Crossing], cave: Cave, older: Int, newer: Int) -> Bool {
  every crossing in crossings {
    crossing.older.animal == older
      and crossing.newer.animal == newer
      and crossing.panel == cave.animals[newer].panel
      and has_dots_on_own_spots(cave, crossing.older)
      and has_dots_on_own_spots(cave, crossing.newer)
      and has_dots_beyond_later_cuts(cave, crossing.older)
      and has_dots_beyond_later_cuts(cave, crossing.newer)
  }
}

// A groove that ends or turns at a crossing can't be told from one that's been cut off there.
fn runs_on(line: [Point], index: Int) -> Bool {
  3 <= index < line.size - 3 and heading_at(line, index - 2).dot(heading_at(line, index + 2)) > 0.8
}

// A third groove could cut through both, and make the newer one look broken too.
fn is_disturbed(cave: Cave, crossing: Crossing) -> Bool {
  cave.spots.any(
    spot => distance(spot.at, crossing.at) < 3.0 * flint.half_width and not crossing.has(spot)
  )
}

// A clear crossing has two straight grooves that go right across the lens, and nothing else.
fn clarity(cave: Cave, crossing: Crossing) -> Int {
  cave.spots.sum(spot => {
    if distance(spot.at, crossing.at) > lens_radius { return 0 }
    if crossing.has(spot) { 1 } else { -1 }
  })
}

fn Crossing.has(self, spot: Spot) -> Bool { @older.has(@at, spot) or @newer.has(@at, spot) }
