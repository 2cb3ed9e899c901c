// Places the dots that mark a groove in the lens.
import ./cave { Cave, Spot, flint, meeting_distance }
import ./close_up { lens_radius }
import ./geometry { Point, distance, distance_to_segment }

// A dot that's no further than this from the middle stays inside the glass.
const dot_reach = lens_radius - 3.0

// A dot that's any nearer than this to a later animal's line is on the edge of its cut.
const dot_clearance = flint.half_width + 1.0

// One animal's groove, and the way that it runs through a crossing. The lens puts that animal's
// letter and color at each of its `dots`, which are points of the wall.
pub data Strand { animal: Int, heading: Point, dots: List<Point> }

pub fn Strand.has(self, middle: Point, spot: Spot) -> Bool {
  spot.animal == @animal and (spot.at - middle).cross(@heading).abs() < flint.half_width
}

// A groove may bend, end or be cut away before it reaches the rim. So on each side, its dot goes on
// the furthest of its spots that's clear of the other animals. If there's none, that side has no
// dot.
pub fn strand_through(cave: Cave, middle: Point, animal: Int, heading: Point) -> Strand {
  claim result.animal == animal and has_dots_on_own_spots(cave, result)
  claim has_dots_beyond_later_cuts(cave, result)

  var strand = Strand { animal, heading, dots: [] }
  near = cave.spots.filter(spot => distance(spot.at, middle) < dot_reach + meeting_distance)
  clear = near.filter(spot => {
    strand.has(middle, spot)
      and 2.0 * flint.half_width < distance(spot.at, middle) < dot_reach
      and near.all(it => it.animal == animal or distance(it.at, spot.at) > meeting_distance)
      and is_clear_of_later(cave, animal, spot.at)
  })

  for way in [heading, -heading] {
    on_this_side = clear.filter(spot => (spot.at - middle).dot(way) > 0.0)
    furthest = on_this_side.max_by(spot => distance(spot.at, middle)) else continue
    strand.dots.push(furthest.at)
  }

  strand
}

// It goes by their lines, since a cut runs on between its spots, and where they've been cut away.
fn is_clear_of_later(cave: Cave, animal: Int, at: Point) -> Bool {
  claim if result { is_beyond_later_cuts(cave, animal, at) }

  for later in animal + 1..cave.animals.size {
    for line in cave.animals[later].lines {
      for i in 1..line.size {
        if not distance_to_segment(at, line[i - 1], line[i]) > dot_clearance { return false }
      }
    }
  }

  true
}

// Each dot is on a point of the strand's own animal that no later one has cut away.
pub spec fn has_dots_on_own_spots(cave: Cave, strand: Strand) -> Bool {
  every dot in strand.dots {
    any spot in cave.spots { spot.animal == strand.animal and identical(spot.at, dot) }
  }
}

// No dot is on the edge of a later animal's cut, where it could be taken for that one's.
pub spec fn has_dots_beyond_later_cuts(cave: Cave, strand: Strand) -> Bool {
  every dot in strand.dots { is_beyond_later_cuts(cave, strand.animal, dot) }
}

// A point is more than a cell beyond the edge of each. An older cut doesn't count, since this
// animal's own groove has wiped that out.
spec fn is_beyond_later_cuts(cave: Cave, animal: Int, at: Point) -> Bool {
  every number, other in cave.animals {
    number <= animal or every line in other.lines {
      every i in 1..line.size {
        distance_to_segment(at, line[i - 1], line[i]) > flint.half_width + 1.0
      }
    }
  }
}
