// Places the dots that mark a groove in the lens.
import ./cave { Cave, Spot, flint, meeting_distance }
import ./close_up { lens_radius }
import ./geometry { Point, distance, distance_to_segment }

// A tag that's no further than this from the middle stays inside the glass.
const tag_reach = lens_radius - 3.0

// A tag that's any nearer than this to a later animal's line is on the edge of its cut.
const tag_clearance = flint.half_width + 1.0

// One animal's groove, and the way that it runs through a crossing. The lens puts that animal's
// letter and color at each of its `tags`, which are points of the wall.
pub data Strand { animal: Int, heading: Point, tags: List<Point> }

pub fn Strand.has(self, middle: Point, spot: Spot) -> Bool {
  spot.animal == @animal and (spot.at - middle).cross(@heading).abs() < flint.half_width
}

// A groove may bend, end or be cut away before it reaches the rim. So on each side, its tag goes on
// the furthest of its spots that's clear of the other animals. If there's none, that side has no
// tag.
pub fn strand_through(cave: Cave, middle: Point, animal: Int, heading: Point) -> Strand {
  claim result.animal == animal and is_truly_tagged(cave, result)
  claim is_plainly_tagged(cave, result)

  var strand = Strand { animal, heading, tags: [] }
  near = cave.spots.filter(spot => distance(spot.at, middle) < tag_reach + meeting_distance)
  clear = near.filter(spot => {
    strand.has(middle, spot)
      and 2.0 * flint.half_width < distance(spot.at, middle) < tag_reach
      and near.all(it => it.animal == animal or distance(it.at, spot.at) > meeting_distance)
      and is_clear_of_later(cave, animal, spot.at)
  })

  for way in [heading, -heading] {
    on_this_side = clear.filter(spot => (spot.at - middle).dot(way) > 0.0)
    furthest = on_this_side.max_by(spot => distance(spot.at, middle)) else continue
    strand.tags.push(furthest.at)
  }

  strand
}

// It goes by their lines, since a cut runs on between its spots, and where they've been cut away.
fn is_clear_of_later(cave: Cave, animal: Int, at: Point) -> Bool {
  claim if result { is_beyond_later_cuts(cave, animal, at) }

  for later in animal + 1..cave.animals.size {
    for line in cave.animals[later].lines {
      for i in 1..line.size {
        if not distance_to_segment(at, line[i - 1], line[i]) > tag_clearance { return false }
      }
    }
  }

  true
}

// Each tag is on a point of the strand's own animal that no later one has cut away.
pub spec fn is_truly_tagged(cave: Cave, strand: Strand) -> Bool {
  every tag in strand.tags {
    any spot in cave.spots { spot.animal == strand.animal and identical(spot.at, tag) }
  }
}

// No tag is on the edge of a later animal's cut, where it could be taken for that one's.
pub spec fn is_plainly_tagged(cave: Cave, strand: Strand) -> Bool {
  every tag in strand.tags { is_beyond_later_cuts(cave, strand.animal, tag) }
}

// A point is more than a cell beyond the edge of each. An older cut doesn't count, since this
// animal's own groove has wiped that out.
spec fn is_beyond_later_cuts(cave: Cave, animal: Int, at: Point) -> Bool {
  every number, other in cave.animals {
    number <= animal or every line in other.lines {
      every i in 1..line.size {
        distance_to_segment(at, line[i - 1], line[i]) > flint.half_width + 1.0
      }
    }
  }
}
