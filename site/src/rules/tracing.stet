// The explorer's tracing. She can only trace what she can see, and one animal with each stroke.
import json { Json }
import ./bestiary { Kind }
import ./cave { Cave, Spot }
import ./geometry { Line, Point, distance_to_segment }
import ./light { Light }
import ./sight { shows }

// With this much of an animal traced, she knows it well enough to draw the rest.
const percent_needed = 80

// It holds positions in the cave's list of spots.
pub data Tracing { spots: Set<Int> = Set() }
pub Tracing is Json

// The crayon while it's on the wall. It takes grooves that are within `reach` of it, and keeps to
// the first animal that it meets.
pub data Stroke { at: Point, reach: F64, animal: Int? = none }

// What the crayon met as it moved.
pub type Contact = nothing | own_groove | other_groove

pub fn Tracing.draw(
  edit self,
  cave: Cave,
  light: Light,
  edit stroke: Stroke,
  to: Point,
) -> Contact {
  // Just those spots are added that the crayon passed, that show, and that are the stroke's
  // animal's.
  claim every i, spot in cave.spots {
    is_taken = is_touched(cave, light, old stroke, to, i) and stroke.animal == spot.animal
    @spots.has(i) == ((old @spots).has(i) or is_taken)
  }

  // Whatever the crayon does, it gives away no groove that the light has left hidden.
  claim every i, spot in cave.spots {
    shows(cave.wall, light, spot) or @spots.has(i) == (old @spots).has(i)
  }

  claim every i: Int {
    0 <= i < cave.spots.size or @spots.has(i) == (old @spots).has(i)
  }

  // A stroke keeps its animal. If it has none, it takes one as soon as it touches any.
  claim (old stroke.animal) is none or stroke.animal == old stroke.animal
  claim (stroke.animal is none) == ((old stroke.animal) is none and result == :nothing)
  claim if (old stroke.animal) is none { result != :other_groove }
  claim identical(stroke.at, to) and identical(stroke.reach, old stroke.reach)

  // The result says truly what it met.
  claim (result == :nothing)
    == every i in 0..cave.spots.size { not is_touched(cave, light, old stroke, to, i) }
  claim (result == :own_groove) == any i, spot in cave.spots {
    is_touched(cave, light, old stroke, to, i) and stroke.animal == spot.animal
  }

  touched = touched_spots(cave, light, stroke, to)
  if stroke.animal is none { stroke.animal = @animal_to_follow(cave, touched, stroke, to) }
  stroke.at = to
  own = touched.filter(i => stroke.animal == cave.spots[i].animal)
  prove every i, spot in cave.spots {
    own.has(i) == (touched.has(i) and stroke.animal == spot.animal)
  }

  for i in own { @spots.add(i) }
  prove every i: Int { @spots.has(i) == ((old @spots).has(i) or own.has(i)) }
  if touched.is_empty() { :nothing } else if own.is_empty() { :other_groove } else { :own_groove }
}

fn touched_spots(cave: Cave, light: Light, stroke: Stroke, to: Point) -> List<Int> {
  claim every i in 0..cave.spots.size { result.has(i) == is_touched(cave, light, stroke, to, i) }
  claim every i in result { 0 <= i < cave.spots.size }

  var touched = List<Int>()
  for i in 0..cave.spots.size {
    if is_touched(cave, light, stroke, to, i) { touched.push(i) }
  }

  touched
}

fn is_touched(cave: Cave, light: Light, stroke: Stroke, to: Point, i: Int) -> Bool {
  spot = cave.spots[i]
  distance_to_segment(spot.at, stroke.at, to) <= stroke.reach and shows(cave.wall, light, spot)
}

// In a tangle, the nearest groove is often one that the hand is only crossing. So this takes the
// animal whose grooves the move follows best, and leans toward those that are unfinished.
fn Tracing.animal_to_follow(self, cave: Cave, touched: [Int], stroke: Stroke, to: Point) -> Int? {
  claim (result is none) == touched.is_empty()
  claim result is none or any i in touched { result == cave.spots[i].animal }

  var scores = List.filled(cave.animals.size, 0.0)
  spots = touched.map(i => cave.spots[i])
  for spot in spots { scores[spot.animal] += stroke.agreement(to, spot) }
  for animal in 0..scores.size {
    if @percent(cave, animal) == 100 { scores[animal] /= 4.0 }
  }

  spots.max_by(spot => scores[spot.animal])?.animal
}

// It's 1 for a groove that's right under the move and runs its way, and 0 for one at right angles.
fn Stroke.agreement(self, to: Point, spot: Spot) -> F64 {
  nearness = 1.0 - distance_to_segment(spot.at, @at, to) / @reach
  (nearness * spot.heading.dot((to - @at).normalize_or_zero())).powi(2)
}

// How near an animal's drawing is to being finished. It's 0 only if none of it has been traced.
pub fn Tracing.percent(self, cave: Cave, animal: Int) -> Int {
  var total = 0, traced = 0
  for i, spot in cave.spots {
    if spot.animal != animal { continue }
    total += 1
    if @spots.has(i) { traced += 1 }
  }

  if traced == 0 {
    0
  } else {
    (traced * 100 * 100 / (total * percent_needed)).clamp(1, 100)
  }
}

// One animal's own sheet, which has what has been traced of it, or all of it once that's enough.
pub data Sheet { key animal: Int, kind: Kind, panel: Int, percent: Int, lines: List<Line> }

pub fn Sheet.is_finished(self) -> Bool { @percent == 100 }

pub fn Tracing.sheet(self, cave: Cave, animal: Int) -> Sheet {
  percent = @percent(cave, animal)
  lines = if percent == 100 { cave.animals[animal].lines } else { @fragments(cave, animal) }
  Sheet {
    animal,
    kind: cave.animals[animal].kind,
    panel: cave.animals[animal].panel,
    percent,
    lines,
  }
}

// They go from left to right, which gives nothing away about their ages.
pub fn Tracing.sheets(self, cave: Cave) -> List<Sheet> {
  List
    .filled_by(cave.animals.size, animal => @sheet(cave, animal))
    .sorted_by(sheet => cave.animals[sheet.animal].pose.center.x)
}

// Joins up the traced spots that follow one another along a line.
fn Tracing.fragments(self, cave: Cave, animal: Int) -> List<Line> {
  var lines = List<Line>(), next: (Int, Int)? = none
  for i, spot in cave.spots {
    if spot.animal != animal or not @spots.has(i) { continue }
    if next != (spot.line, spot.index) { lines.push([spot.at - spot.heading]) }
    lines[lines.size - 1].push(spot.at)
    next = (spot.line, spot.index + 1)
  }

  lines
}
