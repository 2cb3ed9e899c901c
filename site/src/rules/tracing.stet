// The explorer's tracing. She can only trace what she can see, and one animal with each stroke.
import json { Json }
import ./bestiary { Kind }
import ./cave { Animal, Cave, Spot }
import ./geometry { Line, Point, distance_to_segment }
import ./light { Light }
import ./sight { shows }

// With this much of an animal traced, she knows it well enough to draw the rest.
const percent_needed = 80

// It holds positions in the cave's list of spots.
pub data Tracing { spots: Set<Int> = Set() }
pub Tracing is Json

// The crayon while it's on the wall. It takes grooves that are within `reach` of it, and keeps to
// the first animal that it meets.
pub data Stroke { at: Point, reach: F64, animal: Int? = none }

// What the crayon met as it moved.
pub type Contact = nothing | own_groove | other_groove

pub fn Tracing.draw(
  edit self,
  cave: Cave,
  light: Light,
  edit stroke: Stroke,
  to: Point,
) -> Contact {
  // Just those spots are added that the crayon passed, that show, and that are the stroke's
  // animal's.
  claim every i, spot in cave.spots {
    is_taken = is_touched(cave, light, old stroke, to, i) and stroke.animal == spot.animal
    @spots.has(i) == ((old @spots).has(i) or is_taken)
  }

  // Whatever the crayon does, it gives away no groove that the light has left hidden.
  claim every i, spot in cave.spots {
    shows(cave.wall, light, spot) or @spots.has(i) == (old @spots).has(i)
  }

  claim every i: Int {
    0 <= i < cave.spots.size or @spots.has(i) == (old @spots).has(i)
  }

  // A stroke keeps its animal. If it has none, it takes one as soon as it touches any.
  claim (old stroke.animal) is none or stroke.animal == old stroke.animal
  claim (stroke.animal is none) == ((old stroke.animal) is none and result == :nothing)
  claim if (old stroke.animal) is none { result != :other_groove }
  claim identical(stroke.at, to) and identical(stroke.reach, old stroke.reach)

  // The result says truly what it met.
  claim (result == :nothing)
    == every i in 0..cave.spots.size { not is_touched(cave, light, old stroke, to, i) }
  claim (result == :own_groove) == any i, spot in cave.spots {
    is_touched(cave, light, old stroke, to, i) and stroke.animal == spot.animal
  }

  touched = touched_spots(cave, light, stroke, to)
  if stroke.animal is none { stroke.animal = @animal_to_follow(cave, touched, stroke, to) }
  stroke.at = to
  own = touched.filter(i => stroke.animal == cave.spots[i].animal)
  prove every i, spot in cave.spots {
    own.has(i) == (touched.has(i) and stroke.animal == spot.animal)
  }

  for i in own { @spots.add(i) }
  prove every i: Int { @spots.has(i) == ((old @spots).has(i) or own.has(i)) }
  if touched.is_empty() { :nothing } else if own.is_empty() { :other_groove } else { :own_groove }
}

fn touched_spots(cave: Cave, light: Light, stroke: Stroke, to: Point) -> List<Int> {
  claim every i in 0..cave.spots.size { result.has(i) == is_touched(cave, light, stroke, to, i) }
  claim every i in result { 0 <= i < cave.spots.size }

  var touched = List<Int>()
  for i in 0..cave.spots.size {
    if is_touched(cave, light, stroke, to, i) { touched.push(i) }
  }

  touched
}

fn is_touched(cave: Cave, light: Light, stroke: Stroke, to: Point, i: Int) -> Bool {
  spot = cave.spots[i]
  distance_to_segment(spot.at, stroke.at, to) <= stroke.reach and shows(cave.wall, light, spot)
}

// In a tangle, the nearest groove is often one that the hand is only crossing. So this takes the
// animal whose grooves the move follows best, and leans toward those that are unfinished.
fn Tracing.animal_to_follow(self, cave: Cave, touched: [Int], stroke: Stroke, to: Point) -> Int? {
  claim (result is none) == touched.is_empty()
  claim result is none or any i in touched { result == cave.spots[i].animal }

  var scores = List.filled(cave.animals.size, 0.0)
  spots = touched.map(i => cave.spots[i])
  for spot in spots { scores[spot.animal] += stroke.agreement(to, spot) }
  for animal in 0..scores.size {
    if @percent(cave, animal) == 100 { scores[animal] /= 4.0 }
  }

  spots.max_by(spot => scores[spot.animal])?.animal
}

// It's 1 for a groove that's right under the move and runs its way, and 0 for one at right angles.
fn Stroke.agreement(self, to: Point, spot: Spot) -> F64 {
  nearness = 1.0 - distance_to_segment(spot.at, @at, to) / @reach
  (nearness * spot.heading.dot((to - @at).normalize_or_zero())).powi(2)
}

// How near an animal's drawing is to being finished. It's 0 only if none of it has been traced.
pub fn Tracing.percent(self, cave: Cave, animal: Int) -> Int {
  claim 0 <= result <= 100
  claim (result == 0) == (@traced_count(cave, animal) == 0)
  claim (result == 100) == @has_four_fifths(cave, animal)
  claim if 1 < result < 100 {
    result == 125 * @traced_count(cave, animal) / cave.spots.count(spot => spot.animal == animal)
  }

  var total = 0, traced = 0
  for i, spot in cave.spots {
    invariant total == cave.spots[..i].count(it => it.animal == animal)
    invariant traced == range_list(0, i).count(j => @has_traced(cave, animal, j))

    if spot.animal != animal { continue }
    total += 1
    if @spots.has(i) { traced += 1 }
  }

  if traced == 0 {
    0
  } else {
    (traced * 100 * 100 / (total * percent_needed)).clamp(1, 100)
  }
}

// Whether the cave's spot `i` is this animal's, and has been traced.
spec fn Tracing.has_traced(self, cave: Cave, animal: Int, i: Int) -> Bool {
  0 <= i < cave.spots.size and cave.spots[i].animal == animal and @spots.has(i)
}

spec fn Tracing.traced_count(self, cave: Cave, animal: Int) -> Int {
  range_list(0, cave.spots.size).count(i => @has_traced(cave, animal, i))
}

// It's four fifths of what later animals have left, since the rest isn't there to trace.
spec fn Tracing.has_four_fifths(self, cave: Cave, animal: Int) -> Bool {
  traced = @traced_count(cave, animal)
  traced > 0 and 5 * traced >= 4 * cave.spots.count(spot => spot.animal == animal)
}

// One animal's own sheet, which has what has been traced of it, or all of it once that's enough.
pub data Sheet { key animal: Int, kind: Kind, panel: Int, percent: Int, lines: List<Line> }

pub fn Sheet.is_finished(self) -> Bool { @percent == 100 }

pub fn Tracing.sheet(self, cave: Cave, animal: Int) -> Sheet {
  claim result.animal == animal and @is_true_sheet(cave, result)

  percent = @percent(cave, animal)
  lines = if percent == 100 { cave.animals[animal].lines } else { @fragments(cave, animal) }
  Sheet {
    animal,
    kind: cave.animals[animal].kind,
    panel: cave.animals[animal].panel,
    percent,
    lines,
  }
}

// It has the whole drawing from four fifths on, and until then just what has been traced.
spec fn Tracing.is_true_sheet(self, cave: Cave, sheet: Sheet) -> Bool {
  if not 0 <= sheet.animal < cave.animals.size { return false }
  Animal { kind, panel, lines, .. } = cave.animals[sheet.animal]
  if sheet.kind != kind or sheet.panel != panel { return false }
  if @has_four_fifths(cave, sheet.animal) {
    sheet.is_finished() and identical(sheet.lines, lines)
  } else {
    not sheet.is_finished()
      and (sheet.percent == 0) == (@traced_count(cave, sheet.animal) == 0)
      and @are_just_traced(cave, sheet.animal, sheet.lines)
  }
}

pub fn Tracing.sheets(self, cave: Cave) -> List<Sheet> {
  claim result.size == cave.animals.size
  claim every animal in 0..cave.animals.size {
    any sheet in result { sheet.animal == animal }
  }

  claim every sheet in result { @is_true_sheet(cave, sheet) }

  // They go from left to right, and alphabetically on a tie, which tells nothing of their ages.
  claim every i in 1..result.size {
    (a, b) = (cave.animals[result[i - 1].animal], cave.animals[result[i].animal])
    (a.pose.center.x.ordered_bits(), a.kind.title) <= (b.pose.center.x.ordered_bits(), b.kind.title)
  }

  List
    .filled_by(cave.animals.size, animal => @sheet(cave, animal))
    .sorted_by(it => (cave.animals[it.animal].pose.center.x.ordered_bits(), it.kind.title))
}

// Joins up the traced spots that follow one another along a line.
fn Tracing.fragments(self, cave: Cave, animal: Int) -> List<Line> {
  claim @are_just_traced(cave, animal, result)

  var lines = List<Line>(), next: (Int, Int)? = none
  spec var last = 0
  for i, spot in cave.spots {
    // The newest fragment ends at the spot `last`, and `next` is the one that would carry it on.
    invariant next is none
      or (@has_traced(cave, animal, last)
        and next == (cave.spots[last].line, cave.spots[last].index + 1)
        and lines.size > 0
        and identical(lines[lines.size - 1][lines[lines.size - 1].size - 1], cave.spots[last].at))

    if spot.animal != animal or not @spots.has(i) { continue }
    if next != (spot.line, spot.index) { lines.push([spot.at - spot.heading]) }
    lines[lines.size - 1].push(spot.at)
    next = (spot.line, spot.index + 1)
    spec last = i
  }

  lines
}

// The lines go through all of the animal's traced spots, and nowhere else.
spec fn Tracing.are_just_traced(self, cave: Cave, animal: Int, lines: [Line]) -> Bool {
  (every line in lines { @is_fragment(cave, animal, line) }) and every i, spot in cave.spots {
    not @has_traced(cave, animal, i) or pass_through(lines, spot.at)
  }
}

spec fn pass_through(lines: [Line], target: Point) -> Bool {
  any line in lines {
    any at in line { identical(at, target) }
  }
}

// A fragment starts one cell short of a traced spot, so that even a single one leaves a mark. From
// there it only steps to the next spot along the same line, and so never bridges a gap.
spec fn Tracing.is_fragment(self, cave: Cave, animal: Int, line: [Point]) -> Bool {
  line.size >= 2
    and @is_lead_in(cave, animal, line[0], line[1])
    and every k in 2..line.size { @is_traced_step(cave, animal, line[k - 1], line[k]) }
}

spec fn Tracing.is_lead_in(self, cave: Cave, animal: Int, from: Point, to: Point) -> Bool {
  any i, spot in cave.spots {
    @has_traced(cave, animal, i)
      and identical(from, spot.at - spot.heading)
      and identical(to, spot.at)
  }
}

spec fn Tracing.is_traced_step(self, cave: Cave, animal: Int, from: Point, to: Point) -> Bool {
  any i, spot in cave.spots {
    any j, next in cave.spots {
      @has_traced(cave, animal, i)
        and @has_traced(cave, animal, j)
        and (next.line, next.index) == (spot.line, spot.index + 1)
        and identical(from, spot.at)
        and identical(to, next.at)
    }
  }
}
