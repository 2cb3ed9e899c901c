// Points and curves. Everywhere in the program, x runs to the right and y runs down.
import vectors

pub type Point = vectors.Vec2<F64>

// A line that's drawn without lifting the hand.
pub type Line = List<Point>

pub fn point(x: F64, y: F64) -> Point { vectors.vec2(x, y) }

pub fn distance(a: Point, b: Point) -> F64 { (a - b).length() }

pub fn distance_to_segment(at: Point, from: Point, to: Point) -> F64 {
  along = to - from
  if along.length_squared() == 0.0 { return distance(at, from) }
  share = ((at - from).dot(along) / along.length_squared()).clamp(0.0, 1.0)
  distance(at, from.mix(to, share))
}

// Rises smoothly from 0 to 1 as `value` goes from `from` to `to`.
pub fn ease(from: F64, to: F64, value: F64) -> F64 {
  share = ((value - from) / (to - from)).clamp(0.0, 1.0)
  share * share * (3.0 - 2.0 * share)
}

// A smooth curve through the knots, as points that are `spacing` apart along it.
pub fn curve_through(knots: [Point], spacing: F64) -> Line {
  require knots.size >= 2, spacing > 0.0

  steps = 16
  last = knots.size - 1
  var fine: Line = [knots[0]]
  for i in 0..last {
    (before, after) = (knots[max(i - 1, 0)], knots[min(i + 2, last)])
    for step in 1..=steps {
      fine.push(catmull_rom(before, knots[i], knots[i + 1], after, F64(step) / F64(steps)))
    }
  }

  evenly_spaced(fine, spacing)
}

fn catmull_rom(a: Point, b: Point, c: Point, d: Point, t: F64) -> Point {
  square = a * 2.0 - b * 5.0 + c * 4.0 - d
  cube = (b - c) * 3.0 + d - a
  b + (c - a + (square + cube * t) * t) * (t / 2.0)
}

// The last gap is stretched or shrunk by up to a half, so that the line still ends where it did.
fn evenly_spaced(line: [Point], spacing: F64) -> Line {
  var spaced: Line = [line[0]], ahead = spacing
  for i in 1..line.size {
    length = distance(line[i - 1], line[i])
    while ahead < length {
      spaced.push(line[i - 1].mix(line[i], ahead / length))
      ahead += spacing
    }

    ahead -= length
  }

  if spaced.size > 1 and ahead > spacing / 2.0 { _ = spaced.pop() }
  spaced.push(line[line.size - 1])
  spaced
}

// The direction in which a line runs at one of its points, as a vector of length 1.
pub fn heading_at(line: [Point], index: Int) -> Point {
  (line[min(index + 1, line.size - 1)] - line[max(index - 1, 0)]).normalize_or_zero()
}
