// Works out which cells a flint point digs out as it follows some lines, and how deeply.
import ./geometry { Line, Point, distance_to_segment, point }
import ./surface { Side, to_steps }

// How far a cell is dug below the bare rock, in a surface's steps.
pub type Depth = i32 where it > 0

// The depth of each cell that's dug, by its position in a surface's lists.
pub type Grooves = Map<Int, Depth>

// Both are in cells.
pub data Chisel { half_width: F64, depth: F64 }

pub fn Chisel.follow(self, lines: [Line], width: Side, height: Side) -> Grooves {
  // It digs nowhere but on the surface, and within its half width of one of the lines.
  claim every cell, _ in result { is_beside_lines(cell, width, height, lines, @half_width) }

  var grooves = Map<Int, Depth>()
  for line in lines {
    for i in 1..line.size {
      pressed = Chisel { ..self, depth: @depth * pressure(min(i, line.size - i)) }
      pressed.dig(line[i - 1], line[i], width, height, edit grooves)
    }
  }

  grooves
}

// A hand bears down as it begins a line, and eases off as it ends one.
fn pressure(points_from_end: Int) -> F64 { min(0.55 + 0.15 * F64(points_from_end), 1.0) }

fn Chisel.dig(self, from: Point, to: Point, width: Side, height: Side, edit grooves: Grooves) {
  claim every cell, _ in grooves {
    (old grooves).has(cell) or is_beside(cell, width, height, from, to, @half_width)
  }

  (low, high) = (from.min(to) - @half_width, from.max(to) + @half_width + 1.0)
  for y in low.y.to_int_clamped(0, height)..high.y.to_int_clamped(0, height) {
    for x in low.x.to_int_clamped(0, width)..high.x.to_int_clamped(0, width) {
      depth = @depth_at(distance_to_segment(point(F64(x), F64(y)), from, to)) else continue
      edit deepest = grooves.get_or_insert(y * width + x, depth)
      deepest = max(deepest, depth)
    }
  }
}

// A groove is a rounded trough, whose sides level out as they reach the rock.
fn Chisel.depth_at(self, from_middle: F64) -> Depth? {
  claim result is none or from_middle < @half_width

  if from_middle >= @half_width { return none }
  Depth.of(to_steps(@depth * (1.0 - (from_middle / @half_width).powi(2)).powi(2)))
}

spec fn is_beside_lines(cell: Int, width: Side, height: Side, lines: [Line], reach: F64) -> Bool {
  any line in lines {
    any i in 1..line.size { is_beside(cell, width, height, line[i - 1], line[i], reach) }
  }
}

spec fn is_beside(
  cell: Int,
  width: Side,
  height: Side,
  from: Point,
  to: Point,
  reach: F64,
) -> Bool {
  0 <= cell < width * height
    and distance_to_segment(point(F64(cell % width), F64(cell / width)), from, to) < reach
}
