// Draws the explorer's own marks, which lie on a clear sheet in front of the rock.
import browser
import math { tau }
import ./crayons { crayon_for }
import ../rules/geometry { Line, Point }
import ../rules/layers { Imprint }
import ../rules/tracing { Sheet }

// A finished animal is drawn more lightly, so that it doesn't hide those that are tangled with it.
pub fn draw_sheet(pen: CanvasRenderingContext2D, sheet: Sheet) {
  pen.save()
  pen.global_alpha = if sheet.is_finished() { 0.75 } else { 1.0 }
  follow(pen, sheet.lines)
  stroke(pen, "#140a0460", 4.6)
  stroke(pen, crayon_for(sheet.kind).chalk, if sheet.is_finished() { 2.0 } else { 2.6 })
  pen.restore()
}

pub fn draw_flare(pen: CanvasRenderingContext2D, sheet: Sheet, strength: F64) {
  pen.save()
  follow(pen, sheet.lines)
  for (width, opacity) in [(20.0, 0.1), (11.0, 0.2), (4.5, 1.0)] {
    pen.global_alpha = opacity * strength
    stroke(pen, crayon_for(sheet.kind).chalk, width)
  }

  pen.restore()
}

pub fn draw_imprint(pen: CanvasRenderingContext2D, imprint: Imprint) {
  Imprint { kind, back, shoulder, radius } = imprint
  pen.save()
  pen.set_line_dash([13.0, 13.0])
  follow(pen, [back])
  pen.move_to(shoulder.x + radius, shoulder.y)
  pen.arc(shoulder.x, shoulder.y, radius, 0, tau)
  stroke(pen, "#140a0460", 5.6)
  stroke(pen, crayon_for(kind).chalk, 3.6)
  pen.restore()
}

// The crayon's last few moves, so that it answers the hand even where it finds no groove.
pub fn draw_trail(pen: CanvasRenderingContext2D, trail: [Point]) {
  follow(pen, [trail])
  stroke(pen, "#fff3dc30", 12.0)
}

pub fn draw_cursor(pen: CanvasRenderingContext2D, at: Point, radius: F64) {
  pen.begin_path()
  pen.arc(at.x, at.y, radius, 0, tau)
  stroke(pen, "#140a04a0", 5.0)
  stroke(pen, "#f0b56c", 2.0)
}

fn follow(pen: CanvasRenderingContext2D, lines: [Line]) {
  pen.begin_path()
  for line in lines {
    for i, at in line {
      if i == 0 { pen.move_to(at.x, at.y) } else { pen.line_to(at.x, at.y) }
    }
  }
}

fn stroke(pen: CanvasRenderingContext2D, color: Str, width: F64) {
  pen.line_cap = :round
  pen.line_join = :round
  pen.stroke_style = color
  pen.line_width = width
  pen.stroke()
}
