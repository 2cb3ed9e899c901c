// The dark shapes of the roof and the floor. They're nearer than the wall, so they pass faster.
import browser
import random
import ../rules/cave { panels, wall_height, wall_width }
import ../rules/geometry { Line, ease, point }

const nearness = 1.25

// Two outlines, each of which begins and ends beyond the edge of the picture.
pub data Dripstones { roof: Line, floor: Line }

pub fn Dripstones.new() -> Dripstones {
  floor = fringe(seed: 2, longest: 130.0, girth: 34.0, sharpness: 0.8)
  Dripstones {
    roof: fringe(seed: 1, longest: 210.0, girth: 22.0, sharpness: 1.6),
    floor: floor.map(at => point(at.x, F64(wall_height) - at.y)),
  }
}

// A row of spikes that hang down. They stay short in front of the panels, to leave those in view.
fn fringe(seed: Int, longest: F64, girth: F64, sharpness: F64) -> Line {
  var rng = random.new(seed), outline: Line = [point(0, -10)], x = 0.0
  while x < F64(wall_width) {
    clearance = panels.map(panel => (panel.middle.x - x).abs()).min() else 0.0
    length = (12.0 + longest * ease(300, 440, clearance)) * (0.1 + 0.9 * rng.float().powi(2))
    width = girth * (0.7 + rng.float()) + 0.08 * length
    for step in 0..16 {
      along = x + width * F64(step) / 16.0
      base = 14.0 + 6.0 * (along / 53.0).sin() + 6.0 * (along / 131.0).sin()
      share = ease(0, 1, 1.0 - (F64(step) / 8.0 - 1.0).abs()).pow(sharpness)
      outline.push(point(along + 1.5 * rng.float(), base + length * share))
    }

    x += width
  }

  outline + [point(x, -10)]
}

// `view_middle` is the column of the wall that's in the middle of the view.
pub fn Dripstones.draw(self, pen: CanvasRenderingContext2D, view_middle: F64) {
  pen.fill_style = "black"
  for outline in [@roof[..], @floor[..]] {
    pen.begin_path()
    for at in outline {
      pen.line_to(view_middle + (at.x - view_middle) * nearness, at.y)
    }

    pen.fill()
  }
}
