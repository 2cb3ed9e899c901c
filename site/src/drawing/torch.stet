// Draws the torch. Its flame is worked out from the time alone, so it has no state.
import browser
import math { tau }
import ../rules/geometry { Point, point }
import ../rules/light { Light }

// An uneven wobble, from -1 to 1.
fn waver(seconds: F64) -> F64 {
  0.5 * (seconds * 5.3).sin() + 0.3 * (seconds * 9.1 + 1.0).sin() + 0.2 * (seconds * 15.7).sin()
}

// The light sways with the flame, which makes the shadows tremble.
pub fn flickering(light: Light, seconds: F64) -> Light {
  Light {
    at: light.at + point(waver(seconds), waver(seconds + 40.0)) * 4.0,
    lift: light.lift * (1.0 + 0.03 * waver(seconds + 80.0)),
    reach: light.reach * (1.0 + 0.012 * waver(seconds + 20.0)),
  }
}

pub fn draw_torch(pen: CanvasRenderingContext2D, at: Point, size: F64, lean: F64, seconds: F64) {
  pen.save()
  pen.translate(at.x, at.y)
  pen.scale(size, size)
  draw_stick(pen)
  pen.global_composite_operation = :lighter
  draw_glow(pen)
  draw_sparks(pen, lean, seconds)
  pen.global_composite_operation = :source_over
  draw_flame(pen, lean, seconds)
  pen.restore()
}

fn draw_stick(pen: CanvasRenderingContext2D) {
  wood = pen.create_linear_gradient(0, 10, 0, 125)
  wood.add_color_stop(0, "#ff8a2a")
  wood.add_color_stop(0.12, "#3a1508")
  wood.add_color_stop(0.7, "#150b06")
  wood.add_color_stop(1, "#150b0600")
  pen.fill_style = wood
  pen.begin_path()
  for (x, y) in [(-12, 10), (-8, 42), (-3, 52), (10, 125), (22, 123), (11, 50), (14, 38), (12, 8)] {
    pen.line_to(x, y)
  }

  pen.fill()

  // These are the turns of sinew that bind the head.
  pen.stroke_style = "#8a4a1e"
  pen.line_width = 1.5
  pen.begin_path()
  for y in [31, 36, 41] {
    pen.move_to(-8, y + 2)
    pen.line_to(13, y - 3)
  }

  pen.stroke()
}

fn draw_glow(pen: CanvasRenderingContext2D) {
  glow = pen.create_radial_gradient(0, -8, 0, 0, -8, 110)
  glow.add_color_stop(0, "rgb(255 150 50 / 0.36)")
  glow.add_color_stop(0.4, "rgb(255 110 30 / 0.12)")
  glow.add_color_stop(1, "rgb(255 90 20 / 0)")
  pen.fill_style = glow
  pen.fill_rect(-110, -118, 220, 220)
}

data Tongue { color: Str, x: F64, width: F64, height: F64 }

const tongues = [
  Tongue { color: "#e2480fb0", x: -7, width: 13, height: 56 },
  Tongue { color: "#e2480fb0", x: 7, width: 13, height: 62 },
  Tongue { color: "#ff8a1ee0", x: 0, width: 21, height: 82 },
  Tongue { color: "#ffc94d", x: 0, width: 15, height: 60 },
  Tongue { color: "#fff7d8", x: 0, width: 9, height: 36 },
]

fn draw_flame(pen: CanvasRenderingContext2D, lean: F64, seconds: F64) {
  base = 20.0
  for i, tongue in tongues {
    Tongue { color, x, width, height } = tongue
    moment = seconds + 0.9 * x - 0.04 * F64(i)
    sway = (0.13 * waver(moment) + lean) * height
    top = base - height * (1.0 + 0.12 * waver(moment * 1.3 + 7.0))
    waist = point(x - 0.3 * sway, base - 0.6 * height)
    pen.fill_style = color
    pen.shadow_color = color
    pen.shadow_blur = 12
    pen.begin_path()
    pen.move_to(x, base)
    pen.bezier_curve_to(x - 1.5 * width, base - 4.0, waist.x - 0.5 * width, waist.y, x + sway, top)
    pen.bezier_curve_to(waist.x + 0.5 * width, waist.y, x + 1.5 * width, base - 4.0, x, base)
    pen.fill()
  }
}

fn draw_sparks(pen: CanvasRenderingContext2D, lean: F64, seconds: F64) {
  for spark in 0..8 {
    flights = seconds * (0.45 + 0.05 * F64(spark)) + 0.37 * F64(spark)
    age = flights - flights.floor()
    drift = 40.0 * (flights.floor() * 12.9 + F64(spark)).sin() + 120.0 * lean
    pen.fill_style = "rgb(255 190 90 / {1.0 - age})"
    pen.begin_path()
    pen.arc(drift * age + 5.0 * (age * 9.0).sin(), -25.0 - 130.0 * age, 1.5 - age, 0, tau)
    pen.fill()
  }
}
