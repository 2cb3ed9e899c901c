// How a flame lights a surface. Every picture of the rock comes from here, and this file is never
// told where the grooves are.
import ./geometry { Point }
import ./surface { Side, Surface, steps_per_cell }

// A flame that's held `lift` cells out from the rock at `at`, and lights `reach` cells each way.
pub data Light { at: Point, lift: F64, reach: F64 }

// The share of the light that has bounced round the cave, and so finds its way into shadows.
const bounce = 0.13

// How brightly a cell is lit, where 1 is level rock just under the flame. Cells on the edge have no
// slope to go by, and are dark.
pub fn brightness(surface: Surface, light: Light, at: Point) -> F64 {
  cell = surface.cell_at(at)
  (x, y) = (cell % surface.width, cell / surface.width)
  if not (0 < x < surface.width - 1 and 0 < y < surface.height - 1) { return 0.0 }
  shine(surface, light, flame_height(surface, light), x, y)
}

fn flame_height(surface: Surface, light: Light) -> F64 {
  F64(surface.height_at(light.at)) / steps_per_cell + light.lift
}

inline fn shine(surface: Surface, light: Light, flame: F64, x: Int, y: Int) -> F64 {
  (across, down) = (light.at.x - F64(x), light.at.y - F64(y))
  far = (across * across + down * down) / (light.reach * light.reach)
  if far >= 1.0 { return 0.0 }

  heights = surface.heights
  cell = y * surface.width + x
  rise_across = (F64(heights[cell + 1]) - F64(heights[cell - 1])) / 2.0
  rise_down = (F64(heights[cell + surface.width]) - F64(heights[cell - surface.width])) / 2.0

  // This is how far the flame stands above the plane of the cell. A slope counts for more the
  // further the flame is to one side, and for nothing when it's straight ahead.
  facing = flame - (F64(heights[cell]) + rise_across * across + rise_down * down) / steps_per_cell

  // The eye gets used to a dim wall, so level rock looks as bright however the flame is held.
  falloff = (1.0 - far) * (1.0 - far) / (1.0 + 2.0 * far)
  falloff * (bounce + (1.0 - bounce) * max(facing, 0.0) / light.lift)
}

// Fills `pixels` with the red, green, blue and alpha of `width` columns, beginning at `left`.
pub fn paint(surface: Surface, light: Light, left: Int, width: Side, edit pixels: [u8]) {
  require pixels.size == width * surface.height * 4

  pixels.fill(0)
  flame = flame_height(surface, light)
  (first, end) = (max(left, 1), min(left + width, surface.width - 1))
  for y in 1..surface.height - 1 {
    half_chord = max(light.reach.powi(2) - (F64(y) - light.at.y).powi(2), 0.0).sqrt()
    from = (light.at.x - half_chord).to_int_clamped(first, end)
    for x in from..(light.at.x + half_chord).to_int_clamped(first, end) {
      cell = y * surface.width + x
      lit = shine(surface, light, flame, x, y) * F64(surface.tones[cell]) * levels_per_tone
      stain = F64(surface.stains[cell]) / 255.0

      // The flame is orange, and iron takes more of the green and the blue.
      pixel = (y * width + x - left) * 4
      pixels[pixel] = develop(lit)
      pixels[pixel + 1] = develop(lit * (0.60 - 0.17 * stain))
      pixels[pixel + 2] = develop(lit * (0.30 - 0.16 * stain))
      pixels[pixel + 3] = 255
    }
  }
}

const levels_per_tone = 4.0
const top_level = 4095

// What the screen shows for each level of light. It levels off, so that highlights keep their
// color.
const film = List.filled_by(top_level + 1, level => {
  exposure = 1.0 - (-F64(level) / 480.0).exp()
  u8((255.0 * exposure.pow(0.72)).to_int_clamped(0, 255))
})

inline fn develop(level: F64) -> u8 { film[level.to_int_clamped(0, top_level)] }
