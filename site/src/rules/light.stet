// How a flame lights a surface. Every picture of the rock comes from here, and this file is never
// told where the grooves are.
import ./geometry { Point }
import ./surface { Side, Surface, steps_per_cell }

// A flame that's held `lift` cells out from the rock at `at`, and lights `reach` cells each way.
pub data Light { at: Point, lift: F64, reach: F64 }

// The share of the light that has bounced round the cave, and so finds its way into shadows.
const bounce = 0.16

// A light in the form that's quickest to use. Its height is in a surface's steps.
data Beam { x: F32, y: F32, height: F32, gain: F32, fade: F32 }

fn Beam.new(surface: Surface, light: Light) -> Beam {
  lift = light.lift * steps_per_cell
  Beam {
    x: F32(light.at.x),
    y: F32(light.at.y),
    height: F32(F64(surface.height_at(light.at)) + lift),
    // The eye gets used to a dim wall, so level rock looks as bright however the flame is held.
    gain: F32((1.0 - bounce) / lift),
    fade: F32(1.0 / (light.reach * light.reach)),
  }
}

// Each rise is the difference between the heights on either side of the cell.
inline fn Beam.shine(self, x: F32, y: F32, height: F32, rise_across: F32, rise_down: F32) -> F32 {
  (across, down) = (@x - x, @y - y)

  // A cell catches light by as much as the flame stands above its plane. So its slope counts for
  // more the further the flame is to one side, and for nothing when the flame is straight ahead.
  above = @height - height - 0.5 * (rise_across * across + rise_down * down)
  near = at_least_zero(1.0 - (across * across + down * down) * @fade)
  near * near * near * (bounce + at_least_zero(above) * @gain)
}

inline fn at_least_zero(value: F32) -> F32 {
  if value > 0.0 { value } else { 0.0 }
}

// How brightly a cell is lit, where 1 is level rock just under the flame. Cells on the edge have no
// slope to go by, and are dark.
pub fn brightness(surface: Surface, light: Light, at: Point) -> F64 {
  (cell, width, heights) = (surface.cell_at(at), surface.width, surface.heights[..])
  (x, y) = (cell % width, cell / width)
  if not (0 < x < width - 1 and 0 < y < surface.height - 1) { return 0.0 }
  rise_across = F32(heights[cell + 1]) - F32(heights[cell - 1])
  rise_down = F32(heights[cell + width]) - F32(heights[cell - width])
  F64(Beam(surface, light).shine(F32(x), F32(y), F32(heights[cell]), rise_across, rise_down))
}

// The red, green, blue and alpha of each cell in `width` columns, beginning at `left`.
pub fn picture(surface: Surface, light: Light, left: u16, width: Side) -> List<u8> {
  var pixels = List.filled(width * surface.height * 4, u8(0))
  (first, end) = (max(Int(left), 1), min(left + width, surface.width - 1))
  if first >= end { return pixels }
  beam = Beam(surface, light)
  for y in 1..surface.height - 1 {
    row = y * width - left
    paint_row(
      surface,
      beam,
      u16(first),
      u16(y),
      u16(end - first),
      edit pixels[(row + first) * 4..(row + end) * 4],
    )
  }

  pixels
}

// Each list is cut to the row first, so that the loop has no guards and can be vectorized.
simd fn paint_row(surface: Surface, beam: Beam, x: u16, y: u16, count: u16, edit pixels: [u8]) {
  require pixels.size == Int(count) * 4

  (width, heights) = (surface.width, surface.heights[..])
  start = Int(y) * width + x
  (here, left, right) =
    (heights[start..][..count], heights[start - 1..][..count], heights[start + 1..][..count])
  (above, below) = (heights[start - width..][..count], heights[start + width..][..count])
  (tones, stains) = (surface.tones[start..][..count], surface.stains[start..][..count])
  for i in 0..Int(count) {
    (rise_across, rise_down) = (F32(right[i]) - F32(left[i]), F32(below[i]) - F32(above[i]))
    lit = beam.shine(F32(i32(x + i)), F32(y), F32(here[i]), rise_across, rise_down)
    pixels.store_le32(i * 4, firelit_color(lit * F32(tones[i]), F32(stains[i]) * (1.0 / 255.0)))
  }
}

// The flame is orange, and iron takes more of the green and the blue. Highlights level off toward
// pale yellow. The bytes are red, green, blue and alpha, from the lowest up.
inline fn firelit_color(reflected: F32, stain: F32) -> u32 {
  red = reflected / (reflected + 78.0)
  green = red * (0.58 + 0.34 * red - 0.15 * stain)
  blue = red * (0.36 + 0.30 * red - 0.22 * stain)
  to_byte(red) | (to_byte(green) << 8) | (to_byte(blue) << 16) | 0xff00_0000
}

inline fn to_byte(share: F32) -> u32 { u32((share * 255.0).to_int_clamped(0, 255)) }
