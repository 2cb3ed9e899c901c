// A stretch of rock, as a grid of cells. It's all that the light is told about the wall, so it has
// no record of animals or grooves: only how far each cell stands out, and the stone's own color.
import ./geometry { Point }

// Heights are whole numbers, and this many make the width of a cell.
pub const steps_per_cell = 1024.0

pub type Side = Int where 3 <= it <= 10_000

// A tone is how pale the stone is, and a stain is how far iron has reddened it. The lists go row by
// row.
pub data Surface {
  width: Side,
  height: Side,
  heights: List<i32>,
  tones: List<u8>,
  stains: List<u8>,
}
  where heights.size == width * height
    and tones.size == heights.size
    and stains.size == heights.size

// The cell that's nearest to a point, which may be off the edge.
pub fn Surface.cell_at(self, at: Point) -> Int {
  (at.y + 0.5).to_int_clamped(0, @height - 1) * @width + (at.x + 0.5).to_int_clamped(0, @width - 1)
}

pub fn Surface.height_at(self, at: Point) -> i32 { @heights[@cell_at(at)] }

// Turns a height that's measured in cells into steps.
pub fn to_steps(cells: F64) -> i32 {
  i32((cells * steps_per_cell).to_int_clamped(-100_000_000, 100_000_000))
}
