import ./geometry { Point, point }
import ./surface { Side, Surface, to_steps }

// Stone of one color, with the height in cells that `height_at` gives.
pub fn slab(width: Side, height: Side, height_at: fn(Point) -> F64) -> Surface {
  cells = width * height
  Surface {
    width,
    height,
    heights: List.filled_by(cells, i => to_steps(height_at(point(F64(i % width), F64(i / width))))),
    tones: List.filled(cells, u8(160)),
    stains: List.filled(cells, u8(0)),
  }
}
