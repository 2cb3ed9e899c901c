import ./cave { Animal, Cave, engrave }
import ./fitting { Figure, Pose }
import ./geometry { Point, curve_through, point }
import ./surface { Side, Surface, to_steps }

// Stone of one color, with the height in cells that `height_at` gives.
pub fn slab(width: Side, height: Side, height_at: fn(Point) -> F64) -> Surface {
  cells = width * height
  Surface {
    width,
    height,
    heights: List.filled_by(cells, i => to_steps(height_at(point(F64(i % width), F64(i / width))))),
    tones: List.filled(cells, u8(160)),
    stains: List.filled(cells, u8(0)),
  }
}

// A flat wall, 200 cells each way, on which each animal is one straight line. The first is oldest.
pub fn cave_of_lines(lines: [(Point, Point)]) -> Cave {
  animals = lines.map(((from, to)) => {
    pose = Pose { figure: Figure { kind: :horse, size: point(1, 1) }, center: from }
    Animal { kind: :horse, panel: 0, pose, lines: [curve_through([from, to], 5.0)] }
  })

  engrave(1, slab(200, 200, _ => 0.0), animals)
}
