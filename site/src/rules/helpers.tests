import ./bestiary { Kind }
import ./cave { Animal, Cave, engrave }
import ./crossings { Crossing, crossings_in }
import ./dots { Strand }
import ./evidence { Evidence, evidence_at }
import ./fitting { Figure, Pose }
import ./geometry { Point, curve_through, distance, point }
import ./surface { Side, Surface, to_steps }
import ./tracing { Sheet, Tracing }

// Stone of one color, with the height in cells that `height_at` gives.
pub fn slab(width: Side, height: Side, height_at: fn(Point) -> F64) -> Surface {
  cells = width * height
  Surface {
    width,
    height,
    heights: List.filled_by(cells, i => to_steps(height_at(point(F64(i % width), F64(i / width))))),
    tones: List.filled(cells, u8(160)),
    stains: List.filled(cells, u8(0)),
  }
}

// An animal that's one straight line.
pub fn animal_of_line(kind: Kind, from: Point, to: Point) -> Animal {
  pose = Pose { figure: Figure { kind, size: point(1, 1) }, center: from }
  Animal { kind, panel: 0, pose, lines: [curve_through([from, to], 5.0)] }
}

// A flat wall, 200 cells each way. The first animal is oldest.
pub fn cave_of(animals: [Animal]) -> Cave { engrave(1, slab(200, 200, _ => 0.0), animals) }

pub fn cave_of_lines(lines: [(Point, Point)]) -> Cave {
  cave_of(lines.map(((from, to)) => animal_of_line(:horse, from, to)))
}

// Whether all of the wall that's within a cell of a point is in this animal's cut.
pub fn is_well_inside(cave: Cave, animal: Int, at: Point) -> Bool {
  List
    .filled_by(9, i => point(at.x.round() + F64(i % 3 - 1), at.y.round() + F64(i / 3 - 1)))
    .filter(cell => distance(cell, at) <= 1.0)
    .all(cell => cave.carving.get(cave.wall.cell_at(cell))?.animal == animal)
}

// What these rings show of a panel that's all traced. Panels are numbered from 1, and a ring goes
// by its newer animal.
pub fn evidence_in(cave: Cave, panel: Int, read: [Int] = List.filled_by(10, i => i)) -> Evidence {
  tracing = Tracing { spots: Set.of(List.filled_by(cave.spots.size, i => i)) }
  evidence_at(panel - 1, tracing.sheets(cave), crossings_in(cave), Set.of(read))
    else panic("it's finished")
}

// A made-up panel. Its kinds go from oldest to newest, and each ring has the positions in that list
// of its newer animal and its older one.
pub data Tangle { kinds: List<Kind>, rings: List<(Int, Int)> }

pub fn Tangle.evidence(self, read: [Int] = [0, 1, 2, 3]) -> Evidence {
  sheets = List.filled_by(@kinds.size, animal => Sheet {
    animal,
    kind: @kinds[animal],
    panel: 0,
    percent: 100,
    lines: [],
  })

  crossings = @rings.map(((newer, older)) => Crossing {
    panel: 0,
    at: point(0, 0),
    older: Strand { animal: older, heading: point(1, 0), dots: [] },
    newer: Strand { animal: newer, heading: point(0, 1), dots: [] },
  })

  evidence_at(0, sheets, crossings, Set.of(read)) else panic("it's finished")
}

// These are in alphabetical order, which isn't the order of `Kind.all`.
pub const four_kinds = [Kind.grazing_horse, :stag, :bison, :horse]

pub fn orders_of<T: Equal + Copy>(items: [T]) -> List<List<T>> {
  if items.is_empty() { return [[]] }
  items.flat_map(first => orders_of(items.filter(it => it != first)).map(rest => [first] + rest))
}

// Every order of these kinds, with every way for each to have a ring with an older one, or none.
pub fn tangles_of(kinds: [Kind]) -> List<Tangle> {
  var ways: List<List<(Int, Int)>> = [[]]
  for newer in 1..kinds.size {
    ways = ways + ways.flat_map(rings => List.filled_by(newer, older => rings + [(newer, older)]))
  }

  orders_of(kinds).flat_map(order => ways.map(rings => Tangle { kinds: order, rings }))
}

// The points in the `d` of an SVG path.
pub fn points_of(path: Str) -> List<Point> {
  path.replace("M", " ").words().list().map(pair => {
    [x, y] = pair.split(',').list().filter_map(it => it.to_float()) else panic("it's x,y")
    point(x, y)
  })
}
