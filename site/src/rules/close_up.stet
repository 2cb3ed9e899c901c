// The rock round a crossing, as the lens shows it.
import random
import ./carving { carve, is_carved, layer }
import ./cave { Animal, Cave, flint }
import ./chisel { Chisel, Grooves }
import ./geometry { Point }
import ./layers { Layers }
import ./rock { magnified_rock }
import ./surface { Surface }

pub const close_up_size = 400
const magnification = 8.0

// How far the lens sees from its middle, in the wall's own cells.
pub const lens_radius = F64(close_up_size) / magnification / 2.0

// It's carved again by the same rules on a finer grid, without the animals that are lifted.
pub fn close_up(cave: Cave, layers: Layers, at: Point) -> Surface {
  claim is_carved(
    result,
    patch_at(cave.wall, at),
    layers.remaining(cave).map(animal => magnified_grooves(animal, at)),
  )

  grooves = layers.remaining(cave).map(animal => magnified_grooves(animal, at))
  carve(patch_at(cave.wall, at), layer(grooves))
}

fn patch_at(wall: Surface, at: Point) -> Surface {
  var rng = random.new(wall.cell_at(at))
  magnified_rock(close_up_size, wall.stains[wall.cell_at(at)], edit rng)
}

fn magnified_grooves(animal: Animal, middle: Point) -> Grooves {
  chisel = Chisel {
    half_width: flint.half_width * magnification,
    depth: flint.depth * magnification,
  }

  chisel.follow(animal.lines.map(line => magnified(line, middle)), close_up_size, close_up_size)
}

// Where some points of the wall are in the close-up round `middle`.
pub fn magnified(points: [Point], middle: Point) -> List<Point> {
  points.map(at => (at - middle + lens_radius) * magnification)
}
