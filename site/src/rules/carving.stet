// Lays animals' grooves over one another, and cuts them into the rock.
import ./chisel { Depth, Grooves }
import ./surface { Surface }

// What's left in one cell of a groove. Animals are numbered from the oldest.
pub data Cut { animal: Int, depth: Depth }

// It has one cut for each cell that's in a groove, so no cell can belong to two animals.
pub type Carving = Map<Int, Cut>

// Takes each animal's grooves, oldest first. The stone is soft, so a flint that crosses an old
// groove pushes its spoil into it, and the new groove keeps its own shape from side to side.
pub fn layer(animals: [Grooves]) -> Carving {
  // Every cut was made by the animal that it names, and is as deep as that animal left it.
  claim every cell, cut in result {
    0 <= cut.animal < animals.size and animals[cut.animal].get(cell) == cut.depth
  }

  // No groove is lost, except to a later one.
  claim every animal in 0..animals.size {
    every cell, _ in animals[animal] { result.get(cell) is some(cut) and cut.animal >= animal }
  }

  // So a cell belongs to the last animal that dug there.
  claim every animal: Int {
    every cell: Int {
      (result.get(cell)?.animal == animal) == is_last_to_dig(animals, animal, cell)
    }
  }

  var carving = Map<Int, Cut>()
  for animal, grooves in animals { cut_through(edit carving, animal, grooves) }
  carving
}

fn cut_through(edit carving: Carving, animal: Int, grooves: Grooves) {
  claim every cell, depth in grooves { carving.get(cell) == Cut { animal, depth } }
  claim every cell: Int {
    grooves.has(cell) or carving.get(cell) == (old carving).get(cell)
  }

  for cell, depth in grooves { carving[cell] = Cut { animal, depth } }
}

pub fn carve(take rock: Surface, carving: Carving) -> Surface {
  claim result.width == old rock.width and result.height == old rock.height

  // A groove has no color of its own. It only lowers the rock, and only where it runs.
  claim result.tones == old rock.tones and result.stains == old rock.stains
  claim every cell in 0..result.heights.size {
    result.heights[cell] == (old rock.heights)[cell] - (carving.get(cell)?.depth else 0)
  }

  for cell, cut in carving {
    invariant every other in 0..rock.heights.size {
      dug = if _rest.has(other) { 0 } else { carving.get(other)?.depth else 0 }
      rock.heights[other] == (old rock.heights)[other] - dug
    }

    rock.heights[cell] -= cut.depth
  }

  rock
}

// Fills the grooves in again, which undoes `carve`.
pub fn uncarve(take wall: Surface, carving: Carving) -> Surface {
  claim result.width == old wall.width and result.height == old wall.height
  claim result.tones == old wall.tones and result.stains == old wall.stains
  claim every cell in 0..result.heights.size {
    result.heights[cell] == (old wall.heights)[cell] + (carving.get(cell)?.depth else 0)
  }

  for cell, cut in carving {
    invariant every other in 0..wall.heights.size {
      filled = if _rest.has(other) { 0 } else { carving.get(other)?.depth else 0 }
      wall.heights[other] == (old wall.heights)[other] + filled
    }

    wall.heights[cell] += cut.depth
  }

  wall
}

// Whether this animal dug the cell, and no later one did.
pub spec fn is_last_to_dig(animals: [Grooves], animal: Int, cell: Int) -> Bool {
  0 <= animal < animals.size
    and animals[animal].has(cell)
    and every later in animal + 1..animals.size { not animals[later].has(cell) }
}

// The wall has the rock's own colors. Each cell is lower by just the depth that the last animal to
// dig there gave it, and is as it was if none did.
pub spec fn is_carved(wall: Surface, rock: Surface, animals: [Grooves]) -> Bool {
  (wall.width, wall.height) == (rock.width, rock.height)
    and wall.tones == rock.tones
    and wall.stains == rock.stains
    and every cell in 0..wall.heights.size {
      dug = rock.heights[cell] - wall.heights[cell]
      (dug == 0 and every grooves in animals { not grooves.has(cell) })
        or any animal, grooves in animals {
          is_last_to_dig(animals, animal, cell)
            and grooves.get(cell) is some(depth)
            and dug == depth
        }
    }
}
