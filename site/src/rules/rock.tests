import random
import ./surface { steps_per_cell }

fn rock_from(seed: Int) -> Surface {
  var rng = random.new(seed)
  bare_rock(640, 400, edit rng)
}

test "a seed always makes the same rock, and another makes another" {
  expect rock_from(1) == rock_from(1)
  expect rock_from(1).heights != rock_from(2).heights
}

test "the rock bulges, but has no step that could pass for a groove" {
  rock = rock_from(each(0..5))
  (low, high) = (rock.heights.min() else 0, rock.heights.max() else 0)
  expect F64(high - low) > 15.0 * steps_per_cell
  for cell in rock.width..rock.heights.size {
    expect F64(rock.heights[cell] - rock.heights[cell - rock.width]).abs() < 0.7 * steps_per_cell
  }
}
