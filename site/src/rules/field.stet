// A grid of numbers that can be enlarged smoothly. Noise is too slow to work out for each of the
// wall's three million cells, so the rock starts coarse, and gains detail as it's enlarged.
import random { Rng }
import ./surface { Side }

pub data Field { width: Side, height: Side, values: List<F32> }

pub fn Field.new(width: Side, height: Side, value_at: fn(F64, F64) -> F64) -> Field {
  var values = List.filled(width * height, F32(0))
  for y in 0..height {
    for x in 0..width { values[y * width + x] = F32(value_at(F64(x), F64(y))) }
  }

  Field { width, height, values }
}

// The same shape on a grid that's twice as fine. Each new cell is a quarter of the way from an old
// one to its neighbor, which rounds off corners, so that low light finds no facets.
pub fn Field.doubled(self) -> Field {
  (width, height) = (@width * 2, @height * 2)
  var values = List.filled(width * height, F32(0))
  for y in 0..height {
    row = y / 2 * @width
    next_row = neighbor(y, @height) * @width
    for x in 0..width {
      (column, next_column) = (x / 2, neighbor(x, @width))
      near = 3.0 * F64(@values[row + column]) + F64(@values[row + next_column])
      far = 3.0 * F64(@values[next_row + column]) + F64(@values[next_row + next_column])
      values[y * width + x] = F32((3.0 * near + far) / 16.0)
    }
  }

  Field { width, height, values }
}

// The old row or column that's second nearest to a new one.
fn neighbor(fine: Size, size: Side) -> Int { (fine / 2 + fine % 2 * 2 - 1).clamp(0, size - 1) }

// Moves each value up or down at random, by at most `amount`.
pub fn Field.roughened(take self, amount: F64, edit rng: Rng) -> Field {
  // Drawing a number for every cell is slow, so each row takes its own run from one long strip.
  starts = 4096
  strip = List.filled_by(starts + @width, _ => F32((rng.float() * 2.0 - 1.0) * amount))
  for y in 0..@height {
    start = rng.below(starts)
    for x in 0..@width { @values[y * @width + x] += strip[start + x] }
  }

  self
}
