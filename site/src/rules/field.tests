import random

test "doubling a slope keeps it straight" {
  fine = Field(3, 3, (x, y) => 4.0 * x + 40.0 * y).doubled()
  expect (fine.width, fine.height) == (6, 6)
  expect fine.values[0..6] == [0, 1, 3, 5, 7, 8]
  expect fine.values[12..18] == [30, 31, 33, 35, 37, 38]
}

test "roughening moves values both ways, by no more than it's asked to" {
  var rng = random.new(1)
  rough = Field(20, 20, (_, _) => 5.0).roughened(0.5, edit rng)
  expect rough.values.all(value => 4.5 <= value <= 5.5)
  expect rough.values.any(value => value < 4.6) and rough.values.any(value => value > 5.4)
}
