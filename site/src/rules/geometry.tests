expect distance_to_segment(point(5, 3), point(0, 0), point(10, 0)) == 3.0
expect distance_to_segment(point(13, 4), point(0, 0), point(10, 0)) == 5.0
expect distance_to_segment(point(3, 4), point(0, 0), point(0, 0)) == 5.0

expect [ease(2, 4, 1), ease(2, 4, 3), ease(2, 4, 9)] == [0.0, 0.5, 1.0]

test "a curve passes through its knots in even steps" {
  knots = [point(0, 0), point(40, 30), point(90, 0)]
  curve = curve_through(knots, 2.0)
  expect curve[0] == knots[0] and distance(curve[curve.size - 1], knots[2]) < 1e-9
  expect curve.any(at => distance(at, knots[1]) <= 1.0)
  for i in 1..curve.size - 1 { expect distance(curve[i - 1], curve[i]).is_near(2.0, 0.05) }
}

test "a curve that's shorter than one step keeps both its ends" {
  expect curve_through([point(0, 0), point(1, 0)], 5.0) == [point(0, 0), point(1, 0)]
}
