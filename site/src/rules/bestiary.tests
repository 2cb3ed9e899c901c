test "every animal stays on its sheet" (kind: Kind) {
  for line in sketch_of(kind).lines {
    expect line.size >= 2 and line.all(at => at.x.abs() <= 51.0 and at.y.abs() <= 41.0)
  }
}

test "a shoulder is in the front half of its animal, under the back" (kind: Kind) {
  Sketch { back, shoulder, .. } = sketch_of(kind)
  above = back.min_by(at => (at.x - shoulder.x).abs()) else panic("a back has points")
  expect shoulder.x < 0.0 and 8.0 < shoulder.y - above.y < 25.0
}
