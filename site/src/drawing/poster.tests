import ../rules/geometry { point }

test "a poster has five drawings to a row, and is just large enough for them" {
  line = [point(0, 0), point(9, 9)]
  sheet = Sheet { animal: 0, kind: :stag, panel: 0, percent: 100, lines: [line] }
  file = poster(List.filled(6, sheet))
  places = file.split_text("translate(").list()[1..].map(rest => rest.cut(')').0)
  expect places == ["0 0", "560 0", "1120 0", "1680 0", "2240 0", "0 540"]
  expect file.contains(`viewBox="0 0 2800 1080"`)
}
