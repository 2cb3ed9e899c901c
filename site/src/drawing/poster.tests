import ../rules/bestiary { Kind }
import ../rules/cave { Cave }
import ../rules/geometry { Point, point }
import ../rules/helpers { Tangle, evidence_in, points_of }
import ../rules/plan { plan_of }
import ../rules/tracing { Tracing }

test "a poster has five drawings to a row, and is just large enough for them" {
  line = [point(0, 0), point(9, 9)]
  sheet = Sheet { animal: 0, kind: :stag, panel: 0, percent: 100, lines: [line] }
  file = poster(List.filled(6, sheet), [])
  places = file.split_text("translate(").list()[1..].map(rest => rest.cut(')').0)
  expect places == ["0 0", "560 0", "1120 0", "1680 0", "2240 0", "0 540"]
  expect file.contains(`viewBox="0 0 2800 1080"`)
}

// The box round one thing in a file. A plan's animals are the only ones that may cross.
data Part { low: Point, high: Point, may_cross: Bool = false }

fn attribute(tag: Str, name: Str) -> Text? {
  rest = try tag.cut_text(" {name}=\"").1
  "{rest.cut('"').0}"
}

fn number(tag: Str, name: Str) -> F64 { attribute(tag, name)?.to_float() else panic("no {name}") }

fn numbers_in(text: Str) -> List<F64> { text.words().list().filter_map(word => word.to_float()) }

// A letter counts as three fifths of its size across, which is wider than a serif font's average.
fn parts_of(file: Str) -> List<Part> {
  var parts = List<Part>(), groups: List<(Point, F64)> = [(point(0, 0), 26.0)]
  for tag in file.split('<') {
    (origin, inherited_size) = groups[groups.size - 1]
    size = attribute(tag, "font-size")?.to_float() else inherited_size
    if tag.starts_with("g ") {
      shift = numbers_in(tag.cut_text("translate(").1?.cut(')').0 else "0 0")
      groups.push((origin + point(shift[0], shift[1]), size))
    } else if tag.starts_with("/g>") {
      _ = groups.pop()
    } else if tag.starts_with("path ") {
      points = points_of(attribute(tag, "d") else "")
      var part = Part { low: points[0], high: points[0] }
      for at in points {
        part = Part { low: part.low.min(at), high: part.high.max(at) }
      }

      may_cross = tag.contains("multiply")
      parts.push(Part { low: origin + part.low - 2.0, high: origin + part.high + 2.0, may_cross })
    } else if tag.starts_with("rect x") {
      low = origin + point(number(tag, "x"), number(tag, "y"))
      parts.push(Part { low, high: low + point(number(tag, "width"), number(tag, "height")) })
    } else if tag.starts_with("text ") {
      width = 0.6 * size * F64(tag.cut('>').1?.size else 0)
      indent = if attribute(tag, "text-anchor") == "start" { 0.0 } else { width / 2.0 }
      low = origin + point(number(tag, "x") - indent, number(tag, "y") - size)
      parts.push(Part { low, high: low + point(width, 1.25 * size) })
    }
  }

  parts
}

fn Part.overlaps(self, other: Part) -> Bool {
  shared = @high.min(other.high) - @low.max(other.low)
  shared.x > 0.0 and shared.y > 0.0
}

fn expect_tidy(sheets: [Sheet], plans: [Plan]) {
  file = poster(sheets, plans)
  [_, _, width, height] = numbers_in(attribute(file, "viewBox") else "") else panic("it has four")
  parts = parts_of(file)
  expect parts.size == 2 * sheets.size + plans.sum(it => 1 + 3 * it.sheets.size + it.notes.size)
  for i, part in parts {
    expect part.low.x >= 0.0
      and part.low.y >= 0.0
      and part.high.x <= width
      and part.high.y <= height
    expect parts[..i].filter(it => it.overlaps(part) and not (it.may_cross and part.may_cross))
      == []
  }
}

fn all_sheets(cave: Cave) -> List<Sheet> {
  Tracing { spots: Set.of(List.filled_by(cave.spots.size, i => i)) }.sheets(cave)
}

test "whichever panels are finished, nothing overlaps or is cut off" {
  set_time_limit(120s)
  cave = Cave(each(1..=20))
  every_sheet = all_sheets(cave)
  every_plan = [1, 2, 3, 4].map(panel => plan_of(evidence_in(cave, panel), every_sheet))
  for choice in 1..16 {
    finished = [0, 1, 2, 3].filter(panel => (choice >> panel) & 1 == 1)
    expect_tidy(
      every_sheet.filter(sheet => finished.has(sheet.panel)),
      finished.filter_map(panel => copy every_plan[panel]),
    )
  }
}

test "a plan has room for the longest notes, and for the most" {
  kinds: List<Kind> = [:galloping_horse, :stag, :horse, :hind]
  line = [point(0, 0), point(400, 400)]
  sheets = kinds.map(kind => Sheet { animal: 0, kind, panel: 0, percent: 100, lines: [line] })
  rings = [(1, 0), (2, 1), (3, 2)][..each(0, 3)]
  plan = plan_of(Tangle { kinds, rings }.evidence(), sheets) else panic("it has four animals")
  expect_tidy(sheets, [plan, plan, plan])
}
