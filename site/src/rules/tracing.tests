import ./geometry { point }
import ./helpers { animal_of_line, cave_of, cave_of_lines, four_kinds, orders_of }

// The older line runs across, and the newer one runs down through it. Each has 21 points.
fn cross() -> Cave {
  cave_of_lines([(point(50, 100), point(150, 100)), (point(100, 50), point(100, 150))])
}

const from_corner = Light { at: point(-100, -100), lift: 80.0, reach: 800.0 }

// Draws one stroke, and gives what it met in each of its moves.
fn Tracing.along(edit self, cave: Cave, light: Light, path: [Point]) -> List<Contact> {
  var stroke = Stroke { at: path[0], reach: 2.0 }, contacts = List<Contact>()
  for to in path[1..] { contacts.push(@draw(cave, light, edit stroke, to)) }
  contacts
}

test "a stroke that turns onto another animal's groove doesn't trace it" {
  cave = cross()
  var tracing = Tracing {}
  path = [point(50, 100), point(100, 100), point(100, 150), point(100, 160), point(20, 190)]
  contacts = tracing.along(cave, from_corner, path)
  expect [contacts[0], contacts[1], contacts[3]] == [:own_groove, :other_groove, :nothing]

  // That's 10 of the 16 spots that are needed, out of the 20 that the newer line left.
  expect (tracing.percent(cave, 0), tracing.percent(cave, 1)) == (62, 0)
}

test "a groove can't be traced head on, or in light that runs along it, or in the dark" {
  light = each(
    Light { ..from_corner, lift: 6000.0 },
    Light { ..from_corner, at: point(-200, 100) },
    Light { ..from_corner, reach: 100.0 },
  )

  var tracing = Tracing {}
  expect tracing.along(cross(), light, [point(50, 100), point(90, 100)]) == [:nothing]
  expect tracing.spots.size == 0
}

test "going over a line twice counts once" {
  cave = cross()
  var tracing = Tracing {}
  _ = tracing.along(cave, from_corner, [point(50, 100), point(65, 100), point(50, 100)])
  expect tracing.percent(cave, 0) == 25
}

test "a sheet has a gap where a newer groove cut through, until the animal is finished" {
  cave = cross()
  var tracing = Tracing {}
  _ = tracing.along(cave, from_corner, [point(50, 100), point(125, 100)])
  expect tracing.sheet(cave, 0).percent == 93
  expect tracing.sheet(cave, 0).lines.map(line => line[line.size - 1].x.round()) == [95.0, 125.0]

  _ = tracing.along(cave, from_corner, [point(125, 100), point(130, 100)])
  expect tracing.sheet(cave, 0)
    == Sheet { animal: 0, kind: :horse, panel: 0, percent: 100, lines: cave.animals[0].lines }
}

test "a stroke that starts between two grooves takes the nearer, unless that one is finished" {
  cave = cave_of_lines([(point(50, 100), point(150, 100)), (point(50, 110), point(150, 110))])
  var tracing = Tracing {}
  is_finished = each(false, true)
  if is_finished {
    _ = tracing.along(cave, from_corner, [point(50, 100), point(150, 100)])
  }

  var stroke = Stroke { at: point(90, 104), reach: 14.0 }
  _ = tracing.draw(cave, from_corner, edit stroke, point(98, 104))
  expect stroke.animal == if is_finished { 1 } else { 0 }
}

test "a stroke that starts on a crossing takes the groove that runs its way" {
  (to, animal) = each((point(108, 103), 0), (point(103, 108), 1))
  var tracing = Tracing {}, stroke = Stroke { at: point(100, 102), reach: 14.0 }
  _ = tracing.draw(cross(), from_corner, edit stroke, to)
  expect stroke.animal == animal
}

// With just three places for four animals, some always tie.
type Column = Int where 0 <= it < 3

test "sheets are in the same order whichever animals are older" (columns: [Column; 4]) {
  set_time_limit(120s)
  orders = orders_of(four_kinds).map(by_age => {
    cave = cave_of(by_age.map(kind => {
      x = 50.0 + 15.0 * F64(columns[four_kinds.find(kind) else panic("it's one of them")])
      animal_of_line(kind, point(x, 50), point(x, 60))
    }))

    Tracing {}.sheets(cave).map(sheet => sheet.kind)
  })

  expect orders.all(order => order == orders[0])
}
