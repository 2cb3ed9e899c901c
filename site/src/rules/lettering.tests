import ./bestiary { Kind }
import ./geometry { point }

fn lettering_between(older: Kind, newer: Kind) -> Lettering {
  strands = [0, 1].map(animal => Strand { animal, heading: point(1, 0), dots: [] })
  crossing = Crossing { panel: 0, at: point(0, 0), older: strands[0], newer: strands[1] }
  sheets = [(1, newer), (0, older)].map(((animal, kind)) => Sheet {
    animal,
    kind,
    panel: 0,
    percent: 100,
    lines: [],
  })

  lettering_of(crossing, sheets) else panic("both have sheets")
}

test "any two kinds are lettered in alphabetical order, whichever is older" {
  kinds = [Kind.galloping_horse, :grazing_horse, :stag, :bison, :horse, :hind]
  expect kinds.size == Kind.all.size
  for i, b in kinds {
    for a in kinds[..i] {
      for lettering in [lettering_between(a, b), lettering_between(b, a)] {
        expect lettering.labels().map(it => (it.letter.text, it.sheet.kind)) == [("A", a), ("B", b)]
      }
    }
  }
}

expect lettering_between(:horse, :stag).verdict()
  == "The red deer stag (A) was cut over the walking horse (B)."

expect lettering_between(:stag, :bison).verdict()
  == "The steppe bison (B) was cut over the red deer stag (A)."
