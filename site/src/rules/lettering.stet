// The letters by which the lens tells a crossing's two animals apart. They go by the animals'
// names, so they give nothing away about which was cut later.
import ./crossings { Crossing }
import ./dots { Strand }
import ./geometry { Point }
import ./tracing { Sheet }

pub table Letter | text: Str {
  a              | "A"
  b              | "B"
}

// All that the lens shows of one animal. Its dots, at `dots`, and its answer are both drawn from
// this, so they can't disagree.
pub data Label { key letter: Letter, sheet: Sheet, dots: List<Point> }

pub type Lettering { older: Label, newer: Label }
  // One is A and the other is B, in the alphabetical order of their names.
  claim is_a_and_b(@older, @newer) or is_a_and_b(@newer, @older)

spec fn is_a_and_b(first: Label, second: Label) -> Bool {
  first.letter == :a and second.letter == :b and first.sheet.kind.title <= second.sheet.kind.title
}

pub fn lettering_of(crossing: Crossing, sheets: [Sheet]) -> Lettering? {
  claim (result is none)
    == [crossing.older, crossing.newer].any(it => sheets.all(sheet => sheet.animal != it.animal))
  claim if result is some(it) {
    is_label_of(it.older, crossing.older, sheets) and is_label_of(it.newer, crossing.newer, sheets)
  }

  older = try sheets.first_where(sheet => sheet.animal == crossing.older.animal)
  newer = try sheets.first_where(sheet => sheet.animal == crossing.newer.animal)
  letters = if older.kind.title < newer.kind.title { (Letter.a, Letter.b) } else { (:b, :a) }
  Lettering {
    older: Label { letter: letters.0, sheet: older, dots: crossing.older.dots },
    newer: Label { letter: letters.1, sheet: newer, dots: crossing.newer.dots },
  }
}

// It has the dots of that groove, and the sheet of the animal whose groove it is.
spec fn is_label_of(label: Label, strand: Strand, sheets: [Sheet]) -> Bool {
  identical(label.dots, strand.dots)
    and label.sheet.animal == strand.animal
    and any sheet in sheets { identical(sheet, label.sheet) }
}

// Other files can get the labels only in this order, and so can't list them by age by accident.
pub fn Lettering.labels(self) -> List<Label> {
  claim result.size == 2 and is_a_and_b(result[0], result[1])
  claim every label in result { identical(label, @older) or identical(label, @newer) }

  if @older.letter == :a { [@older, @newer] } else { [@newer, @older] }
}

// If the other groove had been cut later, she would be shown just the same. No panel has a kind
// twice.
pub proof fn age_gives_nothing_away(crossing: Crossing, sheets: [Sheet]) {
  spec reversed = Crossing { ..crossing, older: crossing.newer, newer: crossing.older }
  claim if lettering_of(crossing, sheets) is some(it)
      and it.older.sheet.kind != it.newer.sheet.kind {
    lettering_of(reversed, sheets) is some(other) and identical(other.labels(), it.labels())
  }
}

pub fn Lettering.verdict(self) -> Text {
  "The {@newer.mention()} was cut over the {@older.mention()}."
}

fn Label.mention(self) -> Text { "{@sheet.kind.noun()} ({@letter.text})" }
