// What the rings that she has read show about the order of a panel's animals. An animal's number is
// its age, so here it goes by its kind, which no panel has twice. Layers, the plans and the
// captions are worked out from this, and so have no way to tell more.
import ./bestiary { Kind }
import ./crossings { Crossing }
import ./tracing { Sheet }

pub data Overlap { over: Kind, under: Kind }

// There's an overlap for each ring that she has read, and of the others there's only a count.
pub type Evidence {
  pub readonly panel: Int,
  pub readonly kinds: List<Kind>,
  pub readonly overlaps: List<Overlap>,
  pub readonly unread: Int,
}
  // Both lists are alphabetical, so their order says nothing about age.
  claim every later in 0..@kinds.size {
    every earlier in 0..later { @kinds[earlier].title <= @kinds[later].title }
  }
  claim every later in 0..@overlaps.size {
    every earlier in 0..later { @overlaps[earlier].titles() <= @overlaps[later].titles() }
  }

fn Overlap.titles(self) -> (Str, Str) { (@over.title, @under.title) }

// It's none until all of the panel's animals are finished. `read` is the journal's.
pub fn evidence_at(
  panel: Int,
  sheets: [Sheet],
  crossings: [Crossing],
  read: Set<Int>,
) -> Evidence? {
  claim (result is not none)
    == ((any sheet in sheets { sheet.panel == panel })
      and every sheet in sheets { sheet.panel != panel or sheet.is_finished() })
  claim if result is some(it) {
    it.panel == panel
      and is_permutation(it.kinds, sheets.filter(s => s.panel == panel).map(s => s.kind))
      and it.unread == crossings.count(c => c.panel == panel and not read.has(c.newer.animal))
  }

  // It has what each ring that she has read on this panel shows, and nothing else.
  claim if result is some(it) {
    every overlap: Overlap {
      it.overlaps.has(overlap) == any ring in crossings {
        ring.panel == panel and read.has(ring.newer.animal) and overlap_at(ring, sheets) == overlap
      }
    }
  }

  if not is_panel_finished(panel, sheets) { return none }
  here = sheets.filter(sheet => sheet.panel == panel)
  Evidence {
    panel,
    kinds: here.map(sheet => sheet.kind).sorted_by(kind => kind.title),
    overlaps: overlaps_at(panel, sheets, crossings, read),
    unread: crossings.count(ring => ring.panel == panel and not read.has(ring.id())),
  }
}

pub fn is_panel_finished(panel: Int, sheets: [Sheet]) -> Bool {
  sheets.any(sheet => sheet.panel == panel)
    and sheets.all(sheet => sheet.panel != panel or sheet.is_finished())
}

// What the rings that she has read on a panel show, in alphabetical order.
pub fn overlaps_at(
  panel: Int,
  sheets: [Sheet],
  crossings: [Crossing],
  read: Set<Int>,
) -> List<Overlap> {
  crossings
    .filter(ring => ring.panel == panel and read.has(ring.id()))
    .map(ring => overlap_at(ring, sheets))
    .sorted_by(overlap => overlap.titles())
}

fn overlap_at(ring: Crossing, sheets: [Sheet]) -> Overlap {
  claim any sheet in sheets {
    sheet.animal == ring.newer.animal and sheet.kind == result.over
  }

  claim any sheet in sheets {
    sheet.animal == ring.older.animal and sheet.kind == result.under
  }

  Overlap { over: kind_of(ring.newer.animal, sheets), under: kind_of(ring.older.animal, sheets) }
}

fn kind_of(animal: Int, sheets: [Sheet]) -> Kind {
  sheets.first_where(sheet => sheet.animal == animal)?.kind else panic("each animal has a sheet")
}

// The overlaps that she has read, and those that follow from them through other animals.
fn Evidence.implied(self) -> List<Overlap> {
  claim every overlap in @overlaps { result.has(overlap) }
  claim is_transitive(result)

  // It adds nothing that could be false, whatever the order in which they were really cut.
  claim every times: Map<Kind, Int> {
    if agree(times, @overlaps) { agree(times, result) }
  }

  var known = @overlaps
  while next_inference(known) is some(overlap) { known.push(overlap) }
  known
}

fn next_inference(known: [Overlap]) -> Overlap? {
  claim if result is none { is_transitive(known) }

  for upper in known {
    for lower in known {
      through = Overlap { over: upper.over, under: lower.under }
      if upper.under == lower.over and not known.has(through) { return through }
    }
  }

  none
}

spec fn is_transitive(overlaps: [Overlap]) -> Bool {
  every upper in overlaps {
    every lower in overlaps {
      upper.under != lower.over or overlaps.has(Overlap { over: upper.over, under: lower.under })
    }
  }
}

// Whether the animals could have been cut at these times.
spec fn agree(times: Map<Kind, Int>, overlaps: [Overlap]) -> Bool {
  every overlap in overlaps {
    (times.get(overlap.over) else 0) > (times.get(overlap.under) else 0)
  }
}

// The pairs whose order the rings leave open. The pairs are alphabetical, and so is each one.
fn Evidence.open_pairs(self) -> List<(Kind, Kind)> {
  claim every (one, other) in result {
    @kinds.has(one) and @kinds.has(other) and is_open(@implied(), one, other)
  }

  claim every one in @kinds {
    every other in @kinds {
      not is_open(@implied(), one, other) or result.has((one, other))
    }
  }

  known = @implied()
  @kinds.flat_map(one => @kinds.map(other => (one, other))).filter(((one, other)) => {
    one.title < other.title
      and not known.has(Overlap { over: one, under: other })
      and not known.has(Overlap { over: other, under: one })
  })
}

spec fn is_open(known: [Overlap], one: Kind, other: Kind) -> Bool {
  one.title < other.title
    and not known.has(Overlap { over: one, under: other })
    and not known.has(Overlap { over: other, under: one })
}

// The sentences that go under the panel's plan.
pub fn Evidence.notes(self) -> List<Text> {
  @overlaps.map(it => "The {it.over.noun()} was cut over the {it.under.noun()}.") + @conclusion()
}

fn Evidence.conclusion(self) -> List<Text> {
  if @unread > 0 { return ["Rings still to read: {@unread}."] }
  open = @open_pairs()
  if not open.is_empty() {
    return open.map(((one, other)) => "Not settled: {one.noun()} and {other.noun()}.")
  }

  known = @implied()
  oldest_first = @kinds.sorted_by(kind => known.count(overlap => overlap.over == kind))
  ["Oldest first: {oldest_first.map(kind => kind.noun()).join(", ")}."]
}
