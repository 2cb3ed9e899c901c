import ./cave { Cave }
import ./helpers { Tangle, evidence_in, four_kinds, orders_of, tangles_of }

test "there's no evidence until every animal of the panel is finished" {
  mare = Sheet { animal: 1, kind: :grazing_horse, panel: 1, percent: 100, lines: [] }
  hind = Sheet { animal: 2, kind: :hind, panel: 1, percent: 99, lines: [] }
  expect evidence_at(1, [], [], Set()) is none and evidence_at(1, [mare, hind], [], Set()) is none
  expect evidence_at(1, [Sheet { ..hind, percent: 100 }, mare], [], Set())?.kinds
    == [Kind.grazing_horse, :hind]
}

test "a ring that's unread is only counted, and with all read a chain gives the whole order" {
  set_time_limit(120s)
  cave = Cave(1)
  expect evidence_in(cave, 2, read: []).notes() == ["Rings still to read: 1."]
  expect evidence_in(cave, 4, read: [2, 9]).notes()
    == ["The steppe bison was cut over the watchful hind.", "Rings still to read: 2."]
  expect evidence_in(cave, 4).notes() == [
    "The steppe bison was cut over the watchful hind.",
    "The walking horse was cut over the grazing mare.",
    "The watchful hind was cut over the walking horse.",
    "Oldest first: grazing mare, walking horse, watchful hind, steppe bison.",
  ]
}

test "two animals that were cut over the same one aren't settled" {
  set_time_limit(120s)
  expect evidence_in(Cave(10), 4).notes() == [
    "The galloping horse was cut over the red deer stag.",
    "The grazing mare was cut over the red deer stag.",
    "The red deer stag was cut over the steppe bison.",
    "Not settled: galloping horse and grazing mare.",
  ]
}

test "an animal with no ring isn't settled against any other" {
  set_time_limit(120s)
  expect evidence_in(Cave(19), 4).notes() == [
    "The grazing mare was cut over the watchful hind.",
    "The watchful hind was cut over the red deer stag.",
    "Not settled: grazing mare and steppe bison.",
    "Not settled: red deer stag and steppe bison.",
    "Not settled: steppe bison and watchful hind.",
  ]
}

// A slow model, which tries every order that the animals could have been cut in.
fn notes_by_trying(tangle: Tangle, read: [Int]) -> List<Text> {
  seen = tangle.rings
    .filter(ring => read.has(ring.0))
    .map(ring => (tangle.kinds[ring.0], tangle.kinds[ring.1]))
  sentences = seen.map(it => "The {it.0.noun()} was cut over the {it.1.noun()}.").sorted()
  unread = tangle.rings.size - seen.size
  if unread > 0 { return sentences + ["Rings still to read: {unread}."] }
  possible = orders_of(tangle.kinds).filter(order => seen.all(it => is_after(order, it.0, it.1)))
  if possible is [only] {
    return sentences + ["Oldest first: {only.map(kind => kind.noun()).join(", ")}."]
  }

  var open = List<Text>()
  for a in tangle.kinds {
    for b in tangle.kinds.filter(kind => kind.noun() > a.noun()) {
      if 0 < possible.count(order => is_after(order, a, b)) < possible.size {
        open.push("Not settled: {a.noun()} and {b.noun()}.")
      }
    }
  }

  sentences + open.sorted()
}

fn is_after(order: [Kind], one: Kind, other: Kind) -> Bool {
  order.last_where(kind => kind == one or kind == other) == one
}

test "for any order, any rings and any of them read, the notes say just what she could work out" {
  set_time_limit(120s)
  for tangle in tangles_of(four_kinds[..each(2, 3, 4)]) {
    for choice in 0..8 {
      read = [1, 2, 3].filter(newer => (choice >> (newer - 1)) & 1 == 1)
      expect tangle.evidence(read).notes() == notes_by_trying(tangle, read)
    }
  }
}

test "two panels that look the same to her give the same evidence, whatever their true orders" {
  set_time_limit(120s)
  var by_notes = Map<List<Text>, Evidence>()
  for tangle in tangles_of(four_kinds) {
    evidence = tangle.evidence(read: [1, 3])
    expect by_notes.get_or_insert(evidence.notes(), evidence) == evidence
  }
}
