// Lifts animals off the wall, as far as the rings allow, and puts them back.
import ./bestiary { Kind, sketch_of }
import ./carving { carve, is_carved, layer }
import ./cave { Animal, Cave, flint }
import ./evidence { Evidence, Overlap }
import ./fitting { shoulder_radius }
import ./geometry { Line, Point }
import ./surface { Surface }

// No panel has a kind twice, so this picks out one animal without giving its age.
pub data Name { panel: Int, kind: Kind }

// The animals that are off the wall, in the order that they were lifted.
pub type Layers { pub readonly lifted: List<Name> = [] }

pub fn Layers.new() -> Layers { Layers {} }

pub fn Layers.has_lifted(self, panel: Int, kind: Kind) -> Bool { @lifted.has(Name { panel, kind }) }

pub type Refusal = unread_ring | covered(by: Kind)

pub fn Refusal.words(self) -> Text {
  match self {
    :unread_ring => "Read this panel's rings first."
    :covered(by) => "The {by.noun()} was cut over it."
  }
}

// Why an animal can't be lifted now, or none if it can.
pub fn Layers.refusal(self, evidence: Evidence, kind: Kind) -> Refusal? {
  claim (result == Refusal.unread_ring) == (evidence.unread > 0)
  claim (result is none)
    == (evidence.unread <= 0 and every other: Kind { not @is_covering(evidence, other, kind) })

  // Of several that cover it, it names the first in the alphabet.
  claim if result is some(:covered(by)) {
    @is_covering(evidence, by, kind) and every other: Kind {
      not @is_covering(evidence, other, kind) or by.title <= other.title
    }
  }

  if evidence.unread > 0 { return :unread_ring }
  overlap = try evidence.overlaps.first_where(
    it => it.under == kind and not @has_lifted(evidence.panel, it.over)
  )
  :covered(overlap.over)
}

// A ring that she has read shows `over` cut over `under`, and `over` is still on the wall.
spec fn Layers.is_covering(self, evidence: Evidence, over: Kind, under: Kind) -> Bool {
  evidence.overlaps.has(Overlap { over, under })
    and not @lifted.has(Name { panel: evidence.panel, kind: over })
}

// Returns false if it's refused. An animal that's already lifted stays as it is.
pub fn Layers.lift(edit self, evidence: Evidence, kind: Kind) -> Bool {
  spec name = Name { panel: evidence.panel, kind }
  claim result == ((old self).refusal(evidence, kind) is none)
  claim if result and not (old @lifted).has(name) {
    @lifted == old @lifted + [name]
  } else {
    identical(self, old self)
  }

  claim if (old self).is_from_the_top(evidence) { @is_from_the_top(evidence) }

  if @refusal(evidence, kind) is not none { return false }
  if not @has_lifted(evidence.panel, kind) { @lifted.push(Name { panel: evidence.panel, kind }) }
  true
}

pub fn Layers.put_one_back(edit self) {
  claim @lifted == (old @lifted)[..max((old @lifted).size - 1, 0)]
  claim every evidence: Evidence {
    if (old self).is_from_the_top(evidence) { @is_from_the_top(evidence) }
  }

  _ = @lifted.pop()
}

// No animal has come out from under one that she knows to lie over it.
spec fn Layers.is_from_the_top(self, evidence: Evidence) -> Bool {
  every i, name in @lifted {
    every overlap in evidence.overlaps {
      name != Name { panel: evidence.panel, kind: overlap.under }
        or @lifted[..i].has(Name { panel: evidence.panel, kind: overlap.over })
    }
  }
}

// The animals that are still on the wall, from oldest to newest.
pub fn Layers.remaining(self, cave: Cave) -> List<Animal> {
  claim identical(result[..], cave.animals.filter(it => not @lifted.has(Name {
    panel: it.panel,
    kind: it.kind,
  })))

  cave.animals.filter(animal => not @has_lifted(animal.panel, animal.kind))
}

// Cutting the bare rock afresh makes whole each groove that a lifted animal had cut through.
pub fn Layers.wall(self, cave: Cave) -> Surface {
  claim is_carved(
    result,
    cave.rock(),
    @remaining(cave).map(animal => flint.follow(animal.lines, cave.wall.width, cave.wall.height)),
  )

  (width, height) = (cave.wall.width, cave.wall.height)
  carve(
    cave.rock(),
    layer(@remaining(cave).map(animal => flint.follow(animal.lines, width, height))),
  )
}

// The parts of an animal that were fitted to the rock, where they lay on the wall.
pub data Imprint { kind: Kind, back: Line, shoulder: Point, radius: F64 }

// Only the animal that was lifted last leaves one.
pub fn Layers.imprint(self, cave: Cave) -> Imprint? {
  last = try @lifted.last()
  Animal { kind, pose, lines, .. } =
    try cave.animals.first_where(it => it.panel == last.panel and it.kind == last.kind)
  Imprint {
    kind,
    back: lines[0],
    shoulder: pose.place(sketch_of(kind).shoulder),
    radius: shoulder_radius * (pose.figure.size.x + pose.figure.size.y) / 2.0,
  }
}
