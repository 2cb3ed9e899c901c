import ./cave { Cave }
import ./helpers { Tangle, evidence_in, four_kinds, orders_of, tangles_of }

// What the list would say to a press of Lift.
fn Layers.press(edit self, evidence: Evidence, kind: Kind) -> Text {
  if @lift(evidence, kind) { "Lifted" } else { @refusal(evidence, kind)?.words() else "" }
}

test "nothing lifts while a ring is unread, and then the top animal goes first" {
  set_time_limit(120s)
  cave = Cave(1)
  var layers = Layers()
  for kind in [Kind.grazing_horse, :hind] {
    expect layers.press(evidence_in(cave, 2, read: []), kind) == "Read this panel's rings first."
  }

  evidence = evidence_in(cave, 2, read: [2])
  expect layers.press(evidence, :grazing_horse) == "The watchful hind was cut over it."
  for kind in [Kind.hind, :grazing_horse, :hind] { expect layers.press(evidence, kind) == "Lifted" }
  layers.put_one_back()
  expect layers.lifted == [Name { panel: 1, kind: :hind }]
  for _ in 0..2 { layers.put_one_back() }
  expect layers == Layers()
}

test "of two animals that cover one, either may go first, and the alphabet's first is named" {
  set_time_limit(120s)
  evidence = evidence_in(Cave(10), 4)
  var layers = Layers()
  expect layers.press(evidence, :stag) == "The galloping horse was cut over it."
  expect layers.press(evidence, :grazing_horse) == "Lifted"
  layers.put_one_back()
  expect layers.press(evidence, :galloping_horse) == "Lifted"
  expect layers.press(evidence, :stag) == "The grazing mare was cut over it."
}

test "for any rings, a panel can be cleared in just those orders that they leave possible" {
  set_time_limit(120s)
  orders = orders_of(four_kinds)
  for tangle in tangles_of(four_kinds) {
    evidence = tangle.evidence()
    for order in orders {
      var layers = Layers()
      for kind in order { _ = layers.lift(evidence, kind) }
      turns = tangle.kinds.map(kind => order.find(kind) else panic("it has every kind"))
      is_possible = tangle.rings.all(((newer, older)) => turns[newer] < turns[older])
      expect (layers.lifted.size == 4) == is_possible
    }
  }
}
