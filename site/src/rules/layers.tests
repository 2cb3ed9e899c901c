import random
import ./cave { engrave, wall_height, wall_width }
import ./close_up { close_up }
import ./crossings { crossings_in }
import ./helpers { Tangle, evidence_in, four_kinds, orders_of, tangles_of }
import ./rock { bare_rock }

// What the list would say to a press of Lift.
fn Layers.press(edit self, evidence: Evidence, kind: Kind) -> Text {
  if @lift(evidence, kind) { "Lifted" } else { @refusal(evidence, kind)?.words() else "" }
}

test "nothing lifts while a ring is unread, and then the top animal goes first" {
  set_time_limit(120s)
  cave = Cave(1)
  var layers = Layers()
  for kind in [Kind.grazing_horse, :hind] {
    expect layers.press(evidence_in(cave, 2, read: []), kind) == "Read this panel's rings first."
  }

  evidence = evidence_in(cave, 2, read: [2])
  expect layers.press(evidence, :grazing_horse) == "The watchful hind was cut over it."
  for kind in [Kind.hind, :grazing_horse, :hind] { expect layers.press(evidence, kind) == "Lifted" }
  layers.put_one_back()
  expect layers.lifted == [Name { panel: 1, kind: :hind }]
  for _ in 0..2 { layers.put_one_back() }
  expect layers == Layers()
}

test "of two animals that cover one, either may go first, and the alphabet's first is named" {
  set_time_limit(120s)
  evidence = evidence_in(Cave(10), 4)
  var layers = Layers()
  expect layers.press(evidence, :stag) == "The galloping horse was cut over it."
  expect layers.press(evidence, :grazing_horse) == "Lifted"
  layers.put_one_back()
  expect layers.press(evidence, :galloping_horse) == "Lifted"
  expect layers.press(evidence, :stag) == "The grazing mare was cut over it."
}

test "for any rings, a panel can be cleared in just those orders that they leave possible" {
  set_time_limit(120s)
  orders = orders_of(four_kinds)
  for tangle in tangles_of(four_kinds) {
    evidence = tangle.evidence()
    for order in orders {
      var layers = Layers()
      for kind in order { _ = layers.lift(evidence, kind) }
      turns = tangle.kinds.map(kind => order.find(kind) else panic("it has every kind"))
      is_possible = tangle.rings.all(((newer, older)) => turns[newer] < turns[older])
      expect (layers.lifted.size == 4) == is_possible
    }
  }
}

// A cave in which only these of its animals were ever cut, on rock that's made afresh.
fn cut_only(cave: Cave, animals: [Int]) -> Cave {
  var rng = random.new(cave.number)
  engrave(
    cave.number,
    bare_rock(wall_width, wall_height, edit rng),
    animals.map(i => cave.animals[i]),
  )
}

test "as the last panel comes apart, the wall is as if only the rest had been cut" {
  set_time_limit(120s)
  cave = Cave(19)
  evidence = evidence_in(cave, 4)
  var layers = Layers(), left = List.filled_by(10, i => i)
  expect layers.wall(cave) == cave.wall

  // The bison is the oldest, but has no ring. Other panels have each of these kinds too.
  for (kind, animal) in [(Kind.bison, 6), (:grazing_horse, 9), (:hind, 8), (:stag, 7)] {
    expect layers.lift(evidence, kind)
    left.retain(it => it != animal)
    expect layers.wall(cave) == cut_only(cave, left).wall
  }
}

test "the lens loses a lifted animal's groove too" {
  set_time_limit(120s)
  cave = Cave(1)
  at = crossings_in(cave)[3].at
  var layers = Layers()
  expect layers.lift(evidence_in(cave, 4), :bison)
  expect close_up(cave, layers, at) != close_up(cave, Layers(), at)
  expect close_up(cave, layers, at)
    == close_up(cut_only(cave, List.filled_by(9, i => i)), Layers(), at)
}
