fn journal(cave: CaveNumber, spots: [Int], crossings: [Int]) -> Journal {
  Journal { cave, tracing: Tracing { spots: Set.of(spots) }, read: Set.of(crossings) }
}

test "journals of one cave are joined, and otherwise the deeper one is kept" {
  var ours = journal(2, [1, 2], [4])
  ours.merge(journal(2, [2, 3], [5]))
  ours.merge(journal(1, [9], [9]))
  expect ours == journal(2, [1, 2, 3], [4, 5])
  ours.merge(journal(3, [7], []))
  expect ours == journal(3, [7], [])
}

fn left(take before: Journal, from: Int) -> Journal {
  before.leave(from)
  before
}

test left {
  journal(2, [1], [4]), 2                 => journal(3, [], [])
  journal(2, [1], [4]), 1                 => journal(2, [1], [4])
  journal(last_cave, [1], [4]), last_cave => journal(last_cave, [1], [4])
}
