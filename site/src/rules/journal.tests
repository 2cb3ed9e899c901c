import codec
import sha256 { sha256 }
import ./cave { Cave }
import ./crossings { crossings_in }

fn journal(cave: CaveNumber, spots: [Int], crossings: [Int], times_left: Int = 0) -> Journal {
  Journal { cave, tracing: Tracing { spots: Set.of(spots) }, read: Set.of(crossings), times_left }
}

test "journals of one stay are joined, a later stay's replaces them, and another cave's is ignored" {
  var ours = journal(2, [1, 2], [4])
  ours.merge(journal(2, [2, 3], [5]))
  ours.merge(journal(1, [9], [9]))
  ours.merge(journal(3, [7], [], times_left: 1))
  expect ours == journal(2, [1, 2, 3], [4, 5])
  ours.merge(journal(2, [7], [], times_left: 1))
  ours.merge(journal(2, [1, 2, 3], [4, 5]))
  expect ours == journal(2, [7], [], times_left: 1)
}

// She chooses to end her first stay in the cave `from`.
fn left(take before: Journal, from: CaveNumber, has_agreed: Bool) -> (Journal, CaveNumber?) {
  next = before.leave(Stay { cave: from, times_left: 0 }, has_agreed)
  (before, next)
}

test left {
  journal(2, [1], [4]), 2, true                 => (journal(2, [], [], times_left: 1), 3)
  journal(2, [1], [4]), 1, true                 => (journal(2, [1], [4]), none)
  journal(2, [1], [4], times_left: 1), 2, true  => (journal(2, [1], [4], times_left: 1), none)
  journal(last_cave, [1], [4]), last_cave, true => (journal(last_cave, [1], [4]), none)
  journal(2, [1], []), 2, false                 => (journal(2, [1], []), none)
  journal(2, [], []), 2, false                  => (journal(2, [], [], times_left: 1), 3)
}

// All that a journal's numbers stand for: each spot's animal and place, and each crossing's
// animals.
fn fingerprint(cave: Cave) -> Text {
  var meanings = ""
  for spot in cave.spots {
    meanings.add("{spot.animal} {cave.animals[spot.animal].kind.name} {spot.line} {spot.index} ")
    meanings.add("{spot.at.x.to_fixed(1)},{spot.at.y.to_fixed(1)}\n")
  }

  for crossing in crossings_in(cave).sorted_by(it => it.newer.animal) {
    meanings.add("{crossing.newer.animal} over {crossing.older.animal}\n")
  }

  codec.hex(sha256(meanings)[..8])
}

// People's browsers hold journals under these keys, so never edit a row. If caves have to change,
// give `key_prefix` a new value, add rows for that, and stop reading the sole journal.
table fingerprint_under(key: Str, cave: Int) -> Str {
  "journal" | 1         => "a33d1fe1c13ee2e2"
  "journal" | 2         => "6a41f3c7f70e0969"
  "journal" | 3         => "ffa763f562e6c368"
  "journal" | 1_000_000 => "847e2e89b2595e52"
  _         | _         => "no row"
}

test "caves are still the ones that journals were saved for, or else the key is new" {
  set_time_limit(120s)
  number = each(1, 2, 3, last_cave)
  found = fingerprint(Cave(number))
  for key in [key_prefix, sole_journal_key] { expect found == fingerprint_under(key, number) }
}

// One watch on the prefix has to hear of them all.
expect [key_of(7), last_visited_key, sole_journal_key].all(key => key.starts_with(key_prefix))

test cave_of_key {
  "journal/7"        => 7
  "journal/1000000"  => 1_000_000
  "journal"          => none
  "journal/last"     => none
  "journal/7.unread" => none
  "journal/0"        => none
}
