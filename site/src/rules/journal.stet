// All that's kept between visits. A cave is made again from its number, so the rock isn't saved.
import json { Json }
import ./tracing { Tracing }

// Every key that the page saves under begins with this. A journal names spots by their positions in
// a cave's list, so each way of making caves needs its own keys. A test holds them together.
pub const key_prefix = "journal"

// Before caves had links, the page kept just one journal, under this key.
pub const sole_journal_key = "journal"

// Where the number of the cave that she was last in is kept.
pub const last_visited_key = "{key_prefix}/last"

// Each cave's journal is kept by itself, so a stroke takes no longer to save for there being many.
pub fn key_of(cave: CaveNumber) -> Text { "{key_prefix}/{cave}" }

// Saving one cave's journal never overwrites another's, or anything else that's kept.
pub proof fn keys_differ(cave: CaveNumber, other: CaveNumber) {
  claim cave == other or key_of(cave) != key_of(other)
  claim key_of(cave) != sole_journal_key and key_of(cave) != last_visited_key
}

// The cave whose journal is kept under a key. Every journal can be found again this way.
pub fn cave_of_key(key: Str) -> CaveNumber? {
  claim every cave: CaveNumber { key != key_of(cave) or result == cave }

  CaveNumber.of(try (try key.strip_prefix("{key_prefix}/")).to_int())
}

pub const last_cave = 1_000_000

pub type CaveNumber = Int where 1 <= it <= last_cave

// Her work in one cave. `read` has the id of each crossing that she has worked out.
// A link can bring her back to a cave that she has left, so `times_left` tells the work that she
// gave up, which another tab may still hold, from what she has done since.
pub data Journal {
  cave: CaveNumber = 1,
  tracing: Tracing = Tracing {},
  read: Set<Int> = Set(),
  times_left: Int = 0,
}

pub Journal is Json { is_saved = true }

// A stay in a cave lasts until she chooses to leave it.
pub data Stay { cave: CaveNumber, times_left: Int }

pub fn Journal.stay(self) -> Stay { Stay { cave: @cave, times_left: @times_left } }

fn Journal.is_blank(self) -> Bool { @tracing.spots.size == 0 and @read.size == 0 }

// The caves that the notebook leads back to, from the cave `here`.
pub fn other_caves(journals: [Journal], here: CaveNumber) -> List<CaveNumber> {
  claim every cave: CaveNumber {
    result.has(cave)
      == (cave != here and any it in journals { it.cave == cave and it.tracing.spots.size > 0 })
  }

  claim every i in 1..result.size { result[i - 1] <= result[i] }

  journals.filter(it => it.cave != here and it.tracing.spots.size > 0).map(it => it.cave).sorted()
}

// Wipes the journal and returns the cave that she goes on to, or returns none if she doesn't go.
// `from` is the stay that she chose to end. Another tab may have ended it while she was deciding,
// and then there's nothing more to do. `has_agreed` is whether she has agreed to lose her work.
pub fn Journal.leave(edit self, from: Stay, has_agreed: Bool) -> CaveNumber? {
  claim (result is not none)
    == (from == old @stay() and from.cave < last_cave and (has_agreed or old @is_blank()))
  claim if result is some(next) {
    next == from.cave + 1 and @cave == from.cave and @times_left == from.times_left + 1
  }

  claim if result is not none { @tracing.spots.size == 0 and @read.size == 0 }

  // Unless she has agreed, no traced spot is lost, and no crossing that she has read.
  claim has_agreed or every spot in old @tracing.spots { @tracing.spots.has(spot) }
  claim has_agreed or every crossing in old @read { @read.has(crossing) }

  // Nothing is wiped, except in going on from the very stay that she chose to end.
  claim identical(self, old self)
    or (result is not none and from.cave == old @cave and from.times_left == old @times_left)

  if not has_agreed and not @is_blank() { return none }
  if from != @stay() or @cave == last_cave { return none }
  self = Journal { cave: @cave, times_left: @times_left + 1 }
  @cave + 1
}

// Whether this has all of the other's work, or has ended its stay. Only a claim uses this.
pub fn Journal.covers(self, other: Journal) -> Bool {
  if @stay() != other.stay() {
    return @cave == other.cave and @times_left > other.times_left
  }

  other.tracing.spots.all(spot => @tracing.spots.has(spot))
    and other.read.all(crossing => @read.has(crossing))
}

// Takes in what another tab has done in this cave. A later stay replaces an earlier.
pub fn Journal.merge(edit self, other: Journal) {
  // Whatever she does in one cave, her work in another is untouched.
  claim @cave == old @cave
  claim other.cave == @cave or identical(self, old self)

  // Nothing that either traced in the latest stay is lost, and nothing comes from any other.
  claim other.cave != @cave or @times_left == max(old @times_left, other.times_left)
  claim every spot: Int {
    is_ours = old @times_left == @times_left and (old @tracing).spots.has(spot)
    is_theirs = other.stay() == @stay() and other.tracing.spots.has(spot)
    @tracing.spots.has(spot) == (is_ours or is_theirs)
  }

  // The same goes for the crossings that have been read.
  claim every crossing: Int {
    is_ours = old @times_left == @times_left and (old @read).has(crossing)
    is_theirs = other.stay() == @stay() and other.read.has(crossing)
    @read.has(crossing) == (is_ours or is_theirs)
  }

  if other.cave != @cave { return }
  if other.times_left > @times_left {
    self = other
  } else if other.times_left == @times_left {
    for spot in other.tracing.spots { @tracing.spots.add(spot) }
    for crossing in other.read { @read.add(crossing) }
  }
}
