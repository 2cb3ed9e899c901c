// All that's kept between visits. A cave is made again from its number, so the rock isn't saved.
import json { Json }
import ./tracing { Tracing }

// A journal names spots by their positions in a cave's list, so each way of making caves needs its
// own key. A test holds the two together.
pub const journal_key = "journal"

const last_cave = 1_000_000

pub type CaveNumber = Int where 1 <= it <= last_cave

// `read` has the crossings that she has worked out, each by its newer animal.
pub data Journal { cave: CaveNumber = 1, tracing: Tracing = Tracing {}, read: Set<Int> = Set() }
pub Journal is Json

fn Journal.is_blank(self) -> Bool { @tracing.spots.size == 0 and @read.size == 0 }

// `from` is the cave that she chose to leave. Another tab may have moved on while she was deciding,
// and then there's nothing more to do. `has_agreed` is whether she has agreed to lose her work.
pub fn Journal.leave(edit self, from: Int, has_agreed: Bool) {
  claim if from == old @cave and from < last_cave and (has_agreed or old @is_blank()) {
    @cave == from + 1 and @tracing.spots.size == 0 and @read.size == 0
  }

  // Unless she has agreed, no traced spot is lost, and no crossing that she has read.
  claim has_agreed or every spot in old @tracing.spots { @tracing.spots.has(spot) }
  claim has_agreed or every crossing in old @read { @read.has(crossing) }

  // Nothing is wiped, except in going on from the very cave that she chose to leave.
  claim identical(self, old self) or (from == old @cave and @cave > from)

  if not has_agreed and not @is_blank() { return }
  if from == @cave and @cave < last_cave { self = Journal { cave: @cave + 1 } }
}

// Whether this has all of the other's work, or has gone on from its cave. Only a claim uses this.
pub fn Journal.covers(self, other: Journal) -> Bool {
  if @cave != other.cave { return @cave > other.cave }
  other.tracing.spots.all(spot => @tracing.spots.has(spot))
    and other.read.all(crossing => @read.has(crossing))
}

// Takes in what another tab has done. She only goes deeper, so a later cave replaces an earlier.
pub fn Journal.merge(edit self, other: Journal) {
  // Nothing that either traced in this cave is lost, and nothing comes from any other cave.
  claim @cave == max(old @cave, other.cave)
  claim every spot: Int {
    is_ours = old @cave == @cave and (old @tracing).spots.has(spot)
    is_theirs = other.cave == @cave and other.tracing.spots.has(spot)
    @tracing.spots.has(spot) == (is_ours or is_theirs)
  }

  // The same goes for the crossings that have been read.
  claim every crossing: Int {
    is_ours = old @cave == @cave and (old @read).has(crossing)
    is_theirs = other.cave == @cave and other.read.has(crossing)
    @read.has(crossing) == (is_ours or is_theirs)
  }

  if other.cave > @cave {
    self = other
  } else if other.cave == @cave {
    for spot in other.tracing.spots { @tracing.spots.add(spot) }
    for crossing in other.read { @read.add(crossing) }
  }
}
