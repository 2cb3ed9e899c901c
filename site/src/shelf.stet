// The journals that this browser keeps for all of its tabs, and the cave that she was last in.
import json
import storage
import ./rules/journal {
  CaveNumber, Journal, cave_of_key, key_of, last_visited_key, sole_journal_key,
}

// It's still read, but never written.
live sole_journal = storage.slot(sole_journal_key, Journal {})

var last_written = ""

// All that's saved of a cave, and the text of its own journal if that can't be read.
data Found { journal: Journal, unreadable_text: Text? = none }

fn look_up(cave: CaveNumber) -> Found {
  var journal = Journal { cave }
  journal.merge(@sole_journal.value)
  text = Storage.get(:local, key_of(cave)) else return Found { journal }
  own = json.try_decode<Journal>(text) else return Found { journal, unreadable_text: text }
  journal.merge(own)
  Found { journal }
}

// A journal that can't be read is put aside. It may be a later version's, and the next stroke would
// be saved over it.
pub fn load(cave: CaveNumber) -> Journal {
  Found { journal, unreadable_text } = look_up(cave)
  if unreadable_text is some(text) { _ = Storage.set(:local, "{key_of(cave)}.unread", text) }
  journal
}

// A tab of an earlier version may have written the sole journal without this one hearing of it.
pub fn reload(cave: CaveNumber) -> Journal {
  @sole_journal.read_again()
  load(cave)
}

// There's one for each cave that has anything saved. Nothing is put aside.
pub fn all_journals() -> List<Journal> {
  @sole_journal.read_again()
  var caves = Set.of(Storage.keys(:local).filter_map(key => cave_of_key(key)))
  caves.add(@sole_journal.value.cave)
  caves.keys().map(cave => look_up(cave).journal)
}

// Replaces whatever is saved for the journal's cave. Returns false if the browser refuses.
pub fn overwrite(journal: Journal) -> Bool {
  text = json.encode(journal)
  has_worked = Storage.set(:local, key_of(journal.cave), text)
  if has_worked { @last_written = text }
  has_worked
}

// Whether what's saved for a cave is just what this tab wrote last.
pub fn is_as_written(cave: CaveNumber) -> Bool {
  Storage.get(:local, key_of(cave)) == @last_written
}

pub fn last_visited() -> CaveNumber {
  json.try_decode<CaveNumber>(Storage.get(:local, last_visited_key) else "")
    else @sole_journal.value.cave
}

pub fn note_visit(cave: CaveNumber) {
  if cave != last_visited() { _ = Storage.set(:local, last_visited_key, "{cave}") }
}
