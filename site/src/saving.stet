// This tab's journal, which is kept in step with what's saved, and so with every other tab.
import storage
import widgets/toasts
import ./address
import ./rules/journal { CaveNumber, Stay, key_prefix, other_caves }
import ./rules/tracing { Contact, Tracing }
import ./shelf

// The journal runs ahead of what's saved if the browser's storage is full.
var saved = shelf.load(address.linked_cave() else shelf.last_visited())
pub var journal = @saved
pub var has_failed = false

// The page may be closed after any event, so by then all that she has done has to be saved.
tested claim @has_failed or @saved.covers(@journal)

pub live stay = @journal.stay()
pub live cave_number = @journal.cave

// It doesn't save, so that the caller can see what the stroke did before other tabs' work comes in.
pub fn change_tracing(change: fn(edit Tracing) -> Contact) -> Contact {
  change(edit @journal.tracing)
}

pub fn save_if_changed() {
  if @journal != @saved { merge_and_save() }
}

pub fn mark_read(id: Int) {
  @journal.read.add(id)
  merge_and_save()
}

// Saves her work together with whatever other tabs have saved, and notes that she's in this cave.
fn merge_and_save() {
  // This runs at each move of a stroke, where reading back her own work would double its time.
  if not shelf.is_as_written(@cave_number) { catch_up() }
  if @journal != @saved { overwrite_saved() }
  shelf.note_visit(@cave_number)
}

// Writes this tab's journal over what's saved, so it has to have caught up first.
fn overwrite_saved() {
  has_worked = shelf.overwrite(@journal)
  if has_worked {
    @saved = @journal
  } else if not @has_failed {
    toasts.show("Your changes couldn't be saved on this device.", kind: :error, duration: 0s)
  }

  @has_failed = not has_worked
}

// A watch hears of every key that begins with its prefix, and so of any cave's journal. Nothing
// needs to read it, since it runs for as long as it's declared.
live _watch = storage.watch(key_prefix, on.outside_change: catch_up())

// Takes in what other tabs have done in this cave, and goes after them if they have left it.
fn catch_up() {
  before = @stay
  @saved = shelf.reload(@cave_number)
  @journal.merge(@saved)
  if @stay != before { go_to(shelf.last_visited()) }
}

// With tabs in different caves, she's in the one that she has opened or come back to.
task come_back {
  loop {
    if Window.is_visible() { merge_and_save() }
    await Window.wait_for(["visibilitychange", "focus"])
  }
}

pub fn leave_cave(from: Stay, has_agreed: Bool) {
  // What's saved may have work that this tab hasn't heard of.
  catch_up()
  next = @journal.leave(from, has_agreed) else return

  // Other tabs look for her as soon as they hear that she has left, so this comes first.
  shelf.note_visit(next)
  overwrite_saved()
  go_to(next)
}

fn go_to(cave: CaveNumber) {
  @saved = shelf.load(cave)
  @journal = @saved
  shelf.note_visit(cave)
  address.follow_to(cave)
}

pub fn find_other_caves() -> List<CaveNumber> { other_caves(shelf.all_journals(), @cave_number) }
