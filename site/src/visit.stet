// The cave that's being explored, and what has been found in it.
import storage
import widgets/toasts
import ./address
import ./chalk
import ./lifting
import ./rules/cave { Cave }
import ./rules/crossings { Crossing, close_up, crossings_in }
import ./rules/evidence { Evidence, evidence_at }
import ./rules/geometry { Point }
import ./rules/journal { CaveNumber, Stay, key_prefix, other_caves }
import ./rules/layers { Imprint }
import ./rules/surface { Surface }
import ./rules/tracing { Contact, Sheet, Stroke }
import ./shelf
import ./walking

// It's none while the cave is being made. It's private so that nothing can draw a line that she
// hasn't traced: other files get only the rock, her sheets, the crossings and the imprint of a
// finished animal.
var cave: Cave? = none

// This watches every key that begins with the prefix, and so hears of any cave's journal. Nothing
// needs to read it, since a watch runs for as long as it's declared.
live _watch = storage.watch(key_prefix, on.outside_change: catch_up())

// The journal runs ahead of what's saved if the browser's storage is full.
var saved = shelf.load(address.linked_cave() else shelf.last_visited())
var journal = @saved
pub var has_save_failed = false

// The page may be closed after any event, so by then all that she has done has to be saved.
tested claim @has_save_failed or @saved.covers(@journal)

pub live stay = @journal.stay()
pub live cave_number = @journal.cave
pub live is_cave_made = @cave?.number == @cave_number
pub live sheets: List<Sheet> = if @cave is some(cave) { @journal.tracing.sheets(cave) } else { [] }
pub live crossings: List<Crossing> = if @cave is some(cave) { crossings_in(cave) } else { [] }
pub live imprint: Imprint? = if @cave is some(cave) { lifting.layers.imprint(cave) } else { none }

pub fn find_other_caves() -> List<CaveNumber> { other_caves(shelf.all_journals(), @cave_number) }

// Writes this tab's journal over what's saved, so it has to have caught up first.
fn overwrite_saved() {
  has_worked = shelf.overwrite(@journal)
  if has_worked {
    @saved = @journal
  } else if not @has_save_failed {
    toasts.show("Your changes couldn't be saved on this device.", kind: :error, duration: 0s)
  }

  @has_save_failed = not has_worked
}

fn go_to(number: CaveNumber) {
  @saved = shelf.load(number)
  @journal = @saved
  shelf.note_visit(number)
  address.follow_to(number)
}

// Takes in what other tabs have done in this cave, and goes after them if they have left it.
fn catch_up() {
  before = @stay
  @saved = shelf.reload(@cave_number)
  @journal.merge(@saved)
  if @stay != before { go_to(shelf.last_visited()) }
}

fn merge_and_save() {
  // This runs at each move of a stroke, where reading back her own work would double its time.
  if not shelf.is_as_written(@cave_number) { catch_up() }
  if @journal != @saved { overwrite_saved() }
  shelf.note_visit(@cave_number)
}

// With tabs in different caves, she's in the one that she has opened or come back to.
task come_back {
  loop {
    if Window.is_visible() { merge_and_save() }
    await Window.wait_for(["visibilitychange", "focus"])
  }
}

pub fn leave_cave(from: Stay, has_agreed: Bool) {
  // What's saved may have work that this tab hasn't heard of.
  catch_up()
  next = @journal.leave(from, has_agreed) else return

  // Other tabs look for her as soon as they hear that she has left, so this comes first.
  shelf.note_visit(next)
  overwrite_saved()
  go_to(next)
}

task make_cave {
  restart on @stay

  // It takes about a second, so the page is shown first.
  @cave = none
  walking.walk_to_panel(0)
  await sleep(50ms)
  @cave = Cave(@cave_number)
}

pub fn wall() -> Surface? {
  if lifting.layers.lifted.is_empty() { @cave?.wall } else { lifting.layers.wall(try @cave) }
}

pub fn rock_around(crossing: Crossing) -> Surface? {
  close_up(try @cave, lifting.layers, crossing.at)
}

pub fn sheets_of(panel: Int) -> List<Sheet> { @sheets.filter(sheet => sheet.panel == panel) }

pub fn sheet_of(animal: Int) -> Sheet? { @sheets.first_where(sheet => sheet.animal == animal) }

pub fn draw(edit stroke: Stroke, to: Point) -> Contact {
  chalk.set_shown(true)
  unfinished = @sheets.filter(sheet => not sheet.is_finished()).map(sheet => sheet.animal)
  contact =
    @journal.tracing.draw(@cave else return :nothing, walking.explorer.light(), edit stroke, to)
  for sheet in @sheets {
    if sheet.is_finished() and unfinished.has(sheet.animal) {
      chalk.start_flare(sheet.animal)
      toasts.show("{sheet.kind.title}: you have a clean drawing.", kind: :success, duration: 3s)
    }
  }

  if @journal != @saved { merge_and_save() }
  contact
}

pub fn is_ready(crossing: Crossing) -> Bool {
  @sheets.all(sheet => sheet.panel != crossing.panel or sheet.is_finished())
}

pub fn is_read(crossing: Crossing) -> Bool { @journal.read.has(crossing.newer.animal) }

pub fn evidence(panel: Int) -> Evidence? { evidence_at(panel, @sheets, @crossings, @journal.read) }

pub fn mark_read(crossing: Crossing) {
  @journal.read.add(crossing.newer.animal)
  merge_and_save()
}

pub fn name_of(animal: Int) -> Text { sheet_of(animal)?.kind.title.lower_ascii() else "animal" }
