// The cave that's being explored, and what has been found in it.
import json
import storage
import widgets/toasts
import ./address
import ./chalk
import ./lifting
import ./rules/cave { Cave }
import ./rules/crossings { Crossing, close_up, crossings_in }
import ./rules/evidence { Evidence, evidence_at }
import ./rules/geometry { Point }
import ./rules/journal {
  CaveNumber, Journal, Stay, cave_of_key, journal_key, key_of, last_visited_key, other_caves,
}
import ./rules/layers { Imprint }
import ./rules/surface { Surface }
import ./rules/tracing { Contact, Sheet, Stroke }
import ./walking

// It's none while the cave is being made. It's private so that nothing can draw a line that she
// hasn't traced: other files get only the rock, her sheets, the crossings and the imprint of a
// finished animal.
var cave: Cave? = none

// Before caves had links, the page kept just this one journal. It's still read, but never written.
live sole_journal = storage.slot(journal_key, Journal {})

live other_tabs = storage.watch(journal_key, on.outside_change: catch_up())

// The journal runs ahead of what's saved if the browser's storage is full.
var saved = load(address.linked_cave() else last_visited())
var journal = @saved
pub var has_save_failed = false
var last_written = ""

// The page may be closed after any event, so by then all that she has done has to be saved.
tested claim @has_save_failed or @saved.covers(@journal)

pub live stay = @journal.stay()
pub live cave_number = @journal.cave
pub live is_cave_made = @cave?.number == @cave_number
pub live sheets: List<Sheet> = if @cave is some(cave) { @journal.tracing.sheets(cave) } else { [] }
pub live crossings: List<Crossing> = if @cave is some(cave) { crossings_in(cave) } else { [] }
pub live imprint: Imprint? = if @cave is some(cave) { lifting.layers.imprint(cave) } else { none }

fn last_visited() -> CaveNumber {
  json.try_decode<CaveNumber>(Storage.get(:local, last_visited_key) else "")
    else @sole_journal.value.cave
}

fn note_visit(number: CaveNumber) {
  if number != last_visited() { _ = Storage.set(:local, last_visited_key, "{number}") }
}

fn load(number: CaveNumber) -> Journal {
  (found, unreadable) = look_up(number)

  // It may be a later version's, and the next stroke would be saved over it.
  if unreadable is some(text) { _ = Storage.set(:local, "{key_of(number)}.unread", text) }
  found
}

// All that's saved of a cave, and the text of its own journal if that can't be read.
fn look_up(number: CaveNumber) -> (Journal, Text?) {
  var found = Journal { cave: number }
  found.merge(@sole_journal.value)
  text = Storage.get(:local, key_of(number)) else return (found, none)
  found.merge(json.try_decode<Journal>(text) else return (found, text))
  (found, none)
}

pub fn find_other_caves() -> List<CaveNumber> {
  @sole_journal.read_again()
  var numbers = Set.of(Storage.keys(:local).filter_map(key => cave_of_key(key)))
  numbers.add(@sole_journal.value.cave)
  other_caves(numbers.keys().map(number => look_up(number).0), @cave_number)
}

fn store() {
  text = json.encode(@journal)
  has_worked = Storage.set(:local, key_of(@cave_number), text)
  if has_worked {
    @saved = @journal
    @last_written = text
  } else if not @has_save_failed {
    toasts.show("Your changes couldn't be saved on this device.", kind: :error, duration: 0s)
  }

  @has_save_failed = not has_worked
}

fn go_to(number: CaveNumber) {
  @saved = load(number)
  @journal = @saved
  note_visit(number)
  address.follow_to(number)
}

// Takes in what other tabs have done in this cave, and goes after them if they have left it.
fn catch_up() {
  before = @stay
  @sole_journal.read_again()
  @saved = load(@cave_number)
  @journal.merge(@saved)
  if @stay != before { go_to(last_visited()) }
}

fn save() {
  // This runs at each move of a stroke, where reading back her own work would double its time.
  if Storage.get(:local, key_of(@cave_number)) != @last_written { catch_up() }
  if @journal != @saved { store() }
  note_visit(@cave_number)
}

// With tabs in different caves, she's in the one that she has opened or come back to.
task come_back {
  loop {
    if Window.is_visible() { save() }
    await Window.wait_for(["visibilitychange", "focus"])
  }
}

pub fn leave_cave(from: Stay, has_agreed: Bool) {
  // What's saved may have work that this tab hasn't heard of.
  catch_up()
  next = @journal.leave(from, has_agreed) else return

  // Other tabs look for her as soon as they hear that she has left, so this comes first.
  note_visit(next)
  store()
  go_to(next)
}

task make_cave {
  restart on @stay

  // It takes about a second, so the page is shown first.
  @cave = none
  walking.walk_to_panel(0)
  await sleep(50ms)
  @cave = Cave(@cave_number)
}

pub fn wall() -> Surface? {
  if lifting.layers.lifted.is_empty() { @cave?.wall } else { lifting.layers.wall(try @cave) }
}

pub fn rock_around(crossing: Crossing) -> Surface? {
  close_up(try @cave, lifting.layers, crossing.at)
}

pub fn sheets_of(panel: Int) -> List<Sheet> { @sheets.filter(sheet => sheet.panel == panel) }

pub fn sheet_of(animal: Int) -> Sheet? { @sheets.first_where(sheet => sheet.animal == animal) }

pub fn draw(edit stroke: Stroke, to: Point) -> Contact {
  chalk.set_shown(true)
  unfinished = @sheets.filter(sheet => not sheet.is_finished()).map(sheet => sheet.animal)
  contact =
    @journal.tracing.draw(@cave else return :nothing, walking.explorer.light(), edit stroke, to)
  for sheet in @sheets {
    if sheet.is_finished() and unfinished.has(sheet.animal) {
      chalk.start_flare(sheet.animal)
      toasts.show("{sheet.kind.title}: you have a clean drawing.", kind: :success, duration: 3s)
    }
  }

  if @journal != @saved { save() }
  contact
}

pub fn is_ready(crossing: Crossing) -> Bool {
  @sheets.all(sheet => sheet.panel != crossing.panel or sheet.is_finished())
}

pub fn is_read(crossing: Crossing) -> Bool { @journal.read.has(crossing.newer.animal) }

pub fn evidence(panel: Int) -> Evidence? { evidence_at(panel, @sheets, @crossings, @journal.read) }

pub fn mark_read(crossing: Crossing) {
  @journal.read.add(crossing.newer.animal)
  save()
}

pub fn name_of(animal: Int) -> Text { sheet_of(animal)?.kind.title.lower_ascii() else "animal" }
