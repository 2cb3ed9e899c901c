// The cave that's being explored, and what has been found in it.
import storage
import widgets/toasts
import ./lifting
import ./rules/cave { Cave }
import ./rules/crossings { Crossing, close_up, crossings_in }
import ./rules/evidence { Evidence, evidence_at }
import ./rules/geometry { Point }
import ./rules/journal { Journal, journal_key }
import ./rules/layers { Imprint }
import ./rules/surface { Surface }
import ./rules/tracing { Contact, Sheet, Stroke }
import ./walking

// It's none while the cave is being made. It's private so that nothing can draw a line that she
// hasn't traced: other files get only the rock, her sheets, the crossings and the imprint of a
// finished animal.
var cave: Cave? = none
pub var shows_tracing = true

// An animal flares as it's finished, with a strength that fades from 1 to 0.
pub data Flare { animal: Int = 0, strength: F64 = 0.0 }

pub var flare = Flare {}

// The journal runs ahead of what's saved if the browser's storage is full.
live saved = storage.slot(journal_key, Journal {})
var journal = Journal {}

// The page may be closed after any event, so by then all that she has done has to be saved.
tested claim @saved.has_failed or @saved.value.covers(@journal)

pub live cave_number = @journal.cave
pub live is_cave_made = @cave?.number == @cave_number
pub live sheets: List<Sheet> = if @cave is some(cave) { @journal.tracing.sheets(cave) } else { [] }
pub live crossings: List<Crossing> = if @cave is some(cave) { crossings_in(cave) } else { [] }
pub live imprint: Imprint? = if @cave is some(cave) { lifting.layers.imprint(cave) } else { none }

task load {
  restart on @saved.value

  @journal.merge(@saved.value)
}

fn save() {
  ours = @journal
  @saved.change(it => it.merge(ours))
}

// It's the saved journal that leaves, since that may have work that this tab hasn't heard of.
pub fn leave_cave(number: Int, has_agreed: Bool) {
  ours = @journal
  newest = @saved.change(it => {
    it.merge(ours)
    it.leave(number, has_agreed)
    copy it
  })

  @journal.merge(newest)
}

task make_cave {
  restart on @cave_number

  // It takes about a second, so the page is shown first.
  @cave = none
  walking.walk_to_panel(0)
  await sleep(50ms)
  @cave = Cave(@cave_number)
}

pub fn wall() -> Surface? {
  if lifting.layers.lifted.is_empty() { @cave?.wall } else { lifting.layers.wall(try @cave) }
}

pub fn rock_around(crossing: Crossing) -> Surface? {
  close_up(try @cave, lifting.layers, crossing.at)
}

pub fn sheets_of(panel: Int) -> List<Sheet> { @sheets.filter(sheet => sheet.panel == panel) }

pub fn sheet_of(animal: Int) -> Sheet? { @sheets.first_where(sheet => sheet.animal == animal) }

pub fn show_tracing(shows: Bool) { @shows_tracing = shows }

pub fn draw(edit stroke: Stroke, to: Point) -> Contact {
  @shows_tracing = true
  unfinished = @sheets.filter(sheet => not sheet.is_finished()).map(sheet => sheet.animal)
  contact =
    @journal.tracing.draw(@cave else return :nothing, walking.explorer.light(), edit stroke, to)
  if @journal != @saved.value { save() }
  for sheet in @sheets {
    if sheet.is_finished() and unfinished.has(sheet.animal) {
      @flare = Flare { animal: sheet.animal, strength: 1.0 }
      toasts.show("{sheet.kind.title}: you have a clean drawing.", kind: :success, duration: 3s)
    }
  }

  contact
}

pub fn fade_flare(seconds: F64) { @flare.strength = max(@flare.strength - seconds / 2.5, 0.0) }

pub fn is_ready(crossing: Crossing) -> Bool {
  @sheets.all(sheet => sheet.panel != crossing.panel or sheet.is_finished())
}

pub fn is_read(crossing: Crossing) -> Bool { @journal.read.has(crossing.newer.animal) }

pub fn evidence(panel: Int) -> Evidence? { evidence_at(panel, @sheets, @crossings, @journal.read) }

pub fn mark_read(crossing: Crossing) {
  @journal.read.add(crossing.newer.animal)
  save()
}

pub fn name_of(animal: Int) -> Text { sheet_of(animal)?.kind.title.lower_ascii() else "animal" }
