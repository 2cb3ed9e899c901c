// The cave that's being explored, and what has been found in it.
import widgets/toasts
import ./chalk
import ./lifting
import ./rules/cave { Cave }
import ./rules/close_up { close_up }
import ./rules/crossings { Crossing, crossings_in }
import ./rules/evidence { Evidence, Overlap, evidence_at, is_panel_finished, overlaps_at }
import ./rules/geometry { Point }
import ./rules/layers { Imprint }
import ./rules/surface { Surface }
import ./rules/tracing { Contact, Sheet, Stroke }
import ./saving
import ./walking

// It's none while the cave is being made. It's private so that nothing can draw a line that she
// hasn't traced: other files get only the rock, her sheets, the crossings and the imprint of a
// finished animal.
var cave: Cave? = none

pub live is_cave_made = @cave?.number == saving.cave_number

pub live sheets: List<Sheet> = if @cave is some(cave) {
  saving.journal.tracing.sheets(cave)
} else {
  []
}

pub live crossings: List<Crossing> = if @cave is some(cave) { crossings_in(cave) } else { [] }
pub live imprint: Imprint? = if @cave is some(cave) { lifting.layers.imprint(cave) } else { none }

task make_cave {
  restart on saving.stay

  // It takes about a second, so the page is shown first.
  @cave = none
  walking.walk_to_panel(0)
  await sleep(50ms)
  @cave = Cave(saving.cave_number)
}

pub fn wall() -> Surface? {
  if lifting.layers.lifted.is_empty() { @cave?.wall } else { lifting.layers.wall(try @cave) }
}

pub fn rock_around(crossing: Crossing) -> Surface? {
  close_up(try @cave, lifting.layers, crossing.at)
}

pub fn sheets_of(panel: Int) -> List<Sheet> { @sheets.filter(sheet => sheet.panel == panel) }

pub fn sheet_of(animal: Int) -> Sheet? { @sheets.first_where(sheet => sheet.animal == animal) }

pub fn draw(edit stroke: Stroke, to: Point) -> Contact {
  chalk.set_shown(true)
  unfinished = @sheets.filter(sheet => not sheet.is_finished()).map(sheet => sheet.animal)
  made = @cave else return :nothing
  light = walking.explorer.light()
  contact = saving.change_tracing(tracing => tracing.draw(made, light, edit stroke, to))
  for sheet in @sheets {
    if sheet.is_finished() and unfinished.has(sheet.animal) {
      chalk.start_flare(sheet.animal)
      toasts.show("{sheet.kind.title}: you have a clean drawing.", kind: :success, duration: 3s)
    }
  }

  saving.save_if_changed()
  contact
}

pub fn has_finished(panel: Int) -> Bool { is_panel_finished(panel, @sheets) }

pub fn is_read(crossing: Crossing) -> Bool { saving.journal.read.has(crossing.id()) }

pub fn mark_read(crossing: Crossing) { saving.mark_read(crossing.id()) }

pub fn evidence(panel: Int) -> Evidence? {
  evidence_at(panel, @sheets, @crossings, saving.journal.read)
}

pub fn overlaps(panel: Int) -> List<Overlap> {
  overlaps_at(panel, @sheets, @crossings, saving.journal.read)
}
