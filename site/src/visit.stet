// The cave that's being explored, and the explorer in it.
import storage
import widgets/toasts
import ./rules/cave { Cave, panels }
import ./rules/crossings { Crossing, crossings_in }
import ./rules/explorer { Explorer }
import ./rules/geometry { Point, point }
import ./rules/journal { Journal }
import ./rules/tracing { Contact, Sheet, Stroke }

// It's none while the cave is being made.
pub var cave: Cave? = none
pub var explorer = Explorer()
pub var has_begun = false
pub var shows_tracing = true

// The journal runs ahead of what's saved while a stroke is being drawn.
live saved = storage.slot("journal", Journal {})
var journal = Journal {}

pub live cave_number = @journal.cave
pub live sheets: List<Sheet> = if @cave is some(cave) { @journal.tracing.sheets(cave) } else { [] }
pub live crossings: List<Crossing> = if @cave is some(cave) { crossings_in(cave) } else { [] }

task load {
  restart on @saved.value

  @journal.merge(@saved.value)
}

pub fn save() {
  ours = @journal
  @saved.change(it => it.merge(ours))
}

// Another tab may have moved on while she was deciding, and then there's nothing more to do.
pub fn leave_cave(number: Int) {
  if number != @cave_number { return }
  @journal = @journal.in_next_cave()
  save()
}

task make_cave {
  restart on @cave_number

  // It takes about a second, so the page is shown first.
  @cave = none
  walk_to_panel(0)
  await sleep(50ms)
  @cave = Cave(@cave_number)
}

pub fn advance(seconds: F64, aspect: F64, is_carrying: Bool) {
  @explorer.fit_view(aspect)
  if is_carrying { @explorer.follow_flame() }
  @explorer.advance(seconds)
}

pub fn begin() {
  to_side = min(260.0, 0.3 * F64(@explorer.view_width))
  reach_to(point(panels[@explorer.panel()].middle.x - to_side, 130))
}

// However she first moves the torch, she also lowers it, so that there's something to see.
pub fn reach_to(at: Point) {
  if not @has_begun { set_slant(1.0) }
  @explorer.reach_to(at)
}

pub fn set_slant(slant: F64) {
  @has_begun = true
  @explorer.set_slant(slant)
}

pub fn walk_to(place: F64) { @explorer.walk_to(place) }

pub fn walk_by(cells: F64) { @explorer.walk_to(@explorer.goal.place + cells) }

pub fn walk_to_panel(panel: Int) { @explorer.walk_to(panels[panel].middle.x) }

pub fn sheets_of(panel: Int) -> List<Sheet> { @sheets.filter(sheet => sheet.panel == panel) }

pub fn sheet_of(animal: Int) -> Sheet? { @sheets.first_where(sheet => sheet.animal == animal) }

pub fn show_tracing(shows: Bool) { @shows_tracing = shows }

pub fn draw(edit stroke: Stroke, to: Point) -> Contact {
  @shows_tracing = true
  unfinished = @sheets.filter(sheet => not sheet.is_finished()).map(sheet => sheet.animal)
  contact = @journal.tracing.draw(@cave else return :nothing, @explorer.light(), edit stroke, to)
  for sheet in @sheets {
    if sheet.is_finished() and unfinished.has(sheet.animal) {
      toasts.show("{sheet.kind.title}: you have a clean drawing.", kind: :success, duration: 3s)
    }
  }

  contact
}

pub fn is_ready(crossing: Crossing) -> Bool {
  @sheets.all(sheet => sheet.panel != crossing.panel or sheet.is_finished())
}

pub fn is_read(crossing: Crossing) -> Bool { @journal.read.has(crossing.newer.animal) }

pub fn mark_read(crossing: Crossing) {
  @journal.read.add(crossing.newer.animal)
  save()
}

pub fn verdict_on(crossing: Crossing) -> Text {
  "The {name_of(crossing.newer.animal)} was cut over the {name_of(crossing.older.animal)}."
}

pub fn name_of(animal: Int) -> Text { sheet_of(animal)?.kind.title.lower_ascii() else "animal" }
