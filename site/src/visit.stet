// The cave that's being explored, and the explorer in it.
import ./rules/cave { Cave, panels }
import ./rules/explorer { Explorer }
import ./rules/geometry { Point }
import ./rules/tracing { Contact, Sheet, Stroke, Tracing }

// It's none while the cave is being made.
pub var cave: Cave? = none
pub var explorer = Explorer()
var tracing = Tracing {}

pub live sheets: List<Sheet> = if @cave is some(cave) { @tracing.sheets(cave) } else { [] }

task make_cave {
  await next_draw()
  @cave = Cave(1)
}

pub fn advance(seconds: F64, aspect: F64, is_carrying: Bool) {
  @explorer.fit_view(aspect)
  if is_carrying { @explorer.follow_flame() }
  @explorer.advance(seconds)
}

pub fn reach_to(at: Point) { @explorer.reach_to(at) }

pub fn set_slant(slant: F64) { @explorer.set_slant(slant) }

pub fn walk_by(cells: F64) { @explorer.walk_to(@explorer.goal.place + cells) }

pub fn walk_to_panel(panel: Int) { @explorer.walk_to(panels[panel].middle.x) }

pub fn sheets_of(panel: Int) -> List<Sheet> { @sheets.filter(sheet => sheet.panel == panel) }

pub fn draw(edit stroke: Stroke, to: Point) -> Contact {
  if @cave is some(cave) {
    @tracing.draw(cave, @explorer.light(), edit stroke, to)
  } else {
    :nothing
  }
}
