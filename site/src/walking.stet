// The explorer's place at the wall, and the torch in her hand.
import ./rules/cave { panels }
import ./rules/explorer { Explorer }
import ./rules/geometry { Point, point }

pub var explorer = Explorer()
pub var has_begun = false

pub fn advance(seconds: F64, aspect: F64, is_carrying: Bool) {
  @explorer.fit_view(aspect)
  if is_carrying { @explorer.follow_flame() }
  @explorer.advance(seconds)
}

pub fn begin() {
  to_side = min(260.0, 0.3 * F64(@explorer.view_width))

  // The flame comes along with her, if she's still on her way to the panel.
  way_to_go = @explorer.goal.place - @explorer.now.place
  reach_to(point(panels[@explorer.panel()].middle.x - to_side - way_to_go, 130))
}

// However she first moves the torch, she also lowers it, so that there's something to see.
pub fn reach_to(at: Point) {
  if not @has_begun { set_slant(1.0) }
  @explorer.reach_to(at)
}

pub fn set_slant(slant: F64) {
  @has_begun = true
  @explorer.set_slant(slant)
}

pub fn walk_and_draw_flame_in(place: F64) { @explorer.walk_and_draw_flame_in(place) }

pub fn carry_flame_by(cells: F64) { @explorer.carry_flame_by(cells) }

pub fn walk_to_panel(panel: Int) { walk_and_draw_flame_in(panels[panel].middle.x) }
