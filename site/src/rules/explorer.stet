// Where the explorer stands, how she holds her torch, and what's in view. The view is centered on
// her place, except where that would take it past an end of the wall.
import ./cave { panels, wall_height, wall_width }
import ./geometry { Point, point }
import ./light { Light }

// `place` is the column of the wall that she faces, and `hand` is where the flame is, counting
// across from there. `slant` goes from 0, with the torch by her eyes, to 1, with it by the rock.
pub data Stance { place: F64, hand: Point, slant: F64 }

const first_stance = Stance { place: panels[0].middle.x, hand: point(0, 250), slant: 0.0 }

const head_on_lift = 6000.0
const slanting_lift = 80.0
const torch_reach = 840.0

// These are in cells, and the speed is for each second.
const hand_margin = 30.0
const widest_panel = 860
const walking_speed = 1100.0

// A flame at the edge of the view keeps her goal this far ahead of her.
const flame_lead = 90.0

// A panel that's too wide for the view has another stop this far to each side of its middle.
const side_stop_offset = 180.0

// A stop that's no further off than this is the one that she's at.
const stop_slack = 40.0

// A flame that's no further than this from a panel's middle lights the panel.
const lighting_distance = 420.0

// The flame leans by its whole height for this many cells that it trails behind her hand, up to a
// limit.
const lag_per_lean = 200.0
const furthest_lean = 0.5

// The style sheet keeps the wall's shape within this.
const widest_view = wall_height * 3

pub type ViewWidth = Int where 100 <= it <= widest_view

// Controls set the goal, and she moves toward it as time passes.
pub type Explorer {
  pub readonly now: Stance = first_stance,
  pub readonly goal: Stance = first_stance,
  pub readonly view_width: ViewWidth = 1400,
}

pub fn Explorer.new() -> Explorer { Explorer {} }

// She always sees the wall's whole height, and as much of its width as the screen's shape allows.
pub fn Explorer.fit_view(edit self, aspect: F64) {
  @view_width = (aspect * F64(wall_height)).round().to_int_clamped(100, widest_view)
  @now = @within_bounds(@now)
  @goal = @within_bounds(@goal)
}

// Walks to one of a panel's stops. She holds the flame as before, but draws it in toward the panel
// if it would be too far off to light it.
pub fn Explorer.walk_and_draw_flame_in(edit self, place: F64) {
  @carry_flame_to(place)
  middle = panels[@panel()].middle - point(@goal.place, 0)
  away = @goal.hand - middle
  if away.length() > lighting_distance {
    hand = middle + away.normalize_or_zero() * lighting_distance
    @goal = @within_bounds(Stance { ..@goal, hand })
  }
}

pub fn Explorer.carry_flame_by(edit self, cells: F64) { @carry_flame_to(@goal.place + cells) }

// Carrying the flame to the very edge of the view leads her that way.
pub fn Explorer.follow_flame(edit self) {
  (leftmost, rightmost) = @hand_range(@goal.place)
  if not leftmost < @goal.hand.x < rightmost {
    @carry_flame_to(@now.place + flame_lead * @goal.hand.x.sign())
  }
}

// She walks with her hand as it is, however far out that holds the flame.
fn Explorer.carry_flame_to(edit self, place: F64) {
  @goal = @within_bounds(Stance { ..@goal, place })
}

pub fn Explorer.set_slant(edit self, slant: F64) {
  @goal = @within_bounds(Stance { ..@goal, slant })
}

// Holds the flame out toward a point of the wall.
pub fn Explorer.reach_to(edit self, at: Point) {
  @goal = @within_bounds(Stance { ..@goal, hand: at - point(@now.place, 0) })
}

fn Explorer.within_bounds(self, stance: Stance) -> Stance {
  // A wide view stops at the end of the wall, and she goes on to the panel that's there.
  half = F64(@view_width) / 2.0
  place = stance.place.clamp(
    min(half, panels[0].middle.x),
    max(F64(wall_width) - half, panels[panels.size - 1].middle.x),
  )

  (leftmost, rightmost) = @hand_range(place)
  Stance {
    place,
    hand: point(
      stance.hand.x.clamp(leftmost, rightmost),
      stance.hand.y.clamp(hand_margin, F64(wall_height) - hand_margin),
    ),
    slant: stance.slant.clamp(0.0, 1.0),
  }
}

// How far across she can hold the flame from a place, and still have it in view.
fn Explorer.hand_range(self, place: F64) -> (F64, F64) {
  (off_center, reach) = (@view_middle_from(place) - place, F64(@view_width) / 2.0 - hand_margin)
  (off_center - reach, off_center + reach)
}

// The column of the wall that would be in the middle of the view if she stood at a place.
fn Explorer.view_middle_from(self, place: F64) -> F64 {
  half = F64(@view_width) / 2.0
  place.clamp(half, F64(wall_width) - half)
}

// The column of the wall that's in the middle of the view now.
pub fn Explorer.view_middle(self) -> F64 { @view_middle_from(@now.place) }

// The first column of the wall that's in view.
pub fn Explorer.view_left(self) -> Int {
  (@view_middle() - F64(@view_width) / 2.0).round().to_int_clamped()
}

pub fn Explorer.advance(edit self, seconds: F64) {
  stride = walking_speed * seconds
  @now.place += step_toward(@now.place, @goal.place, 6.0 * seconds).clamp(-stride, stride)
  @now.hand.x += step_toward(@now.hand.x, @goal.hand.x, 12.0 * seconds)
  @now.hand.y += step_toward(@now.hand.y, @goal.hand.y, 12.0 * seconds)
  @now.slant += step_toward(@now.slant, @goal.slant, 2.5 * seconds)

  // Her hand is quicker than her feet, and could take the flame off the end of the wall.
  @now = @within_bounds(@now)
}

// A move slows as it nears its goal, and then finishes.
fn step_toward(from: F64, to: F64, haste: F64) -> F64 {
  if from.is_near(to, 0.002) { to - from } else { (to - from) * (1.0 - (-haste).exp()) }
}

pub fn Explorer.light(self) -> Light {
  Light {
    at: @now.hand + point(@now.place, 0),
    lift: head_on_lift * (slanting_lift / head_on_lift).pow(@now.slant),
    reach: torch_reach,
  }
}

// The flame trails behind her hand. It leans to the right when this is positive.
pub fn Explorer.flame_lean(self) -> F64 {
  lag = @light().at.x - @goal.hand.x - @goal.place
  (lag / lag_per_lean).clamp(-furthest_lean, furthest_lean)
}

// The torch looks larger when it's near her eyes.
pub fn Explorer.torch_size(self) -> F64 { 1.7 - 0.75 * @now.slant }

// The panel that she's at, or is walking to.
pub fn Explorer.panel(self) -> Int {
  gaps = panels.map(panel => (panel.middle.x - @goal.place).abs())
  gaps.find_where(gap => gap == gaps.min()) else panic("one of the panels is nearest")
}

// Where she would next stop, going right for a direction of 1 and left for -1. If a panel is wider
// than her view, she stops at each side of it as well as in the middle.
pub fn Explorer.next_stop(self, direction: F64) -> F64? {
  offsets: List<F64> = if @view_width < widest_panel {
    [-side_stop_offset, 0, side_stop_offset]
  } else {
    [0]
  }

  panels
    .flat_map(panel => offsets.map(offset => panel.middle.x + offset))
    .map(place => @within_bounds(Stance { ..@goal, place }).place)
    .filter(place => (place - @goal.place) * direction > stop_slack)
    .min_by(place => place * direction)
}
