// What the pointer does on the wall. Its points are all in the wall's own cells.
import ./lifting
import ./rules/geometry { Point, distance, point }
import ./rules/tracing { Contact, Stroke }
import ./visit
import ./walking

// `grip` goes from the pointer to the flame, so that the torch doesn't jump as it's picked up.
type Gesture = idle | pressing(Stroke) | drawing(Stroke) | carrying(grip: Point)

// How near to the flame a press has to be to pick it up.
const grip_radius = 46.0

// A press becomes a stroke once it has moved this share of the crayon's reach, which is the same
// size on any screen.
const click_slack = 0.5

const trail_length = 12

var gesture = Gesture.idle
var is_over_flame = false
pub var trail: List<Point> = []

// What went wrong with the latest stroke, if anything did.
pub var mishap: Contact? = none

pub live is_carrying = @gesture is :carrying(_)
pub live can_grab = @is_over_flame and @gesture is :idle

// It takes over from any gesture that's under way.
pub fn press(at: Point, reach: F64) {
  let_go()
  @mishap = none
  @gesture = if is_on_flame(at) {
    :carrying(walking.explorer.light().at - at)
  } else {
    :pressing(Stroke { at, reach })
  }
}

pub fn move_to(at: Point) {
  @is_over_flame = is_on_flame(at)
  match @gesture {
    :carrying(grip) => walking.reach_to(at + grip)
    :pressing(stroke) if distance(stroke.at, at) > click_slack * stroke.reach => draw(stroke, at)
    :drawing(stroke) => draw(stroke, at)
    else => {}
  }
}

fn draw(take stroke: Stroke, to: Point) {
  // Nothing is traced while the list of layers is open, even by a stroke that began before.
  if lifting.is_open {
    let_go()
    return
  }

  if @trail.is_empty() { @trail.push(stroke.at) }
  @trail.push(to)
  if @trail.size > trail_length { _ = @trail.remove(0) }
  match visit.draw(edit stroke, to) {
    :own_groove => @mishap = none
    :other_groove => @mishap = :other_groove
    :nothing => {}
  }

  @gesture = :drawing(stroke)
}

// A press that went nowhere calls the torch to that place.
pub fn release() {
  if @gesture is :pressing(stroke) { walking.reach_to(stroke.at) }
  if @gesture is :drawing(stroke) and stroke.animal is none { @mishap = :nothing }
  let_go()
}

pub fn let_go() {
  @gesture = :idle
  @trail.clear()
}

fn is_on_flame(at: Point) -> Bool {
  distance(at, walking.explorer.light().at - point(0, 8))
    < grip_radius * walking.explorer.torch_size()
}

task forget_mishap {
  run while @mishap is not none and @gesture is :idle

  await sleep(5s)
  @mishap = none
}
