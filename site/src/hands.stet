// What the pointer does on the wall. Its points are all in the wall's own cells.
import ./rules/geometry { Point, distance, point }
import ./visit

// `grip` goes from the pointer to the flame, so that the torch doesn't jump as it's picked up.
type Gesture = idle | pressing(from: Point) | carrying(grip: Point)

// How near to the flame a press has to be to pick it up.
const grip_radius = 46.0

var gesture = Gesture.idle
var is_over_flame = false

pub live is_carrying = @gesture is :carrying(_)
pub live can_grab = @is_over_flame and @gesture is :idle

pub fn press(at: Point) {
  @gesture = if is_on_flame(at) { :carrying(visit.explorer.light().at - at) } else { :pressing(at) }
}

pub fn move_to(at: Point) {
  @is_over_flame = is_on_flame(at)
  if @gesture is :carrying(grip) { visit.reach_to(at + grip) }
}

// A press that went nowhere calls the torch to that place.
pub fn release() {
  if @gesture is :pressing(from) { visit.reach_to(from) }
  let_go()
}

pub fn let_go() { @gesture = :idle }

fn is_on_flame(at: Point) -> Bool {
  distance(at, visit.explorer.light().at - point(0, 8)) < grip_radius * visit.explorer.torch_size()
}
