// The keyboard stands in for a pointer. The arrows move a cursor, and Space is its button.
import ./hands
import ./rules/cave { wall_height }
import ./rules/geometry { Point, point }
import ./walking

const cells_per_second = 170.0

// Keys can only go in eight directions, so they get a wider crayon than a mouse does.
pub const reach = 20.0

var held = Set<Text>()

// It's counted from the view's left edge, so that it comes along as she walks.
var in_view: Point? = none

// Where the cursor is on the wall. It's none until a key is used.
pub live cursor = @in_view.map(at => at + point(F64(walking.explorer.view_left()), 0))

table direction_of(key: Str) -> Point? {
  "ArrowLeft"  => point(-1, 0)
  "ArrowRight" => point(1, 0)
  "ArrowUp"    => point(0, -1)
  "ArrowDown"  => point(0, 1)
  else         => none
}

pub fn press(event: KeyEvent) {
  if event.ctrl or event.alt or event.meta { return }
  if event.key != " " and direction_of(event.key) is none { return }
  event.prevent_default()
  if @held.has(event.key) { return }
  @held.add(event.key)
  if @in_view is none { @in_view = view_size() / 2.0 }
  if event.key == " " and @cursor is some(cursor) { hands.press(cursor, reach) }
}

pub fn release(event: KeyEvent) {
  if event.key == " " and @held.has(" ") { hands.release() }
  @held.swap_remove(event.key)
}

// A key that's let go after the focus has left is never reported, so this lets go of them all.
pub fn put_down() {
  if @held.has(" ") { hands.let_go() }
  @held = Set()
  @in_view = none
}

pub fn advance(seconds: F64) {
  var heading = point(0, 0)
  for key in @held { heading += direction_of(key) else continue }
  if heading == point(0, 0) { return }
  moved = (@in_view else return) + heading.normalize_or_zero() * (cells_per_second * seconds)
  @in_view = moved.max(point(0, 0)).min(view_size())
  if @cursor is some(cursor) { hands.move_to(cursor) }
}

pub fn is_pressing() -> Bool { @held.has(" ") }

fn view_size() -> Point { point(F64(walking.explorer.view_width), F64(wall_height)) }
