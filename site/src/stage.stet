// The wall as the explorer sees it. One canvas has nothing but the lit rock, and a sharper one lies
// over it, for the things that she has brought with her.
import browser
import ./frames { animate_overlay, animate_rock }
import ./hands
import ./keys
import ./rules/cave { wall_height }
import ./rules/geometry { Point, point }
import ./rules/pointers { Pointer, Pointers }
import ./walking

pub view Wall() {
  var pointers = Pointers()

  fn press(event: PointerEvent) {
    if event.button != 0 { return }
    if not @pointers.press(Pointer { id: event.id, is_finger: event.touch }) { return }
    keys.put_down()

    // A finger is less exact than a mouse, and hides what's under it.
    reach_in_pixels = if event.touch { 18.0 } else { 13.0 }
    hands.press(on_wall(event), reach_in_pixels * cells_per_pixel(event))
  }

  fn lift(event: PointerEvent, is_canceled: Bool) {
    if not @pointers.lift(event.id) { return }
    if is_canceled { hands.let_go() } else { hands.release() }
  }

  <div
    id="wall"
    class="wall"
    role="application"
    aria-label="The cave wall"
    aria-describedby="key-help"
    tabindex="0"
    class.can-grab={hands.can_grab}
    class.carrying={hands.is_carrying}
    on.mount={hands.let_go()}
    on.pointerdown={press(event)}
    on.pointermove={
      if @pointers.follows(event.id) and not keys.is_pressing() { hands.move_to(on_wall(event)) }
    }
    on.pointerup={lift(event, is_canceled: false)}
    on.pointercancel={lift(event, is_canceled: true)}
    on.keydown={if @pointers.active is none { keys.press(event) }}
    on.keyup={keys.release(event)}
    on.blur={keys.put_down()}
    on.wheel={
      // With Ctrl, the wheel is the browser's, for zooming.
      if event.ctrl { return }
      event.prevent_default()
      if @pointers.active is none { walking.carry_flame_by(event.dx + event.dy) }
    }
  >
    <canvas id="rock" aria-hidden="true" on.mount={await animate_rock(element)}></canvas>
    <canvas id="overlay" aria-hidden="true" on.mount={await animate_overlay(element)}></canvas>
    <p id="key-help">
      "The arrow keys move a cursor. Hold Space to draw, or tap it to send the flame there."
    </p>
  </div>
}

fn cells_per_pixel(event: PointerEvent) -> F64 { F64(wall_height) / event.height }

fn on_wall(event: PointerEvent) -> Point {
  point(event.x, event.y) * cells_per_pixel(event) + point(F64(walking.explorer.view_left()), 0)
}
