// The wall as the explorer sees it. One canvas has nothing but the lit rock, and a sharper one lies
// over it, for the things that she has brought with her.
import browser
import ./drawing/dripstones { Dripstones }
import ./drawing/lit_rock { LitRock }
import ./drawing/marks { draw_cursor, draw_sheet, draw_trail }
import ./drawing/torch { draw_torch, flickering }
import ./hands
import ./keys
import ./rules/cave { wall_height }
import ./rules/geometry { Point, point }
import ./visit

pub view Wall() {
  // Only the first pointer counts, so a palm on the screen doesn't spoil a stroke.
  var pointer: Int? = none

  fn press(event: PointerEvent) {
    if event.button != 0 or is_other(event) { return }
    keys.put_down()
    @pointer = event.id

    // A finger is less exact than a mouse, and hides what's under it.
    reach_in_pixels = if event.touch { 18.0 } else { 13.0 }
    hands.press(on_wall(event), reach_in_pixels * cells_per_pixel(event))
  }

  fn lift(event: PointerEvent, is_canceled: Bool) {
    if @pointer != event.id { return }
    @pointer = none
    if is_canceled { hands.let_go() } else { hands.release() }
  }

  fn is_other(event: PointerEvent) -> Bool { @pointer is some(id) and id != event.id }

  <div
    id="wall"
    class="wall"
    role="application"
    aria-label="The cave wall"
    aria-describedby="key-help"
    tabindex="0"
    class.can-grab={hands.can_grab}
    class.carrying={hands.is_carrying}
    on.mount={hands.let_go()}
    on.pointerdown={press(event)}
    on.pointermove={
      if not is_other(event) and not keys.is_pressing() { hands.move_to(on_wall(event)) }
    }
    on.pointerup={lift(event, is_canceled: false)}
    on.pointercancel={lift(event, is_canceled: true)}
    on.keydown={if @pointer is none { keys.press(event) }}
    on.keyup={keys.release(event)}
    on.blur={keys.put_down()}
    on.wheel={
      // With Ctrl, the wheel is the browser's, for zooming.
      if event.ctrl { return }
      event.prevent_default()
      if @pointer is none { visit.walk_by(event.dx + event.dy) }
    }
  >
    <canvas id="rock" aria-hidden="true" on.mount={await animate_rock(element)}></canvas>
    <canvas id="overlay" aria-hidden="true" on.mount={await animate_overlay(element)}></canvas>
    <p id="key-help">
      "The arrow keys move a cursor. Hold Space to draw, or tap it to send the flame there."
    </p>
  </div>
}

fn cells_per_pixel(event: PointerEvent) -> F64 { F64(wall_height) / event.height }

fn on_wall(event: PointerEvent) -> Point {
  point(event.x, event.y) * cells_per_pixel(event) + point(F64(visit.explorer.left()), 0)
}

fn animate_rock(canvas: HTMLCanvasElement) {
  pen = canvas.get_context("2d") else return
  await until visit.cave?.number == visit.cave_number
  var rock = LitRock(pen, visit.cave?.wall else return)
  loop {
    now = await Window.next_frame()
    light = flickering(visit.explorer.light(), flame_time(now))
    rock.show(light, visit.explorer.left(), visit.explorer.view_width)
  }
}

fn animate_overlay(canvas: HTMLCanvasElement) {
  pen = canvas.get_context("2d") else return
  dripstones = Dripstones()
  var last_frame = await Window.next_frame()
  loop {
    now = await Window.next_frame()

    // A hidden tab gets no frames, so a long gap counts as a short one.
    seconds = min(now - last_frame, 500.0) / 1000.0
    last_frame = now
    aspect = F64(canvas.client_width) / F64(canvas.client_height)
    visit.advance(seconds, aspect, hands.is_carrying)
    keys.advance(seconds)
    begin_overlay(canvas, pen)
    draw_overlay(pen, dripstones, flame_time(now))
  }
}

fn draw_overlay(pen: CanvasRenderingContext2D, dripstones: Dripstones, seconds: F64) {
  explorer = visit.explorer
  if visit.shows_tracing {
    for sheet in visit.sheets { draw_sheet(pen, sheet) }
  }

  dripstones.draw(pen, explorer.now.place)
  draw_trail(pen, hands.trail)
  if keys.cursor is some(cursor) { draw_cursor(pen, cursor, keys.reach) }

  // The flame trails behind her hand.
  lag = explorer.light().at.x - explorer.goal.hand.x - explorer.goal.place
  lean = (lag / 200.0).clamp(-0.5, 0.5)
  draw_torch(pen, explorer.light().at, explorer.torch_size(), lean, seconds)
}

// Wipes the canvas, and sets its pen to draw in the wall's own cells.
fn begin_overlay(canvas: HTMLCanvasElement, pen: CanvasRenderingContext2D) {
  sharpness = min(window.device_pixel_ratio, 2.0)
  width = (F64(canvas.client_width) * sharpness).to_int_clamped()
  height = (F64(canvas.client_height) * sharpness).to_int_clamped()
  if canvas.width != width { canvas.width = width }
  if canvas.height != height { canvas.height = height }
  pen.reset_transform()
  pen.clear_rect(0, 0, width, height)
  scale = F64(height) / F64(wall_height)
  pen.scale(scale, scale)

  // A cell's own point is in the middle of its pixel.
  pen.translate(0.5 - F64(visit.explorer.left()), 0.5)
}

// The flame moves 30 times a second, or stands still for someone who has asked for less motion.
fn flame_time(milliseconds: F64) -> F64 {
  if Window.matches_media("(prefers-reduced-motion: reduce)") { return 0.0 }
  (milliseconds * 0.03).floor() / 30.0
}
