// Draws each frame of the wall, and moves the explorer on as time passes.
import browser
import ./chalk
import ./drawing/dripstones { Dripstones }
import ./drawing/lit_rock { LitRock }
import ./drawing/marks { draw_cursor, draw_flare, draw_imprint, draw_sheet, draw_trail }
import ./drawing/torch { draw_torch, flickering }
import ./hands
import ./keys
import ./lifting
import ./rules/cave { wall_height }
import ./visit
import ./walking

pub fn animate_rock(canvas: HTMLCanvasElement) {
  pen = canvas.get_context("2d") else return
  await until visit.is_cave_made
  var rock = LitRock(pen, visit.wall() else return), shown = lifting.layers
  loop {
    now = await Window.next_frame()
    if shown != lifting.layers {
      rock = LitRock(pen, visit.wall() else return)
      shown = lifting.layers
    }

    light = flickering(walking.explorer.light(), flame_time(now))
    rock.show(light, walking.explorer.view_left(), walking.explorer.view_width)
  }
}

pub fn animate_overlay(canvas: HTMLCanvasElement) {
  pen = canvas.get_context("2d") else return
  dripstones = Dripstones()
  var last_frame = await Window.next_frame()
  loop {
    now = await Window.next_frame()

    // A hidden tab gets no frames, so a long gap counts as a short one.
    seconds = min(now - last_frame, 500.0) / 1000.0
    last_frame = now
    aspect = F64(canvas.client_width) / F64(canvas.client_height)
    walking.advance(seconds, aspect, hands.is_carrying)
    keys.advance(seconds)
    chalk.fade_flare(seconds)
    begin_overlay(canvas, pen)
    draw_overlay(pen, dripstones, flame_time(now))
  }
}

fn draw_overlay(pen: CanvasRenderingContext2D, dripstones: Dripstones, seconds: F64) {
  explorer = walking.explorer
  if chalk.is_shown {
    for sheet in visit.sheets {
      if not lifting.is_lifted(sheet.animal) { draw_sheet(pen, sheet) }
    }

    if visit.imprint is some(imprint) { draw_imprint(pen, imprint) }
  }

  if chalk.flare.strength > 0.0 and visit.sheet_of(chalk.flare.animal) is some(sheet) {
    if not lifting.is_lifted(sheet.animal) { draw_flare(pen, sheet, chalk.flare.strength) }
  }

  dripstones.draw(pen, explorer.view_middle())
  draw_trail(pen, hands.trail)
  if keys.cursor is some(cursor) { draw_cursor(pen, cursor, keys.reach) }
  draw_torch(pen, explorer.light().at, explorer.torch_size(), explorer.flame_lean(), seconds)
}

// Wipes the canvas, and sets its pen to draw in the wall's own cells.
fn begin_overlay(canvas: HTMLCanvasElement, pen: CanvasRenderingContext2D) {
  sharpness = min(window.device_pixel_ratio, 2.0)
  width = (F64(canvas.client_width) * sharpness).to_int_clamped()
  height = (F64(canvas.client_height) * sharpness).to_int_clamped()
  if canvas.width != width { canvas.width = width }
  if canvas.height != height { canvas.height = height }
  pen.reset_transform()
  pen.clear_rect(0, 0, width, height)
  scale = F64(height) / F64(wall_height)
  pen.scale(scale, scale)

  // A cell's own point is in the middle of its pixel.
  pen.translate(0.5 - F64(walking.explorer.view_left()), 0.5)
}

// The flame moves 30 times a second, or stands still for someone who has asked for less motion.
fn flame_time(milliseconds: F64) -> F64 {
  if Window.matches_media("(prefers-reduced-motion: reduce)") { return 0.0 }
  (milliseconds * 0.03).floor() / 30.0
}
