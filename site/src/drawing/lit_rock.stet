// Puts a lit surface on a canvas, with one pixel for each cell.
import browser
import ../rules/camera { Camera }
import ../rules/light { Light }
import ../rules/surface { Side, Surface }

// Lighting is most of a frame's work, so this remembers what its canvas shows.
pub unique type LitRock {
  pen: CanvasRenderingContext2D,
  camera: Camera,
  shown: (Light, Int, Side)? = none,
}

pub fn LitRock.new(pen: CanvasRenderingContext2D, surface: Surface) -> LitRock {
  pen.canvas.height = surface.height
  LitRock { pen, camera: Camera(surface) }
}

pub fn LitRock.show(edit self, light: Light, left: Int, width: Side) {
  if @shown == (light, left, width) { return }
  @shown = (light, left, width)
  if @pen.canvas.width != width { @pen.canvas.width = width }
  pixels = @camera.shoot(light, u16(left), width)
  @pen.put_image_data(ImageData(pixels, width), 0, 0)
}
