// Takes pictures of one surface. The page runs this file as Wasm, which is several times as quick
// at lighting, and a Camera stays there so that its surface isn't copied for each frame.
import ./light { Light, picture }
import ./surface { Side, Surface }

pub unique type Camera { surface: Surface }

export fn Camera.new(take surface: Surface) -> Camera { Camera { surface } }

export fn Camera.shoot(self, light: Light, left: u16, width: Side) -> List<u8> {
  picture(@surface, light, left, width)
}
