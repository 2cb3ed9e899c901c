// What the explorer can make out. It goes by the same brightness that the picture is made from.
import ./cave { Spot }
import ./light { Light, brightness }
import ./surface { Surface }

// A groove's sides are steepest this many cells from its middle.
const side_offset = 1.8

// This is about 25 of the screen's 255 levels.
const faintest_contrast = 0.1

// A groove shows where one of its sides looks plainly brighter than the other. Looking at a short
// stretch of it keeps a grain of the rock from passing for that.
pub fn shows(wall: Surface, light: Light, spot: Spot) -> Bool {
  across = spot.heading.perpendicular() * side_offset
  var contrast = 0.0
  for step in [-2.0, 0.0, 2.0] {
    at = spot.at + spot.heading * step
    contrast += apparent(brightness(wall, light, at + across)) / 3.0
    contrast -= apparent(brightness(wall, light, at - across)) / 3.0
  }

  contrast.abs() >= faintest_contrast
}

// A little more light is easier to notice in shadow than in glare.
fn apparent(lit: F64) -> F64 { lit / (lit + 0.5) }
