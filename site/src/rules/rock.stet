// The bare limestone. It's made before any animal is chosen, and knows nothing of them.
import random { Rng }
import extra/perlin { CellularNoise, Noise }
import ./field { Field }
import ./geometry { ease }
import ./surface { Side, Surface, to_steps }

// The large shapes are worked out at every eighth cell, and then doubled three times.
const coarseness = 8

pub fn bare_rock(width: Side, height: Side, edit rng: Rng) -> Surface {
  require width % coarseness == 0, height % coarseness == 0

  shape = bulges(width, height, edit rng)
  heights = refined(shape, [0.22, 0.13, 0.08, 0.04], edit rng)
  tones = refined(paleness(shape, edit rng), [10.0, 12.0, 14.0, 11.0], edit rng)
  stains = iron(width, height, edit rng).roughened(30.0, edit rng).doubled().doubled().doubled()
  Surface {
    width,
    height,
    heights: heights.values.map(cells => to_steps(F64(cells))),
    tones: tones.values.map(to_byte),
    stains: stains.values.map(to_byte),
  }
}

// A patch of rock under a lens, which is too small to have bulges, and shows only its grain.
pub fn magnified_rock(size: Side, stain: u8, edit rng: Rng) -> Surface {
  heights = refined(coarse(size, size, (_, _) => 0.0), [0.35, 0.15, 0.06, 0.03], edit rng)
  tones = refined(coarse(size, size, (_, _) => 165.0), [14.0, 12.0, 10.0, 8.0], edit rng)
  Surface {
    width: size,
    height: size,
    heights: heights.values.map(cells => to_steps(F64(cells))),
    tones: tones.values.map(to_byte),
    stains: List.filled(size * size, stain),
  }
}

// Swells about as large as an animal's body, with the ledges and scallops that water has left.
fn bulges(width: Side, height: Side, edit rng: Rng) -> Field {
  swells = Noise { grid_spacing: 430.0, seed: rng.next(), octaves: 4, gain: 0.36 }
  beds = Noise { grid_spacing: 520.0, seed: rng.next(), octaves: 4, gain: 0.55 }
  scallops = CellularNoise { grid_spacing: 64.0, seed: rng.next() }
  coarse(width, height, (x, y) => {
    swell = swells.sample(x * 0.7, y)
    bed = beds.sample(x * 0.6, y)
    ledges = ease(-0.3, -0.25, bed) + ease(0.22, 0.27, bed)
    dish = scallops.sample(x * 0.75, y + 40.0 * bed).distance / scallops.grid_spacing
    19.0 * swell + 1.8 * ledges + 3.6 * dish * dish * ease(0.6, -0.4, swell)
  })
}

// Dust darkens the hollows, and seeping water leaves pale streaks of calcite.
fn paleness(shape: Field, edit rng: Rng) -> Field {
  patches = Noise { grid_spacing: 170.0, seed: rng.next(), octaves: 4, gain: 0.7 }
  streaks = Noise { grid_spacing: 70.0, seed: rng.next(), octaves: 2 }
  var tones = coarse(shape.width * coarseness, shape.height * coarseness, (x, y) => {
    patch = patches.sample(x, y)
    155.0 + 48.0 * patch + 30.0 * ease(0.2, 0.8, streaks.sample(x + 20.0 * patch, y * 0.12))
  })

  for cell, height in shape.values { tones.values[cell] += 2.0 * height }
  tones
}

fn iron(width: Side, height: Side, edit rng: Rng) -> Field {
  patches = Noise { grid_spacing: 420.0, seed: rng.next(), octaves: 4, gain: 0.65 }
  coarse(width, height, (x, y) => 25.0 + 200.0 * ease(-0.25, 0.6, patches.sample(x, y * 0.7)))
}

fn coarse(width: Side, height: Side, value_at: fn(F64, F64) -> F64) -> Field {
  scale = F64(coarseness)
  Field(width / coarseness, height / coarseness, (x, y) => value_at(x * scale, y * scale))
}

// Brings a coarse field to full size, with grain of each size from eight cells down to one.
fn refined(take field: Field, grain: [F64; 4], edit rng: Rng) -> Field {
  var fine = field.roughened(grain[0], edit rng)
  for amount in grain[1..] { fine = fine.doubled().roughened(amount, edit rng) }
  fine
}

fn to_byte(value: F32) -> u8 { u8(F64(value).to_int_clamped(0, 255)) }
