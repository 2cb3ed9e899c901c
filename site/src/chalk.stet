// How her tracing shows on the wall. None of this is saved.

// The Tracing switch.
pub var is_shown = true

// An animal flares as it's finished, with a strength that fades from 1 to 0.
pub data Flare { animal: Int = 0, strength: F64 = 0.0 }

const flare_seconds = 2.5

pub var flare = Flare {}

pub fn set_shown(is_shown: Bool) { @is_shown = is_shown }

pub fn start_flare(animal: Int) { @flare = Flare { animal, strength: 1.0 } }

pub fn fade_flare(seconds: F64) {
  @flare.strength = max(@flare.strength - seconds / flare_seconds, 0.0)
}
