// How the air in a hollow rings. Each ring of the trunk is a short pipe, the lips close the foot
// and the crown is open. Everything here is worked out from the widths of the hollow alone.
import math { tau }

// A young trunk is 87.5 cm long, so sound takes this long to cross it, and it drones at 98 Hz.
const crossing_seconds = 0.875 / 343.0

// The drone and its first seven overtones.
pub const mode_count = 8

// A buzz has harmonics up to this pitch, or until there are this many.
pub const highest_hz = 3600.0
pub const most_harmonics = 72

// A note at which the hollow rings.
pub data Mode {
  hz: F64,
  // How hard it rings at each ring, where the hardest is 1.
  ringing: List<F64>,
  // How well the hollow carries each harmonic of a buzz on this note.
  gains: List<F64>,
}

// The air at one height. `turns` counts how often the flow has changed direction above it.
data Wave { pressure: F64 = 0.0, flow: F64 = 1.0, turns: Int = 0 }

// How easily air flows through a ring. A real pipe's grows faster with its width, which would soon
// take a chambered trunk below hearing.
fn ease(width: Int) -> F64 { F64(width).sqrt() }

// Thin walls give way and slow the wave, so a hollowed trunk sounds longer than it is.
fn slowness(width: Int) -> F64 { 1.0 + 0.06 * F64(width - 2) }

// Follows a steady tone from the crown down to the lips, and reports the pressure in each ring.
fn descend(widths: [Int], hz: F64, visit: fn(F64)) -> Wave {
  step = tau * hz * crossing_seconds / F64(widths.size)
  var wave = Wave {}
  for width in reverse widths {
    angle = step * slowness(width)
    (cos, sin) = (angle.cos(), angle.sin())
    pressure = wave.pressure * cos + wave.flow / ease(width) * sin
    flow = wave.flow * cos - wave.pressure * ease(width) * sin
    visit((pressure + wave.pressure) / 2.0)
    has_turned = (flow < 0.0) != (wave.flow < 0.0)
    wave = Wave { pressure, flow, turns: wave.turns + (if has_turned { 1 } else { 0 }) }
  }

  wave
}

// The hollow rings where no air flows at the lips. The flow turns once more for each such note that
// a tone is above, so a bisection can't miss one, however close together they lie.
fn mode_hz(widths: [Int], overtone: Int) -> F64 {
  var low = 0.0, high = 2048.0
  for _ in 0..18 {
    middle = (low + high) / 2.0
    if descend(widths, middle, _ => {}).turns > overtone { high = middle } else { low = middle }
  }

  (low + high) / 2.0
}

// Overtone 0 is the drone itself.
pub fn mode(widths: [Int], overtone: Int) -> Mode {
  hz = mode_hz(widths, overtone)
  var squares = List<F64>()
  _ = descend(widths, hz, pressure => squares.push(pressure * pressure))
  harmonics = (highest_hz / hz).to_int_clamped(1, most_harmonics)
  gains = List.filled_by(harmonics, i => gain(widths, hz * F64(i + 1)))
  Mode { hz, ringing: scaled_to_one(squares.reversed()), gains }
}

// How strongly a tone at the lips comes out of the crown. A plain pipe gives 1 between its notes.
fn gain(widths: [Int], hz: F64) -> F64 {
  leak_at_lips = 0.22 * ease(widths[0])
  wave = descend(widths, hz, _ => {})
  1.0 / wave.flow.hypot(leak_at_lips * wave.pressure)
}

pub fn scaled_to_one(values: [F64]) -> List<F64> {
  peak = values.max() else 0.0
  values.map(value => if peak > 0.0 { value / peak } else { 0.0 })
}
