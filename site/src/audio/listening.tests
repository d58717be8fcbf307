// Ways to measure a sound.
import math { tau }
import ../rules/voice { Voice }

pub const rate = 16_000.0

pub fn young() -> Voice { Voice.of(List.filled(48, 2)) }

pub fn cavern() -> Voice { Voice.of(List.filled(48, 14)) }

pub fn loudness(samples: [F64]) -> F64 { (samples.sum(x => x * x) / F64(samples.size)).sqrt() }

// The share of the first tenth of a second's power that's at this pitch.
pub fn share_at(samples: [F64], hz: F64) -> F64 {
  heard = samples[..1600]
  var cos = 0.0, sin = 0.0
  for i, x in heard {
    cos += x * (tau * hz * F64(i) / rate).cos()
    sin += x * (tau * hz * F64(i) / rate).sin()
  }

  2.0 * (cos.hypot(sin) / 1600.0 / loudness(heard)).powi(2)
}

// The pitch, between two limits, at which the sound best repeats itself.
pub fn pitch(samples: [F64], lowest: Int, highest: Int) -> F64 {
  lags = List.filled_by(16_000 / lowest - 16_000 / highest, i => i + 16_000 / highest)
  best = lags.max_by(lag => math.dot(samples[..3000], samples[lag..lag + 3000]))
  rate / F64(best else panic("there's no pitch between the limits"))
}
