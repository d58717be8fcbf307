// Ways to measure a sound.
import math { tau }
import ../rules/voice { Voice }

pub const rate = 16_000.0

pub fn young() -> Voice { Voice.of(List.filled(48, 2)) }

pub fn cavern() -> Voice { Voice.of(List.filled(48, 14)) }

pub fn loudness(samples: [F64]) -> F64 { (samples.sum(x => x * x) / F64(samples.size)).sqrt() }

// The share of the first tenth of a second's power that's at this pitch.
pub fn share_at(samples: [F64], hz: F64) -> F64 {
  heard = samples[..1600]
  var cos = 0.0, sin = 0.0
  for i, x in heard {
    cos += x * (tau * hz * F64(i) / rate).cos()
    sin += x * (tau * hz * F64(i) / rate).sin()
  }

  2.0 * (cos.hypot(sin) / 1600.0 / loudness(heard)).powi(2)
}

// The pitch, between two limits, at which the sound best repeats itself.
pub fn pitch(samples: [F64], lowest: Int, highest: Int) -> F64 {
  lags = List.filled_by(16_000 / lowest - 16_000 / highest, i => i + 16_000 / highest)
  best = lags.max_by(lag => math.dot(samples[..3000], samples[lag..lag + 3000]))
  rate / F64(best else panic("there's no pitch between the limits"))
}

// How far a sound is above a pitch, in cents: the median over frames of 60 milliseconds. Each looks
// a semitone either way, for where the sound is most like itself.
pub fn median_cents(samples: [F64], hz: F64) -> F64 {
  period = rate / hz
  shortest = (period / 1.06).to_int() else panic("there's no such pitch")
  longest = (period * 1.06 + 1.0).to_int() else panic("there's no such pitch")
  cents = samples.chunks(960).filter(frame => frame.size == 960).map(frame => {
    width = frame.size - longest - 1
    likeness = List.filled_by(longest - shortest + 3, i => {
      later = frame[shortest - 1 + i..][..width]
      math.dot(frame[..width], later) / math.dot(later, later).sqrt()
    })

    best = List.filled_by(likeness.size - 2, i => i + 1).max_by(i => likeness[i]) else 1
    (before, at, after) = (likeness[best - 1], likeness[best], likeness[best + 1])
    lag = F64(shortest - 1 + best) + (before - after) / (2.0 * (before - 2.0 * at + after))
    1200.0 * (period / lag).log2()
  })

  cents.sorted()[cents.size / 2]
}
