// A band-pass filter that stays stable while it's swept. It's a state-variable filter with
// trapezoidal integrators, and passes its center unchanged.
import math { pi }

pub type Band { tuning: F64 = 0.0, damping: F64 = 1.0, middle: F64 = 0.0, low: F64 = 0.0 }

pub fn Band.new() -> Band { Band {} }

pub fn Band.tune(edit self, center_hz: F64, sharpness: F64, sample_rate: F64) {
  @tuning = (pi * min(center_hz / sample_rate, 0.45)).tan()
  @damping = 1.0 / sharpness
}

pub fn Band.pass(edit self, sample: F64) -> F64 {
  band = (@middle + @tuning * (sample - @low)) / (1.0 + @tuning * (@tuning + @damping))
  @middle = 2.0 * band - @middle
  @low += 2.0 * @tuning * band
  band * @damping
}

// Lets every pitch through at its own level, but those near the center come out late.
pub fn Band.delay(edit self, sample: F64) -> F64 { sample - 2.0 * @pass(sample) }
