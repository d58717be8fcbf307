// The echo of the valley: eight delay lines, each of which feeds all the others.

import math

// No two of these share a factor in milliseconds, so their repeats don't pile up.
const delay_seconds = [0.037, 0.053, 0.071, 0.089, 0.113, 0.149, 0.191, 0.263]

// How long the echo takes to fall to a thousandth.
const fade_seconds = 3.4

// The hills soak up the sound above about this pitch.
const muffle_hz = 2400.0

type Line { samples: List<F64>, feedback: F64, at: Int = 0, heard: F64 = 0.0 }

pub type Echo {
  lines: List<Line>,
  clarity: F64,
  pub readonly left: F64 = 0.0,
  pub readonly right: F64 = 0.0,
}

pub fn Echo.new(sample_rate: F64) -> Echo {
  lines = delay_seconds.map(seconds => Line {
    samples: List.filled((seconds * sample_rate).to_int_clamped(1, 1_000_000), 0.0),
    feedback: 0.001.pow(seconds / fade_seconds),
  })

  Echo { lines, clarity: 1.0 - (-math.tau * muffle_hz / sample_rate).exp() }
}

// Takes one sample, and leaves the echo's in `left` and `right`.
pub fn Echo.pass(edit self, sample: F64) {
  var total = 0.0
  for edit line in @lines {
    line.heard += (line.samples[line.at] * line.feedback - line.heard) * @clarity
    total += line.heard
  }

  // This reflection mixes the lines without adding energy. The tiny constant keeps a dying echo
  // clear of subnormal numbers, which are very slow.
  mixed = sample + 1e-20 - total * 2.0 / F64(@lines.size)
  for edit line in @lines {
    line.samples[line.at] = line.heard + mixed
    line.at = if line.at + 1 < line.samples.size { line.at + 1 } else { 0 }
  }

  @left = @lines[0].heard - @lines[2].heard + @lines[5].heard - @lines[7].heard
  @right = @lines[1].heard - @lines[3].heard + @lines[4].heard - @lines[6].heard
}
