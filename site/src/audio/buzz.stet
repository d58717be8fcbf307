// The lips buzzing on one of a hollow's notes, as that comes out of the crown.
import math { tau }
import ../rules/air { Mode, highest_hz, most_harmonics }

pub type Buzz {
  // The hollow's note and the level of each harmonic, and how far the sound has glided toward them.
  pub readonly goal_hz: F64 = 0.0,
  goal_levels: List<F64> = List.filled(most_harmonics, 0.0),
  hz: F64 = 0.0,
  levels: List<F64> = List.filled(most_harmonics, 0.0),
  // How many of the harmonics have any level.
  harmonics: Size = 0,
  // This runs over two cycles, since a growl makes every other one stronger.
  phase: F64 = 0.0,
  pub readonly force: F64 = 0.0,
  // How slack the lips still are since the breath began, from 1 down to 0.
  slack: F64 = 0.0,
  is_blown: Bool = false,
}

pub fn Buzz.new() -> Buzz { Buzz {} }

// A narrow hollow lets out neither the lowest harmonics nor the highest, and so is thin and stuffy.
// The larger `mellowness` is, the faster the lips' own harmonics fall away.
fn harmonic_level(note: Mode, index: Int, openness: F64, mellowness: F64) -> F64 {
  gain = note.gains.get(index) else return 0.0
  hz = note.hz * F64(index + 1)
  thinness = 1.0 + (340.0 * 0.09.pow(openness.sqrt()) / hz).powi(2)
  stuffiness = 1.0 + (hz / (750.0 + 2600.0 * openness)).powi(2)
  fade = 1.0 - (hz / highest_hz).powi(4)
  (0.2 + min(gain, 8.0).pow(0.7)) * fade / (F64(index + 1).pow(mellowness) * thinness * stuffiness)
}

// The levels are scaled so that the buzz has a root mean square of 1.
pub fn Buzz.tune(edit self, note: Mode, openness: F64, mellowness: F64) {
  levels = List.filled_by(most_harmonics, i => harmonic_level(note, i, openness, mellowness))
  loudness = (levels.sum(level => level * level) / 2.0).sqrt()
  @goal_levels = levels.map(level => level / loudness)
  @goal_hz = note.hz
  @harmonics = note.gains.size
}

pub fn Buzz.is_silent(self) -> Bool { @force < 0.0001 }

// Moves part of the way to the latest tuning, so that a falling tile makes no click.
pub fn Buzz.glide(edit self, share: F64) {
  part = if @is_silent() { 1.0 } else { share }
  @hz += (@goal_hz - @hz) * part
  for i, goal in @goal_levels { @levels[i] += (goal - @levels[i]) * part }
}

// The root mean square of what a band-pass filter would let through.
pub fn Buzz.loudness_near(self, center_hz: F64, sharpness: F64) -> F64 {
  var power = 0.0
  for i, level in @levels[..@harmonics] {
    ratio = @hz * F64(i + 1) / center_hz
    offset = sharpness * (ratio - 1.0 / ratio)
    power += level * level / (1.0 + offset * offset)
  }

  (power / 2.0).sqrt()
}

// How the lips are driven. `rise` and `fall` are the shares of the way to a new force that one
// sample goes, and `seconds` is how far it moves the wave on.
pub data Drive { seconds: F64, rise: F64, fall: F64, growl: F64 }

pub fn Buzz.next(edit self, force: F64, drive: Drive) -> F64 {
  if force > 0.0 and not @is_blown { @slack = max(1.0 - @force, 0.0) }
  @is_blown = force > 0.0
  if force == 0.0 and @is_silent() { return 0.0 }
  @force += (force - @force) * (if force > @force { drive.rise } else { drive.fall })

  // Slack lips sound flat, so each breath scoops up to its pitch, and then holds it however hard
  // it's blown. The tiny constant keeps the slack clear of subnormal numbers, which are very slow.
  @slack += (1e-20 - @slack) * drive.rise
  @phase += @hz * drive.seconds * (1.0 - 0.025 * @slack)
  if @phase >= 2.0 { @phase -= 2.0 }
  (half_sin, half_cos) = ((@phase * tau / 2.0).sin(), (@phase * tau / 2.0).cos())
  wave =
    sum_of_sines(@levels[..@harmonics], 2.0 * half_sin * half_cos, 1.0 - 2.0 * half_sin * half_sin)
  wave * @force * (1.0 + drive.growl * half_cos)
}

// Adds up levels[0] * sin(a) + levels[1] * sin(2a) and so on, by Clenshaw's recurrence.
fn sum_of_sines(levels: [F64], sin: F64, cos: F64) -> F64 {
  var near = 0.0, far = 0.0
  for level in reverse levels { (near, far) = (level - far + 2.0 * cos * near, near) }
  near * sin
}
