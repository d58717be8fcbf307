// The sound of one trunk: a buzz that its hollow has shaped, colored by the player's mouth.
import random
import ../rules/gesture { Gesture, Hoot, buzzing_overtone, highest_tongue }
import ../rules/voice { Voice }
import ./band { Band }
import ./buzz { Buzz, Drive }

const lag_count = 8

// White noise, which is much quicker to read than to draw afresh for each sample.
const hiss = List.filled_by(4099, i => noise_at(i))

fn noise_at(index: Int) -> F64 {
  var rng = random.stream(1, index)
  (rng.float() * 2.0 - 1.0).round_to(2)
}

// A resonance of the mouth.
type Formant { filter: Band = Band(), hz: F64 = 500.0, boost: F64 = 0.0 }

// The boost is whatever makes the band `loudness` times as loud as the buzz, so that a faint, high
// overtone can be leaned on as well as a strong one.
fn Formant.aim(
  edit self,
  source: Buzz,
  hz: F64,
  sharpness: F64,
  loudness: F64,
  share: F64,
  sample_rate: F64,
) {
  @hz += (hz - @hz) * share
  @boost += (loudness / max(source.loudness_near(@hz, sharpness), 0.05) - @boost) * share
  @filter.tune(@hz, sharpness, sample_rate)
}

fn Formant.pass(edit self, sample: F64) -> F64 { @filter.pass(sample) * @boost }

pub type Singer {
  sample_rate: F64,
  voice: Voice,
  // One for the drone, and one for each hoot.
  buzzes: List<Buzz>,
  // These hold the low harmonics back behind the high, which rounds off the lips' sharp clicks.
  lags: List<Band> = List.filled(lag_count, Band()),
  overtone: Formant = Formant {},
  vowel: Formant = Formant {},
  // No player holds a pitch perfectly. This is how far it has wandered.
  waver: F64 = 0.0,
  rng: random.Rng,
}

pub fn Singer.new(voice: Voice, seed: Int, sample_rate: F64) -> Singer {
  buzzes = Hoot.all.map(_ => Buzz())
  var made = Singer { sample_rate, voice, buzzes, rng: random.new(seed) }
  made.follow(voice)
  made
}

pub fn Singer.follow(edit self, voice: Voice) {
  claim identical(@voice, voice) and @buzzes.size == old @buzzes.size
  claim every i, source in @buzzes { identical(source.goal_hz, voice.modes[i].hz) }

  for i in 0..@buzzes.size {
    @buzzes[i].tune(voice.modes[i], voice.openness, if i == 0 { 0.8 } else { 1.7 })
  }

  for i in 0..lag_count {
    @lags[i].tune(voice.drone_hz() * 1.4.powi(i + 3), 2.0, @sample_rate)
  }

  @voice = voice
}

// Fills a few milliseconds with the sound of a gesture.
pub fn Singer.sing(edit self, breath: Gesture, edit samples: [F64]) {
  samples.fill(0.0)
  if not breath.is_sounding() and @buzzes.all(source => source.is_silent()) { return }
  @shape(breath, F64(samples.size) / @sample_rate)
  drive = @drive()
  for i in 0..@buzzes.size {
    edit source = @buzzes[i]
    force = if i == buzzing_overtone(breath.hoot) { breath.force() } else { 0.0 }
    start = @rng.below(hiss.size)
    for at in 0..samples.size {
      wave = source.next(force, drive)
      samples[at] += wave + wave.abs() * 0.05 * hiss[(start + at) % hiss.size]
    }
  }

  loudness = 0.04 + 0.06 * @voice.openness
  body = 0.6 + 0.25 * @voice.openness
  for edit sample in samples {
    for edit lag in @lags { sample = lag.delay(sample) }
    sample = loudness * (body * sample + @overtone.pass(sample) + @vowel.pass(sample))
  }
}

// A large hollow growls, and goes on ringing after the breath has stopped.
fn Singer.drive(self) -> Drive {
  Drive {
    seconds: (1.0 + @waver) / @sample_rate,
    rise: 1.0 / (0.014 * @sample_rate),
    fall: 1.0 / ((0.03 + 0.05 * @voice.openness) * @sample_rate),
    growl: 0.3 * @voice.openness * @voice.openness,
  }
}

fn Singer.shape(edit self, breath: Gesture, seconds: F64) {
  share = 1.0 - (-seconds / 0.03).exp()
  for edit source in @buzzes { source.glide(share) }
  @waver += (@rng.normal() * 0.008 - @waver) * share * 0.5

  // A pulse flicks the tongue forward and the jaw open.
  jaw = F64(breath.mouth.jaw) / 100.0 + 0.4 * breath.accent()
  forward = F64(breath.mouth.tongue) / F64(highest_tongue) + 0.25 * breath.accent()
  leaned_hz = overtone_hz(@voice, breath.mouth.tongue)
  brightness = (0.05 + 0.5 * jaw * jaw) * (0.55 + 0.45 * @voice.openness)
  source = @buzzes[buzzing_overtone(breath.hoot)]
  sharpness = (5.0 + leaned_hz / 100.0) / (1.0 + 1.5 * jaw)
  @overtone.aim(source, leaned_hz, sharpness, 1.05, share, @sample_rate)
  @vowel.aim(source, 900.0 + 1200.0 * forward + 250.0 * jaw, 5.0, brightness, share, @sample_rate)
}

// Between two overtones, the mouth slides from one's pitch to the other's.
fn overtone_hz(voice: Voice, tongue: Int) -> F64 {
  (below, above) = (voice.modes[tongue / 100].hz, voice.modes[tongue.ceil_div(100)].hz)
  below + (above - below) * F64(tongue % 100) / 100.0
}
