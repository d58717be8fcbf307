// The sound of the whole grove. It lives on the audio thread and keeps its own copy of the grove's
// count, so the phrases stay in time however busy the page is.
import math { tau }
import ../rules/gesture { Gesture }
import ../rules/phrase { Source }
import ../rules/voice { Voice }
import ./echo { Echo }
import ./singer { Singer }

const loudest_sample = 0.9

// The page's count reaches here a little late, and sound is made in bursts, so one reading says
// little. The count is corrected by what this many agree on, or at once if it's this far behind.
const readings_to_agree = 6
const far_behind_ms = 120.0

// One trunk's share of the music.
pub data Part {
  seed: Int,
  voice: Voice,
  source: Source,
  // From -1 on the left to 1 on the right. A trunk that's further out is further off too.
  pan: F64 = 0.0,
}

// `chink` is the level of a falling tile's little ring, and `chink_phase` is its angle.
type Seat { part: Part, singer: Singer, pan: F64, chink: F64 = 0.0, chink_phase: F64 = 0.0 }

pub type Choir {
  sample_rate: F64,
  valley: Echo,
  seats: Map<Int, Seat> = Map(),
  count_ms: F64 = 0.0,
  // How far it was behind the page's count, at each of the last few readings.
  lags_ms: List<F64> = List.filled(readings_to_agree, 0.0),
  breath: Gesture = Gesture {},
  breath_age_ms: F64 = 0.0,
  recent_peak: F64 = 0.0,
}

pub fn Choir.new(sample_rate: F64) -> Choir { Choir { sample_rate, valley: Echo(sample_rate) } }

// What the page tells the choir. `changed` has only the parts that are new or different.
pub data News { count_ms: Int, breath: Gesture, seeds: List<Int>, changed: List<Part> }

pub fn News.between(before: [Part], now: [Part], breath: Gesture, count_ms: Int) -> News {
  News {
    count_ms,
    breath,
    seeds: now.map(part => part.seed),
    changed: now.filter(part => not before.has(part)),
  }
}

pub fn Choir.hear(edit self, news: News) {
  @keep_time(F64(news.count_ms) - @count_ms)
  (@breath, @breath_age_ms) = (news.breath, 0.0)
  @seats.retain((seed, _) => news.seeds.has(seed))
  for part in news.changed {
    if edit @seats.get(part.seed) is some(seat) {
      seat.take_up(part)
    } else {
      @seats[part.seed] = Seat {
        part,
        singer: Singer(part.voice, part.seed, @sample_rate),
        pan: part.pan,
      }
    }
  }
}

fn Choir.keep_time(edit self, lag_ms: F64) {
  is_under_way = @seats.any((_, seat) => seat.part.source is :repeating(_))
  if not is_under_way or lag_ms > far_behind_ms { @lags_ms.fill(lag_ms) }
  _ = @lags_ms.remove(0)
  @lags_ms.push(lag_ms)
  if @lags_ms.any(lag => lag * lag_ms <= 0.0) { return }
  agreed_ms = @lags_ms.min_by(lag => lag.abs()) else panic("there's always a reading")
  @count_ms += agreed_ms
  for edit lag in @lags_ms { lag -= agreed_ms }
}

fn Seat.take_up(edit self, part: Part) {
  if part.voice != @part.voice {
    @singer.follow(part.voice)
    if part.source is :player { @chink = 0.022 }
  }

  @part = part
}

// Fills a block of left and right samples.
pub fn Choir.fill(edit self, edit block: [F32]) {
  frames = block.size / 2
  var solo = List.filled(frames, 0.0), to_valley = List.filled(frames, 0.0)
  count_ms = @count_ms.to_int() else 0
  breath = @breath.after(@breath_age_ms.to_int() else 0)
  block.fill(0.0)
  for _, edit seat in @seats {
    seat.singer.sing(seat.part.source.gesture_at(count_ms, breath), edit solo)
    seat.add_chink(edit solo, @sample_rate)
    seat.mix(solo, edit block, edit to_valley)
  }

  @finish(edit block, to_valley)
  @count_ms += F64(frames) * 1000.0 / @sample_rate
  @breath_age_ms += F64(frames) * 1000.0 / @sample_rate
}

// A tile rings an octave over the top overtone, so these deepen with the hollow too.
fn Seat.add_chink(edit self, edit solo: [F64], sample_rate: F64) {
  if @chink < 0.00001 { return }
  step = tau * 2.0 * @part.voice.modes[@part.voice.modes.size - 1].hz / sample_rate
  for edit sample in solo {
    sample += @chink * @chink_phase.sin()
    @chink_phase += step
    @chink *= 1.0 - 45.0 / sample_rate
  }
}

// The more a trunk has opened, the more of the valley it wakes.
fn Seat.mix(edit self, solo: [F64], edit block: [F32], edit to_valley: [F64]) {
  @pan += (@part.pan - @pan) * 0.01
  nearness = 1.0 - 0.4 * @pan.abs()
  (left, right) = (nearness * (1.0 - 0.9 * @pan).sqrt(), nearness * (1.0 + 0.9 * @pan).sqrt())
  carry = 0.02 + 0.15 * @part.voice.openness
  for i, sample in solo {
    block[2 * i] += F32(sample * left)
    block[2 * i + 1] += F32(sample * right)
    to_valley[i] += sample * carry
  }
}

// Adds the echo, and turns everything down just enough that a whole grove can't clip.
fn Choir.finish(edit self, edit block: [F32], to_valley: [F64]) {
  for i, sample in to_valley {
    @valley.pass(sample)
    (left, right) = (F64(block[2 * i]) + @valley.left, F64(block[2 * i + 1]) + @valley.right)
    @recent_peak = max(@recent_peak * (1.0 - 0.8 / @sample_rate), max(left.abs(), right.abs()))
    gain = loudest_sample / max(@recent_peak, loudest_sample)
    block[2 * i] = F32(left * gain)
    block[2 * i + 1] = F32(right * gain)
  }
}
