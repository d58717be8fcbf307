// A phrase is a stretch of playing that a trunk can repeat. It holds gestures and no sound, so it's
// always heard through the hollow as that is now.
import json { Json }
import ./gesture { Gesture, beat_ms }

pub const longest_ms = 32 * beat_ms

// A silence this long ends a phrase, and the next sound begins another.
const pause_ms = 1500

// A mouth that keeps moving is noted only this often.
const mouth_step_ms = 40

// From `at_ms` until the next cue, the player holds this gesture.
pub data Cue { at_ms: Int, gesture: Gesture }

pub data Phrase {
  cues: List<Cue>,
  length_ms: Int,
  // A place in the grove's count at which it begins.
  start_ms: Int = 0,
  // Of two copies of a phrase, the one with the higher revision is later. It's 0 in a save from
  // before there were starts, 1 as it's played, and then the date of its last arranging, in ms.
  revision: Int = 0,
} where 1 <= length_ms <= longest_ms and cues.all(cue => 0 <= cue.at_ms)

pub Cue is Json
pub Phrase is Json

// What the phrase is doing at a place in the grove's count. It goes round as though it always had.
pub fn Phrase.gesture_at(self, count_ms: Int) -> Gesture {
  held_at(@cues, (count_ms - @start_ms).floor_mod(@length_ms))
}

pub fn Phrase.beats(self) -> Int { @length_ms.ceil_div(beat_ms) }

// A breath that was still held lasts to the end of the old length, and no further.
fn Phrase.with_length(self, length_ms: Int) -> Phrase {
  var cues = @cues
  if @cues.last() is some(last) and last.gesture.is_sounding() {
    silence = Gesture { mouth: last.gesture.mouth }
    cues.push(Cue { at_ms: max(@length_ms, last.at_ms), gesture: silence })
  }

  Phrase { ..self, cues, length_ms }
}

// The later phrase has every cue of the earlier, and nothing else but silence.
pub spec fn has_same_playing(earlier: Phrase, later: Phrase) -> Bool {
  earlier.cues.size <= later.cues.size and every i, cue in later.cues {
    if i < earlier.cues.size { cue == earlier.cues[i] } else { not cue.gesture.is_sounding() }
  }
}

// The phrase as it's first kept, given the length of its lead.
pub fn Phrase.fitted(self, lead_ms: Int?) -> Phrase {
  claim has_same_playing(self, result) and result.length_ms >= @length_ms

  // Its start is the first place from the top that comes round to where it was played.
  claim 0 <= result.start_ms < result.length_ms
  claim (@start_ms - result.start_ms) % result.length_ms == 0

  // It's left as it is, or grows by less than its lead to a multiple of that, if any can hold it.
  claim result.length_ms == @length_ms
    or (lead_ms is some(lead)
      and result.length_ms % lead == 0
      and result.length_ms - lead < @length_ms)
  claim if lead_ms is some(lead) and longest_ms / lead * lead >= @length_ms {
    result.length_ms % lead == 0
  }

  unit_ms = lead_ms else @length_ms
  multiple_ms = @length_ms.ceil_div(unit_ms) * unit_ms
  length_ms = if multiple_ms <= longest_ms { multiple_ms } else { @length_ms }
  Phrase { ..@with_length(length_ms), start_ms: @start_ms.floor_mod(length_ms) }
}

const fine_step_ms = 40

// The ways to arrange a phrase, and what each adds to its start and its length.
pub table Step | start_ms: Int | length_ms: Int {
  beat_earlier | -beat_ms      | 0
  fine_earlier | -fine_step_ms | 0
  fine_later   | fine_step_ms  | 0
  beat_later   | beat_ms       | 0
  shorter      | 0             | -beat_ms
  longer       | 0             | beat_ms
}

pub fn Phrase.allows(self, step: Step) -> Bool { 0 < @length_ms + step.length_ms <= longest_ms }

pub fn Phrase.arranged(self, step: Step, date_ms: Int) -> Phrase {
  claim has_same_playing(self, result)
  claim if @allows(step) {
    result.start_ms == @start_ms + step.start_ms
      and result.length_ms == @length_ms + step.length_ms
      and result.revision > @revision
  } else {
    identical(result, self)
  }

  if not @allows(step) { return self }

  // The start isn't brought back within the length, since that may yet change.
  Phrase {
    ..@with_length(@length_ms + step.length_ms),
    start_ms: @start_ms + step.start_ms,
    revision: max(@revision + 1, date_ms),
  }
}

pub proof fn opposite_steps_undo(phrase: Phrase, step: Step, opposite: Step, date_ms: Size) {
  require phrase.allows(step)
  require opposite.start_ms == -step.start_ms and opposite.length_ms == -step.length_ms

  spec back = phrase.arranged(step, date_ms).arranged(opposite, date_ms)
  claim back.start_ms == phrase.start_ms and back.length_ms == phrase.length_ms
  claim has_same_playing(phrase, back)
}

fn held_at(cues: [Cue], ms: Int) -> Gesture {
  begun = cues.partition_point(cue => cue.at_ms <= ms)
  cue = cues[..begun].last() else return Gesture {}
  cue.gesture.after(ms - cue.at_ms)
}

// How firm a trunk's phrase is. It's a draft until it has been set repeating, and kept from then
// on.
pub type PhraseState = missing | draft | kept

pub fn PhraseState.of(phrase: Phrase?, is_draft: Bool) -> PhraseState {
  if phrase is none { :missing } else if is_draft { :draft } else { :kept }
}

// Who is blowing through a trunk. The sound and the termites both go by this.
pub type Source = player | repeating(Phrase) | nobody

pub fn Source.gesture_at(self, count_ms: Int, played: Gesture) -> Gesture {
  match self {
    :player => played
    :repeating(last) => last.gesture_at(count_ms)
    :nobody => Gesture {}
  }
}

// Listens to the player all the time, and remembers only their last phrase.
pub type Recorder {
  cues: List<Cue>,
  // The top of each count that the phrase was played against. It has none if it was begun alone.
  tops_ms: List<Int> = [],
}

pub fn Recorder.new() -> Recorder { Recorder { cues: [] } }

// Whether the last thing that it heard was a sound.
pub fn Recorder.is_sounding(self) -> Bool {
  @cues.last() is some(last) and last.gesture.is_sounding()
}

// `top_ms` is the top of the count, if another tree is going round.
pub fn Recorder.hear(edit self, now_ms: Int, heard: Gesture, top_ms: Int? = none) {
  before = held_at(@cues, now_ms)
  if not before.is_sounding() {
    if not heard.is_sounding() { return }
    if now_ms - @end_ms(now_ms) >= pause_ms { @cues.clear() }
    if @cues.is_empty() {
      @tops_ms = if top_ms is some(top) { [top] } else { [] }
    }
  }

  only_mouth_moved = Gesture { ..before, mouth: heard.mouth } == heard
  if only_mouth_moved and now_ms - @cues[@cues.size - 1].at_ms < mouth_step_ms {
    @cues[@cues.size - 1].gesture.mouth = heard.mouth
  } else {
    @cues.push(Cue { at_ms: now_ms, gesture: heard })
  }

  while @cues.size > 1 and @cues[1].at_ms <= now_ms - longest_ms { _ = @cues.remove(0) }
}

pub fn Recorder.count_from(edit self, now_ms: Int) {
  if not @tops_ms.is_empty() { @tops_ms.push(now_ms) }
}

// When the sound stopped, or now if it hasn't.
fn Recorder.end_ms(self, now_ms: Int) -> Int {
  last = @cues.last() else return now_ms
  if last.gesture.is_sounding() { now_ms } else { last.at_ms }
}

// The last phrase, or the end of it if it's too long. It's filled out to a whole number of beats,
// so that the trunks of a grove never drift apart.
pub fn Recorder.phrase(self, now_ms: Int) -> Phrase? {
  first = try @cues.first()
  end = @end_ms(now_ms)
  start = max(first.at_ms, end - longest_ms)
  var cues: List<Cue> = [Cue { at_ms: 0, gesture: held_at(@cues, start) }]
  for cue in @cues {
    if cue.at_ms > start { cues.push(Cue { ..cue, at_ms: cue.at_ms - start }) }
  }

  length_ms = max((end - start).ceil_div(beat_ms), 1) * beat_ms
  top = @tops_ms.last_where(top_ms => top_ms <= start) else start
  Phrase { cues, length_ms, start_ms: start - top, revision: 1 }
}
