// Where a phrase's sounds fall in one round of the count. Each round is taken from the top, and not
// from the phrase's start, so that phrases of equal length line up.
import ./gesture { Gesture, period_ms }
import ./phrase { Phrase }

pub type Sound = drone | pulse | hoot | high_hoot

// A sound that's held, or one push of a pulse.
pub data Mark { sound: Sound, from_ms: Int, to_ms: Int }

// The lips can't drone while they hoot.
fn is_heard(sound: Sound, held: Gesture) -> Bool {
  match sound {
    :drone => held.is_droning and held.hoot == :off
    :pulse => held.pulse != :off
    :hoot => held.hoot == :low
    :high_hoot => held.hoot == :high
  }
}

// A sound that runs past the end of the round goes on in another mark at its beginning.
pub fn of(kept: Phrase) -> List<Mark> {
  var found = List<Mark>()
  for sound in Sound.all {
    for mark in as_played(kept, sound) {
      from_ms = (kept.start_ms + mark.from_ms).floor_mod(kept.length_ms)
      to_ms = from_ms + mark.to_ms - mark.from_ms
      found.push(Mark { sound, from_ms, to_ms: min(to_ms, kept.length_ms) })
      if to_ms > kept.length_ms {
        found.push(Mark { sound, from_ms: 0, to_ms: to_ms - kept.length_ms })
      }
    }
  }

  found
}

// One sound's marks, timed from the phrase's start, as far as there's room for them.
fn as_played(kept: Phrase, sound: Sound) -> List<Mark> {
  var found = List<Mark>()
  for i, cue in kept.cues {
    if not is_heard(sound, cue.gesture) { continue }
    end_ms = min(kept.cues.get(i + 1)?.at_ms else kept.length_ms, kept.length_ms)
    var from_ms = cue.at_ms
    while from_ms < end_ms {
      var to_ms = end_ms, is_new_push = false
      if sound == :pulse and period_ms(cue.gesture.pulse) is some(period) {
        pushed_ms = cue.gesture.after(from_ms - cue.at_ms).pulse_ms % period
        (to_ms, is_new_push) = (min(from_ms + period - pushed_ms, end_ms), pushed_ms == 0)
      }

      if found.last()?.to_ms == from_ms and not is_new_push {
        found[found.size - 1].to_ms = to_ms
      } else {
        found.push(Mark { sound, from_ms, to_ms })
      }

      from_ms = to_ms
    }
  }

  found
}
