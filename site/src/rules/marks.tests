import ./gesture { Mouth }
import ./phrase { Cue }

fn described(kept: Phrase) -> Text {
  of(kept).map(mark => "{mark.sound.name} {mark.from_ms}-{mark.to_ms}").join(", ")
}

test "a drone is one mark however the mouth moves, and what doesn't fit has none" {
  cues: List<Cue> = [
    Cue { at_ms: 0, gesture: Gesture { is_droning: true } },
    Cue { at_ms: 700, gesture: Gesture { is_droning: true, mouth: Mouth { jaw: 0 } } },
    Cue { at_ms: 1000, gesture: Gesture {} },
    Cue { at_ms: 2000, gesture: Gesture { hoot: :low } },
    Cue { at_ms: 2300, gesture: Gesture {} },
  ]

  expect described(Phrase { cues, length_ms: 2400 }) == "drone 0-1000, hoot 2000-2300"
  expect described(Phrase { cues, length_ms: 1920 }) == "drone 0-1000"
  expect described(Phrase { cues, length_ms: 2400, start_ms: -480 })
    == "drone 1920-2400, drone 0-520, hoot 1520-1820"
}

test "each push of a pulse has its own mark" {
  cues: List<Cue> = [
    Cue { at_ms: 0, gesture: Gesture { pulse: :slow, pulse_ms: 400 } },
    Cue { at_ms: 200, gesture: Gesture { pulse: :slow, pulse_ms: 120 } },
    Cue { at_ms: 700, gesture: Gesture { pulse: :quick } },
  ]

  expect described(Phrase { cues, length_ms: 960 })
    == "pulse 0-80, pulse 80-560, pulse 560-700, pulse 700-860, pulse 860-960"
}

type Beats = Int where 1 <= it <= 4

test "the marks at any moment are just what's sounding then" (
  steps: [(u8, Gesture); 8],
  beats: Beats,
  start_ms: i16,
) {
  var cues = List<Cue>(), at_ms = 0
  for (gap_ms, held) in steps {
    cues.push(Cue { at_ms, gesture: held })
    at_ms += gap_ms
  }

  kept = Phrase { cues, length_ms: beats * 480, start_ms }
  found = of(kept)
  for ms in 0..kept.length_ms {
    shown = found.filter(mark => mark.from_ms <= ms < mark.to_ms).map(mark => mark.sound)
    held = kept.gesture_at(ms + 3 * kept.length_ms)
    expect shown == Sound.all.filter(sound => is_heard(sound, held))
    expect shown.is_empty() != held.is_sounding()
  }
}
