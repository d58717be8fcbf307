// Listens to the pitch of pulses and flutters, with the valley's echo.
import ../rules/gesture { Gesture, Mouth }
import ../rules/helpers { stopped_on_e2 }
import ../rules/phrase { Cue, Phrase, Source }
import ../rules/voice { Voice }
import ./choir { Choir, News, Part }
import ./listening { cavern, loudness, median_cents, rate, young }

// The left channel, for five seconds.
fn listen(voice: Voice, source: Source, breath: Gesture) -> List<F64> {
  var singers = Choir(rate), heard = List<F64>(), block = List.filled(128, F32(0.0))
  singers.hear(News.between([], [Part { seed: 1, voice, source }], breath, 0))
  for _ in 0..1250 {
    singers.fill(edit block)
    for pair in block.chunks(2) { heard.push(F64(pair[0])) }
  }

  heard
}

// It's held for a while, and then silent to the end of its beats.
fn left_repeating(breath: Gesture, held_ms: Int) -> Source {
  cues: List<Cue> = [
    Cue { at_ms: 0, gesture: breath },
    Cue { at_ms: held_ms, gesture: Gesture { mouth: breath.mouth } },
  ]

  :repeating(Phrase { cues, length_ms: held_ms.ceil_div(480) * 480 })
}

test "on a tree that has stopped on E2, pulses and flutters sound E2" {
  voice = stopped_on_e2().trees[0].voice
  drone = Gesture { mouth: Mouth { tongue: 300 }, is_droning: true }
  (pulse, flutter) = (Gesture { ..drone, pulse: :slow }, Gesture { ..drone, pulse: :quick })
  alone = [pulse, flutter].map(breath => Gesture { ..breath, is_droning: false })
  var heard = [pulse, flutter, alone[0], alone[1]].map(breath => listen(voice, :player, breath))
  heard.push(listen(voice, left_repeating(alone[1], 3000), Gesture {}))
  steady = median_cents(listen(voice, :player, drone), 82.41)
  for cents in heard.map(sound => median_cents(sound, 82.41)) {
    expect cents.is_near(steady, 5.0) and cents.is_near(0.0, 15.0)
  }
}

type Width = Int where 2 <= it <= 24

test "through any hollow and mouth, a pulse or a flutter has the pitch of a steady breath" (
  widths: [Width; 48],
  breath: Gesture,
  is_quick: Bool,
  is_repeating: Bool,
) {
  set_time_limit(120s)
  voice = Voice.of(widths.map(width => Int(width)))
  overtone = gesture.buzzing_overtone(breath.hoot)

  // A growl makes every other cycle stronger, which the mouth can bring out under a hoot.
  hz = voice.modes[overtone].hz / (if overtone == 0 { 1.0 } else { 2.0 })
  steady =
    median_cents(listen(voice, :player, Gesture { ..breath, is_droning: true, pulse: :off }), hz)
  pulsed = Gesture { ..breath, pulse: if is_quick { :quick } else { :slow } }
  source = if is_repeating { left_repeating(pulsed, 3000) } else { :player }
  expect median_cents(listen(voice, source, pulsed), hz).is_near(steady, 5.0)
}

test "a pulse that's only tapped is in tune as it dies away" {
  voice = each(young(), cavern())
  heard = listen(voice, left_repeating(Gesture { pulse: :slow }, each(150, 300)), Gesture {})
  expect median_cents(heard, voice.drone_hz()).is_near(0.0, 5.0)
}

// How loud each 40 milliseconds of a beat is, in hundredths of the steady drone's loudness.
fn swell(breath: Gesture) -> List<Int> {
  steady = loudness(listen(young(), :player, Gesture { is_droning: true }))
  listen(young(), :player, breath)[4 * 7680..5 * 7680]
    .chunks(640)
    .map(part => (100.0 * loudness(part) / steady).round().to_int() else 0)
}

test "pulses have their rhythm and loudness" {
  (breath, levels) = each<(Gesture, List<Int>)>(
    (Gesture { pulse: :slow }, [68, 92, 76, 59, 45, 35, 26, 19, 14, 9, 8, 4]),
    (Gesture { pulse: :quick }, [59, 62, 35, 17, 60, 60, 35, 17, 59, 62, 35, 17]),
    (
      Gesture { pulse: :slow, is_droning: true },
      [110, 134, 118, 102, 88, 80, 72, 64, 61, 58, 55, 51],
    ),
    (
      Gesture { pulse: :quick, is_droning: true },
      [105, 104, 78, 63, 105, 105, 78, 63, 105, 103, 79, 66],
    ),
  )

  // A part holds a few cycles and a bit, so its level depends a little on where they fall.
  heard = swell(breath)
  for i, level in levels { expect (heard[i] - level).abs() <= 4 }
}
