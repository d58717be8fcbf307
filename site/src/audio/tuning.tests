// Listens to the pitch of pulses and flutters, with the valley's echo.
import ../rules/gesture { Gesture, Mouth }
import ../rules/phrase { Cue, Phrase, Source }
import ../rules/stopping { stopped_on_e2 }
import ../rules/voice { Voice }
import ./choir { Choir, News, Part }
import ./listening { median_cents, rate }

// The left channel, for five seconds.
fn listen(voice: Voice, source: Source, breath: Gesture) -> List<F64> {
  var singers = Choir(rate), heard = List<F64>(), block = List.filled(128, F32(0.0))
  singers.hear(News.between([], [Part { seed: 1, voice, source }], breath, 0))
  for _ in 0..1250 {
    singers.fill(edit block)
    for pair in block.chunks(2) { heard.push(F64(pair[0])) }
  }

  heard
}

// It's held for a while, and then silent to the end of its beats.
fn left_repeating(breath: Gesture, held_ms: Int) -> Source {
  cues: List<Cue> = [
    Cue { at_ms: 0, gesture: breath },
    Cue { at_ms: held_ms, gesture: Gesture { mouth: breath.mouth } },
  ]

  :repeating(Phrase { cues, length_ms: held_ms.ceil_div(480) * 480 })
}

test "on a tree that has stopped on E2, pulses and flutters sound E2" {
  voice = stopped_on_e2().trees[0].voice
  drone = Gesture { mouth: Mouth { tongue: 300 }, is_droning: true }
  (pulse, flutter) = (Gesture { ..drone, pulse: :slow }, Gesture { ..drone, pulse: :quick })
  alone = [pulse, flutter].map(breath => Gesture { ..breath, is_droning: false })
  var heard = [pulse, flutter, alone[0], alone[1]].map(breath => listen(voice, :player, breath))
  heard.push(listen(voice, left_repeating(alone[1], 3000), Gesture {}))
  steady = median_cents(listen(voice, :player, drone), 82.41)
  for cents in heard.map(sound => median_cents(sound, 82.41)) {
    expect cents.is_near(steady, 5.0) and cents.is_near(0.0, 15.0)
  }
}
