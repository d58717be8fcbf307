import ../rules/phrase { Cue, Phrase }
import ./listening { cavern, loudness, pitch, rate, young }

const drone = Gesture { is_droning: true }

// Returns the left and right channels of the next second.
fn listen(edit singers: Choir) -> (List<F64>, List<F64>) {
  var left = List<F64>(), right = List<F64>(), block = List.filled(256, F32(0.0))
  for _ in 0..125 {
    singers.fill(edit block)
    for pair in block.chunks(2) {
      left.push(F64(pair[0]))
      right.push(F64(pair[1]))
    }
  }

  (left, right)
}

fn singing(parts: [Part], breath: Gesture) -> Choir {
  var singers = Choir(rate)
  singers.hear(News.between([], parts, breath, 0))
  singers
}

test "a changed hollow is heard, and a trunk that's gone falls silent" {
  held = Phrase { cues: [Cue { at_ms: 0, gesture: drone }], length_ms: 480 }
  thin = Part { seed: 1, voice: young(), source: each(Source.player, :repeating(held)) }
  huge = Part { ..thin, voice: cavern() }
  var singers = singing([thin], drone)
  expect pitch(listen(edit singers).0[8000..], 52, 130).is_near(98.0, 1.0)
  singers.hear(News.between([thin], [huge], drone, 1000))
  expect pitch(listen(edit singers).0[8000..], 52, 130).is_near(57.0, 1.0)
  singers.hear(News.between([huge], [], drone, 2000))
  expect loudness(listen(edit singers).0) > 0.005
  for _ in 0..3 { _ = listen(edit singers) }
  expect loudness(listen(edit singers).0) < 0.0001
}

test "a phrase repeats by itself, from its own side" {
  cues: List<Cue> = [Cue { at_ms: 0, gesture: drone }, Cue { at_ms: 400, gesture: Gesture {} }]
  source = Source.repeating(Phrase { cues, length_ms: 1000 })
  var singers = singing([Part { seed: 1, voice: young(), source, pan: -0.8 }], Gesture {})
  for _ in 0..3 {
    (left, right) = listen(edit singers)
    expect loudness(left[..6400]) > 10.0 * loudness(left[10_000..15_000])
    expect loudness(left) > 2.0 * loudness(right)
  }
}

fn droning_part() -> Part {
  held = Phrase { cues: [Cue { at_ms: 0, gesture: drone }], length_ms: 480 }
  Part { seed: 1, voice: young(), source: :repeating(held) }
}

test "a choir that's repeating nothing takes the page's count as it is" {
  var singers = singing([Part { ..droning_part(), source: :nobody }], Gesture {})
  _ = listen(edit singers)
  count_ms = each(0, 990, 1010)
  singers.hear(News.between([], [droning_part()], Gesture {}, count_ms))
  expect singers.count_ms == F64(count_ms)
}

test "the count follows a drift or a stall, but not late or uneven news" {
  (readings, count_ms) = each<(List<Int>, F64)>(
    ([-300, 0, -200, -40, 0], 0.0),
    ([20, -20, 15, -5, 20, 10, -20, 5], 0.0),
    ([25, 20, 30, 22, 40, 21], 20.0),
    ([-25, -20, -300, -22, -40, -21], -20.0),
    ([5000, 4990], 5000.0),
  )

  parts = [droning_part()]
  var singers = singing(parts, Gesture {})
  for reading in readings {
    singers.hear(News.between(parts, parts, Gesture {}, reading))
  }

  expect singers.count_ms == count_ms
}

test "the player's breath doesn't sound a hushed trunk" {
  var singers = singing([Part { seed: 1, voice: young(), source: :nobody }], drone)
  expect loudness(listen(edit singers).0) < 1e-9
}

test "seven caverns at full blast never clip" {
  parts = List.filled_by(7, seed => Part { seed, voice: cavern(), source: :player })
  var singers = singing(parts, Gesture { ..drone, pulse: :quick, hoot: each(:off, :low) })
  (left, right) = listen(edit singers)
  expect (left + right).all(sample => sample.abs() < 0.901) and loudness(left) > 0.1
}

type Width = Int where 2 <= it <= 24

test "any gesture through any hollow makes a finite sound, and none is silent" (
  widths: [Width; 48],
  breath: Gesture,
) {
  voice = Voice.of(widths.map(width => Int(width)))
  var singers = singing([Part { seed: 1, voice, source: :player }], breath)
  var block = List.filled(1024, F32(0.0))
  singers.fill(edit block)
  expect block.all(sample => sample.abs() < 0.901)
  expect block.any(sample => sample.abs() > 0.0001) == breath.is_sounding()
}
