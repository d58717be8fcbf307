import ../rules/gesture { Mouth }
import ./listening { cavern, loudness, pitch, rate, share_at, young }

const drone = Gesture { is_droning: true }

// Sings for a second, and returns the second half.
fn hear(edit singer: Singer, breath: Gesture) -> List<F64> {
  var heard = List<F64>(), block = List.filled(64, 0.0)
  for i in 0..250 {
    singer.sing(breath.after(i * 4), edit block)
    heard.extend(block)
  }

  heard[8000..]
}

fn sound_of(voice: Voice, breath: Gesture) -> List<F64> {
  var singer = Singer(voice, 1, rate)
  hear(edit singer, breath)
}

test "the drone follows the hollow while it's being held" {
  var singer = Singer(young(), 1, rate)
  expect pitch(hear(edit singer, drone), 52, 130).is_near(98.0, 1.0)
  singer.follow(cavern())
  expect pitch(hear(edit singer, drone), 52, 130).is_near(57.0, 1.0)
}

test "a young trunk is quiet and has almost no bass, and a cavern is loud and deep" {
  (thin, huge) = (sound_of(young(), drone), sound_of(cavern(), drone))
  expect 0.04 < loudness(thin) and loudness(thin) * 2.3 < loudness(huge)
  expect share_at(thin, 98.0) < 0.05 and share_at(huge, 57.0) > 0.12
}

test "the overtone that's leaned on is the loudest of them" {
  voice = each(young(), cavern())
  overtone = each(0..8)
  heard = sound_of(voice, Gesture { ..drone, mouth: Mouth { tongue: overtone * 100, jaw: 10 } })
  expect voice.modes.max_by(mode => share_at(heard, mode.hz))?.hz == voice.modes[overtone].hz
}

test "an open jaw is brighter" {
  [pursed, wide] = [0, 100].map(jaw => {
    heard = sound_of(young(), Gesture { ..drone, mouth: Mouth { tongue: 100, jaw } })
    loudness(List.filled_by(4000, i => heard[i + 1] - heard[i])) / loudness(heard)
  }) else panic("there are two")

  expect wide > pursed * 1.2
}

test "the hoots overblow to the hollow's next two notes" {
  expect pitch(sound_of(young(), Gesture { hoot: :low }), 260, 600).is_near(294.0, 5.0)
  expect pitch(sound_of(young(), Gesture { hoot: :high }), 260, 600).is_near(490.0, 10.0)
  expect pitch(sound_of(cavern(), Gesture { ..drone, hoot: :low }), 100, 600).is_near(171.0, 3.0)
}

test "a pulse is loud as it lands, and soft before the next" {
  // The sound begins 500 ms in, and a pulse lands at 960 ms.
  heard = sound_of(young(), Gesture { ..drone, pulse: :slow })
  expect loudness(heard[7600..8000]) > 2.0 * loudness(heard[6800..7200])
}

test "a cavern's drone leaves its pulses room below the limiter" {
  mouth = Mouth { tongue: each(0, 300, 700), jaw: 40 }
  expect sound_of(cavern(), Gesture { ..drone, mouth }).all(sample => sample.abs() < 0.7)
}

test "the sound stops when the breath does" {
  var singer = Singer(young(), 1, rate)
  _ = hear(edit singer, drone)
  expect loudness(hear(edit singer, Gesture {})) == 0.0
}
