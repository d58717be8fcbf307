import ./gesture { Mouth }
import ./helpers { drone, hoot, silence }

fn phrase_of(playing: [(Int, Gesture)], now_ms: Int) -> Phrase {
  var recorder = Recorder()
  for (at_ms, heard) in playing { recorder.hear(at_ms, heard) }
  recorder.phrase(now_ms) else panic("nothing was recorded")
}

test "moving the mouth in silence is no phrase" {
  var recorder = Recorder()
  recorder.hear(100, Gesture { mouth: Mouth { tongue: 0 } })
  expect recorder.phrase(200) is none
}

test "a phrase keeps its rests, is filled out to whole beats, and repeats" {
  played = phrase_of([(5000, drone), (5300, silence), (5600, hoot), (6000, silence)], 60_000)
  expect played.length_ms == 1440
  lap = each(0, 1440, 14_400)
  expect [0, 299, 300, 600, 999, 1000, 1439].map(ms => played.gesture_at(lap + ms))
    == [drone, drone, silence, hoot, hoot, silence, silence]
}

test "a pause of a second and a half begins a new phrase, and a shorter one doesn't" {
  expect phrase_of([(0, drone), (100, silence), (1600, hoot)], 1700).gesture_at(0) == hoot
  expect phrase_of([(0, drone), (100, silence), (1599, hoot)], 1700).gesture_at(0) == drone
}

test "a drone that's still held repeats without a gap" {
  played = phrase_of([(0, drone)], 1000)
  expect played.length_ms == 1440 and played.gesture_at(1439) == drone
}

test "only the end of a long phrase is kept" {
  played = phrase_of([(0, hoot), (1000, drone), (59_000, hoot), (60_000, silence)], 70_000)
  expect played.length_ms == 15_360
  expect [0, 14_359, 14_360].map(ms => played.gesture_at(ms)) == [drone, drone, hoot]
}

test "a pulse keeps time while the mouth moves, and the moves are thinned" {
  sweep = List.filled_by(100, i => {
    (i * 10, Gesture { mouth: Mouth { tongue: i }, pulse: :slow }.after(i * 10))
  })

  played = phrase_of(sweep, 1000)
  expect played.cues.size == 25 and played.gesture_at(999).mouth.tongue == 99
  expect played.gesture_at(480).accent() == 1.0 and played.gesture_at(960).accent() == 1.0
}

test "a step and its opposite leave every moment as it was" {
  played = phrase_of([(0, drone), (300, silence), (1000, hoot), (1100, each(drone, silence))], 1200)
  pair = each<(Step, Step)>(
    (:beat_earlier, :beat_later),
    (:fine_earlier, :fine_later),
    (:shorter, :longer),
  )
  (step, opposite) = each(pair, (pair.1, pair.0))
  back = played.arranged(step, 0).arranged(opposite, 0)
  for ms in 0..3000 by 20 { expect back.gesture_at(ms) == played.gesture_at(ms) }
}

type Gap = Int where 40 <= it <= 1400

test "a phrase plays back what was played" (steps: [(Gap, Gesture); 10]) {
  var playing: List<(Int, Gesture)> = [(0, drone)], now_ms = 0
  for (gap, heard) in steps {
    playing.push((now_ms + 50, heard))
    now_ms += 50 + gap
    playing.push((now_ms, hoot))
  }

  played = phrase_of(playing, now_ms + 100)
  for (at_ms, heard) in playing { expect played.gesture_at(at_ms) == heard }
}
