import ./gesture { Gesture }
import ./grove { Grove }
import ./helpers { drone, heard, high_hoot, hoot, places, play, reloaded }
import ./phrase { Step }
import ./saves { three_trees }
import ./snapshot { Snapshot }

fn press(edit here: Grove, seed: Int, step: Step, times: Int = 1, date_ms: Int = 0) {
  for _ in 0..times { here.arrange(seed, step, date_ms) }
}

test "a call and its answer are played, reloaded, moved and shortened" {
  var here = Grove(100)
  play(edit here, hoot, 330, 200)
  here.leave(1000, date_ms: 0)
  expect heard(here, 0, hoot, 1000, 900) == [0, 200, 480, 680]
  press(edit here, 100, :longer, times: 7)
  expect heard(here, 0, hoot, 1000, 7000) == [0, 200, 3840, 4040]

  play(edit here, high_hoot, 1000 + 2 * 3840 + 2000, 200)
  here.leave(15_880, date_ms: 0)
  expect heard(here, 1, high_hoot, 1000 + 4 * 3840, 7000) == [2000, 2200, 5840, 6040]
  older = here.snapshot()
  var there = reloaded(here)
  here = reloaded(here)
  here.set_paused(false, 77, date_ms: 0)
  expect heard(here, 0, hoot, 77, 3000) + heard(here, 1, high_hoot, 77, 3000)
    == [0, 200, 2000, 2200]

  for step in [Step.beat_later, :fine_earlier] { press(edit here, 101, step) }
  expect heard(here, 1, high_hoot, 77, 3000) == [2440, 2640]
  for seed in [100, 101] { press(edit here, seed, :shorter, times: 2) }
  there.take_in(here.snapshot())
  here.take_in(older)
  expect heard(here, 0, hoot, 77, 5700) == [0, 200, 2880, 3080]
  expect heard(here, 1, high_hoot, 77, 5700) == [2440, 2640, 5320, 5520]
  expect places(there) == [(0, 6), (2440, 6)]
}

test "what doesn't fit is silent until there's room, and an early start begins part way" {
  var here = Grove(100)
  play(edit here, drone, 0, 1000)
  play(edit here, hoot, 2000, 300)
  here.leave(3000, date_ms: 0)
  expect places(here) == [(0, 5)]
  press(edit here, 100, :shorter)
  expect heard(here, 0, hoot, 3000, 10_000).is_empty()
  here = reloaded(here)
  press(edit here, 100, :longer)
  here.set_paused(false, 50, date_ms: 0)
  expect heard(here, 0, hoot, 50, 2400) == [2000, 2300]
  press(edit here, 100, :beat_earlier)
  for is_paused in [true, false] { here.set_paused(is_paused, 9000, date_ms: 0) }
  expect heard(here, 0, drone, 9000, 2400) == [0, 520, 1920]
  expect heard(here, 0, hoot, 9000, 2400) == [1520, 1820]
}

test "longer adds silence, even to an old phrase that was held to its end" {
  var here = Grove.open(three_trees(), 5)
  here.set_paused(false, 0, date_ms: 0)
  shortened = each(0, 1)
  press(edit here, 102, :shorter, times: shortened)
  press(edit here, 102, :longer, times: shortened + 1)
  expect heard(here, 1, drone, 0, 2000) == [0, 960, 1440]
}

test "a length stays from 1 beat to 32" {
  var here = Grove.open(three_trees(), 5)
  press(edit here, 102, :shorter, times: 3)
  expect places(here) == [(0, 1), (0, 1), (0, 3)]
  press(edit here, 102, :longer, times: 40)
  expect places(here) == [(0, 1), (0, 32), (0, 3)]
}

test "the switch brings back a phrase as it was arranged, and one that replaces it starts afresh" {
  var here = Grove.open(three_trees(), 5)
  here.set_paused(false, 0, date_ms: 0)
  play(edit here, hoot, 700, 200)
  for step in [Step.longer, :fine_later] { press(edit here, 103, step) }
  play(edit here, hoot, 1300, 200)
  is_replaced = each(true, false)
  arranged = here.snapshot()
  if is_replaced { here.leave(2000, date_ms: 0) } else { here.toggle_repeat(103, 2000, date_ms: 0) }
  here.take_in(arranged)
  expect places(here)[2] == if is_replaced { (700, 2) } else { (40, 4) }
}

test "of two tabs that were out of touch, the later arranging wins, even with fewer presses" {
  var here = Grove.open(three_trees(), 5), there = Grove.open(three_trees(), 5)
  press(edit there, 101, :longer, times: 5, date_ms: 1000)
  press(edit here, 101, :fine_later, date_ms: 2000)
  sent = here.snapshot()
  here.take_in(there.snapshot())
  there.take_in(sent)
  expect places(here)[0] == (40, 1) and places(there)[0] == (40, 1)
}

type Deed = arrange(Step) | lengthen | switch | pause | reload | old_save
type Row = Int where 0 <= it < 3

// One of the three trees, which drones from its start for as many beats as it first had.
data Model { start_ms: Int = 0, beats: Int, is_on: Bool = true }

fn Model.arrange(edit self, step: Step) {
  match step {
    :beat_earlier => @start_ms -= 480
    :fine_earlier => @start_ms -= 40
    :fine_later => @start_ms += 40
    :beat_later => @start_ms += 480
    :shorter => @beats = max(@beats - 1, 1)
    :longer => @beats = min(@beats + 1, 32)
  }
}

fn Model.is_droning(self, played_beats: Int, count_ms: Int) -> Bool {
  var began_ms = @start_ms - 30 * @beats * 480
  while began_ms + @beats * 480 <= count_ms { began_ms += @beats * 480 }
  @is_on and count_ms - began_ms < played_beats * 480
}

test "after any session, each tree sounds just when a plain model does" (
  deeds: [(Deed, Row, u16); 20],
) {
  set_time_limit(120s)
  var here = Grove.open(three_trees(), 5), models = [1, 2, 3].map(beats => Model { beats })
  var saves = List<Snapshot>(), is_paused = true, now_ms = 0, count_ms = 0
  for (deed, row, gap_ms) in deeds {
    saves.push(here.snapshot())
    if is_paused or not models.any(model => model.is_on) { count_ms = 0 }
    match deed {
      :arrange(_) | :lengthen => {
        step = if deed is :arrange(drawn) { drawn } else { Step.longer }
        here.arrange(101 + row, step, gap_ms)
        models[row].arrange(step)
      }
      :switch => {
        here.toggle_repeat(101 + row, now_ms, date_ms: 0)
        models[row].is_on = not models[row].is_on
        if models[row].is_on { is_paused = false }
      }
      :pause => {
        is_paused = not is_paused
        here.set_paused(is_paused, now_ms, date_ms: 0)
      }
      :reload => (here, is_paused) = (Grove.open(here.snapshot(), 5), true)
      :old_save => here.take_in(saves[Int(gap_ms) % saves.size])
    }

    now_ms += gap_ms
    count_ms += gap_ms
    for i, breath in here.breaths(now_ms, Gesture {}) {
      expect breath.is_droning == (not is_paused and models[i].is_droning(i + 1, count_ms))
    }
  }
}
