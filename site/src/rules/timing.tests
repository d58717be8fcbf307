// Where phrases fall in the grove's count. Every time here is on the page's clock.
import ./grove { Grove }
import ./helpers { drone, heard, hoot, places, play, reloaded }

// A grove whose first tree has been going round since 20 seconds.
fn led_by(beats: Int) -> Grove {
  var here = Grove(100)
  play(edit here, drone, 130, beats * 480 - 100)
  here.leave(20_000, date_ms: 0)
  here
}

type Delay = no_delay | hours | pause | reload

test "an answer repeats where it was played, however and whenever it's kept" {
  var here = led_by(8)
  play(edit here, hoot, 20_000 + 2 * 3840 + 700, 200)
  delay = each(Delay.all)
  now_ms = if delay == :hours { 36_000_123 } else { 30_123 }
  if delay == :pause { here.set_paused(true, 29_000, date_ms: 0) }
  if delay == :reload { here = reloaded(here) }
  if each(true, false) {
    here.leave(now_ms, date_ms: 0)
  } else {
    here.toggle_repeat(101, now_ms, date_ms: 0)
  }

  expect places(here) == [(0, 8), (700, 8)]
  top_ms = if delay is :pause | :reload { now_ms } else { 20_000 }
  expect heard(here, 1, hoot, top_ms + 10_000 * 3840, 7000) == [700, 900, 4540, 4740]
}

test "a phrase gets the smallest multiple of its lead that holds it, up to 32 beats" {
  (lead, played_ms, beats) = each(
    (8, 3500, 8),
    (8, 3840, 8),
    (8, 4200, 16),
    (12, 12_200, 26),
    (16, 7700, 32),
    (11, 10_600, 23),
  )

  var here = led_by(lead)
  play(edit here, drone, 20_250, played_ms)
  here.leave(40_000, date_ms: 0)
  expect places(here) == [(0, lead), (250, beats)]
  here.fell(100)
  expect places(here) == [(250, beats)] and here.count_at(50_000) == 30_000
}

test "the lead is the highest other tree whose switch is on as the phrase is kept, even if paused" {
  var here = led_by(3)
  play(edit here, drone, 20_000, 2000)
  here.leave(23_000, date_ms: 0)
  here.set_paused(true, 24_000, date_ms: 0)
  play(edit here, hoot, 25_010, 200)
  (hushed, beats) = each<(List<Int>, Int)>(([], 3), ([100], 6), ([100, 101], 1))
  for seed in hushed { here.toggle_repeat(seed, 26_000, date_ms: 0) }
  here.leave(27_000, date_ms: 0)
  expect places(here) == [(0, 3), (0, 6), (0, beats)]
}

test "a phrase that was begun alone starts at the top, even if the grove joins in" {
  var here = led_by(8)
  here.set_paused(true, 21_000, date_ms: 0)
  here.hear(22_010, drone)
  here.set_paused(false, 22_500, date_ms: 0)
  play(edit here, hoot, 23_000, each(200, 20_000))
  here.leave(50_000, date_ms: 0)
  expect places(here)[1].0 == 0
}

test "a trunk doesn't answer or follow the phrase that it takes over from" {
  var here = led_by(8)
  here.take_up(100)
  play(edit here, hoot, 21_010, 200)
  here.leave(25_000, date_ms: 0)
  expect heard(here, 0, hoot, 25_000, 900) == [0, 200, 480, 680]
}

test "what remains of a long phrase keeps its place, in the count that it was played against" {
  var here = led_by(8)
  here.hear(20_300, drone)
  top_ms = each(20_000, 21_110)
  if top_ms != 20_000 {
    for is_paused in [true, false] { here.set_paused(is_paused, top_ms, date_ms: 0) }
  }

  play(edit here, hoot, 40_000, 200)
  here.set_paused(true, 41_000, date_ms: 0)
  here.leave(42_000, date_ms: 0)
  expect places(here)[1] == (40_200 - 15_360 - top_ms, 32)
  expect heard(here, 1, hoot, 42_000 + 39_000 - top_ms, 2000) == [1000, 1200]
}

test "a breath that's still held fills its own beats, and not all of its lead's" {
  var here = led_by(8)
  here.hear(21_000, drone)
  here.end_phrase(21_700)
  here.leave(21_700, date_ms: 0)
  expect heard(here, 1, drone, 23_840, 3840) == [1000, 1960]
}
