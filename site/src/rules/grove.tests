import ./helpers { drone, hoot, play, silence }

fn play_and_leave(edit grove: Grove, played: Gesture) {
  play(edit grove, played, 0, 900)
  grove.leave(0, date_ms: 0)
}

fn grove_of(count: Int) -> Grove {
  var grove = Grove(100)
  for _ in 1..count { play_and_leave(edit grove, drone) }
  grove
}

// Lets ten seconds pass with nobody playing, and says which trees lost wood.
fn eaten_alone(edit grove: Grove) -> List<Bool> {
  before = grove.trees.map(one => one.trunk)
  for step in 0..50 { _ = grove.sound(grove.breaths(step * 200, silence), 0.2) }
  List.filled_by(before.size, i => grove.trees[i].trunk != before[i])
}

test "each trunk that's left repeats its own phrase, and the player has the new one" {
  var grove = Grove(100)
  play_and_leave(edit grove, drone)
  play_and_leave(edit grove, hoot)
  pulse = Gesture { pulse: :slow }
  expect grove.breaths(9700, pulse) == [drone, hoot, pulse]
  expect grove.breaths(9590, silence) == [silence, silence, silence]
}

type Beginning = leave | switch | resume

test "a silent grove begins from the top, and a sounding one counts on" {
  var grove = grove_of(3)
  grove.take_up(101)
  grove.toggle_repeat(101, 1000, date_ms: 0)
  is_silent = each(true, false)
  grove.set_paused(is_silent, 2000, date_ms: 0)
  match each(Beginning.all) {
    :leave => grove.leave(5000, date_ms: 0)
    :switch => grove.toggle_repeat(101, 5000, date_ms: 0)
    :resume => grove.set_paused(false, 5000, date_ms: 0)
  }

  end_ms = if is_silent { 5900 } else { 5700 }
  expect [end_ms - 1, end_ms].map(ms => grove.breaths(ms, silence)[0]) == [drone, silence]
}

test "a trunk that hasn't been played can't be left, or set repeating" {
  var grove = grove_of(2)
  grove.hear(1000, silence)
  grove.leave(0, date_ms: 0)
  grove.toggle_repeat(101, 0, date_ms: 0)
  expect grove.trees.map(one => one.is_repeating) == [true, false]
}

test "a repeating trunk goes on being eaten, unless it's rested, hushed or paused" {
  var grove = grove_of(4)
  grove.toggle_rest(101)
  grove.toggle_repeat(102, 0, date_ms: 0)
  expect eaten_alone(edit grove) == [true, false, false, false]
  grove.set_paused(true, 0, date_ms: 0)
  expect eaten_alone(edit grove) == [false, false, false, false]
}

test "the last trunk of a full grove joins in, and no other begins" {
  var grove = grove_of(7)
  play_and_leave(edit grove, drone)
  expect grove.breaths(0, silence) == List.filled(7, drone)
}

test "a trunk that's taken up again repeats until it's played" {
  var grove = grove_of(2)
  grove.hear(0, hoot)
  grove.take_up(100)
  grove.hear(100, silence)
  expect grove.breaths(0, silence) == [drone, silence]
  grove.hear(200, hoot)
  expect grove.breaths(0, hoot) == [hoot, silence]
}

test "felling keeps the same tree in front, and that one can't be felled" {
  var grove = grove_of(4)
  grove.take_up(102)
  for seed in [100, 100, 102] { grove.fell(seed) }
  expect grove.trees.map(one => one.seed) == [101, 102, 103] and grove.front == 1
}

test "no two trees share a name, however many have been felled" {
  var grove = grove_of(7)
  for _ in 0..20 {
    grove.fell(grove.trees[5].seed)
    play_and_leave(edit grove, drone)
    expect Set.of(grove.trees.map(one => one.name())).size == 7
  }
}

test "a snapshot brings the whole grove to another tab, which pauses" {
  var grove = grove_of(3), other = Grove(100)
  _ = eaten_alone(edit grove)
  grove.toggle_rest(101)
  if each(true, false) {
    other.take_in(grove.snapshot())
  } else {
    other = Grove.open(grove.snapshot(), 5)
  }

  expect other.is_paused and other.trees.map(one => one.voice) == grove.trees.map(one => one.voice)
  expect other.snapshot() == Snapshot { ..grove.snapshot(), was_sounding: false }
}

test "an old snapshot brings back no wood" {
  var grove = grove_of(2)
  earlier = grove.snapshot()
  _ = eaten_alone(edit grove)
  eaten = copy grove.trees[0].trunk
  grove.take_in(earlier)
  expect grove.trees[0].trunk == eaten
}

test "a save from before a tree was begun doesn't take it away, to come back whole" {
  var grove = Grove(100)
  one_tree = grove.snapshot()
  play_and_leave(edit grove, drone)
  two_trees = grove.snapshot()
  for _ in 0..100 { _ = grove.sound([silence, drone], 0.2) }
  eaten = copy grove.trees[1].trunk
  grove.take_in(one_tree)
  expect grove.front == 1
  grove.take_in(two_trees)
  expect grove.trees[1].trunk == eaten and eaten.tiles_eaten() > 30
}

test "an old save neither brings back a felled tree, nor lets it be begun again" {
  var grove = grove_of(3)
  grove.fell(101)
  grove.take_in(grove_of(each(1, 2, 3)).snapshot())
  play_and_leave(edit grove, drone)
  expect grove.trees.map(one => one.seed) == [100, 102, 103]
}

fn seeds_of(grove: Grove) -> List<Int> { grove.trees.map(one => one.seed) }

test "a tree that's felled in another tab goes from this one, even if it's in front" {
  var here = grove_of(3), there = grove_of(3)
  there.take_up(101)
  there.fell(102)
  here.take_in(there.snapshot())
  expect seeds_of(here) == [100, 101] and here.front == 1
}

test "two tabs that fell each other's last tree both begin the same new one" {
  var here = grove_of(2), there = grove_of(2)
  here.fell(100)
  there.take_up(100)
  there.fell(101)
  sent = here.snapshot()
  here.take_in(there.snapshot())
  there.take_in(sent)
  expect seeds_of(here) == [102] and here.snapshot() == there.snapshot()
}

test "two tabs that fell trees in a different order save the same thing, and so stop saving" {
  var here = grove_of(3), there = grove_of(3)
  for seed in [100, 101] { here.fell(seed) }
  for seed in [101, 100] { there.fell(seed) }
  expect here.snapshot() == there.snapshot()
}

test "a tab takes in as many strange trees as it has room for, and loses none of its own" {
  var here = grove_of(6), there = Grove(5)
  play_and_leave(edit there, drone)
  here.take_in(there.snapshot())
  expect seeds_of(here) == [5, 100, 101, 102, 103, 104, 105] and here.front == 6
}

test "only a later press wakes rested termites" {
  var here = Grove(100), there = Grove(100)
  here.toggle_rest(100)
  here.take_in(there.snapshot())
  expect here.trees[0].is_resting
  rested = here.snapshot()
  there.take_in(rested)
  there.toggle_rest(100)
  for saved in [there.snapshot(), rested] {
    here.take_in(saved)
    expect not here.trees[0].is_resting
  }
}

test "of two saves from before presses were counted, the one that rests wins" {
  awake = Grove(100).snapshot()
  var resting = copy awake
  resting.trees[0].is_resting = true
  (first, second) = each((awake, resting), (resting, awake))
  var grove = Grove.open(first, 5)
  grove.take_in(second)
  expect grove.trees[0].is_resting
}

test "a silent tab doesn't start up a grove that another has left paused" {
  var here = Grove(100), there = grove_of(2)
  there.set_paused(true, 0, date_ms: 0)
  here.take_in(there.snapshot())
  expect eaten_alone(edit here) == [false, false]
}

test "fresh trees take the room that saved ones leave, the most eaten first, and all are paused" {
  (count, staying) = each<(Int, List<Int>)>((1, [100, 101, 102]), (6, [101]), (7, []))
  var grove = grove_of(4)
  for seed in [100, 102] { grove.toggle_rest(seed) }
  _ = eaten_alone(edit grove)
  var earlier = Grove(0)
  for _ in 0..count { play_and_leave(edit earlier, hoot) }
  grove.reopen(Snapshot { trees: earlier.snapshot().trees[..count] })
  expect seeds_of(grove) == seeds_of(earlier)[..count] + staying and not grove.is_sounding()
  expect grove.crowded_out().keys().sorted()
    == [100, 101, 102].filter(seed => not staying.has(seed))
}
