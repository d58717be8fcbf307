// Where the termites stop, once a tree has been given a note.
import ./air
import ./gesture { Gesture, Hoot, Pulse }
import ./grove { Grove }
import ./helpers { blow, drone_on, places, play, reloaded, stopped_on_e2 }
import ./note { Note }
import ./tree { Bite, Progress, Tree }
import ./trunk { Spot, Trunk }

// From a published table of pitches, and not from the code.
table pitch_of(note: Note) -> F64 {
  :f_sharp2 => 92.4986
  :f2       => 87.3071
  :e2       => 82.4069
  :e_flat2  => 77.7817
  :d2       => 73.4162
  :c_sharp2 => 69.2957
  :c2       => 65.4064
  :b1       => 61.7354
}

fn drone_of(widths: [Int]) -> F64 { air.mode(widths, 0).hz }

fn cents_below(hz: F64, other_hz: F64) -> F64 { 1200.0 * (other_hz / hz).log2() }

expect Note.all.all(one => one.hz().is_near(pitch_of(one), 0.0001))

test "a tree with no stopping note is eaten tile for tile as it was before there were any" {
  var tree = Tree.grow(1)
  if each(true, false) {
    tree.choose_note(:f_sharp2, 1)
    tree.choose_note(none, 2)
  }

  for (overtone, seconds) in [(3, 60), (0, 20), (6, 40)] {
    blow(edit tree, drone_on(overtone), seconds)
  }

  // The earlier version gave these.
  expect tree.trunk.widths() == [
    21, 13, 8, 7, 7, 7, 14, 9, 4, 7, 4, 8, 14, 16, 14, 5, 3, 3, 2, 10, 14, 5, 2, 2, 3, 8, 13, 14, 9,
    2, 2, 2, 2, 6, 11, 6, 2, 3, 6, 10, 11, 10, 8, 4, 2, 2, 2, 2,
  ]
}

// The model takes the bites of a twin that has no note, one at a time, until its drone is there.
test "a tree is eaten as usual up to the first bite that reaches its note, and no further" {
  set_time_limit(120s)
  goal = each(Note.all)

  // In a long moment, several tiles fall at once.
  seconds = each(0.05, 2.0)
  var tree = Tree.grow(Int(goal)), twin = Tree.grow(Int(goal)), model = Trunk.grow(Int(goal))
  tree.choose_note(goal, 1)
  var hz = drone_of(model.widths()), moments = 0
  while hz > pitch_of(goal) {
    expect not tree.has_stopped() and moments < 10_000
    breath = drone_on((Int(goal) + twin.trunk.tiles_eaten() / 60) % 4)
    var taken = List<Bite>()
    for bite in twin.sound(breath, seconds) {
      if hz <= pitch_of(goal) { break }
      expect model.bite(bite.spot)
      taken.push(bite)
      hz = drone_of(model.widths())
    }

    expect tree.sound(breath, seconds) == taken
    moments += 1
  }

  for overtone in 0..8 {
    (hoot, pulse) = (Hoot.all[overtone % 3], Pulse.all[overtone / 3])
    blow(edit tree, Gesture { ..drone_on(overtone), hoot, pulse }, 30)
  }

  expect tree.has_stopped() and tree.trunk == model and tree.voice.note() == goal.label
  expect 0.0 <= cents_below(tree.voice.drone_hz(), pitch_of(goal)) < 15.0
}

// A hollow is drawn as six stretches, and each is as narrow as a young trunk half of the time.
test "no one bite can take a drone from above a note to 15 cents below it" (stretches: [u8; 6]) {
  set_time_limit(120s)
  widths = List.filled_by(48, ring => max(Int(stretches[ring / 8]) % 46 - 22, 2))
  hz = drone_of(widths)
  for ring in 0..48 by 4 {
    var bitten = copy widths
    bitten[ring] += 1
    expect hz > pitch_of(:f_sharp2) + 1.0 or cents_below(drone_of(bitten), hz) < 15.0
  }
}

test "the furthest bite that a search could find lowers the drone by under 12 cents" {
  crown = [3, 3, 4, 5, 5, 6, 7, 8, 9, 12, 13, 15, 13]
  var widths = [23] + List.filled(34, 2) + crown
  hz = drone_of(widths)
  widths[0] += 1
  expect 11.5 < cents_below(drone_of(widths), hz) < 12.0
}

test "a lower note or none sets the termites eating again, and a higher one doesn't" {
  (next, eats) = each<(Note?, Bool)>((:e2, true), (none, true), (:f2, false), (:f_sharp2, false))
  var tree = Tree.grow(1)
  tree.choose_note(:f2, 1)
  blow(edit tree, drone_on(0), 30)
  stopped = copy tree.trunk
  expect tree.has_stopped()
  tree.choose_note(next, 2)
  blow(edit tree, drone_on(0), 3)
  expect (tree.trunk != stopped) == eats
}

test "a tree that's already below the note loses no more tiles" {
  var tree = Tree.grow(1)
  blow(edit tree, drone_on(0), 30)
  sunk = copy tree.trunk
  tree.choose_note(:f_sharp2, 1)
  blow(edit tree, drone_on(7), 30)
  expect tree.trunk == sunk
}

test "a tree stops at the back too, and its phrase goes on" {
  var here = Grove(100)
  here.choose_note(100, :f_sharp2, 1)
  play(edit here, drone_on(3), 0, 3000)
  here.leave(3000, date_ms: 0)
  for step in 0..600 {
    _ = here.sound(here.breaths(3000 + step * 200, Gesture {}), 0.2)
  }

  expect here.trees.map(one => one.stop.note) == [some(Note.f_sharp2), none]
  expect 91.7 <= here.trees[0].voice.drone_hz() <= 92.5
  expect here.breaths(3000 + 3360 * 50, Gesture {})[0] == drone_on(3) and places(here) == [(0, 7)]
}

test "a stopped tree stays on its note through a reload, in another tab, and after any older save" {
  var earlier = Grove(100)
  if each(true, false) { earlier.choose_note(100, :b1, 999) }
  first = stopped_on_e2()
  var other = copy earlier
  other.take_in(first.snapshot())
  var here = each(copy first, reloaded(first), other)
  here.take_in(earlier.snapshot())
  for _ in 0..50 { _ = here.sound([drone_on(3)], 0.2) }
  expect here.trees[0].stop.note == :e2 and here.trees[0].trunk == first.trees[0].trunk
}

test "the later choice wins however many came before it, and a tie goes to the sooner stop" {
  (note, date_ms, winner) = each<(Note?, Int, Note?)>(
    (:d2, 31, :d2),
    (none, 31, none),
    (:f2, 29, :e2),
    (:f2, 30, :f2),
    (:d2, 30, :e2),
    (none, 30, :e2),
  )

  var here = Grove(100), there = Grove(100)
  for earlier_ms in [10, 20, 30] { here.choose_note(100, :e2, earlier_ms) }
  there.choose_note(100, note, date_ms)
  sent = here.snapshot()
  here.take_in(there.snapshot())
  there.take_in(sent)
  expect here.trees[0].stop.note == winner and here.snapshot() == there.snapshot()
}

test "a choice wins over one that it follows, even if the clock has been put back" {
  var here = Grove(100)
  here.choose_note(100, :e2, 4_000_000_000_000)
  earlier = here.snapshot()
  here.choose_note(100, :d2, 5)
  here.take_in(earlier)
  expect here.trees[0].stop.note == :d2
}

test "a tree that another tab's bites lift above its note is eaten back down to it" {
  var here = stopped_on_e2(), elsewhere = Grove(100).snapshot()
  for ring in 36..48 {
    _ = elsewhere.trees[0].trunk.bite(Spot { ring, side: :left })
  }

  here.take_in(elsewhere)
  expect cents_below(pitch_of(:e2), here.trees[0].voice.drone_hz()) > 15.0
  for _ in 0..150 { _ = here.sound([drone_on(0)], 0.2) }
  expect 81.7 <= here.trees[0].voice.drone_hz() <= 82.41
}

test "a tree is at its note down to 15 cents below it, and then past it" {
  var tree = Tree.grow(1), seen = Set<Progress>()
  expect tree.progress() is none
  for _ in 0..400 {
    _ = tree.sound(drone_on(3), 0.2)
    var chosen = copy tree
    chosen.choose_note(:f_sharp2, 1)
    hz = tree.voice.drone_hz()
    expected: Progress = if hz > 92.4986 { :to } else if hz > 91.7006 { :at } else { :past }
    expect chosen.progress() == (expected, Note.f_sharp2)
    seen.add(expected)
  }

  expect seen.size == 3
}
