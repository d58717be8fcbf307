// One player goes from tab to tab. Whatever old saves reach them, the tab that's being used has to
// behave like a single one that hears no saves at all, except that new playing over a kept phrase
// stays in the tab where it was played, and each tab has its own count.
import ./gesture { Gesture, Mouth }
import ./grove { Grove }
import ./phrase { Phrase }
import ./saves { three_trees }
import ./snapshot { Snapshot }

type Tab = first | second
type Deed = play | move_mouth | leave | take_up | repeat | pause | resume

// The numbers pick a tree, and one of all the saves that have been made so far.
type Steps = [(Tab, Deed, u8, u8); 16]

// No two steps play the same phrase, and there's a long silence between them.
fn act(edit here: Grove, deed: Deed, seed: Int, step: Int) {
  (now_ms, mouth) = (step * 10_000, Mouth { tongue: step })
  if deed is :leave | :take_up | :repeat { here.end_phrase(now_ms) }
  match deed {
    :play => {
      here.hear(now_ms, Gesture { mouth, is_droning: true })
      here.hear(now_ms + 900, Gesture { mouth })
    }
    :move_mouth => here.hear(now_ms, Gesture { mouth })
    :leave => here.leave(now_ms, date_ms: now_ms)
    :take_up => here.take_up(seed)
    :repeat => here.toggle_repeat(seed, now_ms, date_ms: now_ms)
    :pause => here.set_paused(true, now_ms, date_ms: 0)
    :resume => here.set_paused(false, now_ms, date_ms: now_ms)
  }
}

fn count_like(edit here: Grove, other: Grove) {
  here.set_paused(other.is_paused, other.top_ms, date_ms: 0)
  here.count_from(other.top_ms)
}

fn is_front_kept(here: Grove) -> Bool { here.trees[here.front].phrase_state() == :kept }

fn music_of(here: Grove) -> List<(Int, Phrase?, Bool)> {
  here.trees.map(one => (one.seed, one.phrase, one.is_repeating))
}

test "no save undoes what the player has done since, and only one tab sounds" (steps: Steps) {
  set_time_limit(120s)
  var alone = Grove(100)
  var tabs = List.filled(2, alone), saves: List<Snapshot> = [alone.snapshot()]
  var last_played: List<(Int, Grove)?> = [none, none]
  for step, (tab, deed, which_tree, which_save) in steps {
    edit here = tabs[Int(tab)]
    seed = alone.trees[Int(which_tree) % alone.trees.size].seed
    if deed == :leave and is_front_kept(alone) {
      alone = Grove.open(alone.snapshot(), 5)
      if last_played[Int(tab)] is some((earlier, as_it_was)) {
        count_like(edit alone, as_it_was)
        act(edit alone, :play, seed, earlier)
      }
    }

    front = alone.front
    count_like(edit alone, here)
    act(edit alone, deed, seed, step)
    if deed == :play { last_played[Int(tab)] = (step, here) }
    if alone.front != front or alone.trees[front].is_repeating { last_played.fill(none) }

    act(edit here, deed, seed, step)
    was_paused = here.is_paused
    here.take_in(saves[Int(which_save) % saves.size])
    expect music_of(here) == music_of(alone)
    expect here.front == alone.front and here.is_paused == was_paused

    saves.push(here.snapshot())
    tabs[1 - Int(tab)].take_in(saves[step + 1])
    expect tabs.count(one => one.is_sounding()) <= 1
  }
}

type Window = a | b | c

// The numbers pick a tree, and the save that the tab hears first, if it hears any.
type Visits = [(Window, Deed, u8, u8?); 12]

test "whichever saves three tabs miss, only the one that was resumed last goes on sounding" (
  visits: Visits,
) {
  set_time_limit(120s)

  // The first tree is never touched again, so there's always something to repeat.
  var grove = Grove(100)
  for step, deed in [Deed.play, :leave, :play, :leave, :pause] { act(edit grove, deed, 100, step) }
  var tabs = List.filled(3, grove), saves: List<Snapshot> = [grove.snapshot()]
  var sounding: Window? = none
  for step, (tab, deed, which_tree, which_save) in visits {
    edit here = tabs[Int(tab)]
    if which_save is some(heard) { here.take_in(saves[Int(heard) % saves.size]) }
    if sounding == tab { expect here.is_sounding() }
    picked = copy here.trees[1 + Int(which_tree) % (here.trees.size - 1)]
    is_resuming = match deed {
      :resume => true
      :leave => here.trees[here.front].phrase is not none
      :repeat => picked.phrase is not none and not picked.is_repeating
      else => false
    }

    act(edit here, deed, picked.seed, 5 + step)
    if is_resuming { sounding = tab } else if deed == :pause and sounding == tab { sounding = none }
    saves.push(here.snapshot())
  }

  // They all come back, and each reads only the save that was written last.
  var stored = saves[saves.size - 1]
  for _ in 0..2 {
    for edit here in tabs {
      here.take_in(stored)
      stored = here.snapshot()
    }
  }

  expect tabs.map(one => one.is_sounding()) == Window.all.map(tab => sounding == tab)
}

fn paused_grove() -> Grove { Grove.open(three_trees(), 5) }

test "of two tabs that resume unawares, one goes on, though the dates tie or are far ahead" {
  var first = paused_grove()
  first.set_paused(false, 0, date_ms: each(0, 1 << 50))
  var second = Grove.open(first.snapshot(), 5)
  first.set_paused(false, 70, date_ms: 1000)
  second.set_paused(false, 30, date_ms: 1000)
  sent = first.snapshot()
  first.take_in(second.snapshot())
  second.take_in(sent)
  expect first.is_sounding() != second.is_sounding()
}

test "a tab of the version before turns still takes the sound, but not by an old save" {
  var here = paused_grove()
  here.set_paused(false, 0, date_ms: 1000)
  (choices, goes_on) = each((1, true), (2, false))
  here.take_in(Snapshot { ..three_trees(), was_sounding: true, choices })
  expect here.is_sounding() == goes_on
}
