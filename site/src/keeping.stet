// Saves the grove in the browser, and keeps it the same in every tab.
import json
import storage
import widgets/toasts
import ./rules/grove { most_trees }
import ./rules/rescue { Rescue }
import ./rules/snapshot { Snapshot }
import ./rules/tree { name_of }
import ./session
import ./spare

const key = "grove"

live saved = storage.slot(key, Snapshot {}, from_text: rescue.decode, on.outside_change: take_in())

// What this tab last read or wrote, and the grove in that text unless it's damaged.
var stored_text: Text? = none
var stored: Snapshot? = none

var has_loaded = false

// The trees for which there was no room, and those of them that the player has been told of.
live crowded_out = session.grove.crowded_out().difference(session.grove.gave_way)
var reported = Set<Int>()

// A change to any of these is saved at once, before another tab can save over it.
live switches = (
  session.grove.front,
  session.grove.is_paused,
  session.grove.trees.map(tree => (tree.seed, tree.is_resting, tree.is_repeating, tree.stop)),
  session.grove.trees.map(tree => tree.kept_phrase()?.revision),
  // If two tabs each took a tree's last few bites unawares, together they'd take it past its note.
  session.grove.trees.filter(tree => tree.is_near_its_note()).map(tree => tree.trunk.tiles_eaten()),
)

// Returns true if something new has been stored. This goes around the slot, which hides damage,
// and hears nothing from other tabs once a save has failed.
fn read_storage() -> Bool {
  text = Storage.get(:local, key)
  if text == @stored_text { return false }
  @stored = rescue.read_whole(text else "")
  @stored_text = text
  true
}

// If the slot can't read the text either, it keeps a copy under "grove.unread" at the next save.
fn open_alone(found: Text?) {
  @has_loaded = true
  text = found else return
  if rescue.read_whole(text) is some(whole) { return session.reopen(whole) }
  left = Rescue.of(text)
  session.reopen(left.saved)
  warn(left.notice())
}

fn add_spare_copy(text: Str, save_text: Str) {
  whole = rescue.read_whole(text)
  spare_copy = whole else Rescue.of(text).saved
  var news = List<Text>()
  if rescue.read_whole(save_text) is not none {
    session.top_up(spare_copy)
  } else if not spare_copy.trees.is_empty() {
    @has_loaded = true
    session.reopen(spare_copy)
    session.reopen(Rescue.of(save_text).saved)
    news.push("Your saved grove was damaged, so it was opened from a spare copy.")
  } else if not @has_loaded {
    open_alone(save_text)
  }

  if whole is none { news.push("The spare copy of your grove was damaged.") }
  seeds = Set.of(rescue.seeds_in(save_text) + rescue.seeds_in(text))
  lost = seeds.filter(seed => not session.grove.knows_of(seed)).map(name_of)
  if not lost.is_empty() { news.push("Lost: {lost.join(" and ")}.") }
  if not news.is_empty() { warn(news.join(" ")) }
}

fn warn(notice: Str) { toasts.show(notice, kind: :warning, duration: 0s) }

fn take_in() {
  if @has_loaded and read_storage() and @stored is some(whole) { session.take_in(whole) }
}

fn save() {
  if not @has_loaded { return }
  @saved.read_again()
  take_in()

  // Two tabs that differ only in which is sounding have nothing to tell each other.
  latest = session.grove.snapshot()
  if @stored is some(last) and Snapshot { ..latest, was_sounding: last.was_sounding } == last {
    return
  }

  text = json.encode(latest)
  spare.write_copy(text)
  @saved.set(latest)
  if @saved.has_failed { return }

  // The slot skips a value that it has saved before, even if that has since been damaged.
  if @stored is none and not Storage.set(:local, key, text) { return }
  (@stored_text, @stored) = (text, latest)
}

pub view Keeper() {
  // A whole save opens without waiting for the spare copy, which can only add to it.
  task load {
    _ = read_storage()
    if @stored is some(whole) {
      session.reopen(whole)
      @has_loaded = true
    }

    save_text = copy @stored_text
    spare_text = await spare.read_copy()
    if spare_text is some(text) and spare_text != save_text {
      if save_text is some(first) { add_spare_copy(text, first) } else { open_alone(text) }
    } else if not @has_loaded {
      open_alone(save_text)
    }

    // It has missed any save that was made while it was being read.
    spare.write_copy(json.encode(session.grove.snapshot()))
  }

  // Saving mustn't wait for ever on a browser that never answers.
  task stop_waiting {
    run while not @has_loaded

    await sleep(5s)
    open_alone(@stored_text)
  }

  task report_crowding {
    restart on @crowded_out

    names = @crowded_out.difference(@reported).map(name_of)
    if names.is_empty() { return }
    @reported.add_all(@crowded_out)
    warn("There was no room for {names.join(" or ")}. A grove holds {most_trees} trees.")
  }

  task save_often {
    run while @has_loaded
    restart on @switches

    loop {
      save()
      await sleep(2s)
    }
  }

  task save_on_leaving {
    loop {
      await Window.wait_for(["pagehide", "visibilitychange"])
      save()
    }
  }
}
