// Saves the grove in the browser, and keeps it the same in every tab.
import json
import storage
import ./opening { Stored }
import ./rules/rescue
import ./rules/snapshot { Snapshot }
import ./session
import ./spare

const key = "grove"

live saved = storage.slot(key, Snapshot {}, from_text: rescue.decode, on.outside_change: take_in())

// What this tab last read or wrote.
var stored: Stored? = none

// A change to any of these is saved at once, before another tab can save over it.
live switches = (
  session.grove.front,
  session.grove.is_paused,
  session.grove.trees.map(tree => (tree.seed, tree.is_resting, tree.is_repeating, tree.stop)),
  session.grove.trees.map(tree => tree.kept_phrase()?.revision),
  // If two tabs each took a tree's last few bites unawares, together they'd take it past its note.
  session.grove.trees.filter(tree => tree.is_near_its_note()).map(tree => tree.trunk.tiles_eaten()),
)

// Returns true if something new has been stored. This goes around the slot, which hides damage,
// and hears nothing from other tabs once a save has failed.
fn read_storage() -> Bool {
  text = Storage.get(:local, key)
  if text == @stored?.text { return false }
  @stored = text.map(Stored.of)
  true
}

fn take_in() {
  if opening.has_opened and read_storage() and @stored?.whole is some(whole) {
    session.take_in(whole)
  }
}

fn save() {
  if not opening.has_opened { return }
  @saved.read_again()
  take_in()

  // Two tabs that differ only in which is sounding have nothing to tell each other.
  latest = session.grove.snapshot()
  if @stored?.whole is some(last)
      and Snapshot { ..latest, was_sounding: last.was_sounding } == last {
    return
  }

  text = json.encode(latest)
  spare.write_copy(text)
  @saved.set(latest)
  if @saved.has_failed { return }

  // The slot skips a value that it has saved before, even if that has since been damaged.
  if @stored?.whole is none and not Storage.set(:local, key, text) { return }
  @stored = Stored { text, whole: latest }
}

pub view Keeper() {
  task load {
    _ = read_storage()
    await opening.open(copy @stored)
  }

  task save_often {
    run while opening.has_opened
    restart on @switches

    loop {
      save()
      await sleep(2s)
    }
  }

  task save_on_leaving {
    loop {
      await Window.wait_for(["pagehide", "visibilitychange"])
      save()
    }
  }
}
