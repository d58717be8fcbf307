// Saves the grove in the browser, and keeps it the same in every tab.
import json
import storage
import widgets/toasts
import ./rules/rescue { Rescue }
import ./rules/snapshot { Snapshot }
import ./session

const key = "grove"

live saved = storage.slot(key, Snapshot {}, on.outside_change: take_in())

// The text that this tab last read or wrote.
var known: Text? = none

// A change to any of these is saved at once, before another tab can save over it.
live switches = (
  session.grove.front,
  session.grove.trees.map(tree => (tree.seed, tree.is_resting, tree.is_repeating)),
)

// This goes around the slot, which hears nothing from other tabs once a save has failed.
fn read_if_new() -> Text? {
  text = Storage.get(:local, key)
  if text == @known { return none }
  @known = text
  text
}

// If the slot can't read the text either, it keeps a copy under "grove.unread" at the next save.
fn open() {
  text = read_if_new() else return
  if rescue.read_whole(text) is some(whole) { return session.open(whole) }
  found = Rescue.of(text)
  session.open(found.saved)
  toasts.show(found.notice(), kind: :warning, duration: 0s)
}

fn take_in() {
  text = read_if_new() else return
  if rescue.read_whole(text) is some(whole) { session.take_in(whole) }
}

fn save() {
  @saved.read_again()
  take_in()

  // Two tabs that differ only in which is sounding have nothing to tell each other.
  latest = session.grove.snapshot()
  is_same = Snapshot { ..latest, was_sounding: @saved.value.was_sounding } == @saved.value
  if is_same and not @saved.has_failed { return }
  @saved.set(latest)
  if not @saved.has_failed { @known = json.encode(latest) }
}

pub view Keeper() {
  var has_loaded = false

  task load {
    open()
    @has_loaded = true
  }

  task save_often {
    run while @has_loaded
    restart on @switches

    loop {
      save()
      await sleep(2s)
    }
  }

  task save_on_leaving {
    loop {
      await Window.wait_for(["pagehide", "visibilitychange"])
      save()
    }
  }
}
