// Saves the grove in the browser, and keeps it the same in every tab.
import storage
import ./rules/snapshot { Snapshot }
import ./session

live saved = storage.slot("grove", Snapshot {}, on.outside_change: take_in())

// A change to any of these is saved at once, before another tab can save over it.
live switches = (
  session.grove.front,
  session.grove.trees.map(tree => (tree.seed, tree.is_resting, tree.is_repeating)),
)

fn take_in() { session.take_in(@saved.value) }

fn save() {
  known = @saved.value
  @saved.read_again()
  if @saved.value != known { take_in() }

  // Two tabs that differ only in which is sounding have nothing to tell each other.
  latest = session.grove.snapshot()
  if Snapshot { ..latest, was_sounding: @saved.value.was_sounding } != @saved.value {
    @saved.set(latest)
  }
}

pub view Keeper() {
  var has_loaded = false

  task load {
    session.open(@saved.value)
    @has_loaded = true
  }

  task save_often {
    run while @has_loaded
    restart on @switches

    loop {
      save()
      await sleep(2s)
    }
  }

  task save_on_leaving {
    loop {
      await Window.wait_for(["pagehide", "visibilitychange"])
      save()
    }
  }
}
