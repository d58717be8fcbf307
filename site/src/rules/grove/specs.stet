// The words in which the grove's claims are stated. None of this runs, and no code may use it.
part of grove

// Trees stand in the order of their seeds, so that every tab lists them alike.
spec fn is_in_order(trees: [Tree]) -> Bool {
  every i in 0..trees.size {
    every j in 0..i { trees[j].seed < trees[i].seed }
  }
}

spec fn stands(trees: [Tree], seed: Int) -> Bool {
  any one in trees { one.seed == seed }
}

// The tree is among these, just as it is.
spec fn holds(trees: [Tree], tree: Tree) -> Bool {
  any one in trees { identical(one, tree) }
}

spec fn is_as_in(saved: Snapshot, now: Tree) -> Bool {
  saved.tree(now.seed) is some(saved_tree) and is_saved_as(now, saved_tree)
}

spec fn has_caught_up(was: Tree, saved: Snapshot, now: Tree) -> Bool {
  if saved.tree(was.seed) is some(saved_tree) {
    has_taken_in(was, saved_tree, now)
  } else {
    identical(now, was)
  }
}

// Each of our trees has caught up, unless it's felled. The save's others are as they were saved,
// and none is missing unless it's felled or there were too many.
spec fn is_pool_of(ours: [Tree], felled_here: Set<Int>, saved: Snapshot, pool: Pool) -> Bool {
  is_crowded = ours.size + saved.trees.size > most_trees and pool.is_full()
  (every seed: Int {
    pool.felled.has(seed) == (felled_here.has(seed) or saved.has_felled(seed))
  })
    and (every was in ours {
      pool.felled.has(was.seed) or any now in pool.trees {
        has_caught_up(was, saved, now) and (was.is_untouched() or not now.is_untouched())
      }
    })
    and (every now in pool.trees { stands(ours, now.seed) or is_as_in(saved, now) })
    and every saved_tree in saved.trees {
      saved_tree.seed < pool.next_seed
        and (pool.felled.has(saved_tree.seed) or stands(pool.trees, saved_tree.seed) or is_crowded)
    }
}

// Each tree of the earlier grove has either been felled, or still stands with none of its wood
// back. A tree that had been felled still has been.
spec fn hollows_stay(earlier: Grove, later: Grove) -> Bool {
  (every seed in earlier.felled { later.felled.has(seed) }) and every was in earlier.trees {
    later.felled.has(was.seed) or any now in later.trees {
      now.seed == was.seed and no_wood_returned(was.trunk, now.trunk)
    }
  }
}

// So the rule holds over any number of calls, and a tree can't vanish in one to be whole in
// another.
pub proof fn wood_never_returns(first: Grove, between: Grove, last: Grove) {
  require hollows_stay(first, between) and hollows_stay(between, last)
  claim hollows_stay(first, last)
  claim every was in first.trees {
    every now in last.trees {
      if now.seed == was.seed { no_wood_returned(was.trunk, now.trunk) }
    }
  }
}

// Every tree is still in its place, with just the wood that it had.
spec fn has_same_wood(earlier: [Tree], later: [Tree]) -> Bool {
  earlier.size <= later.size and every i in 0..earlier.size {
    later[i].seed == earlier[i].seed and later[i].trunk == earlier[i].trunk
  }
}

// No termites have been rested or woken, and a resting tree has the same wood and voice.
spec fn rests_stay(earlier: Grove, later: Grove) -> Bool {
  every was in earlier.trees {
    every now in later.trees {
      if now.seed == was.seed {
        now.is_resting == was.is_resting
          and now.rest_presses == was.rest_presses
          and (not was.is_resting
            or (identical(now.trunk, was.trunk) and identical(now.voice, was.voice)))
      }
    }
  }
}

// No stopping note has changed, and a tree that had stopped has the same wood and voice.
spec fn stops_stay(earlier: Grove, later: Grove) -> Bool {
  every was in earlier.trees {
    every now in later.trees {
      if now.seed == was.seed {
        now.stop == was.stop
          and (not was.has_stopped()
            or (identical(now.trunk, was.trunk) and identical(now.voice, was.voice)))
      }
    }
  }
}

spec fn phrases_stay(earlier: Grove, later: Grove) -> Bool {
  every was in earlier.trees {
    every now in later.trees {
      if now.seed == was.seed { identical(now.phrase, was.phrase) }
    }
  }
}

// A kept phrase is still kept, and its count is the same, so it has no more say in another tab.
spec fn kept_phrases_stay(earlier: Grove, later: Grove) -> Bool {
  every was in earlier.trees {
    every now in later.trees {
      if now.seed == was.seed and was.phrase_state() == :kept {
        now.phrase_state() == :kept
          and identical(now.phrase, was.phrase)
          and now.phrase_changes == was.phrase_changes
      }
    }
  }
}

// A draft has been fitted to its lead, and any other phrase is just as it was.
spec fn keeps_its_phrase(was: Tree, now: Tree, lead_ms: Int?) -> Bool {
  if was.phrase_state() == :draft and was.phrase is some(draft) {
    now.phrase == draft.fitted(lead_ms)
  } else {
    identical(now.phrase, was.phrase)
  }
}

spec fn begins_from_top(earlier: Grove, later: Grove, now_ms: Int) -> Bool {
  if later.is_sounding() and not earlier.is_sounding() { later.count_at(now_ms) == 0 } else { true }
}

spec fn is_saved_in(grove: Grove, saved: Snapshot) -> Bool {
  saved.trees.size == grove.trees.size
    and (every i in 0..grove.trees.size { is_saved_as(grove.trees[i], saved.trees[i]) })
    and (every seed: Int { saved.has_felled(seed) == grove.felled.has(seed) })
}

spec fn is_opened_from(grove: Grove, saved: Snapshot) -> Bool {
  (every seed: Int { grove.felled.has(seed) == saved.has_felled(seed) })
    and (every saved_tree in saved.trees {
      saved.trees.size > most_trees
        or saved.has_felled(saved_tree.seed)
        or stands(grove.trees, saved_tree.seed)
    })
    and (every one in grove.trees {
      if saved.tree(one.seed) is some(saved_tree) { is_saved_as(one, saved_tree) }
    })
}

pub proof fn reload_keeps_the_trees(grove: Grove, saved: Snapshot, reloaded: Grove) {
  require is_saved_in(grove, saved) and is_opened_from(reloaded, saved)
  claim hollows_stay(grove, reloaded)
  claim every was in grove.trees {
    any now in reloaded.trees {
      now.seed == was.seed
        and now.trunk == was.trunk
        and now.is_resting == was.is_resting
        and now.stop == was.stop
        and now.has_stopped() == was.has_stopped()
    }
  }
}

spec fn is_crowded_out(grove: Grove, seed: Int) -> Bool {
  grove.met.has(seed) and not grove.felled.has(seed) and not stands(grove.trees, seed)
}

spec fn is_accounted_for(grove: Grove, seed: Int) -> Bool {
  stands(grove.trees, seed) or grove.felled.has(seed) or is_crowded_out(grove, seed)
}

spec fn only_untouched_gave_way(grove: Grove, saved: Snapshot) -> Bool {
  every saved_tree in saved.trees {
    saved_tree.is_untouched() or not grove.gave_way.has(saved_tree.seed)
  }
}

// A later turn silences this tab, and any other leaves it its own.
spec fn follows_turn(earlier: Grove, saved: Snapshot, later: Grove) -> Bool {
  if saved.turn.is_after(earlier.turn) {
    later.turn == saved.turn and not later.is_sounding()
  } else {
    later.turn == earlier.turn
  }
}
