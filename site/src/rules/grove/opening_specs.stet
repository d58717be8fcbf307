// The words in which the claims of opening.stet are stated, and how its steps add up to them.
part of grove

// A tree that isn't felled goes only if it's untouched or fresh. One that isn't both goes only from
// a full grove, and one that has been touched is listed.
spec fn loses_no_tree_unawares(earlier: Grove, saved: Snapshot, later: Grove) -> Bool {
  (every seed: Int {
    later.felled.has(seed) == (earlier.felled.has(seed) or saved.has_felled(seed))
  })
    and (every saved_tree in saved.trees { is_accounted_for(later, saved_tree.seed) })
    and every was in earlier.trees {
      saved.has_felled(was.seed)
        or (any now in later.trees { has_caught_up(was, saved, now) })
        or (was.is_untouched() and (later.is_full() or not earlier.met.has(was.seed)))
        or (not earlier.met.has(was.seed) and later.is_full() and is_crowded_out(later, was.seed))
    }
}

spec fn are_all_touched(trees: [Tree]) -> Bool {
  every one in trees { not one.is_untouched() }
}

// No untouched tree is left standing in the way of one that has been touched.
spec fn leaves_none_in_the_way(earlier: Grove, saved: Snapshot, later: Grove) -> Bool {
  are_ours_in = every was in earlier.trees {
    was.is_untouched() or later.felled.has(was.seed) or stands(later.trees, was.seed)
  }

  are_newcomers_in = every seed: Int {
    if saved.tree(seed) is some(saved_tree) and not stands(earlier.trees, seed) {
      saved_tree.is_untouched() or later.felled.has(seed) or stands(later.trees, seed)
    }
  }

  are_all_touched(later.trees) or (are_ours_in and are_newcomers_in)
}

// The save's other trees are added as they were saved, unless they're felled or the grove is full.
spec fn adds_trees_as_saved(earlier: Grove, saved: Snapshot, later: Grove) -> Bool {
  (every saved_tree in saved.trees {
    later.felled.has(saved_tree.seed) or later.is_full() or stands(later.trees, saved_tree.seed)
  })
    and every now in later.trees {
      stands(earlier.trees, now.seed)
        or saved.tree(now.seed) is none
        or any saved_tree in saved.trees { is_saved_as(now, saved_tree) }
    }
}

spec fn is_untouched_in(trees: [Tree], seed: Int) -> Bool {
  any one in trees { one.seed == seed and one.is_untouched() }
}

spec fn is_untouched_newcomer(grove: Grove, saved: Snapshot, seed: Int) -> Bool {
  not grove.met.has(seed) and any one in saved.trees { one.seed == seed and one.is_untouched() }
}

// The pool has lost nothing, and each fresh tree is in it, unless it's felled or there's no room.
spec fn has_added_fresh(was: Pool, fresh: [Tree], now: Pool, left_out: [Tree]) -> Bool {
  identical(now.felled, was.felled)
    and now.next_seed >= was.next_seed
    and now.trees.size >= was.trees.size
    and (every one in was.trees { holds(now.trees, one) })
    and (every one in now.trees { holds(was.trees, one) or holds(fresh, one) })
    and (every one in fresh {
      now.felled.has(one.seed) or holds(now.trees, one) or holds(left_out, one)
    })
    and (every one in left_out { holds(fresh, one) and now.lacks(one.seed) })
    and (now.is_full() or left_out.is_empty())
}

// Trees are waiting only if the pool is full, and the fresh ones among them have been touched.
spec fn is_ready_for_room(pool: Pool, left_out: [Tree], saved: Snapshot) -> Bool {
  (every one in left_out {
    one.seed < pool.next_seed and pool.lacks(one.seed) and not one.is_untouched()
  })
    and (every one in saved.trees { one.seed < pool.next_seed })
    and (pool.is_full()
      or (left_out.is_empty() and every one in saved.trees { not pool.lacks(one.seed) }))
}

// The grove has the pool's trees, except that untouched ones have made room for those that were
// waiting, for as long as there were any.
spec fn has_made_room(pool: Pool, left_out: [Tree], saved: Snapshot, later: Grove) -> Bool {
  are_all_in = (every one in left_out { stands(later.trees, one.seed) })
    and every one in saved.trees {
      one.is_untouched() or not pool.lacks(one.seed) or stands(later.trees, one.seed)
    }

  identical(later.felled, pool.felled)
    and later.trees.size == max(pool.trees.size, 1)
    and (every was in pool.trees {
      holds(later.trees, was) or (was.is_untouched() and later.is_full())
    })
    and (every was in pool.trees {
      every now in later.trees { now.seed != was.seed or identical(now, was) }
    })
    and (every now in later.trees {
      holds(pool.trees, now)
        or holds(left_out, now)
        or (pool.trees.is_empty() and saved.tree(now.seed) is none)
        or any saved_tree in saved.trees { is_saved_as(now, saved_tree) }
    })
    and (every one in left_out { later.met.has(one.seed) })
    and (every one in saved.trees { later.met.has(one.seed) })
    and (are_all_touched(later.trees) or are_all_in)
}

proof fn reopening_loses_no_tree(
  earlier: Grove,
  saved: Snapshot,
  known: [Tree],
  fresh: [Tree],
  pooled: Pool,
  filled: Pool,
  left_out: [Tree],
  later: Grove,
) {
  require every was in earlier.trees {
    if earlier.is_fresh(was, saved) {
      was.is_untouched() or holds(fresh, was)
    } else {
      holds(known, was)
    }
  }

  require every one in known { holds(earlier.trees, one) }
  require every one in fresh {
    holds(earlier.trees, one) and earlier.is_fresh(one, saved) and not one.is_untouched()
  }

  require is_pool_of(known, earlier.felled, saved, pooled)
  require has_added_fresh(pooled, fresh, filled, left_out)
  require has_made_room(filled, left_out, saved, later)
  claim loses_no_tree_unawares(earlier, saved, later)
  claim leaves_none_in_the_way(earlier, saved, later)

  prove every was in known {
    filled.felled.has(was.seed) or any now in filled.trees {
      has_caught_up(was, saved, now) and (was.is_untouched() or not now.is_untouched())
    }
  }

  prove every now in filled.trees { stands(earlier.trees, now.seed) or is_as_in(saved, now) }
  prove every one in left_out {
    every now in later.trees { now.seed != one.seed or identical(now, one) }
  }

  prove every one in fresh {
    later.felled.has(one.seed)
      or holds(later.trees, one)
      or (later.is_full() and are_all_touched(later.trees) and is_crowded_out(later, one.seed))
  }

  prove every was in known {
    later.felled.has(was.seed)
      or (any now in later.trees { has_caught_up(was, saved, now) })
      or (was.is_untouched() and later.is_full())
  }
}
