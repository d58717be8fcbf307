// Which trees stand as the page opens. By then it has begun a fresh tree, which may have been
// played while it waited, and each copy of the saved grove may have trees that the other lacks.
// Room is given out in this order:
//
// 1. The trees that stand already, unless they're fresh.
// 2. The copy's other trees, from the top of its list.
// 3. The fresh trees that have been touched, the most eaten first. Any other fresh tree goes.
// 4. If a touched tree is still waiting, it takes the place of an untouched one.
part of grove

// The grove of an earlier visit, which begins paused, since a page can't make a sound until it's
// touched. The seed is only used if that visit left no tree.
pub fn Grove.open(saved: Snapshot, seed: Int) -> Grove {
  claim is_opened_from(result, saved) and result.turn == saved.turn
  claim every saved_tree in saved.trees { is_accounted_for(result, saved_tree.seed) }

  pool = Pool.of([], Set(), 0, saved)
  (trees, felled, next_seed) = (pool.trees, pool.felled, pool.next_seed)
  met = Set.of(saved.trees.map(one => Int(one.seed)))
  (choices, turn) = (saved.choices, saved.turn)
  if trees.is_empty() {
    return Grove { ..Grove(max(seed, next_seed)), felled, met, choices, turn }
  }

  front = saved_front(pool, saved) else 0
  is_paused = trees.any(one => one.is_repeating)
  Grove { trees, front, next_seed, felled, met, is_paused, choices, turn }
}

// Adds an earlier visit's grove, paused, to the one that the page began while it waited.
pub fn Grove.reopen(edit self, saved: Snapshot) {
  claim loses_no_tree_unawares(old self, saved, self)
  claim only_untouched_gave_way(self, saved) and leaves_none_in_the_way(old self, saved, self)

  // A grove in which nothing has been done has no say. Only a damaged save has too many trees to
  // be opened as it is.
  if @met.is_empty() and @felled.is_empty() and @trees.all(one => one.is_untouched()) {
    seed = @trees[@front].seed
    is_too_large = saved.trees.size > most_trees
    self = if is_too_large { Grove(seed) } else { Grove.open(saved, seed) }
    if is_too_large {
      @finish_opening(Pool.of([], Set(), @next_seed, saved), [], saved)
    }

    return
  }

  known = @trees.filter(one => not @is_fresh(one, saved))
  var pool = Pool.of(known, @felled, @next_seed, saved)
  fresh = @trees.filter(one => @is_fresh(one, saved) and not one.is_untouched())
  left_out = add_while_room(edit pool, fresh)
  prove every was in @trees {
    if @is_fresh(was, saved) { was.is_untouched() or holds(fresh, was) } else { holds(known, was) }
  }

  prove every was in known {
    pool.felled.has(was.seed) or any now in pool.trees {
      has_caught_up(was, saved, now) and (was.is_untouched() or not now.is_untouched())
    }
  }

  prove every now in pool.trees { stands(@trees, now.seed) or is_as_in(saved, now) }
  @finish_opening(pool, left_out, saved)
  prove every one in left_out {
    every now in @trees { now.seed != one.seed or identical(now, one) }
  }

  prove every one in fresh {
    @felled.has(one.seed)
      or holds(@trees, one)
      or (@is_full() and are_all_touched(@trees) and is_crowded_out(self, one.seed))
  }

  prove every was in known {
    @felled.has(was.seed)
      or (any now in @trees { has_caught_up(was, saved, now) })
      or (was.is_untouched() and @is_full())
  }

  if saved.trees.any(one => one.is_repeating) { @is_paused = true }
}

// Adds the spare copy to a grove that was opened from a whole save. No tree counts as fresh here,
// since any that has been begun since is part of that grove.
pub fn Grove.top_up(edit self, spare: Snapshot) {
  claim loses_no_tree_unawares(old self, spare, self)
  claim only_untouched_gave_way(self, spare) and leaves_none_in_the_way(old self, spare, self)
  claim every was in old @trees {
    was.is_untouched() or spare.has_felled(was.seed) or stands(@trees, was.seed)
  }

  claim adds_trees_as_saved(old self, spare, self) and follows_turn(old self, spare, self)

  @finish_opening(Pool.of(@trees, @felled, @next_seed, spare), [], spare)
}

fn Grove.is_fresh(self, one: Tree, saved: Snapshot) -> Bool {
  not @met.has(one.seed) and saved.tree(one.seed) is none
}

// Gives the fresh trees what room there is, the most eaten first, and returns those that got none.
fn add_while_room(edit pool: Pool, fresh: [Tree]) -> List<Tree> {
  proved require is_in_order(fresh)
  proved require every one in fresh {
    one.seed < pool.next_seed and not stands(pool.trees, one.seed)
  }

  claim identical(pool.felled, old pool.felled) and pool.next_seed >= old pool.next_seed
  claim pool.trees.size >= old pool.trees.size
  claim every was in old pool.trees { holds(pool.trees, was) }
  claim every now in pool.trees { holds(old pool.trees, now) or holds(fresh, now) }
  claim every one in fresh {
    pool.felled.has(one.seed) or holds(pool.trees, one) or holds(result, one)
  }

  claim every one in result { holds(fresh, one) and pool.lacks(one.seed) }
  claim pool.is_full() or result.is_empty()

  ranked = most_eaten_first(fresh)
  for at, one in ranked {
    invariant pool.is_full() or every i in 0..at { not pool.lacks(ranked[i].seed) }

    if not pool.is_full() and pool.lacks(one.seed) { pool.add(one) }
  }

  fresh.filter(one => pool.lacks(one.seed))
}

fn most_eaten_first(trees: [Tree]) -> List<Tree> {
  trees.sorted_by(one => -one.trunk.tiles_eaten())
}

// Makes room for the touched trees that the pool lacks, and then makes it the grove's own.
// `left_out` has those of them that are fresh.
fn Grove.finish_opening(edit self, take pool: Pool, left_out: [Tree], saved: Snapshot) {
  proved require every one in left_out {
    one.seed < pool.next_seed and pool.lacks(one.seed) and not one.is_untouched()
  }

  proved require every saved_tree in saved.trees { saved_tree.seed < pool.next_seed }
  proved require pool.is_full()
    or (left_out.is_empty() and every saved_tree in saved.trees { not pool.lacks(saved_tree.seed) })
  claim identical(@felled, (old pool).felled) and follows_turn(old self, saved, self)
  claim @trees.size == max((old pool).trees.size, 1)
  claim every was in (old pool).trees { holds(@trees, was) or (was.is_untouched() and @is_full()) }
  claim every now in @trees {
    holds((old pool).trees, now)
      or holds(left_out, now)
      or ((old pool).trees.is_empty() and saved.tree(now.seed) is none)
      or any saved_tree in saved.trees { is_saved_as(now, saved_tree) }
  }

  claim every one in left_out { @met.has(one.seed) }
  claim every saved_tree in saved.trees { @met.has(saved_tree.seed) }
  claim only_untouched_gave_way(self, saved)
  claim every seed in @gave_way {
    (old @gave_way).has(seed)
      or (any was in (old pool).trees { was.seed == seed and was.is_untouched() })
      or any saved_tree in saved.trees {
        saved_tree.seed == seed and saved_tree.is_untouched() and not (old @met).has(seed)
      }
  }

  claim are_all_touched(@trees) or every one in left_out { stands(@trees, one.seed) }
  claim are_all_touched(@trees) or every saved_tree in saved.trees {
    saved_tree.is_untouched()
      or not (old pool).lacks(saved_tree.seed)
      or stands(@trees, saved_tree.seed)
  }

  pool.begin_if_empty()
  played = @trees[@front].seed
  chosen = pool.trees[@front_in(pool, played, saved)].seed
  had_repeats = pool.trees.any(one => one.is_repeating)
  waiting = waiting_for_room(pool, saved, left_out)
  prove waiting.is_empty() or (pool.lacks(waiting[0].seed) and pool.is_full())
  gone = make_room(edit pool, waiting, chosen)
  prove every seed in gone {
    any was in (old pool).trees { was.seed == seed and was.is_untouched() }
  }

  outranked = outranked_newcomers(pool, saved, @met)
  @gave_way.extend(gone)
  @gave_way.extend(outranked)
  spec gave_way = @gave_way
  prove every seed in gave_way {
    (old @gave_way).has(seed) or gone.has(seed) or outranked.has(seed)
  }

  // A fresh tree that's being played goes on, even if it had to wait for room.
  goes_on = left_out.any(one => one.seed == played) and not pool.lacks(played)
  if chosen != played and not goes_on { @drop_playing() }
  @settle(pool, @front_in(pool, if goes_on { played } else { chosen }, saved))

  // A repeating tree that had to wait doesn't keep the grove sounding by itself.
  if @has_repeats() and not had_repeats { @is_paused = true }
  @follow_turn(saved)
  @meet(saved)
  @met.extend(left_out.map(one => one.seed))
  prove every seed in @gave_way { gave_way.has(seed) }
}

// The save's touched trees that the pool lacks, and then the fresh ones, the most eaten first.
fn waiting_for_room(pool: Pool, saved: Snapshot, left_out: [Tree]) -> List<Tree> {
  claim every one in result {
    holds(left_out, one)
      or (pool.lacks(one.seed)
        and not one.is_untouched()
        and any saved_tree in saved.trees { is_saved_as(one, saved_tree) })
  }

  claim every one in left_out { holds(result, one) }
  claim every saved_tree in saved.trees {
    saved_tree.is_untouched() or not pool.lacks(saved_tree.seed) or stands(result, saved_tree.seed)
  }

  lacking = saved.trees.filter(one => pool.lacks(one.seed) and not one.is_untouched())
  lacking.map(one => Tree.restore(one)) + most_eaten_first(left_out)
}

// Each waiting tree takes the place of an untouched one, for as long as there are any. The lowest
// in the list goes first, and the one in front last. Returns the seeds of those that went.
fn make_room(edit pool: Pool, waiting: [Tree], front_seed: Int) -> List<Int> {
  proved require every one in waiting {
    one.seed < pool.next_seed and pool.lacks(one.seed) and not one.is_untouched()
  }

  claim identical(pool.felled, old pool.felled) and pool.trees.size == old pool.trees.size
  claim if waiting.is_empty() { identical(pool, old pool) and result.is_empty() }
  claim every seed in result {
    any was in old pool.trees { was.seed == seed and was.is_untouched() }
  }

  claim every was in old pool.trees { was.is_untouched() or holds(pool.trees, was) }
  claim every now in pool.trees { holds(old pool.trees, now) or holds(waiting, now) }
  claim every was in old pool.trees {
    every now in pool.trees { now.seed != was.seed or identical(now, was) }
  }

  claim are_all_touched(pool.trees) or every one in waiting { stands(pool.trees, one.seed) }

  var gone = List<Int>()
  for at, one in waiting {
    invariant every i in 0..at { stands(pool.trees, waiting[i].seed) }
    invariant every now in pool.trees { holds(old pool.trees, now) or holds(waiting, now) }

    if not pool.lacks(one.seed) { continue }
    last = pool.trees.find_last_where(other => other.is_untouched()) else break
    leaving = pool.trees.find_last_where(other => other.is_untouched() and other.seed != front_seed)
      else last
    gone.push(pool.trees[leaving].seed)
    pool.replace(leaving, one)
  }

  gone
}

// The seeds of the save's untouched newcomers, if they could only stand in place of a touched tree.
fn outranked_newcomers(pool: Pool, saved: Snapshot, met: Set<Int>) -> List<Int> {
  claim every seed in result {
    not met.has(seed)
      and any saved_tree in saved.trees { saved_tree.seed == seed and saved_tree.is_untouched() }
  }

  if pool.trees.any(one => one.is_untouched()) { return [] }
  saved.trees.filter(one => one.is_untouched() and not met.has(one.seed)).map(one => Int(one.seed))
}
