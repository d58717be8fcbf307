// Which trees stand as the page opens. By then it has begun a fresh tree, which may have been
// played while it waited, and each copy of the saved grove may have trees that the other lacks.
// Room is given out in this order:
//
// 1. The trees that stand already, unless they're fresh.
// 2. The copy's other trees, from the top of its list.
// 3. The fresh trees that have been touched, the most eaten first. Any other fresh tree goes.
// 4. If a touched tree is still waiting, it takes the place of an untouched one.
part of grove

// The grove of an earlier visit, which begins paused, since a page can't make a sound until it's
// touched. The seed is only used if that visit left no tree.
pub fn Grove.open(saved: Snapshot, seed: Int) -> Grove {
  claim is_opened_from(result, saved) and result.turn == saved.turn
  claim every saved_tree in saved.trees { is_accounted_for(result, saved_tree.seed) }

  pool = Pool.of([], Set(), 0, saved)
  (trees, felled, next_seed) = (pool.trees, pool.felled, pool.next_seed)
  met = Set.of(saved.trees.map(one => Int(one.seed)))
  (choices, turn) = (saved.choices, saved.turn)
  if trees.is_empty() {
    return Grove { ..Grove(max(seed, next_seed)), felled, met, choices, turn }
  }

  front = saved_front(pool, saved) else 0
  is_paused = trees.any(one => one.is_repeating)
  Grove { trees, front, next_seed, felled, met, is_paused, choices, turn }
}

// Adds an earlier visit's grove, paused, to the one that the page began while it waited.
pub fn Grove.reopen(edit self, saved: Snapshot) {
  claim loses_no_tree_unawares(old self, saved, self)
  claim only_untouched_gave_way(self, saved) and leaves_none_in_the_way(old self, saved, self)

  // A grove in which nothing has been done has no say. Only a damaged save has too many trees to
  // be opened as it is.
  if @met.is_empty() and @felled.is_empty() and @trees.all(one => one.is_untouched()) {
    seed = @trees[@front].seed
    is_too_large = saved.trees.size > most_trees
    self = if is_too_large { Grove(seed) } else { Grove.open(saved, seed) }
    if is_too_large {
      @finish_opening(Pool.of([], Set(), @next_seed, saved), [], saved)
    }

    return
  }

  known = @trees.filter(one => not @is_fresh(one, saved))
  fresh = @trees.filter(one => @is_fresh(one, saved) and not one.is_untouched())
  var pool = Pool.of(known, @felled, @next_seed, saved)
  spec pooled = pool
  left_out = add_while_room(edit pool, fresh)
  spec filled = pool
  @finish_opening(pool, left_out, saved)
  if saved.trees.any(one => one.is_repeating) { @is_paused = true }
  proof reopening_loses_no_tree(old self, saved, known, fresh, pooled, filled, left_out, self)
}

// Adds the spare copy to a grove that was opened from a whole save. No tree counts as fresh here,
// since any that has been begun since is part of that grove.
pub fn Grove.top_up(edit self, spare: Snapshot) {
  claim loses_no_tree_unawares(old self, spare, self)
  claim only_untouched_gave_way(self, spare) and leaves_none_in_the_way(old self, spare, self)
  claim every was in old @trees {
    was.is_untouched() or spare.has_felled(was.seed) or stands(@trees, was.seed)
  }

  claim adds_trees_as_saved(old self, spare, self) and follows_turn(old self, spare, self)

  @finish_opening(Pool.of(@trees, @felled, @next_seed, spare), [], spare)
}

fn Grove.is_fresh(self, one: Tree, saved: Snapshot) -> Bool {
  not @met.has(one.seed) and saved.tree(one.seed) is none
}

// Gives the fresh trees what room there is, the most eaten first, and returns those that got none.
fn add_while_room(edit pool: Pool, fresh: [Tree]) -> List<Tree> {
  proved require is_in_order(fresh)
  proved require every one in fresh {
    one.seed < pool.next_seed and not stands(pool.trees, one.seed)
  }

  claim has_added_fresh(old pool, fresh, pool, result)

  ranked = most_eaten_first(fresh)
  for at, one in ranked {
    invariant pool.is_full() or every i in 0..at { not pool.lacks(ranked[i].seed) }

    if not pool.is_full() and pool.lacks(one.seed) { pool.add(one) }
  }

  fresh.filter(one => pool.lacks(one.seed))
}

fn most_eaten_first(trees: [Tree]) -> List<Tree> {
  trees.sorted_by(one => -one.trunk.tiles_eaten())
}

// Makes room for the touched trees that the pool lacks, and then makes it the grove's own.
// `left_out` has those of them that are fresh.
fn Grove.finish_opening(edit self, take pool: Pool, left_out: [Tree], saved: Snapshot) {
  proved require is_ready_for_room(pool, left_out, saved)
  claim has_made_room(old pool, left_out, saved, self) and follows_turn(old self, saved, self)
  claim only_untouched_gave_way(self, saved)
  claim every seed in @gave_way {
    (old @gave_way).has(seed)
      or is_untouched_in((old pool).trees, seed)
      or is_untouched_newcomer(old self, saved, seed)
  }

  pool.begin_if_empty()
  played = @trees[@front].seed
  chosen = pool.trees[@front_in(pool, played, saved)].seed
  had_repeats = pool.trees.any(one => one.is_repeating)
  waiting = waiting_for_room(pool, saved, left_out)
  prove waiting.is_empty() or (pool.lacks(waiting[0].seed) and pool.is_full())
  gone = make_room(edit pool, waiting, chosen)

  // A fresh tree that's being played goes on, even if it had to wait for room.
  goes_on = left_out.any(one => one.seed == played) and not pool.lacks(played)
  if chosen != played and not goes_on { @drop_playing() }
  @settle(pool, @front_in(pool, if goes_on { played } else { chosen }, saved))

  // A repeating tree that had to wait doesn't keep the grove sounding by itself.
  if @has_repeats() and not had_repeats { @is_paused = true }
  @follow_turn(saved)
  @meet_on_opening(saved, gone, left_out)
}

// The save's touched trees that the pool lacks, and then the fresh ones, the most eaten first.
fn waiting_for_room(pool: Pool, saved: Snapshot, left_out: [Tree]) -> List<Tree> {
  claim every one in result {
    holds(left_out, one)
      or (pool.lacks(one.seed)
        and not one.is_untouched()
        and any saved_tree in saved.trees { is_saved_as(one, saved_tree) })
  }

  claim every one in left_out { holds(result, one) }
  claim every saved_tree in saved.trees {
    saved_tree.is_untouched() or not pool.lacks(saved_tree.seed) or stands(result, saved_tree.seed)
  }

  lacking = saved.trees.filter(one => pool.lacks(one.seed) and not one.is_untouched())
  lacking.map(one => Tree.restore(one)) + most_eaten_first(left_out)
}

// Each waiting tree takes the place of an untouched one, for as long as there are any. The lowest
// in the list goes first, and the one in front last. Returns the seeds of those that went.
fn make_room(edit pool: Pool, waiting: [Tree], front_seed: Int) -> List<Int> {
  proved require every one in waiting {
    one.seed < pool.next_seed and pool.lacks(one.seed) and not one.is_untouched()
  }

  claim identical(pool.felled, old pool.felled) and pool.trees.size == old pool.trees.size
  claim if waiting.is_empty() { identical(pool, old pool) and result.is_empty() }
  claim every seed in result { is_untouched_in(old pool.trees, seed) }
  claim every was in old pool.trees { was.is_untouched() or holds(pool.trees, was) }
  claim every now in pool.trees { holds(old pool.trees, now) or holds(waiting, now) }
  claim every was in old pool.trees {
    every now in pool.trees { now.seed != was.seed or identical(now, was) }
  }

  claim are_all_touched(pool.trees) or every one in waiting { stands(pool.trees, one.seed) }

  var gone = List<Int>()
  for at, one in waiting {
    invariant every i in 0..at { stands(pool.trees, waiting[i].seed) }
    invariant every now in pool.trees { holds(old pool.trees, now) or holds(waiting, now) }

    if not pool.lacks(one.seed) { continue }
    last = pool.trees.find_last_where(other => other.is_untouched()) else break
    leaving = pool.trees.find_last_where(other => other.is_untouched() and other.seed != front_seed)
      else last
    gone.push(pool.trees[leaving].seed)
    pool.replace(leaving, one)
  }

  gone
}
