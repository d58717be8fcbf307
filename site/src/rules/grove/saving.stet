// What the grove hands over for saving, and how it takes in another tab's save.
part of grove

pub fn Grove.snapshot(self) -> Snapshot {
  claim is_saved_in(self, result) and result.turn == @turn

  Snapshot {
    trees: @trees.map(one => one.snapshot()),
    front: @front,
    next_seed: @next_seed,
    felled: @felled.keys().sorted().map(seed => Seed(seed)),
    was_sounding: @is_sounding(),
    choices: @choices,
    turn: @turn,
  }
}

// Adds what was saved by another tab. However old that is, it brings back no wood and takes away no
// tree that wasn't felled. If any other tab has since begun sounding this one pauses, so the grove
// is heard only once.
pub fn Grove.take_in(edit self, saved: Snapshot) {
  claim follows_turn(old self, saved, self)

  // The tab that was resumed last goes on.
  claim if saved.turn != Turn {}
      and not saved.turn.is_after(old @turn)
      and (old self).is_sounding() {
    not @is_paused
  }

  claim every seed: Int {
    @felled.has(seed) == ((old @felled).has(seed) or saved.has_felled(seed))
  }

  claim every was in old @trees {
    saved.has_felled(was.seed) or any now in @trees { has_caught_up(was, saved, now) }
  }

  claim every saved_tree in saved.trees {
    @felled.has(saved_tree.seed) or @trees.size == most_trees or stands(@trees, saved_tree.seed)
  }

  claim every saved_tree in saved.trees { is_accounted_for(self, saved_tree.seed) }
  claim only_untouched_gave_way(self, saved)
  claim every now in @trees {
    if not stands(old @trees, now.seed) and saved.tree(now.seed) is some(saved_tree) {
      is_saved_as(now, saved_tree)
    }
  }

  var pool = Pool.of(@trees, @felled, @next_seed, saved)
  pool.begin_if_empty()
  @settle(pool, @front_in(pool, @trees[@front].seed, saved))
  @follow_turn(saved)
  @meet(saved)
}

// Which of a pool's trees is to be in front, where this one was. The save chooses, unless it's
// behind or doesn't know of that tree.
fn Grove.front_in(self, pool: Pool, seed: Int, saved: Snapshot) -> Int {
  stay = pool.trees.find_where(one => one.seed == seed)
  if stay is some(index) and (saved.choices < @choices or saved.tree(seed) is none) { return index }
  saved_front(pool, saved) else stay else 0
}

fn saved_front(pool: Pool, saved: Snapshot) -> Int? {
  chosen = try saved.trees.get(saved.front)
  pool.trees.find_where(one => one.seed == chosen.seed)
}

// Makes a pool's trees the grove's own. They don't set a silent grove sounding.
fn Grove.settle(edit self, take pool: Pool, front: Int) {
  was_sounding = @is_sounding()
  if pool.trees[front].seed != @trees[@front].seed { @drop_playing() }
  if pool.trees[front].is_repeating { @new_playing = none }
  Pool { trees, felled, next_seed } = take pool
  (@trees, @front, @next_seed, @felled) = (trees, front, next_seed, felled)
  if @has_repeats() and not was_sounding { @is_paused = true }
}
