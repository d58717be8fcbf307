// What the grove hands over for saving, and how it takes in another tab's save.
part of grove

pub fn Grove.snapshot(self) -> Snapshot {
  claim is_saved_in(self, result) and result.turn == @turn

  Snapshot {
    trees: @trees.map(one => one.snapshot()),
    front: @front,
    next_seed: @next_seed,
    felled: @felled.keys().sorted().map(seed => Seed(seed)),
    was_sounding: @is_sounding(),
    choices: @choices,
    turn: @turn,
  }
}

// Adds what was saved by another tab. However old that is, it brings back no wood and takes away no
// tree that wasn't felled. If any other tab has since begun sounding this one pauses, so the grove
// is heard only once.
pub fn Grove.take_in(edit self, saved: Snapshot) {
  claim if saved.turn.is_after(old @turn) {
    @turn == saved.turn and not @is_sounding()
  } else {
    @turn == old @turn
  }

  // The tab that was resumed last goes on.
  claim if saved.turn != Turn {}
      and not saved.turn.is_after(old @turn)
      and (old self).is_sounding() {
    not @is_paused
  }

  claim every seed: Int {
    @felled.has(seed) == ((old @felled).has(seed) or saved.has_felled(seed))
  }

  claim every was in old @trees {
    saved.has_felled(was.seed) or any now in @trees { has_caught_up(was, saved, now) }
  }

  claim every saved_tree in saved.trees {
    @felled.has(saved_tree.seed) or @trees.size == most_trees or stands(@trees, saved_tree.seed)
  }

  claim every saved_tree in saved.trees { is_accounted_for(self, saved_tree.seed) }
  claim only_untouched_gave_way(self, saved)
  claim every now in @trees {
    if not stands(old @trees, now.seed) and saved.tree(now.seed) is some(saved_tree) {
      is_saved_as(now, saved_tree)
    }
  }

  felled = pooling.felled_in_either(@felled, saved)
  var trees = @trees.filter(one => not felled.has(one.seed))
  pooling.catch_up(edit trees, saved)
  pooling.add_newcomers(edit trees, saved, felled)
  @settle(trees, felled, saved)
  @follow_turn(saved)
  @meet(saved)
}

// Takes on the trees that have been pooled with a save's, and chooses which is in front.
fn Grove.settle(edit self, take trees: List<Tree>, felled: Set<Int>, saved: Snapshot) {
  proved require is_in_order(trees) and trees.size <= most_trees
  proved require every one in trees {
    not felled.has(one.seed) and (one.seed < @next_seed or saved.tree(one.seed) is not none)
  }

  proved require every seed in felled { @felled.has(seed) or saved.has_felled(seed) }

  var next_seed = max(@next_seed, saved.first_unused_seed())

  // Two tabs can each fell the tree that the other is playing.
  if trees.is_empty() {
    trees.push(Tree.grow(next_seed))
    next_seed += 1
  }

  played = @trees[@front].seed
  was_sounding = @is_sounding()
  front = pooling.front_after(trees, played, saved, saved.choices < @choices)
  if trees[front].seed != played { @recorder = Recorder() }
  if trees[front].seed != played or trees[front].is_repeating { @new_playing = none }
  (@trees, @front, @next_seed, @felled) = (trees, front, next_seed, felled)
  if @has_repeats() and not was_sounding { @is_paused = true }
}
