// The steps by which a grove's trees are pooled with those of a save.
part of grove

// The trees that a grove is about to have. It's like a grove, but may be empty and has no front.
type Pool { trees: List<Tree>, felled: Set<Int>, next_seed: Int }
  claim is_in_order(@trees) and @trees.size <= most_trees
  claim every one in @trees { one.seed < @next_seed and not @felled.has(one.seed) }
  claim every seed in @felled { seed < @next_seed }
  claim every method {
    identical(@felled, old @felled) and @next_seed >= old @next_seed
  }
  claim every method except [replace] {
    every was in old @trees { holds(@trees, was) }
  }

// Our trees catch up with the save, or go if either has felled them. Its other trees are then added
// for as long as there's room.
fn Pool.of(ours: [Tree], felled_here: Set<Int>, next_seed: Int, saved: Snapshot) -> Pool {
  proved require is_in_order(ours) and ours.size <= most_trees
  proved require every one in ours { one.seed < next_seed }
  proved require every seed in felled_here { seed < next_seed }
  claim is_pool_of(ours, felled_here, saved, result) and result.next_seed >= next_seed

  var felled = felled_here
  for seed in saved.felled { felled.add(seed) }
  var trees = ours.filter(one => not felled.has(one.seed))
  catch_up(edit trees, saved)
  var pool = Pool { trees, felled, next_seed: max(next_seed, saved.first_unused_seed()) }
  pool.add_newcomers(saved)
  pool
}

fn catch_up(edit trees: List<Tree>, saved: Snapshot) {
  claim trees.size == old trees.size
  claim every i in 0..trees.size {
    trees[i].seed == (old trees)[i].seed and has_caught_up((old trees)[i], saved, trees[i])
  }

  claim every i in 0..trees.size { (old trees)[i].is_untouched() or not trees[i].is_untouched() }

  for edit one in trees {
    if saved.tree(one.seed) is some(saved_tree) { one.take_in(saved_tree) }
  }
}

fn Pool.add_newcomers(edit self, saved: Snapshot) {
  proved require every saved_tree in saved.trees { saved_tree.seed < @next_seed }
  claim every now in @trees { stands(old @trees, now.seed) or is_as_in(saved, now) }

  spec is_crowded = old @trees.size + saved.trees.size > most_trees
  claim every saved_tree in saved.trees {
    @felled.has(saved_tree.seed)
      or stands(@trees, saved_tree.seed)
      or (is_crowded and @trees.size == most_trees)
  }

  for at, saved_tree in saved.trees {
    invariant @trees.size <= old @trees.size + at

    if @is_full() or not @lacks(saved_tree.seed) { continue }

    // An earlier tree with this seed would already have been added.
    prove saved.tree(saved_tree.seed) is some(first) and identical(first, saved_tree)
    @add(Tree.restore(saved_tree))
  }
}

fn Pool.is_full(self) -> Bool { @trees.size == most_trees }

// Whether a tree neither stands here nor has been felled.
fn Pool.lacks(self, seed: Int) -> Bool {
  not @felled.has(seed) and @trees.all(one => one.seed != seed)
}

fn Pool.add(edit self, one: Tree) {
  proved require not @is_full() and @lacks(one.seed) and one.seed < @next_seed
  claim @trees.size == old @trees.size + 1 and holds(@trees, one)
  claim every now in @trees { identical(now, one) or holds(old @trees, now) }

  @trees.insert(@trees.find_where(other => other.seed > one.seed) else @trees.size, one)
}

fn Pool.replace(edit self, leaving: Int, one: Tree) {
  proved require 0 <= leaving < @trees.size and @lacks(one.seed) and one.seed < @next_seed
  claim @trees.size == old @trees.size and holds(@trees, one)
  claim every now in @trees { identical(now, one) or holds(old @trees, now) }
  claim every i, was in old @trees { i == leaving or holds(@trees, was) }

  _ = @trees.remove(leaving)
  @add(one)
}

// Two tabs can each fell the tree that the other is playing.
fn Pool.begin_if_empty(edit self) {
  claim not @trees.is_empty()
  claim identical(self, old self) or every now in @trees { now.seed == old @next_seed }

  if not @trees.is_empty() { return }
  @trees.push(Tree.grow(@next_seed))
  @next_seed += 1
}
