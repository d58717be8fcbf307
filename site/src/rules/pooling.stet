// The steps by which a grove's trees are pooled with those of a save.
import ./grove { most_trees }
import ./snapshot { Snapshot }
import ./tree { Tree, has_taken_in, is_saved_as }

// Trees stand in the order of their seeds, so that every tab lists them alike.
pub spec fn is_in_order(trees: [Tree]) -> Bool {
  every i in 0..trees.size {
    every j in 0..i { trees[j].seed < trees[i].seed }
  }
}

pub spec fn stands(trees: [Tree], seed: Int) -> Bool {
  any one in trees { one.seed == seed }
}

pub spec fn has_caught_up(was: Tree, saved: Snapshot, now: Tree) -> Bool {
  if saved.tree(was.seed) is some(saved_tree) {
    has_taken_in(was, saved_tree, now)
  } else {
    identical(now, was)
  }
}

pub fn felled_in_either(here: Set<Int>, saved: Snapshot) -> Set<Int> {
  claim every seed: Int {
    result.has(seed) == (here.has(seed) or saved.has_felled(seed))
  }

  var felled = here
  for seed in saved.felled { felled.add(seed) }
  felled
}

pub fn met_in_either(take here: Set<Int>, saved: Snapshot) -> Set<Int> {
  claim every seed: Int {
    result.has(seed)
      == (here.has(seed) or any saved_tree in saved.trees { saved_tree.seed == seed })
  }

  var met = here
  for saved_tree in saved.trees { met.add(saved_tree.seed) }
  met
}

pub fn catch_up(edit trees: List<Tree>, saved: Snapshot) {
  claim trees.size == old trees.size
  claim every i in 0..trees.size {
    trees[i].seed == (old trees)[i].seed and has_caught_up((old trees)[i], saved, trees[i])
  }

  for edit one in trees {
    if saved.tree(one.seed) is some(saved_tree) { one.take_in(saved_tree) }
  }
}

// Adds the saved trees that are new here, for as long as there's room.
pub fn add_newcomers(edit trees: List<Tree>, saved: Snapshot, felled: Set<Int>) {
  proved require is_in_order(trees) and trees.size <= most_trees
  claim is_in_order(trees) and trees.size <= most_trees
  claim every was in old trees {
    any now in trees { identical(now, was) }
  }

  claim every now in trees {
    stands(old trees, now.seed)
      or (not felled.has(now.seed)
        and saved.tree(now.seed) is some(saved_tree)
        and is_saved_as(now, saved_tree))
  }

  spec is_crowded = old trees.size + saved.trees.size > most_trees
  claim every saved_tree in saved.trees {
    felled.has(saved_tree.seed)
      or stands(trees, saved_tree.seed)
      or (is_crowded and trees.size == most_trees)
  }

  for at, saved_tree in saved.trees {
    invariant trees.size <= old trees.size + at

    is_known = felled.has(saved_tree.seed) or trees.any(one => one.seed == saved_tree.seed)
    if is_known or trees.size == most_trees { continue }

    // An earlier tree with this seed would already have been added.
    prove saved.tree(saved_tree.seed) is some(first) and identical(first, saved_tree)
    index = trees.find_where(one => one.seed > saved_tree.seed) else trees.size
    trees.insert(index, Tree.restore(saved_tree))
  }
}

// Pools the trees that have been met with the save's. The fresh ones that have been touched then
// get the room that's left, the most eaten first. Returns the seeds of those that got none.
pub fn make_way(
  edit trees: List<Tree>,
  saved: Snapshot,
  felled: Set<Int>,
  met: Set<Int>,
) -> List<Int> {
  proved require is_in_order(trees) and trees.size <= most_trees
  proved require every saved_tree in saved.trees { met.has(saved_tree.seed) }
  claim is_in_order(trees) and trees.size <= most_trees
  claim every now in trees {
    stands(old trees, now.seed) or (not felled.has(now.seed) and saved.tree(now.seed) is not none)
  }

  claim every was in old trees {
    if met.has(was.seed) {
      any now in trees { has_caught_up(was, saved, now) }
    }
  }

  claim every was in old trees {
    if not met.has(was.seed) and not was.is_untouched() {
      (any now in trees { identical(now, was) })
        or (trees.size == most_trees and not stands(trees, was.seed) and result.has(was.seed))
    }
  }

  waiting = trees.filter(one => not met.has(one.seed) and not one.is_untouched())
  trees.retain(one => met.has(one.seed))
  catch_up(edit trees, saved)
  add_newcomers(edit trees, saved, felled)
  put_back(edit trees, waiting.sorted_by(one => -one.trunk.tiles_eaten()))
  waiting.map(one => one.seed).filter(seed => trees.all(one => one.seed != seed))
}

fn put_back(edit trees: List<Tree>, waiting: [Tree]) {
  proved require is_in_order(trees) and trees.size <= most_trees
  claim is_in_order(trees) and old trees.size <= trees.size <= most_trees
  claim every was in old trees {
    any now in trees { identical(now, was) }
  }

  claim every now in trees {
    (any was in old trees { identical(now, was) }) or any one in waiting { identical(now, one) }
  }

  claim trees.size == most_trees or every one in waiting { stands(trees, one.seed) }

  for one in waiting {
    if trees.size == most_trees or trees.any(other => other.seed == one.seed) { continue }
    trees.insert(trees.find_where(other => other.seed > one.seed) else trees.size, one)
  }
}

// The trees with these seeds that have been touched: the save's, and then the most eaten of ours.
pub fn touched_among(seeds: Set<Int>, saved: Snapshot, ours: [Tree]) -> List<Tree> {
  claim every one in result {
    seeds.has(one.seed)
      and not one.is_untouched()
      and (stands(ours, one.seed) or saved.tree(one.seed) is not none)
  }

  claim every saved_tree in saved.trees {
    saved_tree.is_untouched() or not seeds.has(saved_tree.seed) or stands(result, saved_tree.seed)
  }

  claim every one in ours {
    one.is_untouched() or not seeds.has(one.seed) or stands(result, one.seed)
  }

  both = saved.trees.map(saved_tree => Tree.restore(saved_tree))
    + ours.sorted_by(one => -one.trunk.tiles_eaten())
  both.filter(one => seeds.has(one.seed) and not one.is_untouched())
}

// Finds room for each waiting tree in place of an untouched one, for as long as there are any. The
// one that's being played is the last to go.
pub fn give_way(edit trees: List<Tree>, waiting: [Tree], played: Int) {
  proved require is_in_order(trees)
  proved require every one in waiting { not one.is_untouched() and not stands(trees, one.seed) }
  claim is_in_order(trees) and trees.size == old trees.size
  claim every was in old trees {
    was.is_untouched() or any now in trees { identical(now, was) }
  }

  claim every now in trees {
    (any was in old trees { identical(now, was) }) or any one in waiting { identical(now, one) }
  }

  claim every was in old trees {
    every now in trees { now.seed != was.seed or identical(now, was) }
  }

  claim are_all_touched(trees) or every one in waiting { stands(trees, one.seed) }

  for at, one in waiting {
    invariant every i in 0..at { stands(trees, waiting[i].seed) }
    invariant every now in trees {
      (any was in old trees { identical(now, was) })
        or any other in waiting { identical(now, other) }
    }

    if trees.any(other => other.seed == one.seed) { continue }
    last = trees.find_last_where(other => other.is_untouched()) else return
    leaving =
      trees.find_last_where(other => other.is_untouched() and other.seed != played) else last
    prove stands(old trees, trees[leaving].seed)
    swap_in(edit trees, leaving, one)
  }
}

fn swap_in(edit trees: List<Tree>, leaving: Int, one: Tree) {
  proved require is_in_order(trees) and 0 <= leaving < trees.size and not stands(trees, one.seed)
  claim is_in_order(trees) and trees.size == old trees.size
  claim any now in trees { identical(now, one) }
  claim every now in trees {
    identical(now, one) or any was in old trees { identical(now, was) }
  }

  claim every i, was in old trees {
    i == leaving or any now in trees { identical(now, was) }
  }

  _ = trees.remove(leaving)
  trees.insert(trees.find_where(other => other.seed > one.seed) else trees.size, one)
}

pub fn are_all_touched(trees: [Tree]) -> Bool { trees.all(one => not one.is_untouched()) }

// Adds the seeds of the trees that have gone, and of the save's untouched newcomers, if they could
// only have stood in place of a touched one.
pub fn given_way(
  take seeds: Set<Int>,
  before: [Tree],
  after: [Tree],
  saved: Snapshot,
  met: Set<Int>,
) -> Set<Int> {
  claim every seed in result {
    seeds.has(seed)
      or (stands(before, seed) and not stands(after, seed))
      or any saved_tree in saved.trees {
        saved_tree.seed == seed and saved_tree.is_untouched() and not met.has(seed)
      }
  }

  var gone = seeds
  for was in before {
    if after.all(one => one.seed != was.seed) { gone.add(was.seed) }
  }

  for saved_tree in saved.trees {
    if are_all_touched(after) and saved_tree.is_untouched() and not met.has(saved_tree.seed) {
      gone.add(saved_tree.seed)
    }
  }

  gone
}

// The save chooses the tree in front, unless it's behind or doesn't know of the one being played.
pub fn front_after(trees: [Tree], played: Int, saved: Snapshot, is_behind: Bool) -> Int {
  stay = trees.find_where(one => one.seed == played)
  if stay is some(index) and (is_behind or saved.tree(played) is none) { return index }
  saved_front(trees, saved) else stay else 0
}

pub fn saved_front(trees: [Tree], saved: Snapshot) -> Int? {
  chosen = try saved.trees.get(saved.front)
  trees.find_where(one => one.seed == chosen.seed)
}
