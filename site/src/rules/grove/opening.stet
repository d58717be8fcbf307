// Which trees stand as the page opens.
part of grove

// The grove of an earlier visit, which begins paused, since a page can't make a sound until it's
// touched. The seed is only used if that visit left no tree.
pub fn Grove.open(saved: Snapshot, seed: Int) -> Grove {
  claim is_opened_from(result, saved) and result.turn == saved.turn
  claim every saved_tree in saved.trees { is_accounted_for(result, saved_tree.seed) }

  met = pooling.met_in_either(Set(), saved)
  felled = pooling.felled_in_either(Set(), saved)
  var trees = List<Tree>(), next_seed = saved.first_unused_seed()
  pooling.add_newcomers(edit trees, saved, felled)
  (choices, turn) = (saved.choices, saved.turn)
  if trees.is_empty() {
    return Grove { ..Grove(max(seed, next_seed)), felled, met, choices, turn }
  }

  front = pooling.saved_front(trees, saved) else 0
  is_paused = trees.any(one => one.is_repeating)
  Grove { trees, front, next_seed, felled, met, is_paused, choices, turn }
}

// Adds an earlier visit's grove to the one that the page began while it waited. The saved trees
// have first call on the room, and are paused. A fresh tree that's untouched goes, even if there's
// room.
pub fn Grove.make_way_for(edit self, saved: Snapshot) {
  claim loses_no_tree_unawares(old self, saved, self)
  claim only_untouched_gave_way(self, saved)

  if @met.is_empty() and @felled.is_empty() and @trees.all(one => one.is_untouched()) {
    self = Grove.open(saved, @trees[@front].seed)
    return
  }

  felled = pooling.felled_in_either(@felled, saved)
  @meet(saved)
  var trees = @trees.filter(one => not felled.has(one.seed))
  left_out = pooling.make_way(edit trees, saved, felled, @met)
  @met.extend(left_out)
  @settle(trees, felled, saved)
  @follow_turn(saved)
  if saved.trees.any(saved_tree => saved_tree.is_repeating) { @is_paused = true }
}

// As the page opens, this follows each save that's added. Untouched trees give way to the others
// that were crowded out, whether those are the save's or stood in the grove before it was added.
pub fn Grove.make_room(edit self, saved: Snapshot, earlier: Grove) {
  claim @trees.size == old @trees.size
  claim every was in old @trees {
    was.is_untouched() or any now in @trees { identical(now, was) }
  }

  claim every seed in @gave_way {
    (old @gave_way).has(seed)
      or (any was in old @trees { was.seed == seed and was.is_untouched() })
      or any saved_tree in saved.trees {
        saved_tree.seed == seed and saved_tree.is_untouched() and not earlier.met.has(seed)
      }
  }

  // No untouched tree is left standing in the way of another.
  claim pooling.are_all_touched(@trees) or every saved_tree in saved.trees {
    saved_tree.is_untouched()
      or not is_crowded_out(old self, saved_tree.seed)
      or stands(@trees, saved_tree.seed)
  }

  claim pooling.are_all_touched(@trees) or every one in earlier.trees {
    one.is_untouched() or not is_crowded_out(old self, one.seed) or stands(@trees, one.seed)
  }

  left_out = @crowded_out()
  if left_out.is_empty() { return }
  waiting = pooling.touched_among(left_out, saved, earlier.trees)
  var trees = @trees
  pooling.give_way(edit trees, waiting, @trees[@front].seed)
  @gave_way = pooling.given_way(@gave_way, @trees, trees, saved, earlier.met)
  @next_seed = max(@next_seed, earlier.next_seed)
  @settle(trees, copy @felled, saved)
  @meet(saved)

  // If the tree that was being played is back, it goes on as though it had never left.
  played = earlier.trees[earlier.front].seed
  if left_out.has(played) and @index_of(played) is some(index) {
    (@front, @recorder) = (index, earlier.recorder)
    @new_playing = if @trees[index].is_repeating { none } else { earlier.new_playing }
  }
}
