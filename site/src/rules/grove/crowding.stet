// Which saved trees this visit has met, so that none is left out without a word.
part of grove

// A tree that gave way is to be named after all, if the save shows that it's been touched.
fn Grove.meet(edit self, saved: Snapshot) {
  claim every seed: Int {
    @met.has(seed) == ((old @met).has(seed) or any one in saved.trees { one.seed == seed })
  }

  claim only_untouched_gave_way(self, saved)

  @met.extend(saved.trees.map(one => Int(one.seed)))
  @gave_way =
    @gave_way.filter(seed => saved.trees.all(one => one.seed != seed or one.is_untouched()))
}

// `gone` made room for other trees, and `left_out` had to wait for it. The save's untouched
// newcomers have given way too, if they could only have stood in place of a touched tree.
fn Grove.meet_on_opening(edit self, saved: Snapshot, gone: [Int], left_out: [Tree]) {
  claim every saved_tree in saved.trees { @met.has(saved_tree.seed) }
  claim every one in left_out { @met.has(one.seed) }
  claim only_untouched_gave_way(self, saved)
  claim every seed in @gave_way {
    (old @gave_way).has(seed) or gone.has(seed) or is_untouched_newcomer(old self, saved, seed)
  }

  @gave_way.extend(gone)
  if @trees.all(one => not one.is_untouched()) {
    for one in saved.trees {
      if one.is_untouched() and not @met.has(one.seed) { @gave_way.add(one.seed) }
    }
  }

  @meet(saved)
  @met.extend(left_out.map(one => one.seed))
}

pub fn Grove.knows_of(self, seed: Int) -> Bool { @met.has(seed) or @felled.has(seed) }

// The seeds of the trees for which there was no room.
pub fn Grove.crowded_out(self) -> Set<Int> {
  claim every seed: Int { result.has(seed) == is_crowded_out(self, seed) }

  @met.filter(seed => not @felled.has(seed) and @index_of(seed) is none)
}
