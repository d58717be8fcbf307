// Which saved trees this visit has met, so that none is left out without a word.
part of grove

// A tree that gave way is to be named after all, if the save shows that it's been touched.
fn Grove.meet(edit self, saved: Snapshot) {
  claim every seed: Int {
    @met.has(seed) == ((old @met).has(seed) or any one in saved.trees { one.seed == seed })
  }

  claim only_untouched_gave_way(self, saved)

  @met.extend(saved.trees.map(one => Int(one.seed)))
  @gave_way =
    @gave_way.filter(seed => saved.trees.all(one => one.seed != seed or one.is_untouched()))
}

pub fn Grove.knows_of(self, seed: Int) -> Bool { @met.has(seed) or @felled.has(seed) }

// The seeds of the trees for which there was no room.
pub fn Grove.crowded_out(self) -> Set<Int> {
  claim every seed: Int { result.has(seed) == is_crowded_out(self, seed) }

  @met.filter(seed => not @felled.has(seed) and @index_of(seed) is none)
}
