// What's saved of a grove. It has no voices, since those are always worked out from the trunks.
import json { Json }
import ./note { Stop }
import ./phrase { Phrase, PhraseState }
import ./trunk { Trunk }
import ./turn { Turn }

// A larger one can only come from a damaged save, and would leave no room for the next.
pub type Seed = Int where 0 <= it < 1 << 53

pub data TreeSnapshot {
  seed: Seed,
  // This is written before the trunk, so that a save that's cut short has no trunk without it.
  stop: Stop = Stop {},
  trunk: Trunk,
  is_resting: Bool = false,
  rest_presses: Int = 0,
  phrase: Phrase? = none,
  // Saves from before there were drafts lack this, so their phrases count as kept.
  is_draft: Bool = false,
  phrase_changes: Int = 0,
  is_repeating: Bool = false,
  repeat_changes: Int = 0,
}

pub data Snapshot {
  trees: List<TreeSnapshot> = [],
  front: Int = 0,
  next_seed: Seed = 0,
  felled: List<Seed> = [],
  // Whether phrases were repeating in the tab that saved it. `turn` has taken its place, so it's
  // only for tabs that are still running a version from before turns, which read it and write it.
  was_sounding: Bool = false,
  choices: Int = 0,
  turn: Turn = Turn {},
}

pub Snapshot is Json

pub fn TreeSnapshot.phrase_state(self) -> PhraseState { PhraseState.of(@phrase, @is_draft) }

// Whether it has lost no tile, and keeps no phrase.
pub fn TreeSnapshot.is_untouched(self) -> Bool {
  @trunk.tiles_eaten() == 0 and @phrase_state() != :kept
}

pub fn Snapshot.tree(self, seed: Int) -> read TreeSnapshot? {
  claim (result is none) == every one in @trees { one.seed != seed }
  claim if result is some(found) {
    found.seed == seed and any one in @trees { identical(one, found) }
  }

  @trees.first_where(one => one.seed == seed)
}

pub spec fn Snapshot.has_felled(self, seed: Int) -> Bool {
  any gone in @felled { gone == seed }
}

// This is `next_seed`, unless that has been damaged.
pub fn Snapshot.first_unused_seed(self) -> Int {
  claim every one in @trees { one.seed < result }
  claim every seed in @felled { seed < result }

  var unused: Int = @next_seed
  for one in @trees { unused = max(unused, one.seed + 1) }
  for seed in @felled { unused = max(unused, seed + 1) }
  unused
}
