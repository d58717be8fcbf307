// All the trees. The one in front is played, and each of the others may repeat its last phrase.
import ./gesture { Gesture }
import ./note { Note }
import ./phrase { Phrase, Recorder, Source, Step }
import ./snapshot { Seed, Snapshot }
import ./tree { Bite, Tree, has_chosen, has_taken_in, is_arranged, is_saved_as }
import ./trunk { no_wood_returned }
import ./turn { Turn }

part grove/playing
part grove/count
part grove/turns
part grove/saving
part grove/pooling
part grove/crowding
part grove/opening
part grove/specs
part grove/opening_specs

pub const most_trees = 7

pub type Grove {
  pub readonly trees: List<Tree>,
  pub readonly front: Int,
  pub readonly next_seed: Int,
  // The seeds of the trees that are gone for good. A save that lacks a tree may just be older than
  // it, so only this says that it was felled.
  pub readonly felled: Set<Int> = Set(),
  // The seeds of all the saved trees that this visit has met, whether or not there was room, and of
  // those that they crowded out. Any other tree is fresh.
  met: Set<Int> = Set(),
  // The seeds of the untouched trees that gave way as the page opened. They go without a notice,
  // unless a save shows that they've been touched after all.
  pub readonly gave_way: Set<Int> = Set(),
  // While it's paused, no phrase repeats.
  pub readonly is_paused: Bool = false,
  // When the count was at its top, on the page's clock. No save holds it.
  pub readonly top_ms: Int = 0,
  // How often the player has chosen the tree in front, paused or resumed. A save that has counted
  // fewer is behind, and has no say in which is in front.
  choices: Int = 0,
  // The latest turn that this tab knows of, which is its own for as long as it's sounding.
  turn: Turn = Turn {},
  recorder: Recorder = Recorder(),
  // The last phrase that was played since this trunk came to the front, or was set repeating. No
  // save holds it.
  new_playing: Phrase? = none,
}
  claim 0 <= @front < @trees.size <= most_trees
  // No two trees have the same seed, and nor will the next.
  claim every i in 0..@trees.size { @trees[i].seed < @next_seed }
  claim is_in_order(@trees)
  // A felled tree isn't standing, and won't be begun again.
  claim every i in 0..@trees.size { not @felled.has(@trees[i].seed) }
  claim every seed in @felled { seed < @next_seed }
  claim @new_playing is none or not @trees[@front].is_repeating
  claim every method except [settle, reopen, top_up, finish_opening] {
    hollows_stay(old self, self)
  }
  claim every method { (old @met).all(seed => @met.has(seed)) }
  claim every method except [reopen, top_up, finish_opening, meet_on_opening] {
    @gave_way.all(seed => (old @gave_way).has(seed))
  }
  claim every method except [fell, settle, take_in, reopen, top_up, finish_opening] {
    identical(@felled, old @felled)
  }
  claim every method except [toggle_rest, settle, take_in, reopen, top_up, finish_opening] {
    rests_stay(old self, self)
  }
  claim every method except [choose_note, settle, take_in, reopen, top_up, finish_opening] {
    stops_stay(old self, self)
  }
  claim every method except [
    hear,
    end_phrase,
    take_over,
    leave,
    toggle_repeat,
    arrange,
    settle,
    take_in,
    reopen,
    top_up,
    finish_opening,
  ] { phrases_stay(old self, self) }
  claim every method except [leave, arrange, settle, take_in, reopen, top_up, finish_opening] {
    kept_phrases_stay(old self, self)
  }
  // Only the player sets a silent grove sounding, and a tab never sounds on another's turn.
  claim every method except [leave, toggle_repeat, set_paused] {
    if @is_sounding() { (old self).is_sounding() and @turn == old @turn }
  }
  // A silent grove begins to sound only on a new turn.
  claim every method {
    if @is_sounding() and not (old self).is_sounding() { @turn.is_after(old @turn) }
  }
  claim every method except [reopen] { not (old @turn).is_after(@turn) }
  // The count runs on for as long as the grove sounds.
  claim every method except [count_from] {
    if @is_sounding() and (old self).is_sounding() { @top_ms == old @top_ms }
  }

pub fn Grove.new(seed: Int) -> Grove {
  Grove { trees: [Tree.grow(seed)], front: 0, next_seed: seed + 1 }
}

pub fn Grove.is_full(self) -> Bool { @trees.size == most_trees }

pub fn Grove.index_of(self, seed: Int) -> Int? { @trees.find_where(one => one.seed == seed) }

// Blows through each tree for a moment, and returns the tiles that fell from each.
pub fn Grove.sound(edit self, breaths: [Gesture], seconds: F64) -> List<List<Bite>> {
  claim @trees.size == old @trees.size
  claim every i in 0..@trees.size {
    if (old @trees)[i].is_resting { identical(@trees[i], (old @trees)[i]) }
  }

  var fallen = List<List<Bite>>()
  for i in 0..@trees.size { fallen.push(@trees[i].sound(breaths[i], seconds)) }
  fallen
}

pub fn Grove.take_up(edit self, seed: Int) {
  claim identical(@trees, old @trees)

  index = @index_of(seed) else return
  if index != @front { @new_playing = none }
  @front = index
  @choices += 1
  @recorder = Recorder()
}

pub fn Grove.toggle_rest(edit self, seed: Int) {
  claim has_same_wood(old @trees, @trees)
  claim every i, was in old @trees {
    if was.seed == seed {
      @trees[i].is_resting != was.is_resting and @trees[i].rest_presses > was.rest_presses
    } else {
      identical(@trees[i], was)
    }
  }

  index = @index_of(seed) else return
  @trees[index].toggle_rest()
}

// Choosing isn't playing either, so it changes one tree's stopping note and nothing else at all.
pub fn Grove.choose_note(edit self, seed: Int, note: Note?, date_ms: Int) {
  claim identical(self, Grove { ..old self, trees: @trees }) and @trees.size == old @trees.size
  claim every i, was in old @trees {
    if was.seed == seed {
      has_chosen(was, note, date_ms, @trees[i])
    } else {
      identical(@trees[i], was)
    }
  }

  index = @index_of(seed) else return
  @trees[index].choose_note(note, date_ms)
}

// Takes a tree away for good. The one in front stays, so there's always one to play.
pub fn Grove.fell(edit self, seed: Int) {
  spec played = (old @trees)[old @front].seed
  spec falls = seed != played and any was in old @trees { was.seed == seed }
  claim every other: Int {
    @felled.has(other) == ((old @felled).has(other) or (falls and other == seed))
  }

  claim @trees.size == old @trees.size - (if falls { 1 } else { 0 })
  claim every was in old @trees {
    was.seed == seed or any now in @trees { identical(now, was) }
  }

  claim @trees[@front].seed == played
  claim if not falls { identical(self, old self) }

  index = @index_of(seed) else return
  if index == @front { return }
  _ = @trees.remove(index)
  @felled.add(seed)
  if index < @front { @front -= 1 }
}
