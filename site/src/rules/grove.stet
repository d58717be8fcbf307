// All the trees. The one in front is played, and each of the others may repeat its last phrase.
import ./gesture { Gesture }
import ./phrase { Recorder, Source }
import ./snapshot { Snapshot }
import ./tree { Bite, Tree }
import ./trunk { no_wood_returned }

pub const most_trees = 7

pub type Grove {
  pub readonly trees: List<Tree>,
  pub readonly front: Int,
  pub readonly next_seed: Int,
  // While it's paused, no phrase repeats.
  pub is_paused: Bool = false,
  recorder: Recorder = Recorder(),
}
  claim 0 <= @front < @trees.size <= most_trees
  // No two trees have the same seed, and nor will the next.
  claim every i in 0..@trees.size { @trees[i].seed < @next_seed }
  claim every i in 0..@trees.size {
    every j in 0..i { @trees[j].seed != @trees[i].seed }
  }

// No tree that's in both groves has any of its wood back in the later.
spec fn hollows_kept(earlier: [Tree], later: [Tree]) -> Bool {
  every i in 0..earlier.size {
    every j in 0..later.size {
      if earlier[i].seed == later[j].seed { no_wood_returned(earlier[i].trunk, later[j].trunk) }
    }
  }
}

// Every tree is still in its place, with just the wood that it had.
spec fn untouched(earlier: [Tree], later: [Tree]) -> Bool {
  earlier.size <= later.size and every i in 0..earlier.size {
    later[i].seed == earlier[i].seed and later[i].trunk == earlier[i].trunk
  }
}

pub fn Grove.new(seed: Int) -> Grove {
  Grove { trees: [Tree.grow(seed)], front: 0, next_seed: seed + 1 }
}

pub fn Grove.is_full(self) -> Bool { @trees.size == most_trees }

pub fn Grove.has_repeats(self) -> Bool { @trees.any(one => one.is_repeating) }

pub fn Grove.index_of(self, seed: Int) -> Int? { @trees.find_where(one => one.seed == seed) }

// Who is blowing through a tree.
pub fn Grove.source(self, index: Int) -> Source {
  if @trees[index].is_repeating and not @is_paused and @trees[index].phrase is some(last) {
    return :repeating(last)
  }

  if index == @front { :player } else { :nobody }
}

// What each tree is being played with, at a time on the grove's clock.
pub fn Grove.breaths(self, now_ms: Int, played: Gesture) -> List<Gesture> {
  List.filled_by(@trees.size, index => @source(index).gesture_at(now_ms, played))
}

// Blows through each tree for a moment, and returns the tiles that fell from each.
pub fn Grove.sound(edit self, breaths: [Gesture], seconds: F64) -> List<List<Bite>> {
  claim @trees.size == old @trees.size and hollows_kept(old @trees, @trees)
  claim every i in 0..@trees.size {
    if (old @trees)[i].is_resting { identical(@trees[i], (old @trees)[i]) }
  }

  var fallen = List<List<Bite>>()
  for i in 0..@trees.size { fallen.push(@trees[i].sound(breaths[i], seconds)) }
  fallen
}

// Notes a change in the playing. Playing a trunk takes over from the phrase that it was repeating.
pub fn Grove.hear(edit self, now_ms: Int, played: Gesture) {
  claim untouched(old @trees, @trees)

  @recorder.hear(now_ms, played)
  if played.is_sounding() { @trees[@front].is_repeating = false }
  if @recorder.phrase(now_ms) is some(last) { @trees[@front].phrase = last }
}

// Ends the phrase here, even if a key is still down.
pub fn Grove.end_phrase(edit self, now_ms: Int) {
  claim untouched(old @trees, @trees)

  if @recorder.phrase(now_ms) is some(last) { @trees[@front].phrase = last }
  @recorder = Recorder()
}

// Leaves the front tree repeating its last phrase, and begins another if there's room.
pub fn Grove.leave(edit self) {
  claim untouched(old @trees, @trees)

  if @trees[@front].phrase is none { return }
  @trees[@front].is_repeating = true
  @is_paused = false
  if @is_full() { return }
  seed = @unused_seed()
  @next_seed = seed + 1
  @trees.push(Tree.grow(seed))
  @take_up(seed)
}

// The next seed that gives a name which no tree here has.
fn Grove.unused_seed(self) -> Int {
  claim result >= @next_seed

  for seed in @next_seed..@next_seed + most_trees {
    if @trees.all(other => other.name() != tree.name_of(seed)) { return seed }
  }

  panic("there are more names than trees")
}

pub fn Grove.take_up(edit self, seed: Int) {
  claim identical(@trees, old @trees)

  @front = @index_of(seed) else return
  @recorder = Recorder()
}

pub fn Grove.toggle_rest(edit self, seed: Int) {
  claim untouched(old @trees, @trees)

  index = @index_of(seed) else return
  @trees[index].is_resting = not @trees[index].is_resting
}

pub fn Grove.toggle_repeat(edit self, seed: Int) {
  claim untouched(old @trees, @trees)

  index = @index_of(seed) else return
  @trees[index].is_repeating = not @trees[index].is_repeating and @trees[index].phrase is not none
  if @trees[index].is_repeating { @is_paused = false }
}

// Takes a tree away for good. The one in front stays, so there's always one to play.
pub fn Grove.fell(edit self, seed: Int) {
  claim hollows_kept(old @trees, @trees)

  index = @index_of(seed) else return
  if index == @front { return }
  _ = @trees.remove(index)
  if index < @front { @front -= 1 }
}

pub fn Grove.snapshot(self) -> Snapshot {
  Snapshot {
    trees: @trees.map(one => one.snapshot()),
    front: @front,
    next_seed: @next_seed,
    was_sounding: @has_repeats() and not @is_paused,
  }
}

// Becomes the grove that was saved, by an earlier visit or another tab. However old that is, it
// brings back no wood. If the other tab is sounding this one pauses, so the grove is heard only
// once.
pub fn Grove.take_in(edit self, saved: Snapshot) {
  claim hollows_kept(old @trees, @trees)

  var trees = List<Tree>(), next_seed = saved.next_seed
  for kept in saved.trees {
    if trees.size == most_trees or trees.any(one => one.seed == kept.seed) { continue }
    var member = if @index_of(kept.seed) is some(i) {
      @trees[i]
    } else {
      Tree(kept.seed, kept.trunk)
    }

    member.take_in(kept)
    trees.push(member)
    next_seed = max(next_seed, kept.seed + 1)
  }

  if trees.is_empty() { return }
  front = saved.front.clamp(0, trees.size - 1)
  if trees[front].seed != @trees[@front].seed { @recorder = Recorder() }
  @trees = trees
  @front = front
  @next_seed = next_seed
  if saved.was_sounding { @is_paused = true }
}
