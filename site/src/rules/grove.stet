// All the trees. The one in front is played, and each of the others may repeat its last phrase.
import ./gesture { Gesture }
import ./phrase { Recorder, Source }
import ./snapshot { Seed, Snapshot }
import ./tree { Bite, Tree }
import ./trunk { no_wood_returned }

pub const most_trees = 7

pub type Grove {
  pub readonly trees: List<Tree>,
  pub readonly front: Int,
  pub readonly next_seed: Int,
  // The seeds of the trees that are gone for good. A save that lacks a tree may just be older than
  // it, so only this says that it was felled.
  pub readonly felled: Set<Int> = Set(),
  // While it's paused, no phrase repeats.
  pub readonly is_paused: Bool = false,
  recorder: Recorder = Recorder(),
}
  claim 0 <= @front < @trees.size <= most_trees
  // No two trees have the same seed, and nor will the next.
  claim every i in 0..@trees.size { @trees[i].seed < @next_seed }
  claim is_in_order(@trees)
  // A felled tree isn't standing, and won't be begun again.
  claim every i in 0..@trees.size { not @felled.has(@trees[i].seed) }
  claim every seed in @felled { seed < @next_seed }
  claim every method { hollows_kept(old self, self) }
  claim every method except [fell, take_in] { identical(@felled, old @felled) }

// Trees stand in the order of their seeds, so that every tab lists them alike.
spec fn is_in_order(trees: [Tree]) -> Bool {
  every i in 0..trees.size {
    every j in 0..i { trees[j].seed < trees[i].seed }
  }
}

// Each tree of the earlier grove has either been felled, or still stands with none of its wood
// back. A tree that had been felled still has been.
spec fn hollows_kept(earlier: Grove, later: Grove) -> Bool {
  (every seed in earlier.felled { later.felled.has(seed) }) and every was in earlier.trees {
    later.felled.has(was.seed) or any now in later.trees {
      now.seed == was.seed and no_wood_returned(was.trunk, now.trunk)
    }
  }
}

// So the rule holds over any number of calls, and a tree can't vanish in one to be whole in
// another.
pub proof fn wood_never_returns(first: Grove, between: Grove, last: Grove) {
  require hollows_kept(first, between) and hollows_kept(between, last)
  claim hollows_kept(first, last)
  claim every was in first.trees {
    every now in last.trees {
      if now.seed == was.seed { no_wood_returned(was.trunk, now.trunk) }
    }
  }
}

// Every tree is still in its place, with just the wood that it had.
spec fn untouched(earlier: [Tree], later: [Tree]) -> Bool {
  earlier.size <= later.size and every i in 0..earlier.size {
    later[i].seed == earlier[i].seed and later[i].trunk == earlier[i].trunk
  }
}

pub fn Grove.new(seed: Int) -> Grove {
  Grove { trees: [Tree.grow(seed)], front: 0, next_seed: seed + 1 }
}

// The grove of an earlier visit. The seed is only used if that left no tree.
pub fn Grove.open(saved: Snapshot, seed: Int) -> Grove {
  first = if saved.trees.first() is some(kept) {
    Tree(kept.seed, kept.trunk)
  } else {
    Tree.grow(seed)
  }

  var grove = Grove { next_seed: first.seed + 1, trees: [first], front: 0 }
  grove.take_in(saved)
  grove
}

pub fn Grove.is_full(self) -> Bool { @trees.size == most_trees }

pub fn Grove.has_repeats(self) -> Bool { @trees.any(one => one.is_repeating) }

pub fn Grove.index_of(self, seed: Int) -> Int? { @trees.find_where(one => one.seed == seed) }

// Who is blowing through a tree.
pub fn Grove.source(self, index: Int) -> Source {
  if @trees[index].is_repeating and not @is_paused and @trees[index].phrase is some(last) {
    return :repeating(last)
  }

  if index == @front { :player } else { :nobody }
}

// What each tree is being played with, at a time on the grove's clock.
pub fn Grove.breaths(self, now_ms: Int, played: Gesture) -> List<Gesture> {
  List.filled_by(@trees.size, index => @source(index).gesture_at(now_ms, played))
}

// Blows through each tree for a moment, and returns the tiles that fell from each.
pub fn Grove.sound(edit self, breaths: [Gesture], seconds: F64) -> List<List<Bite>> {
  claim @trees.size == old @trees.size
  claim every i in 0..@trees.size {
    if (old @trees)[i].is_resting { identical(@trees[i], (old @trees)[i]) }
  }

  var fallen = List<List<Bite>>()
  for i in 0..@trees.size { fallen.push(@trees[i].sound(breaths[i], seconds)) }
  fallen
}

// Notes a change in the playing. Playing a trunk takes over from the phrase that it was repeating.
pub fn Grove.hear(edit self, now_ms: Int, played: Gesture) {
  claim untouched(old @trees, @trees)

  @recorder.hear(now_ms, played)
  if played.is_sounding() { @trees[@front].is_repeating = false }
  if @recorder.phrase(now_ms) is some(last) { @trees[@front].phrase = last }
}

// Ends the phrase here, even if a key is still down.
pub fn Grove.end_phrase(edit self, now_ms: Int) {
  claim untouched(old @trees, @trees)

  if @recorder.phrase(now_ms) is some(last) { @trees[@front].phrase = last }
  @recorder = Recorder()
}

// Leaves the front tree repeating its last phrase, and begins another if there's room.
pub fn Grove.leave(edit self) {
  claim untouched(old @trees, @trees)

  if @trees[@front].phrase is none { return }
  @trees[@front].is_repeating = true
  @is_paused = false
  if @is_full() { return }
  seed = @unused_seed()
  @next_seed = seed + 1
  @trees.push(Tree.grow(seed))
  @take_up(seed)
}

// The next seed that gives a name which no tree here has.
fn Grove.unused_seed(self) -> Int {
  claim result >= @next_seed

  for seed in @next_seed..@next_seed + most_trees {
    if @trees.all(other => other.name() != tree.name_of(seed)) { return seed }
  }

  panic("there are more names than trees")
}

pub fn Grove.take_up(edit self, seed: Int) {
  claim identical(@trees, old @trees)

  @front = @index_of(seed) else return
  @recorder = Recorder()
}

pub fn Grove.toggle_rest(edit self, seed: Int) {
  claim untouched(old @trees, @trees)

  index = @index_of(seed) else return
  @trees[index].is_resting = not @trees[index].is_resting
}

pub fn Grove.toggle_repeat(edit self, seed: Int) {
  claim untouched(old @trees, @trees)

  index = @index_of(seed) else return
  @trees[index].is_repeating = not @trees[index].is_repeating and @trees[index].phrase is not none
  if @trees[index].is_repeating { @is_paused = false }
}

pub fn Grove.set_paused(edit self, is_paused: Bool) { @is_paused = is_paused }

// Takes a tree away for good. The one in front stays, so there's always one to play.
pub fn Grove.fell(edit self, seed: Int) {
  spec played = (old @trees)[old @front].seed
  spec falls = seed != played and any was in old @trees { was.seed == seed }
  claim every other: Int {
    @felled.has(other) == ((old @felled).has(other) or (falls and other == seed))
  }

  claim @trees.size == old @trees.size - (if falls { 1 } else { 0 })
  claim every was in old @trees {
    was.seed == seed or any now in @trees { identical(now, was) }
  }

  claim @trees[@front].seed == played
  claim if not falls { identical(self, old self) }

  index = @index_of(seed) else return
  if index == @front { return }
  _ = @trees.remove(index)
  @felled.add(seed)
  if index < @front { @front -= 1 }
}

pub fn Grove.snapshot(self) -> Snapshot {
  Snapshot {
    trees: @trees.map(one => one.snapshot()),
    front: @front,
    next_seed: @next_seed,
    felled: @felled.keys().sorted().map(seed => Seed(seed)),
    was_sounding: @has_repeats() and not @is_paused,
  }
}

// Adds what was saved by another tab. However old that is, it brings back no wood and takes away no
// tree that wasn't felled. If the other tab is sounding this one pauses, so the grove is heard only
// once.
pub fn Grove.take_in(edit self, saved: Snapshot) {
  felled = felled_in_either(@felled, saved)
  var next_seed = max(@next_seed, saved.first_unused_seed())
  var trees = @trees.filter(one => not felled.has(one.seed))
  add_newcomers(edit trees, saved, felled)
  catch_up(edit trees, saved)

  // Two tabs can each fell the tree that the other is playing.
  if trees.is_empty() {
    trees.push(Tree.grow(next_seed))
    next_seed += 1
  }

  played = @trees[@front].seed
  front = front_after(trees, played, saved)
  if trees[front].seed != played { @recorder = Recorder() }
  (@trees, @front, @next_seed, @felled) = (trees, front, next_seed, felled)
  if saved.was_sounding { @is_paused = true }
}

fn felled_in_either(here: Set<Int>, saved: Snapshot) -> Set<Int> {
  claim every seed: Int {
    result.has(seed) == (here.has(seed) or any gone in saved.felled { gone == seed })
  }

  var felled = here
  for seed in saved.felled { felled.add(seed) }
  felled
}

// Adds the saved trees that are new here, for as long as there's room.
fn add_newcomers(edit trees: List<Tree>, saved: Snapshot, felled: Set<Int>) {
  proved require is_in_order(trees) and trees.size <= most_trees
  claim is_in_order(trees) and trees.size <= most_trees
  claim every was in old trees {
    any now in trees { identical(now, was) }
  }

  claim every now in trees {
    (any was in old trees { was.seed == now.seed })
      or (not felled.has(now.seed) and any kept in saved.trees { kept.seed == now.seed })
  }

  for kept in saved.trees {
    is_known = felled.has(kept.seed) or trees.any(one => one.seed == kept.seed)
    if is_known or trees.size == most_trees { continue }
    index = trees.find_where(one => one.seed > kept.seed) else trees.size
    trees.insert(index, Tree(kept.seed, kept.trunk))
  }
}

fn catch_up(edit trees: List<Tree>, saved: Snapshot) {
  claim trees.size == old trees.size
  claim every i in 0..trees.size {
    trees[i].seed == (old trees)[i].seed and no_wood_returned((old trees)[i].trunk, trees[i].trunk)
  }

  for edit one in trees {
    if saved.tree(one.seed) is some(kept) { one.take_in(kept) }
  }
}

// The save chooses the tree in front, unless it doesn't know of the one that's being played.
fn front_after(trees: [Tree], played: Int, saved: Snapshot) -> Int {
  stay = trees.find_where(one => one.seed == played)
  if stay is some(index) and saved.tree(played) is none { return index }
  chosen = saved.trees.get(saved.front) else return stay else 0
  trees.find_where(one => one.seed == chosen.seed) else stay else 0
}
