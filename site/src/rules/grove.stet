// All the trees. The one in front is played, and each of the others may repeat its last phrase.
import ./gesture { Gesture }
import ./note { Note }
import ./phrase { Phrase, Recorder, Source, Step }
import ./pooling { has_caught_up, is_in_order, stands }
import ./snapshot { Seed, Snapshot }
import ./tree { Bite, Tree, has_chosen, is_arranged, is_saved_as }
import ./trunk { no_wood_returned }
import ./turn { Turn }

pub const most_trees = 7

pub type Grove {
  pub readonly trees: List<Tree>,
  pub readonly front: Int,
  pub readonly next_seed: Int,
  // The seeds of the trees that are gone for good. A save that lacks a tree may just be older than
  // it, so only this says that it was felled.
  pub readonly felled: Set<Int> = Set(),
  // The seeds of all the saved trees that this visit has met, whether or not there was room, and of
  // those that they crowded out. Any other tree is fresh.
  met: Set<Int> = Set(),
  // The seeds of the untouched trees that gave way as the page opened. They go without a notice,
  // unless a save shows that they've been touched after all.
  pub readonly gave_way: Set<Int> = Set(),
  // While it's paused, no phrase repeats.
  pub readonly is_paused: Bool = false,
  // When the count was at its top, on the page's clock. No save holds it.
  pub readonly top_ms: Int = 0,
  // How often the player has chosen the tree in front, paused or resumed. A save that has counted
  // fewer is behind, and has no say in which is in front.
  choices: Int = 0,
  // The latest turn that this tab knows of, which is its own for as long as it's sounding.
  turn: Turn = Turn {},
  recorder: Recorder = Recorder(),
  // The last phrase that was played since this trunk came to the front, or was set repeating. No
  // save holds it.
  new_playing: Phrase? = none,
}
  claim 0 <= @front < @trees.size <= most_trees
  // No two trees have the same seed, and nor will the next.
  claim every i in 0..@trees.size { @trees[i].seed < @next_seed }
  claim is_in_order(@trees)
  // A felled tree isn't standing, and won't be begun again.
  claim every i in 0..@trees.size { not @felled.has(@trees[i].seed) }
  claim every seed in @felled { seed < @next_seed }
  claim @new_playing is none or not @trees[@front].is_repeating
  claim every method except [settle, make_way_for, make_room] { hollows_stay(old self, self) }
  claim every method { (old @met).all(seed => @met.has(seed)) }
  claim every method except [make_room] { @gave_way.all(seed => (old @gave_way).has(seed)) }
  claim every method except [fell, settle, take_in, make_way_for] {
    identical(@felled, old @felled)
  }
  claim every method except [toggle_rest, settle, take_in, make_way_for] {
    rests_stay(old self, self)
  }
  claim every method except [choose_note, settle, take_in, make_way_for] {
    stops_stay(old self, self)
  }
  claim every method except [
    hear,
    end_phrase,
    take_over,
    leave,
    toggle_repeat,
    arrange,
    settle,
    take_in,
    make_way_for,
  ] { phrases_stay(old self, self) }
  claim every method except [leave, arrange, settle, take_in, make_way_for] {
    kept_phrases_stay(old self, self)
  }
  // Only the player sets a silent grove sounding, and a tab never sounds on another's turn.
  claim every method except [leave, toggle_repeat, set_paused] {
    if @is_sounding() { (old self).is_sounding() and @turn == old @turn }
  }
  // A silent grove begins to sound only on a new turn.
  claim every method {
    if @is_sounding() and not (old self).is_sounding() { @turn.is_after(old @turn) }
  }
  claim every method except [make_way_for] { not (old @turn).is_after(@turn) }
  // The count runs on for as long as the grove sounds.
  claim every method except [count_from] {
    if @is_sounding() and (old self).is_sounding() { @top_ms == old @top_ms }
  }

spec fn begins_from_top(earlier: Grove, later: Grove, now_ms: Int) -> Bool {
  if later.is_sounding() and not earlier.is_sounding() { later.count_at(now_ms) == 0 } else { true }
}

// Each tree of the earlier grove has either been felled, or still stands with none of its wood
// back. A tree that had been felled still has been.
spec fn hollows_stay(earlier: Grove, later: Grove) -> Bool {
  (every seed in earlier.felled { later.felled.has(seed) }) and every was in earlier.trees {
    later.felled.has(was.seed) or any now in later.trees {
      now.seed == was.seed and no_wood_returned(was.trunk, now.trunk)
    }
  }
}

// So the rule holds over any number of calls, and a tree can't vanish in one to be whole in
// another.
pub proof fn wood_never_returns(first: Grove, between: Grove, last: Grove) {
  require hollows_stay(first, between) and hollows_stay(between, last)
  claim hollows_stay(first, last)
  claim every was in first.trees {
    every now in last.trees {
      if now.seed == was.seed { no_wood_returned(was.trunk, now.trunk) }
    }
  }
}

// No termites have been rested or woken, and a resting tree has the same wood and voice.
spec fn rests_stay(earlier: Grove, later: Grove) -> Bool {
  every was in earlier.trees {
    every now in later.trees {
      if now.seed == was.seed {
        now.is_resting == was.is_resting
          and now.rest_presses == was.rest_presses
          and (not was.is_resting
            or (identical(now.trunk, was.trunk) and identical(now.voice, was.voice)))
      }
    }
  }
}

// No stopping note has changed, and a tree that had stopped has the same wood and voice.
spec fn stops_stay(earlier: Grove, later: Grove) -> Bool {
  every was in earlier.trees {
    every now in later.trees {
      if now.seed == was.seed {
        now.stop == was.stop
          and (not was.has_stopped()
            or (identical(now.trunk, was.trunk) and identical(now.voice, was.voice)))
      }
    }
  }
}

spec fn phrases_stay(earlier: Grove, later: Grove) -> Bool {
  every was in earlier.trees {
    every now in later.trees {
      if now.seed == was.seed { identical(now.phrase, was.phrase) }
    }
  }
}

// A kept phrase is still kept, and its count is the same, so it has no more say in another tab.
spec fn kept_phrases_stay(earlier: Grove, later: Grove) -> Bool {
  every was in earlier.trees {
    every now in later.trees {
      if now.seed == was.seed and was.phrase_state() == :kept {
        now.phrase_state() == :kept
          and identical(now.phrase, was.phrase)
          and now.phrase_changes == was.phrase_changes
      }
    }
  }
}

// Every tree is still in its place, with just the wood that it had.
spec fn has_same_wood(earlier: [Tree], later: [Tree]) -> Bool {
  earlier.size <= later.size and every i in 0..earlier.size {
    later[i].seed == earlier[i].seed and later[i].trunk == earlier[i].trunk
  }
}

pub fn Grove.new(seed: Int) -> Grove {
  Grove { trees: [Tree.grow(seed)], front: 0, next_seed: seed + 1 }
}

pub fn Grove.is_full(self) -> Bool { @trees.size == most_trees }

pub fn Grove.has_repeats(self) -> Bool { @trees.any(one => one.is_repeating) }

pub fn Grove.is_sounding(self) -> Bool { @has_repeats() and not @is_paused }

// Whether the front trunk has both a kept phrase and new playing.
pub fn Grove.has_two_phrases(self) -> Bool {
  @trees[@front].phrase_state() == :kept and @new_playing is not none
}

pub fn Grove.index_of(self, seed: Int) -> Int? { @trees.find_where(one => one.seed == seed) }

spec fn is_crowded_out(grove: Grove, seed: Int) -> Bool {
  grove.met.has(seed) and not grove.felled.has(seed) and not stands(grove.trees, seed)
}

spec fn is_accounted_for(grove: Grove, seed: Int) -> Bool {
  stands(grove.trees, seed) or grove.felled.has(seed) or is_crowded_out(grove, seed)
}

spec fn only_untouched_gave_way(grove: Grove, saved: Snapshot) -> Bool {
  every saved_tree in saved.trees {
    saved_tree.is_untouched() or not grove.gave_way.has(saved_tree.seed)
  }
}

pub fn Grove.knows_of(self, seed: Int) -> Bool { @met.has(seed) or @felled.has(seed) }

// The seeds of the trees for which there was no room.
pub fn Grove.crowded_out(self) -> Set<Int> {
  claim every seed: Int { result.has(seed) == is_crowded_out(self, seed) }

  @met.filter(seed => not @felled.has(seed) and @index_of(seed) is none)
}

// Who is blowing through a tree.
pub fn Grove.source(self, index: Int) -> Source {
  if @trees[index].is_repeating and not @is_paused and @trees[index].phrase is some(last) {
    return :repeating(last)
  }

  if index == @front { :player } else { :nobody }
}

// How far the count has come from its top, at a time on the page's clock.
pub fn Grove.count_at(self, now_ms: Int) -> Int { now_ms - @top_ms }

pub fn Grove.count_from(edit self, now_ms: Int) {
  @top_ms = now_ms
  @recorder.count_from(now_ms)
}

// The length of the phrase on the highest other tree whose repeat switch is on.
fn Grove.lead_ms(self, index: Int) -> Int? {
  lead = try @trees.first_where(other => other.is_repeating and other.seed != @trees[index].seed)
  lead.phrase?.length_ms
}

// What each tree is being played with, at a time on the page's clock.
pub fn Grove.breaths(self, now_ms: Int, played: Gesture) -> List<Gesture> {
  List.filled_by(@trees.size, index => @source(index).gesture_at(@count_at(now_ms), played))
}

// Blows through each tree for a moment, and returns the tiles that fell from each.
pub fn Grove.sound(edit self, breaths: [Gesture], seconds: F64) -> List<List<Bite>> {
  claim @trees.size == old @trees.size
  claim every i in 0..@trees.size {
    if (old @trees)[i].is_resting { identical(@trees[i], (old @trees)[i]) }
  }

  var fallen = List<List<Bite>>()
  for i in 0..@trees.size { fallen.push(@trees[i].sound(breaths[i], seconds)) }
  fallen
}

// Notes a change in the playing. Playing a trunk takes over from the phrase that it was repeating.
pub fn Grove.hear(edit self, now_ms: Int, played: Gesture) {
  claim has_same_wood(old @trees, @trees)
  claim (@trees[@front].phrase_state() == :kept) == ((old @trees)[@front].phrase_state() == :kept)

  // Only a breath changes a draft, and only on the trunk that it's blown through.
  spec is_breath = played.is_sounding() or (old @recorder).is_sounding()
  claim every i, was in old @trees { (is_breath and i == @front) or identical(@trees[i], was) }

  if not played.is_sounding() and not @recorder.is_sounding() { return }
  is_answering = not @is_paused and @lead_ms(@front) is not none
  @recorder.hear(now_ms, played, top_ms: if is_answering { @top_ms } else { none })
  @take_over(now_ms)
}

fn Grove.take_over(edit self, now_ms: Int) {
  last = @recorder.phrase(now_ms) else return
  @trees[@front].set_repeating(false)
  @trees[@front].learn(last)
  @new_playing = last
}

// Ends the phrase here, even if a key is still down.
pub fn Grove.end_phrase(edit self, now_ms: Int) {
  claim has_same_wood(old @trees, @trees)
  claim every i, was in old @trees {
    ((old @recorder).is_sounding() and i == @front) or identical(@trees[i], was)
  }

  claim (@trees[@front].phrase_state() == :kept) == ((old @trees)[@front].phrase_state() == :kept)

  if @recorder.is_sounding() { @take_over(now_ms) }
  @recorder = Recorder()
}

// A draft has been fitted to its lead, and any other phrase is just as it was.
spec fn keeps_its_phrase(was: Tree, now: Tree, lead_ms: Int?) -> Bool {
  if was.phrase_state() == :draft and was.phrase is some(draft) {
    now.phrase == draft.fitted(lead_ms)
  } else {
    identical(now.phrase, was.phrase)
  }
}

// Leaves the front tree repeating the new playing, or else the phrase that it has, and begins
// another if there's room.
pub fn Grove.leave(edit self, now_ms: Int, date_ms: Int = 0) {
  claim has_same_wood(old @trees, @trees)
  claim begins_from_top(old self, self, now_ms)
  spec left = old @front
  claim every i, was in old @trees { i == left or identical(@trees[i], was) }
  claim if (old self).has_two_phrases() and (old @new_playing) is some(played) {
    @trees[left].phrase == played.fitted((old self).lead_ms(left))
  } else {
    keeps_its_phrase((old @trees)[left], @trees[left], (old self).lead_ms(left))
  }

  claim if @trees[left].phrase is not none {
    @trees[left].is_repeating and @trees[left].phrase_state() == :kept
  }

  lead_ms = @lead_ms(@front)
  if @has_two_phrases() and @new_playing is some(last) { @trees[@front].keep(last, lead_ms) }
  @trees[@front].keep_draft(lead_ms)
  @new_playing = none
  if @trees[@front].phrase is none { return }
  @set_paused(false, now_ms, date_ms: date_ms)
  @trees[@front].set_repeating(true)
  if @is_full() { return }
  seed = @unused_seed()
  @next_seed = seed + 1
  @trees.push(Tree.grow(seed))
  @take_up(seed)
}

// The next seed that gives a name which no tree here has.
fn Grove.unused_seed(self) -> Int {
  claim result >= @next_seed

  for seed in @next_seed..@next_seed + most_trees {
    if @trees.all(other => other.name() != tree.name_of(seed)) { return seed }
  }

  panic("there are more names than trees")
}

pub fn Grove.take_up(edit self, seed: Int) {
  claim identical(@trees, old @trees)

  index = @index_of(seed) else return
  if index != @front { @new_playing = none }
  @front = index
  @choices += 1
  @recorder = Recorder()
}

pub fn Grove.toggle_rest(edit self, seed: Int) {
  claim has_same_wood(old @trees, @trees)
  claim every i, was in old @trees {
    if was.seed == seed {
      @trees[i].is_resting != was.is_resting and @trees[i].rest_presses > was.rest_presses
    } else {
      identical(@trees[i], was)
    }
  }

  index = @index_of(seed) else return
  @trees[index].toggle_rest()
}

pub fn Grove.toggle_repeat(edit self, seed: Int, now_ms: Int, date_ms: Int = 0) {
  claim has_same_wood(old @trees, @trees)
  claim begins_from_top(old self, self, now_ms)
  claim every i, was in old @trees {
    if was.seed == seed {
      keeps_its_phrase(was, @trees[i], (old self).lead_ms(i))
    } else {
      identical(@trees[i], was)
    }
  }

  index = @index_of(seed) else return
  lead_ms = @lead_ms(index)
  @trees[index].keep_draft(lead_ms)
  is_repeating = not @trees[index].is_repeating and @trees[index].phrase is not none
  if is_repeating { @set_paused(false, now_ms, date_ms: date_ms) }
  @trees[index].set_repeating(is_repeating)
  if index == @front { @new_playing = none }
}

// Arranging isn't playing, so it changes one kept phrase and nothing else at all.
pub fn Grove.arrange(edit self, seed: Int, step: Step, date_ms: Int) {
  claim identical(self, Grove { ..old self, trees: @trees }) and @trees.size == old @trees.size
  claim every i, was in old @trees {
    if was.seed == seed {
      is_arranged(was, step, date_ms, @trees[i])
    } else {
      identical(@trees[i], was)
    }
  }

  index = @index_of(seed) else return
  @trees[index].arrange(step, date_ms)
}

// Choosing isn't playing either, so it changes one tree's stopping note and nothing else at all.
pub fn Grove.choose_note(edit self, seed: Int, note: Note?, date_ms: Int) {
  claim identical(self, Grove { ..old self, trees: @trees }) and @trees.size == old @trees.size
  claim every i, was in old @trees {
    if was.seed == seed {
      has_chosen(was, note, date_ms, @trees[i])
    } else {
      identical(@trees[i], was)
    }
  }

  index = @index_of(seed) else return
  @trees[index].choose_note(note, date_ms)
}

// Resuming takes a turn. Its date ranks it against those that this tab hasn't heard of.
pub fn Grove.set_paused(edit self, is_paused: Bool, now_ms: Int, date_ms: Int = 0) {
  claim begins_from_top(old self, self, now_ms)

  if not is_paused and not @is_sounding() { @count_from(now_ms) }
  if not is_paused { @turn = @turn.next(date_ms, now_ms) }
  @is_paused = is_paused
  @choices += 1
}

// Takes a tree away for good. The one in front stays, so there's always one to play.
pub fn Grove.fell(edit self, seed: Int) {
  spec played = (old @trees)[old @front].seed
  spec falls = seed != played and any was in old @trees { was.seed == seed }
  claim every other: Int {
    @felled.has(other) == ((old @felled).has(other) or (falls and other == seed))
  }

  claim @trees.size == old @trees.size - (if falls { 1 } else { 0 })
  claim every was in old @trees {
    was.seed == seed or any now in @trees { identical(now, was) }
  }

  claim @trees[@front].seed == played
  claim if not falls { identical(self, old self) }

  index = @index_of(seed) else return
  if index == @front { return }
  _ = @trees.remove(index)
  @felled.add(seed)
  if index < @front { @front -= 1 }
}

spec fn is_saved_in(grove: Grove, saved: Snapshot) -> Bool {
  saved.trees.size == grove.trees.size
    and (every i in 0..grove.trees.size { is_saved_as(grove.trees[i], saved.trees[i]) })
    and (every seed: Int { saved.has_felled(seed) == grove.felled.has(seed) })
}

pub fn Grove.snapshot(self) -> Snapshot {
  claim is_saved_in(self, result) and result.turn == @turn

  Snapshot {
    trees: @trees.map(one => one.snapshot()),
    front: @front,
    next_seed: @next_seed,
    felled: @felled.keys().sorted().map(seed => Seed(seed)),
    was_sounding: @is_sounding(),
    choices: @choices,
    turn: @turn,
  }
}

spec fn is_opened_from(grove: Grove, saved: Snapshot) -> Bool {
  (every seed: Int { grove.felled.has(seed) == saved.has_felled(seed) })
    and (every saved_tree in saved.trees {
      saved.trees.size > most_trees
        or saved.has_felled(saved_tree.seed)
        or stands(grove.trees, saved_tree.seed)
    })
    and (every one in grove.trees {
      if saved.tree(one.seed) is some(saved_tree) { is_saved_as(one, saved_tree) }
    })
}

// The grove of an earlier visit, which begins paused, since a page can't make a sound until it's
// touched. The seed is only used if that visit left no tree.
pub fn Grove.open(saved: Snapshot, seed: Int) -> Grove {
  claim is_opened_from(result, saved) and result.turn == saved.turn
  claim every saved_tree in saved.trees { is_accounted_for(result, saved_tree.seed) }

  met = pooling.met_in_either(Set(), saved)
  felled = pooling.felled_in_either(Set(), saved)
  var trees = List<Tree>(), next_seed = saved.first_unused_seed()
  pooling.add_newcomers(edit trees, saved, felled)
  (choices, turn) = (saved.choices, saved.turn)
  if trees.is_empty() {
    return Grove { ..Grove(max(seed, next_seed)), felled, met, choices, turn }
  }

  front = pooling.saved_front(trees, saved) else 0
  is_paused = trees.any(one => one.is_repeating)
  Grove { trees, front, next_seed, felled, met, is_paused, choices, turn }
}

pub proof fn reload_keeps_the_trees(grove: Grove, saved: Snapshot, reloaded: Grove) {
  require is_saved_in(grove, saved) and is_opened_from(reloaded, saved)
  claim hollows_stay(grove, reloaded)
  claim every was in grove.trees {
    any now in reloaded.trees {
      now.seed == was.seed
        and now.trunk == was.trunk
        and now.is_resting == was.is_resting
        and now.stop == was.stop
        and now.has_stopped() == was.has_stopped()
    }
  }
}

// Adds what was saved by another tab. However old that is, it brings back no wood and takes away no
// tree that wasn't felled. If any other tab has since begun sounding this one pauses, so the grove
// is heard only once.
pub fn Grove.take_in(edit self, saved: Snapshot) {
  claim if saved.turn.is_after(old @turn) {
    @turn == saved.turn and not @is_sounding()
  } else {
    @turn == old @turn
  }

  // The tab that was resumed last goes on.
  claim if saved.turn != Turn {}
      and not saved.turn.is_after(old @turn)
      and (old self).is_sounding() {
    not @is_paused
  }

  claim every seed: Int {
    @felled.has(seed) == ((old @felled).has(seed) or saved.has_felled(seed))
  }

  claim every was in old @trees {
    saved.has_felled(was.seed) or any now in @trees { has_caught_up(was, saved, now) }
  }

  claim every saved_tree in saved.trees {
    @felled.has(saved_tree.seed) or @trees.size == most_trees or stands(@trees, saved_tree.seed)
  }

  claim every saved_tree in saved.trees { is_accounted_for(self, saved_tree.seed) }
  claim only_untouched_gave_way(self, saved)
  claim every now in @trees {
    if not stands(old @trees, now.seed) and saved.tree(now.seed) is some(saved_tree) {
      is_saved_as(now, saved_tree)
    }
  }

  felled = pooling.felled_in_either(@felled, saved)
  @met = pooling.met_in_either(@met, saved)
  var trees = @trees.filter(one => not felled.has(one.seed))
  pooling.catch_up(edit trees, saved)
  pooling.add_newcomers(edit trees, saved, felled)
  @settle(trees, felled, saved)
}

// Unless it's felled, only a fresh tree goes. One that has been touched goes only from a full
// grove, and is listed.
spec fn loses_no_tree_unawares(earlier: Grove, saved: Snapshot, later: Grove) -> Bool {
  (every seed: Int {
    later.felled.has(seed) == (earlier.felled.has(seed) or saved.has_felled(seed))
  })
    and (every saved_tree in saved.trees { is_accounted_for(later, saved_tree.seed) })
    and every was in earlier.trees {
      saved.has_felled(was.seed)
        or (any now in later.trees { has_caught_up(was, saved, now) })
        or (not earlier.met.has(was.seed)
          and (was.is_untouched() or (later.is_full() and is_crowded_out(later, was.seed))))
    }
}

// Adds an earlier visit's grove to the one that the page began while it waited. The saved trees
// have first call on the room, and are paused. A fresh tree that's untouched goes, even if there's
// room.
pub fn Grove.make_way_for(edit self, saved: Snapshot) {
  claim loses_no_tree_unawares(old self, saved, self)
  claim only_untouched_gave_way(self, saved)

  if @met.is_empty() and @felled.is_empty() and @trees.all(one => one.is_untouched()) {
    self = Grove.open(saved, @trees[@front].seed)
    return
  }

  felled = pooling.felled_in_either(@felled, saved)
  @met = pooling.met_in_either(@met, saved)
  var trees = @trees.filter(one => not felled.has(one.seed))
  left_out = pooling.make_way(edit trees, saved, felled, @met)
  @met.extend(left_out)
  @settle(trees, felled, saved)
  if saved.trees.any(saved_tree => saved_tree.is_repeating) { @is_paused = true }
}

// As the page opens, this follows each save that's added. Untouched trees give way to the others
// that were crowded out, whether those are the save's or stood in the grove before it was added.
pub fn Grove.make_room(edit self, saved: Snapshot, earlier: Grove) {
  claim @trees.size == old @trees.size
  claim every was in old @trees {
    was.is_untouched() or any now in @trees { identical(now, was) }
  }

  claim every seed in @gave_way {
    (old @gave_way).has(seed)
      or (any was in old @trees { was.seed == seed and was.is_untouched() })
      or any saved_tree in saved.trees {
        saved_tree.seed == seed and saved_tree.is_untouched() and not earlier.met.has(seed)
      }
  }

  // No untouched tree is left standing in the way of another.
  claim pooling.are_all_touched(@trees) or every saved_tree in saved.trees {
    saved_tree.is_untouched()
      or not is_crowded_out(old self, saved_tree.seed)
      or stands(@trees, saved_tree.seed)
  }

  claim pooling.are_all_touched(@trees) or every one in earlier.trees {
    one.is_untouched() or not is_crowded_out(old self, one.seed) or stands(@trees, one.seed)
  }

  left_out = @crowded_out()
  if left_out.is_empty() { return }
  waiting = pooling.touched_among(left_out, saved, earlier.trees)
  var trees = @trees
  pooling.give_way(edit trees, waiting, @trees[@front].seed)
  @gave_way = pooling.given_way(@gave_way, @trees, trees, saved, earlier.met)
  @next_seed = max(@next_seed, earlier.next_seed)
  @settle(trees, copy @felled, saved)

  // If the tree that was being played is back, it goes on as though it had never left.
  played = earlier.trees[earlier.front].seed
  if left_out.has(played) and @index_of(played) is some(index) {
    (@front, @recorder) = (index, earlier.recorder)
    @new_playing = if @trees[index].is_repeating { none } else { earlier.new_playing }
  }
}

// Takes on the trees that have been pooled with a save's, and chooses which is in front.
fn Grove.settle(edit self, take trees: List<Tree>, felled: Set<Int>, saved: Snapshot) {
  proved require is_in_order(trees) and trees.size <= most_trees
  proved require every one in trees {
    not felled.has(one.seed) and (one.seed < @next_seed or saved.tree(one.seed) is not none)
  }

  proved require every seed in felled { @felled.has(seed) or saved.has_felled(seed) }

  var next_seed = max(@next_seed, saved.first_unused_seed())

  // Two tabs can each fell the tree that the other is playing.
  if trees.is_empty() {
    trees.push(Tree.grow(next_seed))
    next_seed += 1
  }

  played = @trees[@front].seed
  (is_behind, is_ahead) = (saved.choices < @choices, saved.choices > @choices)

  // A tab that's still running a version with no turns only says whether it's sounding.
  has_lost_turn =
    saved.turn.is_after(@turn) or (saved.turn == Turn {} and is_ahead and saved.was_sounding)
  may_sound = @is_sounding() and not has_lost_turn
  front = pooling.front_after(trees, played, saved, is_behind)
  if trees[front].seed != played { @recorder = Recorder() }
  if trees[front].seed != played or trees[front].is_repeating { @new_playing = none }
  (@trees, @front, @next_seed, @felled) = (trees, front, next_seed, felled)
  @choices = max(@choices, saved.choices)
  if saved.turn.is_after(@turn) { @turn = saved.turn }
  @gave_way = @gave_way.filter(
    seed => saved.trees.all(saved_tree => saved_tree.seed != seed or saved_tree.is_untouched())
  )
  if @has_repeats() and not may_sound { @is_paused = true }
}
