// Playing the front trunk, and keeping, repeating and arranging its phrase.
part of grove

// Whether the front trunk has both a kept phrase and new playing.
pub fn Grove.has_two_phrases(self) -> Bool {
  @trees[@front].phrase_state() == :kept and @new_playing is not none
}

// Notes a change in the playing. Playing a trunk takes over from the phrase that it was repeating.
pub fn Grove.hear(edit self, now_ms: Int, played: Gesture) {
  claim has_same_wood(old @trees, @trees)
  claim (@trees[@front].phrase_state() == :kept) == ((old @trees)[@front].phrase_state() == :kept)

  // Only a breath changes a draft, and only on the trunk that it's blown through.
  spec is_breath = played.is_sounding() or (old @recorder).is_sounding()
  claim every i, was in old @trees { (is_breath and i == @front) or identical(@trees[i], was) }

  if not played.is_sounding() and not @recorder.is_sounding() { return }
  is_answering = not @is_paused and @lead_ms(@front) is not none
  @recorder.hear(now_ms, played, top_ms: if is_answering { @top_ms } else { none })
  @take_over(now_ms)
}

fn Grove.take_over(edit self, now_ms: Int) {
  last = @recorder.phrase(now_ms) else return
  @trees[@front].set_repeating(false)
  @trees[@front].learn(last)
  @new_playing = last
}

// Ends the phrase here, even if a key is still down.
pub fn Grove.end_phrase(edit self, now_ms: Int) {
  claim has_same_wood(old @trees, @trees)
  claim every i, was in old @trees {
    ((old @recorder).is_sounding() and i == @front) or identical(@trees[i], was)
  }

  claim (@trees[@front].phrase_state() == :kept) == ((old @trees)[@front].phrase_state() == :kept)

  if @recorder.is_sounding() { @take_over(now_ms) }
  @recorder = Recorder()
}

// Forgets what has been played on the front trunk, apart from its draft.
fn Grove.drop_playing(edit self) { (@recorder, @new_playing) = (Recorder(), none) }

// Leaves the front tree repeating the new playing, or else the phrase that it has, and begins
// another if there's room.
pub fn Grove.leave(edit self, now_ms: Int, date_ms: Int) {
  claim has_same_wood(old @trees, @trees)
  claim begins_from_top(old self, self, now_ms)
  spec left = old @front
  claim every i, was in old @trees { i == left or identical(@trees[i], was) }
  claim if (old self).has_two_phrases() and (old @new_playing) is some(played) {
    @trees[left].phrase == played.fitted((old self).lead_ms(left))
  } else {
    keeps_its_phrase((old @trees)[left], @trees[left], (old self).lead_ms(left))
  }

  claim if @trees[left].phrase is not none {
    @trees[left].is_repeating and @trees[left].phrase_state() == :kept
  }

  lead_ms = @lead_ms(@front)
  if @has_two_phrases() and @new_playing is some(last) { @trees[@front].keep(last, lead_ms) }
  @trees[@front].keep_draft(lead_ms)
  @new_playing = none
  if @trees[@front].phrase is none { return }
  @set_paused(false, now_ms, date_ms: date_ms)
  @trees[@front].set_repeating(true)
  if @is_full() { return }
  seed = @unused_seed()
  @next_seed = seed + 1
  @trees.push(Tree.grow(seed))
  @take_up(seed)
}

// The next seed that gives a name which no tree here has.
fn Grove.unused_seed(self) -> Int {
  claim result >= @next_seed

  for seed in @next_seed..@next_seed + most_trees {
    if @trees.all(other => other.name() != tree.name_of(seed)) { return seed }
  }

  panic("there are more names than trees")
}

pub fn Grove.toggle_repeat(edit self, seed: Int, now_ms: Int, date_ms: Int) {
  claim has_same_wood(old @trees, @trees)
  claim begins_from_top(old self, self, now_ms)
  claim every i, was in old @trees {
    if was.seed == seed {
      keeps_its_phrase(was, @trees[i], (old self).lead_ms(i))
    } else {
      identical(@trees[i], was)
    }
  }

  index = @index_of(seed) else return
  lead_ms = @lead_ms(index)
  @trees[index].keep_draft(lead_ms)
  is_repeating = not @trees[index].is_repeating and @trees[index].phrase is not none
  if is_repeating { @set_paused(false, now_ms, date_ms: date_ms) }
  @trees[index].set_repeating(is_repeating)
  if index == @front { @new_playing = none }
}

// The length of the phrase on the highest other tree whose repeat switch is on.
fn Grove.lead_ms(self, index: Int) -> Int? {
  lead = try @trees.first_where(other => other.is_repeating and other.seed != @trees[index].seed)
  lead.phrase?.length_ms
}

// Arranging isn't playing, so it changes one kept phrase and nothing else at all.
pub fn Grove.arrange(edit self, seed: Int, step: Step, date_ms: Int) {
  claim identical(self, Grove { ..old self, trees: @trees }) and @trees.size == old @trees.size
  claim every i, was in old @trees {
    if was.seed == seed {
      is_arranged(was, step, date_ms, @trees[i])
    } else {
      identical(@trees[i], was)
    }
  }

  index = @index_of(seed) else return
  @trees[index].arrange(step, date_ms)
}
