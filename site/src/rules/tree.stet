// A tree is a trunk, the voice of its hollow and the termites that live in it.
import ./colony { Colony }
import ./gesture { Gesture }
import ./note { Note, Stop }
import ./phrase { Phrase, PhraseState, Step }
import ./snapshot { TreeSnapshot }
import ./trunk { Spot, Trunk, bites_pooled, no_wood_returned }
import ./voice { Voice }

const names: List<Text> = [
  "Woollybutt", "Stringybark", "Bloodwood", "Ghost gum", "Ironbark", "Salmon gum", "Yellow box",
  "Snow gum", "Peppermint", "Scribbly gum", "Tallowwood", "River gum",
]

pub type Tree {
  // The seed gives the tree its shape, and tells it from the others.
  pub readonly seed: Int,
  pub readonly trunk: Trunk,
  pub readonly voice: Voice,
  pub readonly colony: Colony,
  pub readonly is_resting: Bool = false,
  pub readonly stop: Stop = Stop {},
  // The phrase that it keeps, or until it has one, a draft of the last that was played on it.
  pub readonly phrase: Phrase? = none,
  is_draft: Bool = false,
  pub readonly is_repeating: Bool = false,
  // How often the switches and the phrase have changed, which tells a save that's behind from one
  // that's ahead.
  pub readonly rest_presses: Int = 0,
  pub readonly phrase_changes: Int = 0,
  pub readonly repeat_changes: Int = 0,
}
  // The voice is always that of the hollow as it is now.
  claim identical(@voice, voice_of(@trunk))

// A tile that has just been eaten. The tile next to the middle of the trunk has a depth of 0.
pub data Bite { spot: Spot, depth: Int }

fn voice_of(wood: Trunk) -> Voice { Voice.of(wood.widths()) }

pub fn Tree.new(seed: Int, wood: Trunk) -> Tree {
  Tree { seed, trunk: wood, voice: voice_of(wood), colony: Colony(seed) }
}

pub fn Tree.grow(seed: Int) -> Tree { Tree(seed, Trunk.grow(seed)) }

pub fn name_of(seed: Int) -> Text { names[seed.floor_mod(names.size)] }

pub fn Tree.name(self) -> Text { name_of(@seed) }

// Whether no overtone rings hard enough to loosen any wood that's left. The air at the open crown
// hardly rings, so some always is left.
pub fn Tree.is_eaten_out(self) -> Bool {
  @voice.modes.all(mode => not colony.has_food(@trunk, mode.ringing))
}

// Whether the drone has sunk to the stopping note, or below it.
pub fn Tree.has_stopped(self) -> Bool {
  @stop.note is some(goal) and @voice.drone_hz() <= goal.hz()
}

// Whether a tree is on its way to its stopping note, is there, or is too low to sound it.
pub type Progress = to | at | past

// No one bite lowers a drone this far.
const in_tune_cents = 15.0

pub fn Tree.progress(self) -> (Progress, Note)? {
  goal = try @stop.note
  if not @has_stopped() { return (:to, goal) }
  (if goal.cents_to(@voice.drone_hz()) < -in_tune_cents { :past } else { :at }, goal)
}

// Whether the drone is less than a semitone above the stopping note, or has stopped.
pub fn Tree.is_near_its_note(self) -> Bool {
  @stop.note is some(goal) and goal.cents_to(@voice.drone_hz()) < 100.0
}

// Blows through the tree for a moment, and returns the tiles that fell.
pub fn Tree.sound(edit self, breath: Gesture, seconds: F64) -> List<Bite> {
  claim @seed == old @seed and no_wood_returned(old @trunk, @trunk)
  claim if old @is_resting or not breath.is_sounding() { identical(self, old self) }
  claim if (old self).has_stopped() { identical(self, old self) }

  if @is_resting or @has_stopped() or not breath.is_sounding() { return [] }
  spots = @colony.work(@trunk, breath.ringing(@voice), seconds * breath.force())
  var bites = List<Bite>()
  for spot in spots {
    // Several termites can get through their tiles in the same moment.
    if @has_stopped() { break }
    if @eat(spot) is some(bite) { bites.push(bite) }
  }

  bites
}

fn Tree.eat(edit self, spot: Spot) -> Bite? {
  proved require not @has_stopped()

  depth = @trunk.span(spot).gone
  if not @trunk.bite(spot) { return none }
  @voice = voice_of(@trunk)
  Bite { spot, depth }
}

pub fn Tree.toggle_rest(edit self) {
  @is_resting = not @is_resting
  @rest_presses += 1
}

pub fn Tree.choose_note(edit self, note: Note?, date_ms: Int) {
  @stop = Stop { note, revision: max(@stop.revision + 1, date_ms) }
}

// It has the note, as a later choice than its last, and nothing else has changed.
pub spec fn has_chosen(was: Tree, note: Note?, date_ms: Int, now: Tree) -> Bool {
  identical(now, Tree { ..was, stop: now.stop })
    and now.stop.note == note
    and now.stop.revision > was.stop.revision
    and now.stop.revision >= date_ms
}

pub fn Tree.phrase_state(self) -> PhraseState { PhraseState.of(@phrase, @is_draft) }

// Its phrase, unless that's only a draft.
pub fn Tree.kept_phrase(self) -> read Phrase? {
  if @is_draft { none } else { @phrase }
}

// Whether it has lost no tile, and keeps no phrase.
pub fn Tree.is_untouched(self) -> Bool {
  claim result
    == (@phrase_state() != :kept
      and every ring in @trunk.rings { ring.left.gone == 1 and ring.right.gone == 1 })

  @trunk.tiles_eaten() == 0 and @phrase_state() != :kept
}

// What's played becomes the draft, unless there's a kept phrase.
pub fn Tree.learn(edit self, phrase: Phrase) {
  if @phrase_state() == :kept { return }
  (@phrase, @is_draft) = (phrase, true)
  @phrase_changes += 1
}

pub fn Tree.keep(edit self, phrase: Phrase, lead_ms: Int?) {
  (@phrase, @is_draft) = (phrase.fitted(lead_ms), false)
  @phrase_changes += 1
}

pub fn Tree.keep_draft(edit self, lead_ms: Int?) {
  if @is_draft and @phrase is some(draft) { @keep(draft, lead_ms) }
}

pub fn Tree.arrange(edit self, step: Step, date_ms: Int) {
  if @kept_phrase() is some(kept) { @phrase = kept.arranged(step, date_ms) }
}

// Its phrase has taken the step if it's kept, and nothing else has changed.
pub spec fn is_arranged(was: Tree, step: Step, date_ms: Int, now: Tree) -> Bool {
  if was.phrase_state() == :kept and was.phrase is some(kept) {
    identical(now, Tree { ..was, phrase: kept.arranged(step, date_ms) })
  } else {
    identical(now, was)
  }
}

pub fn Tree.set_repeating(edit self, is_repeating: Bool) {
  if is_repeating != @is_repeating { @repeat_changes += 1 }
  @is_repeating = is_repeating
}

pub spec fn is_saved_as(tree: Tree, saved: TreeSnapshot) -> Bool {
  tree.seed == saved.seed
    and identical(tree.trunk, saved.trunk)
    and tree.is_resting == saved.is_resting
    and tree.rest_presses == saved.rest_presses
    and tree.stop == saved.stop
    and identical(tree.phrase, saved.phrase)
    and tree.is_draft == saved.is_draft
    and tree.phrase_changes == saved.phrase_changes
}

pub fn Tree.snapshot(self) -> TreeSnapshot {
  TreeSnapshot {
    seed: @seed,
    stop: @stop,
    trunk: @trunk,
    is_resting: @is_resting,
    rest_presses: @rest_presses,
    phrase: @phrase,
    is_draft: @is_draft,
    phrase_changes: @phrase_changes,
    is_repeating: @is_repeating,
    repeat_changes: @repeat_changes,
  }
}

pub fn Tree.restore(saved: TreeSnapshot) -> Tree {
  claim is_saved_as(result, saved)

  Tree {
    ..Tree(saved.seed, saved.trunk),
    is_resting: saved.is_resting,
    rest_presses: saved.rest_presses,
    stop: saved.stop,
    phrase: saved.phrase,
    is_draft: saved.is_draft,
    phrase_changes: saved.phrase_changes,
    is_repeating: saved.is_repeating,
    repeat_changes: saved.repeat_changes,
  }
}

pub spec fn has_taken_in(was: Tree, saved: TreeSnapshot, now: Tree) -> Bool {
  now.seed == was.seed
    and no_wood_returned(was.trunk, now.trunk)
    and bites_pooled(was.trunk, saved.trunk, now.trunk)
    and now.rest_presses == max(was.rest_presses, saved.rest_presses)
    and now.is_resting
      == ((was.is_resting and was.rest_presses >= saved.rest_presses)
        or (saved.is_resting and saved.rest_presses >= was.rest_presses))
    and (now.stop == was.stop or now.stop == saved.stop)
    and now.stop.revision == max(was.stop.revision, saved.stop.revision)
    and has_better_phrase(was, saved, now)
}

// Any phrase is better than none, a kept one than a draft, and otherwise the later one. A count
// goes with its phrase, or a draft's would make an old kept phrase look later than it is.
spec fn has_better_phrase(was: Tree, saved: TreeSnapshot, now: Tree) -> Bool {
  is_ours = identical(now.phrase, was.phrase)
    and now.is_draft == was.is_draft
    and now.phrase_changes == was.phrase_changes
  is_theirs = identical(now.phrase, saved.phrase)
    and now.is_draft == saved.is_draft
    and now.phrase_changes == saved.phrase_changes
  if was.phrase is none or saved.phrase is none {
    (is_ours and saved.phrase is none) or (is_theirs and was.phrase is none)
  } else if was.is_draft != saved.is_draft {
    (is_ours and saved.is_draft) or (is_theirs and was.is_draft)
  } else if was.phrase_changes != saved.phrase_changes {
    if was.phrase_changes > saved.phrase_changes { is_ours } else { is_theirs }
  } else {
    (ours, theirs) = (was.phrase?.revision else 0, saved.phrase?.revision else 0)
    (is_ours and ours >= theirs) or (is_theirs and theirs >= ours)
  }
}

// Adds a snapshot's bites, and takes its phrase, note and switches unless they're behind. Only a
// later press wakes the termites, since what they'd eat can't be put back.
pub fn Tree.take_in(edit self, saved: TreeSnapshot) {
  claim has_taken_in(old self, saved, self)
  claim (old self).is_untouched() or not @is_untouched()

  @trunk.catch_up(saved.trunk)
  @voice = voice_of(@trunk)
  if saved.rest_presses > @rest_presses
      or (saved.rest_presses == @rest_presses and saved.is_resting) {
    (@is_resting, @rest_presses) = (saved.is_resting, saved.rest_presses)
  }

  if saved.stop.beats(@stop) { @stop = saved.stop }

  ours = (Int(@phrase_state()), @phrase_changes, @phrase?.revision else 0)
  if (Int(saved.phrase_state()), saved.phrase_changes, saved.phrase?.revision else 0) >= ours {
    (@phrase, @is_draft, @phrase_changes) = (saved.phrase, saved.is_draft, saved.phrase_changes)
  }

  if saved.repeat_changes >= @repeat_changes { @is_repeating = saved.is_repeating }
  @repeat_changes = max(@repeat_changes, saved.repeat_changes)
}

// An out-of-date save can't spoil a voice that's being kept.
pub proof fn old_save_keeps_the_voice(was: Tree, saved: TreeSnapshot, now: Tree) {
  require was.is_resting and has_taken_in(was, saved, now)
  require no_wood_returned(saved.trunk, was.trunk) and saved.rest_presses <= was.rest_presses
  claim now.is_resting and identical(now.trunk, was.trunk) and identical(now.voice, was.voice)
}

// Nor can it move a tree off the note where it has stopped.
pub proof fn old_save_keeps_the_note(was: Tree, saved: TreeSnapshot, now: Tree) {
  require was.has_stopped() and has_taken_in(was, saved, now)
  require no_wood_returned(saved.trunk, was.trunk)
  require saved.stop == was.stop or saved.stop.revision < was.stop.revision
  claim now.has_stopped() and now.stop == was.stop and identical(now.voice, was.voice)
}
