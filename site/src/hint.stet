// One line over the picture, which says what to try next.
import ./rules/colony
import ./rules/note { Note }
import ./session
import ./speaker

live advice = if arrival() is some(news) { "{news} {next_step()}" } else { next_step() }

fn next_step() -> Text {
  trouble = sound_trouble(speaker.state)
  if not session.grove.has_two_phrases() { return trouble else grove_advice() else trunk_advice() }
  choices = "Leave it repeating to keep the new phrase, or press its repeat switch for the old one."
  if trouble is some(first) { "{first} {choices}" } else { choices }
}

// This comes before any advice.
fn arrival() -> Text? {
  (progress, goal) = try session.front.progress()
  match progress {
    :to => none
    :at => "This tree has stopped on {goal.label}."
    :past => "This tree has stopped, but it's already past {goal.label}."
  }
}

table sound_trouble(state: speaker.State) -> Text? {
  :unavailable            => "This browser can't make the sound here. It needs Web Audio and https."
  :held_back              => "Tap once to let the sound in."
  :unhindered or :awaited => none
}

fn grove_advice() -> Text? {
  if session.grove.is_paused and session.grove.has_repeats() {
    return "The grove is paused. Resume it to hear its phrases."
  }

  if not session.front.is_repeating { return none }
  if session.grove.is_full() {
    return "The grove is full. Play any tree again, or fell one."
  }

  "This trunk is repeating. Play to take over."
}

fn trunk_advice() -> Text {
  tree = session.front
  held = session.player.gesture_at(0)
  if tree.is_resting { return "The termites are resting, so this voice will keep." }
  if tree.has_stopped() { return eating_again(tree.voice.drone_hz() > Note.b1.hz()) }
  if not colony.has_food(tree.trunk, held.ringing(tree.voice)) {
    if tree.is_eaten_out() {
      return "They've eaten all that rings, and they'll never touch the bark."
    }

    return "They've eaten all that rings here. Lean on another overtone."
  }

  lesson(session.grove.trees.size, tree.trunk.tiles_eaten())
}

table eating_again(has_lower_note: Bool) -> Str {
  true  => "Choose a note below its pitch, or None, to carve on."
  false => "Choose None to carve on."
}

table lesson(trees: Int, tiles_eaten: Int) -> Str {
  1 | 0         => "Hold Space, or press and hold the picture."
  _ | 0         => "A fresh trunk. Try another overtone on this one."
  1 | 1..=49    => "Keep blowing. The termites gather where the air glows."
  1 | 50..=99   => "Move left and right. Each overtone carves its own chambers."
  1 | 100..=159 => "Add pulses and hoots as you drone."
  1 | _         => "When you like a phrase, leave it repeating and begin another."
  2 | 1..=49    => "Termites go on eating a trunk that repeats, until you rest them."
  _ | _         => ""
}

pub view Hint() {
  live is_invitation = session.grove.trees.size == 1 and session.front.trunk.tiles_eaten() == 0

  <p class="hint" class.invitation={@is_invitation} role="status">{@advice}</p>
}
