// One line over the picture, which says what to try next.
import ./rules/colony
import ./session
import ./speaker

live advice = next_step()

fn next_step() -> Text {
  if speaker.is_unavailable {
    return "This browser can't make the sound here. It needs Web Audio and https."
  }

  if speaker.is_held_back { return "Tap once to let the sound in." }

  tree = session.front
  eaten = tree.trunk.tiles_eaten()
  held = session.player.gesture_at(0)
  if tree.is_resting { return "The termites are resting, so this voice will keep." }
  if tree.trunk.percent_eaten() == 100 {
    return "Only the bark is left, and they'll never eat that."
  }

  if not colony.has_food(tree.trunk, held.ringing(tree.voice)) {
    return "They've eaten all that rings here. Lean on another overtone."
  }

  match eaten {
    0 => "Hold Space, or press and hold the picture."
    1..=29 => "Keep blowing. The termites gather where the air glows."
    30..=69 => "Move left and right. Each overtone carves its own chambers."
    70..=119 => "Add pulses and hoots as you drone."
    else => ""
  }
}

pub view Hint() {
  <p class="hint" role="status">{@advice}</p>
}
