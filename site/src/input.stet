// Turns keys and pointers into what the player's hands and mouth are doing.
import ./rules/air { mode_count }
import ./rules/gesture { Mouth, highest_tongue }
import ./rules/hands { Control, Holder }
import ./session

var has_taken_space = false

pub fn hold(holder: Holder, control: Control) {
  now_ms = session.now_ms()
  session.move_hands(player => player.hold(holder, control, now_ms))
}

pub fn let_go(holder: Holder) { session.move_hands(player => player.let_go(holder)) }

pub fn let_go_of_all() { session.move_hands(player => player.let_go_of_all()) }

// A key that's let go in another window is never reported.
task let_go_when_away {
  loop {
    await Window.wait_for(["blur", "visibilitychange"])
    let_go_of_all()
  }
}

// A key is known by its letter, or on a keyboard that has other letters, by its place.
pub fn name_of(event: KeyEvent) -> Text {
  letter = event.key.lower_ascii()
  if letter.bytes is ['a'..='z'] { return letter }
  (event.code.strip_prefix("Key") else event.code).lower_ascii()
}

fn control_for(event: KeyEvent) -> Control? {
  Control.all.first_where(control => control.key_cap.lower_ascii() == name_of(event))
}

pub fn key_down(event: KeyEvent) {
  // A Mac reports no key as let go while its Command key is down.
  if event.meta { let_go_of_all() }
  if event.meta or event.ctrl or event.alt { return }
  match event.key {
    "ArrowLeft" => nudge_mouth(-1, 0, event.shift)
    "ArrowRight" => nudge_mouth(1, 0, event.shift)
    "ArrowUp" => nudge_mouth(0, 1, event.shift)
    "ArrowDown" => nudge_mouth(0, -1, event.shift)
    else => {
      control = control_for(event) else return
      if not event.repeat { hold(:keyboard(event.code), control) }
    }
  }

  if event.code == "Space" { @has_taken_space = true }
  event.prevent_default()
}

pub fn key_up(event: KeyEvent) {
  // Outside a dialog Space is the drone, and mustn't also press the button that was last clicked.
  if event.code == "Space" and @has_taken_space { event.prevent_default() }
  if event.code == "Space" { @has_taken_space = false }
  let_go(:keyboard(event.code))
}

// A step lands squarely on an overtone, and a fine one goes a tenth as far.
fn nudge_mouth(across: Int, up: Int, is_fine: Bool) {
  mouth = session.player.mouth
  (tongue, jaw) = if is_fine {
    (mouth.tongue + across * 10, mouth.jaw + up * 2)
  } else {
    ((mouth.nearest_overtone() + across) * 100, mouth.jaw + up * 20)
  }

  shape_mouth(Mouth { tongue: tongue.clamp(0, highest_tongue), jaw: jaw.clamp(0, 100) })
}

// Each overtone has an equal strip of the stage, and the jaw opens toward the top.
pub fn follow_pointer(event: PointerEvent) {
  overtone = event.x / event.width * F64(mode_count) - 0.5
  shape_mouth(Mouth {
    tongue: (overtone * 100.0).round().to_int_clamped(0, highest_tongue),
    jaw: (100.0 - event.y / event.height * 100.0).round().to_int_clamped(0, 100),
  })
}

fn shape_mouth(mouth: Mouth) { session.move_hands(player => player.mouth = mouth) }

pub fn press(event: PointerEvent, control: Control) {
  if event.button == 0 { hold(:pointer(event.id), control) }
}
