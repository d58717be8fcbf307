// Which controls are being held, and by what. Several keys and fingers can hold the same control,
// and it sounds until the last of them lets go.
import ./gesture { Gesture, Mouth }

pub table Control | label: Str  | key_cap: Str {
  drone           | "Drone"     | "Space"
  pulse           | "Pulse"     | "A"
  flutter         | "Flutter"   | "S"
  hoot            | "Hoot"      | "D"
  high_hoot       | "High hoot" | "F"
}

pub type Holder = keyboard(code: Text) | pointer(id: Int)

data Grip { holder: Holder, control: Control, since_ms: Int }

pub type Hands { grips: List<Grip>, pub mouth: Mouth }

pub fn Hands.new() -> Hands { Hands { grips: [], mouth: Mouth {} } }

// A key that repeats keeps the grip that it has.
pub fn Hands.hold(edit self, holder: Holder, control: Control, now_ms: Int) {
  if @grips.any(grip => grip.holder == holder) { return }
  @grips.push(Grip { holder, control, since_ms: now_ms })
}

pub fn Hands.let_go(edit self, holder: Holder) { @grips.retain(grip => grip.holder != holder) }

pub fn Hands.let_go_of_all(edit self) { @grips.clear() }

pub fn Hands.is_holding(self, control: Control) -> Bool {
  @grips.any(grip => grip.control == control)
}

// Of two pulses or two hoots, the later wins.
pub fn Hands.gesture_at(self, now_ms: Int) -> Gesture {
  var made = Gesture { mouth: @mouth }
  for grip in @grips {
    held_ms = now_ms - grip.since_ms
    made = match grip.control {
      :drone => Gesture { ..made, is_droning: true }
      :pulse => Gesture { ..made, pulse: :slow, pulse_ms: 0 }.after(held_ms)
      :flutter => Gesture { ..made, pulse: :quick, pulse_ms: 0 }.after(held_ms)
      :hoot => Gesture { ..made, hoot: :low }
      :high_hoot => Gesture { ..made, hoot: :high }
    }
  }

  made
}
