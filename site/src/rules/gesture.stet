// What a player is doing at one moment, and what that does to the air.
import ./air
import ./voice { Voice }

// Every trunk in the grove pulses to this beat.
pub const beat_ms = 480

// The tongue's place is in hundredths of an overtone, so 300 leans squarely on the third.
pub const highest_tongue = (air.mode_count - 1) * 100
pub type Tongue = Int where 0 <= it <= highest_tongue

// From pursed at 0 to wide open at 100.
pub type Jaw = Int where 0 <= it <= 100

pub data Mouth { tongue: Tongue = 200, jaw: Jaw = 40 }

pub type Pulse = off | slow | quick
pub type Hoot = off | low | high
pub type BeatPhase = Int where 0 <= it < beat_ms

pub data Gesture {
  mouth: Mouth = Mouth {},
  is_droning: Bool = false,
  hoot: Hoot = :off,
  pulse: Pulse = :off,
  // How far the pulse is through its beat.
  pulse_ms: BeatPhase = 0,
}

pub fn Mouth.nearest_overtone(self) -> Int { (@tongue + 50) / 100 }

// How hard the mouth leans on an overtone. A pursed one picks out one, and an open one a few.
pub fn Mouth.lean(self, overtone: Int) -> F64 {
  spread = 0.3 + 0.6 * (F64(@jaw) / 100.0).powi(2)
  distance = (F64(overtone) - F64(@tongue) / 100.0) / spread
  (-distance * distance / 2.0).exp()
}

// The overtone at which the lips buzz.
pub table buzzing_overtone(hoot: Hoot) -> Int {
  :off  => 0
  :low  => 1
  :high => 2
}

pub fn Gesture.is_sounding(self) -> Bool { @is_droning or @hoot != :off or @pulse != :off }

// The same gesture once it has been held for longer.
pub fn Gesture.after(self, ms: Int) -> Gesture {
  if @pulse == :off { return self }
  Gesture { ..self, pulse_ms: (@pulse_ms + ms.floor_mod(beat_ms)) % beat_ms }
}

// The time from one push of a pulse to the next.
pub table period_ms(pulse: Pulse) -> Int? {
  :off   => none
  :slow  => beat_ms
  :quick => beat_ms / 3
}

// The push of a pulse, which is 1 as it lands and then dies away.
pub fn Gesture.accent(self) -> F64 {
  period = period_ms(@pulse) else return 0.0
  (-3.5 * F64(@pulse_ms % period) / F64(period)).exp()
}

// How hard the player blows, where a steady drone is 1. A pulse saves breath between its pushes.
pub fn Gesture.force(self) -> F64 {
  held = if @is_droning or @hoot != :off { 1.0 } else { 0.0 }
  if @pulse == :off { held } else { 0.45 * held + 1.2 * @accent() }
}

// How hard the air rings at each ring of a hollow, where the hardest is 1.
pub fn Gesture.ringing(self, voice: Voice) -> List<F64> {
  if @hoot != :off { return voice.modes[buzzing_overtone(@hoot)].ringing }
  var total = List.filled(voice.modes[0].ringing.size, 0.0)
  for overtone, mode in voice.modes {
    lean = @mouth.lean(overtone)
    for ring, ringing in mode.ringing { total[ring] += lean * lean * ringing }
  }

  air.scaled_to_one(total)
}
