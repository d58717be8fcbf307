// The notes on which a tree can be stopped.

// The number is how many semitones it lies below the A at 440 Hz.
pub table Note | label: Str | semitones_down: Int {
  f_sharp2     | "F♯2"      | 27
  f2           | "F2"       | 28
  e2           | "E2"       | 29
  e_flat2      | "E♭2"      | 30
  d2           | "D2"       | 31
  c_sharp2     | "C♯2"      | 32
  c2           | "C2"       | 33
  b1           | "B1"       | 34
}

pub fn Note.hz(self) -> F64 { 440.0 * 2.0.pow(-F64(@semitones_down) / 12.0) }

// A tree's stopping note. Of two choices, the one with the higher revision is later. That's 0 until
// one is made, and then its date, in ms.
pub data Stop { note: Note? = none, revision: Int = 0 }
