// The notes on which a tree can be stopped.
import json { Json }

// The number is how many semitones it lies below the A at 440 Hz.
pub table Note | label: Str | semitones_down: Int {
  f_sharp2     | "F♯2"      | 27
  f2           | "F2"       | 28
  e2           | "E2"       | 29
  e_flat2      | "E♭2"      | 30
  d2           | "D2"       | 31
  c_sharp2     | "C♯2"      | 32
  c2           | "C2"       | 33
  b1           | "B1"       | 34
}

pub fn Note.hz(self) -> F64 { 440.0 * 2.0.pow(-F64(@semitones_down) / 12.0) }

// How far a pitch is above the note, in hundredths of a semitone.
pub fn Note.cents_to(self, hz: F64) -> F64 { 1200.0 * (hz / @hz()).log2() }

// A tree's stopping note. Of two choices, the one with the higher revision is later. That's 0 until
// one is made, and then its date, in ms.
pub data Stop { note: Note? = none, revision: Int = 0 }

pub Note is Json
pub Stop is Json

// The later choice wins. In a tie, it's the one that stops sooner, since what the other would eat
// can't be put back.
pub fn Stop.beats(self, other: Stop) -> Bool {
  if @revision != other.revision { return @revision > other.revision }
  ours = @note else return false
  theirs = other.note else return true
  ours.semitones_down < theirs.semitones_down
}

// So two tabs settle on the same choice, whichever hears of the other's first.
pub proof fn one_choice_wins(first: Stop, second: Stop) {
  claim first == second or first.beats(second) != second.beats(first)
}
