// A voice is all that the sound and the termites know about a hollow.
import ./air { Mode }

// A hollow that's this many tiles wide on average has opened as far as a voice can.
const huge_width = 10.5

pub data Voice {
  modes: List<Mode>,
  // From 0 for a young trunk to 1 for a cavern.
  openness: F64,
}

pub fn Voice.of(widths: [Int]) -> Voice {
  modes = List.filled_by(air.mode_count, overtone => air.mode(widths, overtone))
  mean_width = F64(widths.sum()) / F64(widths.size)
  Voice { modes, openness: ((mean_width - 2.0) / (huge_width - 2.0)).clamp(0.0, 1.0) }
}

pub fn Voice.drone_hz(self) -> F64 { @modes[0].hz }

// The nearest note to the drone, such as "G2".
pub fn Voice.note(self) -> Text {
  names = ["C", "C♯", "D", "E♭", "E", "F", "F♯", "G", "A♭", "A", "B♭", "B"]
  semitones_above_c0 = (57.0 + 12.0 * (@drone_hz() / 440.0).log2()).round().to_int_clamped(0, 127)
  "{names[semitones_above_c0 % 12]}{semitones_above_c0 / 12}"
}

pub fn Voice.character(self) -> Text { character_at((@openness * 100.0).to_int_clamped(0, 100)) }

table character_at(percent_open: Int) -> Str {
  0..=7   => "Thin and stuffy"
  8..=21  => "Clearing its throat"
  22..=39 => "Warm and woody"
  40..=59 => "Deep and round"
  60..=81 => "Cavernous"
  else    => "Thunderous"
}
