const plain_pipe = List.filled(48, 2)

test "a plain pipe rings at odd multiples of its drone" {
  overtone = each(0..mode_count)
  expect mode(plain_pipe, overtone).hz.is_near(98.0 * F64(2 * overtone + 1), 0.01)
}

test "a plain pipe's pressure is a cosine, which is greatest at the lips" {
  overtone = each(0..4)
  for ring, ringing in mode(plain_pipe, overtone).ringing {
    angle = (F64(ring) + 0.5) / 48.0 * F64(2 * overtone + 1) * tau / 4.0
    expect ringing.is_near(angle.cos() * angle.cos(), 0.01)
  }
}

test "a wide pipe under a narrow one obeys the textbook equation for two pipes" {
  widths = List.filled(24, 8) + List.filled(24, 2)
  narrow = tau * mode(widths, each(0..mode_count)).hz * 0.4375 / 343.0
  wide = narrow * 1.36
  expect (2.0 * wide.sin() * narrow.sin()).is_near(wide.cos() * narrow.cos(), 0.001)
}

test "a plain pipe favors the odd harmonics" {
  expect gain(plain_pipe, 294.0).is_near(1.0 / 0.22, 0.001)
  expect gain(plain_pipe, 196.0).is_near(1.0, 0.001)
}

type Width = Int where 2 <= it <= 24

test "any hollow's notes are in order, and none is lost at the end of the search" (
  widths: [Width; 48],
) {
  notes = List.filled_by(mode_count, overtone => mode(widths.map(width => Int(width)), overtone).hz)
  expect notes[0] > 25.0 and notes[7] < 2000.0
  for i in 1..mode_count { expect notes[i - 1] < notes[i] }
}
