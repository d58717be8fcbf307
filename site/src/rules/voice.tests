test "a young trunk is a thin G" {
  voice = Voice.of(List.filled(48, 2))
  expect voice.note() == "G2" and voice.character() == "Thin and stuffy" and voice.openness == 0.0
}

test "a hollow that's 14 tiles wide is 1.72 times as slow, and thunders" {
  voice = Voice.of(List.filled(48, 14))
  expect voice.drone_hz().is_near(56.98, 0.01)
  expect voice.note() == "B♭1" and voice.character() == "Thunderous"
}

test "a single tile changes the voice, wherever it's eaten" {
  var widths = List.filled(48, 2)
  before = Voice.of(widths)
  widths[each(0..48)] += 1
  expect Voice.of(widths).modes[0].gains != before.modes[0].gains
}

test "a chamber deepens the drone at the foot, and raises it at the crown" {
  at_foot = List.filled(8, 10) + List.filled(40, 2)
  expect Voice.of(at_foot).drone_hz() < 80.0
  expect Voice.of(at_foot.reversed()).drone_hz() > 98.0
}
