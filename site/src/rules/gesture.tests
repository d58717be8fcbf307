fn peaks(gesture: Gesture) -> List<Int> {
  ringing = gesture.ringing(Voice.of(List.filled(48, 2)))
  List.filled_by(47, ring => ring).filter(ring => {
    ringing[ring] > ringing[ring + 1] and (ring == 0 or ringing[ring] >= ringing[ring - 1])
  })
}

test "the third overtone rings hardest at the foot, and at every two sevenths of the way up" {
  expect peaks(Gesture { mouth: Mouth { tongue: 300, jaw: 0 } }) == [0, 13, 27, 41]
}

test "a high hoot rings the second overtone, whatever the mouth does" {
  expect peaks(Gesture { mouth: Mouth { tongue: 700, jaw: 0 }, hoot: :high }) == [0, 19, 38]
}

test "an open mouth leans on the neighboring overtones too" {
  expect Mouth { tongue: 300, jaw: 0 }.lean(4) < 0.01
  expect Mouth { tongue: 300, jaw: 100 }.lean(4) > 0.5
}

test "a slow pulse lands once a beat, and a quick one three times" {
  (slow, quick) = (Gesture { pulse: :slow }, Gesture { pulse: :quick })
  expect slow.after(160).force() < 0.4 and slow.after(480).force() == 1.2
  expect quick.after(150).force() < 0.1 and quick.after(160).force() == 1.2
}

test "there's breath just when something is held" (gesture: Gesture) {
  expect (gesture.force() > 0.0) == gesture.is_sounding()
}
