test "a drone lasts until both the key and the finger have let go" {
  var both = Hands()
  both.hold(:keyboard("Space"), :drone, 0)
  both.hold(:pointer(1), :drone, 0)
  both.let_go(:keyboard("Space"))
  expect both.gesture_at(10).is_droning
  both.let_go(:pointer(1))
  expect not both.gesture_at(20).is_sounding()
}

test "the later hoot wins, and the earlier comes back after it" {
  var both = Hands()
  both.hold(:pointer(1), :high_hoot, 0)
  both.hold(:pointer(2), :hoot, 0)
  expect both.gesture_at(0).hoot == :low
  both.let_go(:pointer(2))
  expect both.gesture_at(0).hoot == :high
}

test "a repeating key doesn't restart its pulse" {
  var one = Hands()
  one.hold(:keyboard("KeyA"), :pulse, 1000)
  one.hold(:keyboard("KeyA"), :pulse, 1500)
  expect one.gesture_at(1600) == Gesture { pulse: :slow, pulse_ms: 120 }
  one.hold(:keyboard("KeyS"), :flutter, 1600)
  expect one.gesture_at(1610) == Gesture { pulse: :quick, pulse_ms: 10 }
}
