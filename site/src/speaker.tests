fn state_once(findings: [Finding]) -> State {
  var reached = State.unhindered
  for finding in findings { reached = state_after(reached, finding) }
  reached
}

test "a sound that's overdue or refused is held back for as long as the page waits" {
  cause = each(Finding.overdue, :refused)
  expect state_once([:waiting, :waiting]) == :awaited
  expect state_once([:waiting, cause, :waiting]) == :held_back
  expect state_once([:waiting, cause, :not_waiting, :waiting]) == :awaited
}

test "a browser that can't make the sound never waits for it again" (
  before: List<Finding>,
  after: List<Finding>,
) {
  expect state_once(before + [Finding.impossible] + after) == :unavailable
}
