fn tally(passed: Size, failed: Size, unsolved: Size) -> Tally {
  Tally { built: passed + failed + unsolved, passed, failed, unsolved }
}

test "each verdict is counted under its own name" {
  expect Tally.of([:passed, :unsolved, :failed, :passed, :failed, :passed]) == tally(3, 2, 1)
  expect tally(3, 2, 1).plus(tally(10, 20, 30)) == tally(13, 22, 31)
}

test "a failure outweighs an unsolved trial, which outweighs a pass" {
  expect both(:unsolved, :failed) == :failed and both(:failed, :unsolved) == :failed
  expect both(:passed, :unsolved) == :unsolved and both(:unsolved, :passed) == :unsolved
}

test "a tie meets the target, and one copy fewer doesn't" {
  expect tally(999, 1, 0).meets(99.9)
  expect not tally(998, 1, 0).meets(99.9)
  expect not tally(998, 1, 1).meets(99.9)
}

test "no target is met when nothing was built" { expect not Tally().meets(0) }
