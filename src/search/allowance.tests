test "the margin is three standard deviations" {
  expect losses_with_margin(99, 10_000) == 70
  expect losses_with_margin(100, 10_000) == 0 and losses_with_margin(0, 10_000) == 10_000
}

test "only a large lot has a pilot" {
  expect Allowance(99, Tally.of(List.filled(4096, tally.Verdict.passed))).pilot_size == 0
  expect Allowance(99, Tally.of(List.filled(20_000, tally.Verdict.passed)))
    == Allowance { losses: 157, pilot_size: 2048, pilot_losses: 36 }
}
