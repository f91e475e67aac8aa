test "however it's spelled, a value is read only if it's zero or from 1e-100 to 1e100 in size" {
  sign = each("", "+", "-")
  digit = each(0, 1, 9)
  power = each(-5000, -400, -325, -324, -310, -101, -100, 0, 99, 100, 101, 400)
  is_usable = digit == 0 or -100 <= power < 100 or (power == 100 and digit == 1)
  expected = if is_usable { "{sign}{digit}e{power}".to_float() } else { none }

  expect number("{sign}{digit}e{power}") == expected
  expect number("{sign}.0{digit}0E{power + 2}") == expected
  expect number(sign + in_full(digit, power)) == expected
  expect fraction("{sign}{in_full(digit, power + 2)}%") == expected
  expect fraction("{sign}{in_full(digit, power + 6)}ppm") == expected
  for (prefix, exponent) in prefixes {
    expect number("{sign}{in_full(digit, power - exponent)}{prefix}") == expected
  }
}

// Writes a digit times a power of ten, with no exponent.
fn in_full(digit: Int, power: Int) -> Text {
  if power >= 0 { "{digit}{"0".repeat(power)}" } else { "0.{"0".repeat(-power - 1)}{digit}" }
}
