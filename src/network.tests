import ./samples

fn network_of(lines: [Str]) -> Network { Network.of(samples.of_parts(lines)) }

test "stacked and floating sources each make one supernode" {
  found = network_of([
    "voltage V1 a b 1",
    "voltage V2 0 b 1",
    "voltage V3 c d 1",
    "resistor R1 a c 1k",
  ])

  expect found.unknowns == 1 and found.supernodes == [1, 1, 1, 0, 0]
  expect found.rises == [
    Rise { node: 2, base: 0, part: 1, sign: -1.0 },
    Rise { node: 1, base: 2, part: 0, sign: 1.0 },
    Rise { node: 4, base: 3, part: 2, sign: -1.0 },
  ]
}

test "the tips of a star go before its hub, until only one is left" {
  found = network_of([
    "resistor R0 hub 0 1k",
    "resistor R1 hub a 1k",
    "resistor R2 hub b 1k",
    "resistor R3 hub c 1k",
  ])

  expect found.supernodes == [4, 2, 0, 1, 3]
}

test "a loop of voltage sources is refused" {
  expect network_of(["voltage V1 a 0 5", "voltage V2 a 0 5"]) fails Mistake {
    line_number: none,
    message: "V2 is in a loop of voltage sources",
  }

  expect network_of([
    "resistor R1 a 0 1", "voltage V1 a b 1", "voltage V2 b c 1", "voltage V3 c a 1",
  ]) fails Mistake { line_number: none, message: "V2 is in a loop of voltage sources" }
}

test "a floating node is refused" {
  message = "'a' has no path to gnd through resistors, diodes or voltage sources"
  expect network_of([each("resistor R1 a b 1k", "current I1 a 0 1m")]) fails Mistake {
    line_number: none,
    message,
  }
}
