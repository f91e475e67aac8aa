import ../samples

fn plan_of(lines: [Str]) -> Plan {
  circuit = samples.of_parts(lines)
  Plan(circuit, Network.of(circuit))
}

test "a chain needs no link but its own" {
  made = plan_of(["resistor A a b 1", "resistor B c b 1", "resistor C c 0 1", "voltage V d 0 1"])
  expect made.far_ends == [1, 2, 3] and made.stars.all(star => star.bypasses.is_empty())
  expect made.placements[1] == Placement { link: 1, sign: -1.0 } and made.placements[3] is none
}

test "a square gains one diagonal" {
  made = plan_of([
    "resistor A a b 1",
    "resistor B b c 1",
    "resistor C c d 1",
    "resistor D d a 1",
    "resistor E d 0 1",
  ])

  expect made.far_ends == [1, 3, 2, 3, 3, 4]
  expect made.stars[0].bypasses == [Bypass { near: 0, far: 1, direct: 3 }]
}
