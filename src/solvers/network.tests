import random
import ../samples { Pick }

fn network_of(lines: [Str]) -> Network { Network.of(samples.of_parts(lines)) }

test "stacked and floating sources each make one supernode" {
  found = network_of([
    "voltage V1 a b 1",
    "voltage V2 0 b 1",
    "voltage V3 c d 1",
    "resistor R1 a c 1k",
  ])

  expect found.unknowns == 1 and found.supernodes == [1, 1, 1, 0, 0]
  expect found.rises == [
    Rise { node: 2, base: 0, part: 1, sign: -1.0 },
    Rise { node: 1, base: 2, part: 0, sign: 1.0 },
    Rise { node: 4, base: 3, part: 2, sign: -1.0 },
  ]
}

test "the tips of a star go before its hub, until only one is left" {
  found = network_of([
    "resistor R0 hub 0 1k",
    "resistor R1 hub a 1k",
    "resistor R2 hub b 1k",
    "resistor R3 hub c 1k",
  ])

  expect found.supernodes == [4, 2, 0, 1, 3]
}

test "a loop of voltage sources is refused" {
  expect network_of(["voltage V1 a 0 5", "voltage V2 a 0 5"]) fails Mistake {
    line_number: none,
    message: "V2 is in a loop of voltage sources",
  }

  expect network_of([
    "resistor R1 a 0 1", "voltage V1 a b 1", "voltage V2 b c 1", "voltage V3 c a 1",
  ]) fails Mistake { line_number: none, message: "V2 is in a loop of voltage sources" }
}

test "a floating node is refused" {
  message = "'a' has no path to gnd through resistors, diodes or voltage sources"
  expect network_of([each("resistor R1 a b 1k", "current I1 a 0 1m")]) fails Mistake {
    line_number: none,
    message,
  }
}

const no_path = "has no path to gnd through resistors, diodes or voltage sources"

test "a node that an open resistor cuts off is refused, and that resistor is named" {
  beyond = each(
    "",
    "resistor S2 b 0 open",
    "current I b 0 1m",
    "resistor R b c 1",
    "diode D b c 1n",
    "voltage E b c 1",
  )
  expect network_of([
    "voltage V a 0 5",
    "resistor S0 a 0 open",
    "resistor S1 a b open",
    beyond,
  ]) fails Mistake { line_number: none, message: "'b' {no_path} while S1 is open" }
}

test "each condition needs a path, but they needn't share one" {
  switches = """
    voltage V a 0 5
    resistor S1 a b {each("open", "1")}
    resistor S2 b 0 open
    condition up S1=1
    condition down S1=open S2=1
    """
  expect network_of([switches]).unknowns == 1
  expect network_of([
    switches,
    "condition between S1=open",
    "condition off S1=open",
  ]) fails Mistake { line_number: none, message: "'b' {no_path} while S1 is open in 'between'" }
}

test "a node that floats for another reason isn't put down to an open resistor or a condition" {
  expect network_of([
    "resistor R1 a b 1k",
    "resistor R2 a b open",
    "voltage V c 0 1",
    "resistor R3 c 0 1k",
    "condition off R3=open",
  ]) fails Mistake { line_number: none, message: "'a' {no_path}" }
}

// Tries every group of nodes without ground, for one that no conducting part leads out of.
fn has_island(circuit: Design) -> Bool {
  conducting =
    circuit.parts.filter(part => part.kind is not :current_source and part.value.is_finite())
  for group in 2..1 << circuit.nodes.size by 2 {
    if conducting.all(part => ((group >> part.from) & 1) == ((group >> part.to) & 1)) {
      return true
    }
  }

  false
}

test "opening resistors gets a design refused just if some condition has an island" (
  picks: List<Pick>,
  seed: u64,
) {
  closed = samples.generated(picks)
  wiring = Network.of(closed) catch _ { return }
  var rng = random.new(seed), circuit = copy closed
  circuit.conditions = List.filled(rng.below(3), Condition { name: "any", values: Map() })
  for index, edit part in circuit.parts {
    if part.kind is not :resistor { continue }
    choices = [part.value, design.open_ohms]
    part.value = choices[rng.below(2)]
    for edit condition in circuit.conditions {
      if choices.get(rng.below(3)) is some(value) { condition.values[index] = value }
    }
  }

  if circuit.variants().any(variant => has_island(variant)) {
    expect Network.of(circuit) fails Mistake { line_number: none, .. }
  } else {
    expect Network.of(circuit) == wiring
  }
}
