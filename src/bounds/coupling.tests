import ../samples

// Nodes 1 and 2 are `in` and `out`, and `out` sees 750 ohms.
fn divider() -> Coupling {
  circuit = samples.of_parts(["voltage V in 0 12", "resistor A in out 3k", "resistor B out 0 1k"])
  wiring = Network.of(circuit)
  steps = Plan(circuit, wiring)
  conductances = [0.0, 1.0 / 3000.0, 1.0 / 1000.0]
  Coupling(circuit, Linear(wiring, steps, conductances), conductances)
}

test "a disturbance moves a divider as its formula says" {
  (part, volts) = each((0, 0.25), (1, 750.0), (2, -750.0))
  expect divider().transfers[part][2].is_near(volts, 1e-9)
}

test "a ripple that halves at each reply adds up to twice its start" {
  found = divider().ripple((part, volts) => if part == 0 { 0.0 } else { 1.0 + volts / 1500.0 })
  expect found is some(ripple) and 2.0 <= ripple.sent[1] <= 2.02
}

test "a ripple that grows, or isn't a number, has no bound" {
  gain = each(1.0 / 750.0, 1.0, F64.nan())
  expect divider().ripple((part, volts) => if part == 0 { 0.0 } else { 1.0 + gain * volts }) is none
}

test "a star's terms are rounded again at the neighbors that they're passed to" {
  circuit = samples.of_parts(["resistor A tip hub 1", "resistor B hub 0 0.5"])
  wiring = Network.of(circuit)
  steps = Plan(circuit, wiring)
  sizes = Linear(wiring, steps, [1.0, 2.0]).term_sizes([5.0, 3.0, 0.0])
  expect sizes[..2] == [5.0 + 3.0, (5.0 + 3.0) + 2.0 * 3.0]
}
