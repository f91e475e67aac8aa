import random
import ./parser
import ./plain
import ./samples { Pick }

fn is_bounded(circuit: Design) -> Bool {
  wiring = Network.of(circuit)
  steps = Plan(circuit, wiring)
  circuit.temperatures.all(celsius => {
    Bounds.of(circuit, wiring, steps, Climate(circuit, wiring, celsius)) is not none
  })
}

test "the examples have bounds, and so has a pull-up with clamps" {
  expect is_bounded(parser.parse(samples.sensor_bias)) and is_bounded(parser.parse(samples.board))
  expect is_bounded(samples.of_parts([
    "grade loose family=any tolerance=5% price=1",
    "voltage V rail 0 24 grade=loose",
    "resistor A rail in 10k grade=loose",
    "resistor B in 0 47k grade=loose",
    "diode C in rail 2.5n grade=loose",
    "diode D 0 in 2.5n grade=loose",
  ]))
}

test "most realistic circuits have bounds, so tests on them aren't empty" {
  expect List.filled_by(40, seed => is_bounded(samples.realistic(u64(seed)))).count(has => has)
    >= 30
}

test "a design with any unsolved copy has none" {
  expect not is_bounded(parser.parse(samples.overdriven))
}

test "nor has one whose rounding could keep a diode from settling" {
  expect not is_bounded(samples.of_parts([
    "current I 0 a 1e9",
    "current J a 0 1e9",
    "resistor R a 0 1k",
    "diode D a 0 1n",
  ]))
}

// Solves copies whose parts are all at one end or the other of their widest grades, which random
// copies never are.
fn expect_corners_within_bounds(circuit: Design, seed: u64) {
  var rng = random.new(seed)
  wiring = Network.of(circuit) catch _ { return }
  steps = Plan(circuit, wiring)
  setting = Climate(circuit, wiring, circuit.temperatures[rng.below(circuit.temperatures.size)])
  found = Bounds.of(circuit, wiring, steps, setting) else return
  for _ in 0..6 {
    var values = circuit.parts.map(part => part.value)
    for index, branch in found.branches {
      values[index] *= 1.0 + [-1.0, 1.0][rng.below(2)] * branch.stray
    }

    voltages = plain.solve(circuit, wiring, setting.junctions, values, setting.start)
      else panic("it's unsolved")
    for node, volts in voltages {
      expect volts.is_near(found.nominal[node], found.coupled.reach(found.solved.sent, node) + 1e-8)
    }

    for index, one in found.diodes {
      shift = circuit.parts[one.junction.part].volts_across(voltages) - one.volts
      expect found.swings[index].shift.low - 1e-8 <= shift <= found.swings[index].shift.high + 1e-8
    }
  }
}

test "the worst copies of a realistic circuit are solved, and within the bounds" (seed: u64) {
  expect_corners_within_bounds(samples.realistic(seed), seed)
}

test "so are those of a wild one, if it has bounds" (picks: List<Pick>, seed: u64) {
  expect_corners_within_bounds(samples.generated(picks), seed)
}
