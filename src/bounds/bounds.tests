import random
import ../design/parser
import ../samples { Pick }
import ../solvers/plain

// Passes `check` the circuit's bounds and climate at this temperature. Returns false if it has
// none.
pub fn with_bounds(circuit: Design, celsius: F64, check: fn(Bounds, Climate)) -> Bool {
  wiring = Network.of(circuit)
  (steps, setting) = (Plan(circuit, wiring), Climate(circuit, wiring, celsius))
  found = Bounds.of(circuit, wiring, steps, setting) else return false
  check(found, setting)
  true
}

// The voltages of the copy whose parts are off by these fractions.
pub fn solve_copy(known: Bounds, setting: Climate, fractions: [F64]) -> List<F64> {
  parts = known.circuit.parts
  values = List.filled_by(fractions.size, part => parts[part].value * (1.0 + fractions[part]))
  plain.solve(known.circuit, known.linear.wiring, setting.junctions, values, setting.start)
    else panic("it's unsolved")
}

fn is_bounded(circuit: Design) -> Bool {
  circuit.temperatures.all(celsius => with_bounds(circuit, celsius, (_, _) => {}))
}

test "the examples have bounds, and so has a pull-up with clamps" {
  expect is_bounded(parser.parse(samples.sensor_bias)) and is_bounded(parser.parse(samples.board))
  expect is_bounded(samples.of_parts([
    "grade loose family=any tolerance=5% price=1",
    "voltage V rail 0 24 grade=loose",
    "resistor A rail in 10k grade=loose",
    "resistor B in 0 47k grade=loose",
    "diode C in rail 2.5n grade=loose",
    "diode D 0 in 2.5n grade=loose",
  ]))
}

test "most realistic circuits have bounds, so tests on them aren't empty" {
  expect List.filled_by(40, seed => is_bounded(samples.realistic(u64(seed)))).count(has => has)
    >= 30
}

test "a design with any unsolved copy has no bounds" {
  expect not is_bounded(parser.parse(samples.overdriven))
}

test "a design whose rounding could keep a diode from settling has no bounds" {
  expect not is_bounded(samples.of_parts([
    "current I 0 a 1e9",
    "current J a 0 1e9",
    "resistor R a 0 1k",
    "diode D a 0 1n",
  ]))
}

// Solves copies whose parts are all at one end or the other of their widest grades, which random
// copies never are.
fn expect_extremes_within_bounds(circuit: Design, seed: u64) {
  var rng = random.new(seed)
  celsius = circuit.temperatures[rng.below(circuit.temperatures.size)]
  _ = with_bounds(circuit, celsius, (found, setting) => {
    for _ in 0..6 {
      extreme = found.branches.map(branch => [-1.0, 1.0][rng.below(2)] * branch.stray)
      expect_within_bounds(found, solve_copy(found, setting, extreme))
    }
  })
}

fn expect_within_bounds(found: Bounds, voltages: [F64]) {
  ranges = found.ranges()
  for node, volts in voltages {
    expect volts.is_near(found.nominal[node], found.coupled.reach(found.solved.sent, node) + 1e-8)
    expect ranges[node].has(volts)
  }

  for index, one in found.diodes {
    shift = found.circuit.parts[one.junction.part].volts_across(voltages) - one.volts
    expect found.swings[index].shift.low - 1e-8 <= shift <= found.swings[index].shift.high + 1e-8
  }
}

test "the worst copies of a realistic circuit are solved, and within the bounds" (seed: u64) {
  expect_extremes_within_bounds(samples.realistic(seed), seed)
}

test "the worst copies of a wild circuit that has bounds are solved, and within them" (
  picks: List<Pick>,
  seed: u64,
) {
  circuit = samples.generated(picks)
  _ = Network.of(circuit) catch _ { return }
  expect_extremes_within_bounds(circuit, seed)
}

test "the worst copies of a harsh circuit are solved, and within the bounds" (first: u64) {
  for seed in samples.seeds_from(first, 20) {
    expect_extremes_within_bounds(samples.harsh(seed), seed)
  }
}

test "the worst copies of a circuit with an open switch are solved, and within the bounds" (
  first: u64,
) {
  for seed in samples.seeds_from(first, 10) {
    expect_extremes_within_bounds(samples.switched(seed).under(0), seed)
  }
}

test "most harsh circuits have bounds, so tests on them aren't empty" {
  expect samples.seeds_from(0, 100).count(seed => is_bounded(samples.harsh(seed))) >= 70
}

// For each node, the rounding error at the first temperature.
fn rounding_errors_of(circuit: Design, rounding: F64, misfit: F64) -> List<F64>? {
  var errors: List<F64>? = none
  _ = with_bounds(circuit, circuit.temperatures[0], (found, _) => {
    errors = found.rounding_errors(rounding, misfit)
  })

  errors
}

// Real roundings mostly cancel, so no run of a solver comes near the bound on them. These tests
// check its reasoning instead.
test "a design's rounding errors are at least those of any one copy's own circuit" (first: u64) {
  for seed in samples.seeds_from(first, 10) {
    circuit = samples.harsh(seed)
    if circuit.parts.any(part => part.kind is :diode(_)) { continue }  // Its tangent never varies.
    allowed = rounding_errors_of(circuit, 1e-7, 1e-4) else continue
    for signs in 0..1 << circuit.parts.size {
      var built = copy circuit
      for index, edit part in built.parts {
        stray = circuit.widest_stray(part, circuit.temperatures[0])
        part.value *= if ((signs >> index) & 1) == 0 { 1.0 - stray } else { 1.0 + stray }
        part.grade = design.exact
      }

      for node, error in rounding_errors_of(built, 1e-7, 1e-4) else panic("it has no strays") {
        expect error <= allowed[node] * (1.0 + 1e-12)
      }
    }
  }
}

test "a divider's rounding error has every term" {
  circuit = samples.of_parts(["voltage V in 0 12", "resistor A in out 3k", "resistor B out 0 1k"])

  // `out` is at 3 V and sees 750 ohms. Its link carries 4 mA and A feeds it 4 mA, which makes 6 V.
  // Those are rounded 12 times, and once for the link and each resistor. Its own 3 V is rounded 12
  // times, and once for the source.
  expect rounding_errors_of(circuit, 1.0, 0.0) is some(errors)
    and errors[2].is_near(6.0 * 15.0 + 3.0 * 13.0, 1e-9)
  expect rounding_errors_of(circuit, 0.0, 1.0) is some(errors) and errors[2].is_near(6.0, 1e-9)
}

const half = "grade half family=any tolerance=50% price=1"

test "a loose resistor's rounding error has every term" {
  circuit = samples.of_parts([half, "current I 0 out 1m", "resistor R out 0 1k grade=half"])

  // `out` reaches 1.5 V, and the source's term adds 1 V. The conductance can double, and that's
  // allowed for three times over. Then the resistor passes on half of the error again.
  expect rounding_errors_of(circuit, 0.0, 1.0) is some(errors)
    and 1.0 <= errors[1] / (2.5 * 8.0 * 1.5) <= 1.01
}

test "a diode's rounding error has every term" {
  circuit = samples.of_parts(["current I 0 out 1u", "diode D out 0 1u"])

  // These are the link's term, the source's, the tangent's and the saturation current's. The
  // forward current is 2 uA, so each microampere makes half of a thermal voltage.
  microamperes = 2.0 * 2.0.ln() + 1.0 + 2.0 * (2.0.ln() + 1.0) + 2.0
  expect rounding_errors_of(circuit, 0.0, 1.0) is some(errors)
    and errors[1].is_near(microamperes * 0.02569258 / 2.0, 1e-6)
}

test "a link that only a weak one holds doesn't magnify rounding errors" {
  circuit =
    samples.of_parts(["current I 0 a 1n", "resistor A a 0 1G", "resistor B a b {each("1m", "1k")}"])

  // Both nodes are at 1 V, which is rounded 12 times as a current, 3 times for each part and 12
  // times as a voltage. The stars have two links and one, and each may have a part's misfit twice
  // over.
  expect rounding_errors_of(circuit, 1.0, 0.0) is some(errors)
    and errors[2].is_near(12.0 + 9.0 + 12.0 + 2.0 * (12.0 + 16.0) + 2.0 * (12.0 + 9.0), 1e-9)
  expect rounding_errors_of(circuit, 0.0, 1.0) is some(errors) and errors[2].is_near(5.0, 1e-9)
}

fn check_bounds(lines: [Str], check: fn(Bounds)) {
  expect with_bounds(samples.of_parts(lines), 25.0, (found, _) => check(found))
}

test "the first step's error allows for a resistor that's at its weakest" {
  check_bounds(
    [half, "current I 0 out 1u", "diode D out 0 1u", "resistor R out 0 10k grade=half"],
    found => {
      lead = found.swings[0].lead
      amperes = found.shortfall(0, Span.between(-lead.low, -lead.high))
      ohms = 1.0 / (found.branches[1].conductance + 1.0 / 15_000.0)
      expect found.first_step_errors()[1] >= amperes * ohms
    },
  )
}

test "the next misses allow for a guess that may only climb a little way" {
  check_bounds(["current I 0 out 1", "diode D out 0 10f"], found => {
    one = found.diodes[0]
    climbed = one.junction.next_guess(one.volts - 0.11, one.volts + 1.0) - one.volts
    expect found.next_misses([Span.around(-0.11, 0.0)]) is some(misses) and misses[0].has(climbed)
  })
}
