import ../design/parser
import ../samples { Decade, Pick, UsualDecade }
import ../trial/variation { Lot }
import ./climate { Climate }
import ./textbook

fn solve_exact(circuit: Design, celsius: F64 = 25.0) -> List<F64>? {
  values = circuit.parts.map(part => part.value)
  zeros = List.filled(circuit.nodes.size, 0.0)
  solve(circuit, Network.of(circuit), diode.junctions_at(circuit, celsius), values, zeros)
}

fn output_of(lines: [Str], celsius: F64 = 25.0) -> F64 {
  circuit = samples.of_parts(lines)
  voltages = solve_exact(circuit, celsius) else panic("it wasn't solved")
  voltages[circuit.nodes.find("out") else panic("no node is called out")]
}

test "a divider gives its share of the supply" {
  volts = output_of(["voltage V in 0 12", "resistor A in out 3k", "resistor B out 0 1k"])
  expect volts.is_near(3.0, 1e-12)
}

test "a source that floats between two resistors is split in their ratio" {
  volts = output_of(["voltage V top out 12", "resistor A top 0 3k", "resistor B out 0 1k"])
  expect volts.is_near(-3.0, 1e-12)
}

test "a diode drops what Shockley's equation says, at small and large currents" {
  amperes = each(1e-7, 1e-3, 50.0)
  volts = output_of(["current I 0 out {amperes}", "diode D out 0 10f"])
  expect volts.is_near(0.02569258 * (amperes / 1e-14).ln(), 1e-6)
}

test "a silicon diode drops about 1.8 mV less for each degree" {
  lines = ["current I 0 out 1m", "diode D out 0 10f"]
  expect (output_of(lines, 26.0) - output_of(lines, 25.0)).is_near(-0.0018, 0.00002)
}

test "a milliohm between two diodes that are off doesn't swamp their leakage" {
  volts = output_of([
    "voltage V in 0 10",
    "diode A mid in 10f",
    "resistor R mid out 1m",
    "diode B 0 out 10f",
  ])
  expect volts.is_near(5.0, 1e-9)
}

test "a diode straight across a supply is unsolved" {
  expect solve_exact(samples.of_parts(["voltage V in 0 5", "diode D in 0 10f"])) is none
}

fn expect_kirchhoff(circuit: Design, celsius: F64, voltages: [F64]) {
  wiring = Network.of(circuit)

  // Each supernode's currents have to balance for some voltages that are within `error` of these.
  error = 1e-9 + 1e-14 * voltages.sum(volts => volts.abs())
  var least = List.filled(wiring.unknowns + 1, 0.0), most = List.filled(wiring.unknowns + 1, 0.0)
  for part in circuit.parts {
    volts = voltages[part.from] - voltages[part.to]
    if part.kind is :voltage_source { expect volts.is_near(part.value, error) }
    (from, to) = (wiring.supernodes[part.from], wiring.supernodes[part.to])
    if from == to { continue }
    low = textbook.response(part, part.value, volts - error, celsius).0
    high = textbook.response(part, part.value, volts + error, celsius).0
    rounding = 1e-14 * high.abs()
    least[from] += low - rounding
    most[from] += high + rounding
    least[to] -= high + rounding
    most[to] -= low - rounding
  }

  expect least.all(amperes => amperes <= 0.0) and most.all(amperes => amperes >= 0.0)
}

test "whatever is solved obeys Kirchhoff's laws" (picks: List<Pick>, is_hot: Bool) {
  circuit = samples.generated(picks)
  _ = Network.of(circuit) catch _ { return }
  celsius = if is_hot { 125.0 } else { -40.0 }
  if solve_exact(circuit, celsius) is some(voltages) {
    expect_kirchhoff(circuit, celsius, voltages)
  }
}

test "a hot diode's leakage obeys Kirchhoff's laws, when ten megohms magnify it" {
  circuit =
    samples.of_parts(["resistor R a 0 10M", "diode D a 0 2.5n emission=1.8", "current I a 0 1m"])
  expect_kirchhoff(circuit, 125.0, solve_exact(circuit, 125.0) else panic("it wasn't solved"))
}

test "a limit itself passes, and a voltage that isn't a number doesn't" {
  points = [TestPoint { node: 0, low: 1.0, high: 2.0 }]
  expect judge(points, [each(1.0, 2.0)]) == :passed
  expect judge(points, [each(0.999, 2.001, F64.nan())]) == :failed
}

test "the next float beyond a limit fails once it's more than a nanovolt away" {
  (limit, verdict) = each((8e6, Verdict.passed), (9e6, Verdict.failed), (1e100, Verdict.failed))
  points = [TestPoint { node: 0, low: -limit, high: limit }]
  sign = each(1.0, -1.0)
  expect judge(points, [sign * limit]) == :passed
  expect judge(points, [sign * limit.nextafter(F64.infinity())]) == verdict
}

// Solves a copy as the bench does, starting from the nominal voltages. Returns whether it could.
fn expect_kirchhoff_of_copy(circuit: Design, seed: u64, celsius: F64 = 25.0) -> Bool {
  wiring = Network.of(circuit) catch _ { return false }
  (setting, key) = (Climate(circuit, wiring, celsius), Lot { seed, first: 0, size: 1 }.key(0))
  spreads = variation.spreads(circuit, circuit.listed_mix(), celsius)
  values = spreads.map(spread => spread.value(key))
  voltages = solve(circuit, wiring, setting.junctions, values, setting.start) else return false

  var built = copy circuit
  for index, edit part in built.parts { part.value = values[index] }
  expect_kirchhoff(built, celsius, voltages)
  true
}

test "a solved copy obeys Kirchhoff's laws however steep or flat its diodes are" (
  picks: List<Pick>,
  decade: Decade,
  usual: UsualDecade,
  seed: u64,
) {
  _ = expect_kirchhoff_of_copy(
    samples.with_emission(samples.generated(picks), each(decade, usual)),
    seed,
  )
}

test "a diode that turns off in some copies is solved, from an emission of 1u to 1M" (seed: u64) {
  circuit = samples.with_emission(parser.parse(samples.clamp("1")), each(-6..=6))
  expect expect_kirchhoff_of_copy(circuit, seed)
}

test "every copy of a tangle of diodes is solved, and obeys Kirchhoff's laws" (first: u64) {
  for seed in samples.seeds_from(first, 60) {
    circuit = samples.tangle(seed)
    expect expect_kirchhoff_of_copy(circuit, seed, circuit.temperatures[0])
  }
}

test "an open resistor carries nothing, even beside the largest that has a number" {
  expect output_of(["voltage V in 0 1e100", "resistor A in out open", "resistor B out 0 1e100"])
    == 0.0
}
