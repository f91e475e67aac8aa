import ../design/parser
import ../samples { Decade, Pick, UsualDecade }
import ../solvers/textbook

fn textbook_passes(circuit: Design, key: CopyKey, celsius: F64) -> Bool {
  values = variation.spreads(circuit, circuit.listed_mix(), celsius).map(part => part.value(key))
  voltages = textbook.solve(circuit, values, celsius)
  circuit.test_points.all(point => point.low - 1e-9 <= voltages[point.node] <= point.high + 1e-9)
}

fn tally_of(passes: [Bool]) -> Tally {
  Tally.of(passes.map(passed => if passed { Verdict.passed } else { Verdict.failed }))
}

test "the counts are those of a textbook solver" {
  circuit = parser.parse(samples.bridge)
  lot = Lot { seed: 5, first: 0, size: 70 }
  passes = lot.keys().map(key => {
    circuit.temperatures.map(celsius => textbook_passes(circuit, key, celsius))
  })

  counts = Bench(circuit).run(circuit.listed_mix(), lot)
  expect counts.rows == [0, 1].map(at => tally_of(passes.map(row => row[at])))
  expect counts.overall == tally_of(passes.map(row => not row.has(false)))
  expect counts.rows.all(counted => 0 < counts.overall.passed < counted.passed)
}

test "an unsolved copy doesn't pass, though its test point is within limits" {
  circuit = parser.parse(samples.overdriven)
  lot = Lot { seed: 1, first: 0, size: 100 }
  source = variation.spreads(circuit, circuit.listed_mix(), 25.0)[0]
  supplies = lot.keys().map(key => source.value(key))
  million_amperes = 0.02569258 * (1e6 / 1e-14).ln()

  counted = Bench(circuit).run(circuit.listed_mix(), lot).rows[0]
  expect counted.failed == supplies.count(volts => volts < 1.0)
  expect counted.unsolved == supplies.count(volts => volts > million_amperes)
  expect counted.built == 100 and counted.failed > 0 and counted.unsolved > 0
}

test "a lot of several pieces has the counts of one large piece" {
  circuit = samples.of_parts([
    "grade loose family=a tolerance=10% price=1",
    "voltage V a 0 1 grade=loose",
    "point a 0.95 2",
  ])
  (rig, mix) = (Bench(circuit), circuit.listed_mix())
  lot = Lot { seed: 1, first: 9, size: 2100 }
  expect rig.run(mix, lot) == rig.run_piece(mix, lot).0
}

// Writes a condition's values in, without `Design.under`.
fn design_of_its_own(circuit: Design, condition: Size) -> Design {
  var own = Design { ..circuit, conditions: [] }
  for part, value in circuit.conditions[condition].values { own.parts[part].value = value }
  own.test_points.retain(point => (point.condition else condition) == condition)
  for edit point in own.test_points { point.condition = none }
  own
}

test "each condition has the counts that it gets as a design of its own" (
  seed: u64,
  solver: Solver,
) {
  lot = Lot { seed, first: 3, size: 12 }
  for circuit in samples.with_conditions(seed) {
    mix = samples.any_mix(circuit, seed)
    counts = Bench(circuit, solver).run(mix, lot)
    for condition in 0..circuit.conditions.size {
      alone = Bench(design_of_its_own(circuit, condition), :plain).run(mix, lot)
      expect counts.rows.chunk(condition, alone.rows.size + 1) == alone.rows + [alone.overall]
    }
  }
}

test "over all conditions, one failure fails a copy, and otherwise one unsolved corner loses it" {
  var circuit = parser.parse(samples.overdriven)
  for volts in [1.15, 0.95, 1.3].first_items(each(1..=3)) {
    circuit.conditions.push(design.Condition {
      name: "{volts}",
      values: Map.of_pairs([(0, volts)]),
    })
  }

  (mix, lot) = (circuit.listed_mix(), Lot { seed: 1, first: 0, size: 30 })
  alone = List.filled_by(circuit.conditions.size, condition => {
    Bench(design_of_its_own(circuit, condition)).verdicts(mix, lot.keys())
  })

  counts = Bench(circuit).run(mix, lot)
  expect counts.rows.last_items(2) == [0, 1].map(at => tally_of_worst(alone.map(own => own[at])))
  expect counts.overall == tally_of_worst(alone.flatten())
}

fn tally_of_worst(trials: [List<Verdict>]) -> Tally {
  Tally.of(List.filled_by(trials[0].size, index => {
    seen = trials.map(verdicts => verdicts[index])
    if seen.has(:failed) {
      Verdict.failed
    } else if seen.has(:unsolved) {
      :unsolved
    } else {
      :passed
    }
  }))
}

test "a copy with an open resistor has the verdict that it would with a number there, unsoldered" (
  seed: u64,
  solver: Solver,
) {
  whole = samples.switched(seed)
  (released, pressed) = (whole.under(0), whole.under(1))
  switch = whole.parts.find_where(part => part.name == "S") else panic("it has a switch")
  var unsoldered = copy pressed
  _ = unsoldered.parts.remove(switch)
  wiring = Network.of(unsoldered)

  (mix, keys) = (samples.any_mix(whole, seed), Lot { seed, first: 0, size: 20 }.keys())
  found = Bench(released, solver).verdicts(mix, keys)
  for at, celsius in whole.temperatures {
    setting = Climate(unsoldered, wiring, celsius)
    for index, key in keys {
      var values = variation.spreads(pressed, mix, celsius).map(spread => spread.value(key))
      _ = values.remove(switch)
      solution = plain.solve(unsoldered, wiring, setting.junctions, values, setting.start)
      expect found[at][index] == plain.judge(released.test_points, solution)
    }
  }
}

fn expect_full_verdicts(circuit: Design, seed: u64) {
  rig = Bench(circuit) catch _ { return }
  (mix, keys) = (samples.any_mix(circuit, seed), Lot { seed, first: 0, size: 40 }.keys())
  expect rig.verdicts(mix, keys) == rig.corners.map(corner => rig.verdicts_in(corner, mix, keys))
}

test "the quick solver changes no verdict in a realistic circuit" (seed: u64) {
  expect_full_verdicts(samples.realistic(seed), seed)
}

test "the quick solver changes no verdict in a wild circuit" (picks: List<Pick>, seed: u64) {
  expect_full_verdicts(samples.generated(picks.first_items(4)), seed)
}

test "the quick solver changes no verdict in several conditions" (seed: u64) {
  for circuit in samples.with_conditions(seed) { expect_full_verdicts(circuit, seed) }
}

test "the quick solver changes no verdict with steep or flat diodes" (
  decade: Decade,
  usual: UsualDecade,
  seed: u64,
) {
  expect_full_verdicts(samples.with_emission(samples.harsh(seed), each(decade, usual)), seed)
}

test "the quick solver changes no verdict when a number is too extreme for single precision" {
  (celsius, drift) = each(("1e35", "0.{"0".repeat(29)}1ppm"), ("25", "1{"0".repeat(60)}ppm"))
  rig = Bench(parser.parse("""
    temperatures {celsius}
    target 50%
    grade odd family=a tolerance=3% drift={drift} price=1
    voltage V a 0 1 grade=odd
    point a 0.98 1.02
    """))
  expect rig.shortcuts is none
  expect_full_verdicts(rig.circuit, 1)
}

test "the quick solver changes no verdict at a limit that only the loosest grade can pass by more than a nanovolt" {
  (nanovolts, has_failures) = each((9, false), (12, true))
  circuit = samples.of_parts([
    "grade tight family=a tolerance=1% price=2",
    "grade loose family=a tolerance=10% price=1",
    "voltage V a 0 {nanovolts}n grade=tight",
    each("point a -1 {nanovolts}n", "point a {nanovolts}n 1"),
  ])
  lot = Lot { seed: 1, first: 0, size: 100 }
  counts = Bench(circuit).run([2], lot)
  expect counts == Bench(circuit, :plain).run([2], lot)
  expect (counts.overall.failed > 0) == has_failures
}
