import random
import ../design/parser
import ../samples { Pick }
import ../trial/variation { Lot }
import ./plain

// Expects both solvers to give the same verdicts, and in the first batch exactly the same voltages.
fn compare(circuit: Design, celsius: F64, lot: Lot) -> List<Verdict> {
  wiring = Network.of(circuit)
  (steps, setting) = (Plan(circuit, wiring), Climate(circuit, wiring, celsius))
  spreads = variation.spreads(circuit, circuit.listed_mix(), celsius)
  expect climate(circuit, wiring, steps, celsius).nominal == setting.nominal
  keys = lot.keys()
  solutions = keys.map(key => {
    values = spreads.map(spread => spread.value(key))
    plain.solve(circuit, wiring, setting.junctions, values, setting.start)
  })

  var batch = Batch.new(circuit, steps, setting)
  batch.draw(spreads, variation.fill_lanes<CopyKey, lanes>(keys))
  solved = batch.solve(circuit, wiring, steps, setting)
  for k, solution in solutions.first_items(lanes) {
    expect (solved[k] == 0) == (solution is none)
    if solution is some(voltages) { expect batch.voltages.map(volts => volts[k]) == voltages }
  }

  found = verdicts(circuit, wiring, steps, setting, spreads, keys)
  expect found == solutions.map(solution => plain.judge(circuit.test_points, solution))
  found
}

test "the lanes agree with the plain solver, whether or not the last batch is full" {
  size = each(1, lanes - 1, lanes, lanes + 1, 2 * lanes + 5)
  circuit = parser.parse(each(samples.bridge, samples.sensor_bias))
  expect compare(circuit, 60.0, Lot { seed: 2, first: 0, size }).size == size
}

test "solved and unsolved copies can share a batch" {
  found = compare(parser.parse(samples.overdriven), 25.0, Lot { seed: 1, first: 0, size: lanes })
  expect Verdict.all.all(verdict => found.has(verdict))
}

test "a copy whose arithmetic overflows is unsolved" {
  found = compare(parser.parse(samples.sensor_bias), -273.0, Lot { seed: 1, first: 0, size: 3 })
  expect found == [:unsolved, :unsolved, :unsolved]
}

test "the lanes agree with the plain solver on generated circuits" (
  picks: List<Pick>,
  seed: u64,
  is_hot: Bool,
) {
  circuit = samples.generated(picks)
  _ = Network.of(circuit) catch _ { return }
  _ = compare(circuit, if is_hot { 125.0 } else { -40.0 }, Lot { seed, first: 0, size: 5 })
}

test "every lane solves its copy of a tangle of diodes, as the plain solver does" (first: u64) {
  for seed in samples.seeds_from(first, 10) {
    circuit = samples.tangle(seed)
    found = compare(circuit, circuit.temperatures[0], Lot { seed, first: 0, size: lanes })
    expect not found.has(:unsolved)
  }
}

// The proof that they agree stops where the plain solver overflows.
fn compare_at_extremes(seed: u64) -> List<Verdict> {
  var rng = random.new(seed), circuit = samples.realistic(seed)
  for edit part in circuit.parts {
    part.value = [part.value, part.value, 1e-100, 1e-30, 1e30, 1e100][rng.below(6)]
  }

  celsius = [-273.0, -255.0, 25.0, 1e30, 1e70, 1e100][rng.below(6)]
  for edit grade in circuit.grades { grade.drift = 0.0 }  // It would reach 100% at most of those.
  compare(circuit, celsius, Lot { seed, first: 0, size: 2 })
}

test "the lanes agree with the plain solver on the most extreme numbers that a design may have" (
  seed: u64,
) {
  _ = compare_at_extremes(seed)
}

test "copies with the most extreme numbers are often solved, and often not" {
  found = List.filled_by(60, seed => compare_at_extremes(u64(seed))[0])
  expect 5 <= found.count(verdict => verdict is :unsolved) <= 55
}
