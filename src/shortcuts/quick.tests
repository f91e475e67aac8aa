import ../design/design { Design }
import ../design/parser
import ../samples { Pick }
import ../solvers/climate { Climate }
import ../solvers/network { Network }
import ../solvers/plain
import ../solvers/plan { Plan }
import ../trial/bench { Bench }
import ../trial/corner { Corner }
import ../trial/variation { Lot }
import ./shortcuts { Shortcuts }
import ./single

// Returns the largest error that any test point allows for.
fn expect_within_error(circuit: Design, seed: u64) -> F32? {
  wiring = Network.of(circuit) catch _ { return none }
  celsius = circuit.temperatures[Int(seed % 16) % circuit.temperatures.size]
  setting = Climate(circuit, wiring, celsius)
  corner = Corner { circuit: Frozen.of(circuit), setting }
  recipe = try Shortcuts.of(circuit, wiring, Plan(circuit, wiring), [corner])?.recipe
  (mix, keys) = (samples.any_mix(circuit, seed), Lot { seed, first: 0, size: 16 }.keys())
  var batch = Batch.new(recipe)
  batch.draw(recipe, mix, variation.fill_lanes<CopyKey, lanes>(keys))
  batch.solve(recipe, mix, recipe.corners[0])

  spreads = variation.spreads(circuit, mix, celsius)
  for k, key in keys {
    values = spreads.map(spread => spread.value(key))
    voltages = plain.solve(circuit, wiring, setting.junctions, values, setting.start)
      else panic("it's unsolved")
    for gauge in recipe.corners[0].gauges {
      expect F64(batch.volts(recipe, gauge, k)).is_near(voltages[gauge.node], F64(gauge.error))
      expect gauge.covers(batch.volts(recipe, gauge, k), voltages[gauge.node])
    }
  }

  recipe.corners[0].gauges.map(gauge => gauge.error).max()
}

test "one step is good to a few millivolts in the examples" {
  circuit = parser.parse(each(samples.sensor_bias, samples.board))
  expect expect_within_error(circuit, 2) is some(error) and error < 0.003
}

test "one step is within its error of the plain solver in a realistic circuit" (seed: u64) {
  _ = expect_within_error(samples.realistic(seed), seed)
}

test "one step is within its error of the plain solver in a wild circuit" (
  picks: List<Pick>,
  seed: u64,
) {
  _ = expect_within_error(samples.generated(picks.first_items(4)), seed)
}

test "one step is within its error in harsh circuits, through several batches" (first: u64) {
  for seed in samples.seeds_from(first, 20) {
    rig = Bench(samples.harsh(seed))
    recipe = rig.shortcuts?.recipe else continue
    (mix, lot) = (rig.circuit.listed_mix(), Lot { seed, first: 0, size: 100 })
    for at, corner in recipe.corners {
      rough = voltages(recipe, corner, mix, lot.keys())[0]
      for index, volts in samples.voltages(rig, at, mix, lot) {
        expect corner.gauges[0].covers(rough[index], volts)
      }
    }
  }
}

test "one step is within its error at each test point of each condition" (seed: u64) {
  for circuit in samples.with_conditions(seed) {
    rig = Bench(circuit)
    recipe = rig.shortcuts?.recipe else continue
    (mix, keys) = (samples.any_mix(circuit, seed), Lot { seed, first: 0, size: 16 }.keys())
    for at, corner in recipe.corners {
      for point, rough in voltages(recipe, corner, mix, keys) {
        gauge = corner.gauges[point]
        for index, volts in samples.probe(rig, at, mix, keys.map(key => (key, gauge.node))) {
          expect gauge.covers(rough[index], volts)
        }
      }
    }
  }
}

// `verdicts` takes one batch through every corner, where the tests above start with a new one.
test "a step doesn't depend on what its batch did before" (seed: u64) {
  rig = Bench(samples.realistic(seed))
  recipe = rig.shortcuts?.recipe else return
  mix = samples.any_mix(rig.circuit, seed)
  var used = Batch.new(recipe)
  for keys in Lot { seed, first: 0, size: lanes + 5 }.keys().chunks(lanes) {
    used.draw(recipe, mix, variation.fill_lanes<CopyKey, lanes>(keys))
    for corner in recipe.corners {
      used.solve(recipe, mix, corner)
      found =
        corner.gauges.map(gauge => List.filled_by(keys.size, k => used.volts(recipe, gauge, k)))
      expect found == voltages(recipe, corner, mix, keys)
    }
  }
}

test "the logarithm is good to four roundings" {
  for step in 64..=4096 {
    number = F32(step) / 2048.0
    exact = F64(number).ln()
    expect F64(ln(number)).is_near(exact, 4.0 * single.rounding * exact.abs())
  }
}
