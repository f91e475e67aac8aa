import ./bench { Bench }
import ./parser
import ./quick
import ./samples

const lot = Lot { seed: 7, first: 11, size: 40 }

// Every copy that's said to fail does, and every other that fails is in doubt.
fn expect_sound(rig: Bench, mix: [GradeId], found: Findings) {
  for index, verdict in rig.overall_verdicts(mix, lot.keys()) {
    is_in_doubt = found.doubts.any(doubt => doubt.position == index)
    expect is_in_doubt
      or found.failures.any(failure => failure.position == index) == (verdict is :failed)
  }
}

test "what a watch is sure of is true, as it goes from mix to mix" (seed: u64) {
  var circuit = samples.realistic(seed)
  circuit.test_points.truncate(1)
  circuit.grades[1].drift = 500e-6  // Now the first grade of each family covers the others.
  rig = Bench(circuit)
  recipe = rig.recipe else return
  loosest = circuit.parts.map(part => circuit.alternatives(part.grade)[0])
  var source = Post(recipe, lot, 0, loosest), mix = circuit.listed_mix()
  source.sift_up_to(lot.size)
  var watched = Watch(recipe, Frozen.of(source), mix)
  for step in 0..4 {
    next = samples.any_mix(circuit, seed +% u64(step))
    var before = Findings {}, after = Findings {}
    expect source.covers(recipe, recipe.influence.regrades_from_exact(next))
    watched.preview(Shift(recipe, source, recipe.influence.regrades(mix, next)), 0, edit before)
    watched.follow(recipe, recipe.influence.regrades(mix, next))
    watched.preview(Shift(recipe, source, []), 0, edit after)
    expect_sound(rig, next, before)
    expect_sound(rig, next, after)
    mix = next
  }
}

fn expect_true_readings(rig: Bench, recipe: Recipe, mix: Mix, watched: Watch) {
  for slot, corner in watched.source.corners {
    voltages = samples.voltages(rig, corner, mix, lot)
    for index, position in watched.suspects {
      reading = watched.readings[index / lanes * watched.source.corners.size + slot]
      volts = recipe.influence.trends[corner][0].nominal + F64(reading.volts[index % lanes])
      expect volts.is_near(voltages[position], F64(reading.error[index % lanes]))
    }
  }
}

test "in harsh circuits, readings are within their errors, and failures are as deep as they say" (
  first: u64,
) {
  for seed in samples.seeds_from(first, 5) {
    rig = Bench(samples.harsh(seed))
    recipe = rig.recipe else continue
    (mix, next) = (rig.circuit.listed_mix(), samples.any_mix(rig.circuit, ~seed))
    var source = Post(recipe, lot, 0, mix), found = Findings {}
    source.sift_up_to(lot.size)
    var watched = Watch(recipe, Frozen.of(source), mix)
    expect_true_readings(rig, recipe, mix, watched)

    watched.follow(recipe, recipe.influence.regrades(mix, next))
    expect_true_readings(rig, recipe, next, watched)

    watched.preview(Shift(recipe, source, []), 0, edit found)
    depths = samples.depths(rig, next, lot)
    expect found.failures.all(failure => F64(failure.depth) <= depths[failure.position])

    for index, volts in quick.probe(recipe, next, lot, found.doubts) {
      doubt = found.doubts[index]
      watched.correct(recipe, doubt, volts, recipe.corners[doubt.corner].gauges[0].error)
    }

    expect_true_readings(rig, recipe, next, watched)
  }
}

test "a preview doesn't skip a row that the change only just pushes over a limit" {
  rig = Bench(parser.parse("""
    temperatures 25
    target 50%
    grade loose family=a tolerance=10% price=1
    voltage V out 0 1 grade=loose
    point out 0.91 1.09
    """))
  recipe = rig.recipe else panic("it has bounds")
  var source = Post(recipe, lot, 0, [1]), found = Findings {}
  source.sift_up_to(lot.size)
  change = Shift(recipe, source, recipe.influence.regrades_from_exact([1]))
  Watch(recipe, Frozen.of(source), [design.exact]).preview(change, 0, edit found)
  expect not found.failures.is_empty()
  expect_sound(rig, [1], found)
}
