import ../design/parser
import ../samples
import ../shortcuts/quick { Probe }
import ../shortcuts/shortcuts { Shortcuts }
import ../trial/bench { Bench }

const lot = Lot { seed: 7, first: 11, size: 40 }

// Every copy that's said to fail does, and every other that fails is in doubt.
fn expect_sound(rig: Bench, mix: [GradeId], found: Findings) {
  for index, verdict in rig.overall_verdicts(mix, lot.keys()) {
    is_in_doubt = found.doubts.any(doubt => doubt.position == index)
    expect is_in_doubt
      or found.failures.any(failure => failure.position == index) == (verdict is :failed)
  }
}

test "what a watch is sure of is true, as it goes from mix to mix" (seed: u64) {
  var circuit = samples.realistic(seed)
  circuit.test_points.truncate(1)
  circuit.grades[1].drift = 500e-6  // Now the first grade of each family covers the others.
  rig = Bench(circuit)
  influence = rig.shortcuts?.influence else return
  loosest = circuit.parts.map(part => circuit.alternatives(part.grade)[0])
  var source = Post(influence, lot, 0, loosest), mix = circuit.listed_mix()
  source.sift_up_to(lot.size)
  var watched = Watch(influence, Frozen.of(source), mix)
  for step in 0..4 {
    next = samples.any_mix(circuit, seed +% u64(step))
    var before = Findings {}, after = Findings {}
    expect source.covers(influence, influence.regrades_from_exact(next))
    watched.preview(Shift(influence, source, influence.regrades(mix, next)), 0, edit before)
    watched.follow(influence, influence.regrades(mix, next))
    watched.preview(Shift(influence, source, []), 0, edit after)
    expect_sound(rig, next, before)
    expect_sound(rig, next, after)
    mix = next
  }
}

fn expect_true_readings(rig: Bench, influence: Influence, mix: Mix, watched: Watch) {
  for slot, corner in watched.source.corners {
    voltages = samples.voltages(rig, corner, mix, lot)
    for index, position in watched.suspects {
      reading = watched.readings[index / lanes * watched.source.corners.size + slot]
      volts = influence.trends[corner][0].nominal + F64(reading.volts[index % lanes])
      expect volts.is_near(voltages[position], F64(reading.error[index % lanes]))
    }
  }
}

test "in harsh circuits, readings are within their errors, and failures are as deep as they say" (
  first: u64,
) {
  for seed in samples.seeds_from(first, 5) {
    rig = Bench(samples.harsh(seed))
    Shortcuts { recipe, influence } = rig.shortcuts else continue
    (mix, next) = (rig.circuit.listed_mix(), samples.any_mix(rig.circuit, ~seed))
    var source = Post(influence, lot, 0, mix), found = Findings {}
    source.sift_up_to(lot.size)
    var watched = Watch(influence, Frozen.of(source), mix)
    expect_true_readings(rig, influence, mix, watched)

    watched.follow(influence, influence.regrades(mix, next))
    expect_true_readings(rig, influence, next, watched)

    watched.preview(Shift(influence, source, []), 0, edit found)
    depths = samples.depths(rig, next, lot)
    expect found.failures.all(failure => F64(failure.depth) <= depths[failure.position])

    probes =
      found.doubts.map(doubt => Probe { position: doubt.position, corner: doubt.corner, point: 0 })
    for index, volts in quick.probe(recipe, next, lot, probes) {
      doubt = found.doubts[index]
      watched.correct(influence, doubt, volts, recipe.corners[doubt.corner].gauges[0].error)
    }

    expect_true_readings(rig, influence, next, watched)
  }
}

test "a preview doesn't skip a row that the change only just pushes over a limit" {
  rig = Bench(parser.parse("""
    temperatures 25
    target 50%
    grade loose family=a tolerance=10% price=1
    voltage V out 0 1 grade=loose
    point out 0.91 1.09
    """))
  influence = rig.shortcuts?.influence else panic("it has bounds")
  var source = Post(influence, lot, 0, [1]), found = Findings {}
  source.sift_up_to(lot.size)
  change = Shift(influence, source, influence.regrades_from_exact([1]))
  Watch(influence, Frozen.of(source), [design.exact]).preview(change, 0, edit found)
  expect not found.failures.is_empty()
  expect_sound(rig, [1], found)
}
