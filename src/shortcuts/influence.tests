import random
import ../design/parser
import ../samples { Pick }
import ../solvers/climate { Climate }
import ../solvers/network { Network }
import ../trial/bench { Bench }
import ../trial/variation { Lot }

fn effect(slope: Slope, fraction: F64) -> F64 { fraction / (1.0 + F64(slope.bend) * fraction) }

// Returns false if the circuit has no trends.
fn check_slopes(circuit: Design, seed: u64) -> Bool {
  var rng = random.new(seed), has_trends = false
  celsius = circuit.temperatures[rng.below(circuit.temperatures.size)]
  _ = bounds.with_bounds(circuit, celsius, (known, setting) => {
    trends = bounded_trends(circuit, known) else return
    expect trends.map(trend => trend.node) == circuit.test_points.map(point => point.node)
    expect_true_slopes(trends, known, setting, edit rng)
    has_trends = true
  })

  has_trends
}

// Starts with every part at an end of its widest grade, where slopes are furthest from nominal, and
// moves one part at a time.
fn expect_true_slopes(trends: [Trend], known: Bounds, setting: Climate, edit rng: random.Rng) {
  extreme = known.branches.map(branch => [-1.0, 1.0][rng.below(2)] * branch.stray)
  before = bounds.solve_copy(known, setting, extreme)
  for _ in 0..8 {
    part = rng.below(extreme.size)
    var moved = copy extreme
    moved[part] *= [0.95, 0.0, -1.0][rng.below(3)]
    after = bounds.solve_copy(known, setting, moved)
    for trend in trends {
      slope = trend.slopes[part]
      change = effect(slope, moved[part]) - effect(slope, extreme[part])
      allowed = F64(slope.radius) * change.abs() + trend.error
      expect (after[trend.node] - before[trend.node]).is_near(F64(slope.center) * change, allowed)
    }
  }
}

test "the examples have slopes" {
  expect check_slopes(parser.parse(each(samples.sensor_bias, samples.board)), 1)
}

test "a part moves each test point as its slope says, in a realistic circuit" (seed: u64) {
  _ = check_slopes(samples.realistic(seed), seed)
}

test "a part moves each test point as its slope says, in a wild circuit" (
  picks: List<Pick>,
  seed: u64,
) {
  circuit = samples.generated(picks.first_items(4))
  _ = Network.of(circuit) catch _ { return }
  _ = check_slopes(circuit, seed)
}

test "a part moves each test point as its slope says, in harsh circuits" (first: u64) {
  for seed in samples.seeds_from(first, 20) { _ = check_slopes(samples.harsh(seed), seed) }
}

test "a part moves each test point as its slope says, beside an open switch" (first: u64) {
  for seed in samples.seeds_from(first, 10) {
    _ = check_slopes(samples.switched(seed).under(0), seed)
  }
}

test "nowhere within its stray is a part steeper than the steepest" {
  slope = Slope { center: each(F32(-2), 2.0), radius: 0.5, bend: each(F32(0), 0.5, 1.0) }
  stray = each(0.01, 0.5, 0.9)
  for step in -100..100 {
    (from, to) = (stray * F64(step) / 100.0, stray * F64(step + 1) / 100.0)
    moved = 2.5 * (effect(slope, to) - effect(slope, from))
    expect moved <= F64(slope.steepest(F32(stray))) * (to - from) * (1.0 + 1e-6)
  }
}

// The circuit's harshest temperature has to be 50 degrees from room temperature.
fn expect_distances(circuit: Design) {
  influence = Influence(circuit, [], [])
  for from, before in circuit.grades {
    for to, after in circuit.grades {
      for (error, degrees) in [(1.0, 50.0), (1.0, -50.0), (-1.0, 50.0), (-1.0, -50.0)] {
        values = [before, after].map(
          grade => (1.0 + grade.tolerance * error) * (1.0 + grade.drift * degrees)
        )
        expect (values[1] - values[0]).abs() <= F64(influence.distance(from, to))
      }
    }
  }
}

test "no change of grade moves a part's value further than the distance" (seed: u64) {
  expect_distances(samples.harsh(seed))
}

test "the distance covers a change of grade even when its roundings add up" {
  expect_distances(samples.harsh(13_087))
}

test "no change of mix moves any copy's test point further than its reach" (first: u64) {
  for seed in samples.seeds_from(first, 10) {
    rig = Bench(samples.harsh(seed))
    influence = rig.shortcuts?.influence else continue
    (before, after) = (rig.circuit.listed_mix(), samples.any_mix(rig.circuit, ~seed))
    reach = F64(influence.reaches(influence.regrades(before, after))[0])
    lot = Lot { seed, first: 0, size: 64 }
    moved = samples.voltages(rig, 0, after, lot)
    for index, volts in samples.voltages(rig, 0, before, lot) {
      expect moved[index].is_near(volts, reach + influence.trends[0][0].error)
    }
  }
}

test "no change of mix moves a weighted voltage further than its reach, in any condition" (
  seed: u64,
) {
  for circuit in samples.with_conditions(seed) {
    rig = Bench(circuit)
    influence = rig.shortcuts?.influence else continue
    (before, after) = (circuit.listed_mix(), samples.any_mix(circuit, ~seed))
    reaches = influence.reaches(influence.regrades(before, after))
    for corner, tested in influence.sites.of_points {
      for site in tested {
        trend = influence.trend(corner, site)
        probes = Lot { seed, first: 0, size: 16 }.keys().map(key => (key, trend.node))
        moved = samples.probe(rig, corner, after, probes)
        for index, volts in samples.probe(rig, corner, before, probes) {
          expect moved[index].is_near(volts, F64(reaches[site] / trend.weight) + trend.error)
        }
      }
    }
  }
}

test "a condition with larger voltages, and as much more room, doesn't lengthen a site's reach" {
  rig = Bench(parser.parse("""
    temperatures 25
    target 99%
    voltage V out 0 1
    condition small
    condition large V=1024
    point out 0.5 1.5 when=small
    point out 512 1536 when=large
    """))
  influence = rig.shortcuts?.influence else panic("it has bounds")
  expect influence.steepest[0] is [steepest] and F64(steepest).is_near(1.0, 0.01)
}
