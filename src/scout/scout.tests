import random
import ../design/design { Design }
import ../design/parser
import ../samples
import ../search/strategy
import ../shortcuts/influence { Slope, Trend }
import ../shortcuts/single { Window }

fn losses_in_full(rig: Bench, lot: Lot, allowed: Allowance, mix: [GradeId]) -> Size? {
  is_lost = rig.overall_verdicts(mix, lot.keys()).map(verdict => verdict is not :passed)
  if is_lost[..allowed.pilot_size].count(lost => lost) > allowed.pilot_losses { return none }
  losses = is_lost.count(lost => lost)
  if losses <= allowed.losses { losses } else { none }
}

// Wanders from the listed grades as a search would, and checks every count. Returns the counts.
fn wander(circuit: Design, seed: u64, steps: Size) -> List<Size?> {
  (rig, lot) = (Bench(circuit), Lot { seed, first: 9, size: 300 })
  allowed = Allowance { losses: 40, pilot_size: 100, pilot_losses: 12 }
  chosen = strategy.exact(rig, lot, allowed)
  var scout = chosen.scout(rig, lot, allowed) else return []
  var rng = random.new(seed), home = circuit.listed_mix(), counts = List<Size?>()
  for _ in 0..steps {
    var mix = copy home, part = 0
    for _ in 0..=rng.below(3) {
      part = rng.below(mix.size)
      choices = circuit.alternatives(mix[part])
      mix[part] = choices[rng.below(choices.size)]
    }

    counted = scout.losses(mix, Move { part, grade: mix[part] })
    expect counted == losses_in_full(rig, lot, allowed, mix)
    counts.push(counted)
    if counted is not none and rng.below(2) == 0 {
      scout.settle(mix)
      home = mix
    }
  }

  counts
}

test "a scout has the counts of full trials in the example, for good mixes and bad" {
  set_time_limit(120s)
  counts = wander(parser.parse(samples.sensor_bias), 1, 40)
  expect counts.count(counted => counted is none) > 3
  expect counts.count(counted => counted is some(losses) and losses > 0) > 3
}

test "a scout has the counts of full trials in a realistic circuit" (seed: u64) {
  set_time_limit(120s)
  _ = wander(samples.realistic(seed), seed, 12)
}

test "a scout has the counts of full trials in harsh circuits" (first: u64) {
  set_time_limit(120s)
  for seed in samples.seeds_from(first, 4) { _ = wander(samples.harsh(seed), seed, 8) }
}

fn wander_in_conditions(seed: u64) -> List<Size?> {
  samples.with_conditions(seed).flat_map(circuit => wander(circuit, seed, 8))
}

test "a scout has the counts of full trials in several conditions" (seed: u64) {
  set_time_limit(120s)
  _ = wander_in_conditions(seed)
}

test "wandering in several conditions meets many good mixes that lose copies, and many bad ones" {
  set_time_limit(120s)
  counts = samples.seeds_from(0, 30).flat_map(seed => wander_in_conditions(seed))
  expect counts.count(counted => counted is none) >= 45
  expect counts.count(counted => counted is some(losses) and losses > 0) >= 23
}

test "a scout whose trends leave every copy in doubt counts the unsolved ones as lost too" {
  (rig, lot) = (Bench(parser.parse(samples.overdriven)), Lot { seed: 1, first: 0, size: 100 })
  vague = Trend {
    node: 1,
    nominal: 1.15,
    limits: Window { low: -0.15, high: 0.85 },
    error: 0.0,
    slopes: List.filled(2, Slope { center: 0.0, radius: 1e6, bend: 0.0 }),
  }

  influence = Influence(rig.circuit, rig.corners, [[vague], [vague]])
  expect can_set_out(influence)
  var scout = Scout(rig, influence, none, lot, Allowance { losses: 100 })
  mix = rig.circuit.listed_mix()
  counted = rig.run(mix, lot).overall
  expect counted.unsolved > 0 and scout.losses(mix, none) == counted.failed + counted.unsolved
  scout.settle(mix)
  expect scout.losses(mix, none) == counted.failed + counted.unsolved
}

test "a scout gives up rather than hold too many voltages" {
  rig = Bench(parser.parse(samples.sensor_bias))
  shortcuts = rig.shortcuts else panic("it has bounds")
  (lot, allowed) = (Lot { seed: 1, first: 0, size: 300 }, Allowance { losses: 40 })
  var scout = Scout(rig, shortcuts.influence, shortcuts.recipe, lot, allowed, max_bytes: 10)
  expect scout.settle(rig.circuit.listed_mix()) fails Overloaded {}
}
