import random
import ./design { Design }
import ./influence { Slope, Trend }
import ./parser
import ./samples
import ./single { Window }

fn losses_in_full(rig: Bench, lot: Lot, allowed: Allowance, mix: [GradeId]) -> Size? {
  is_lost = rig.overall_verdicts(mix, lot.keys()).map(verdict => verdict is not :passed)
  if is_lost[..allowed.pilot_size].count(lost => lost) > allowed.pilot_losses { return none }
  losses = is_lost.count(lost => lost)
  if losses <= allowed.losses { losses } else { none }
}

// Wanders from the listed grades as a search would, and checks every count. Returns the counts.
fn wander(circuit: Design, seed: u64, steps: Size) -> List<Size?> {
  (rig, lot) = (Bench(circuit), Lot { seed, first: 9, size: 300 })
  allowed = Allowance { losses: 40, pilot_size: 100, pilot_losses: 12 }
  var scout = Scout.of(rig, lot, allowed) else return []
  var rng = random.new(seed), home = circuit.listed_mix(), counts = List<Size?>()
  for _ in 0..steps {
    var mix = copy home, part = 0
    for _ in 0..=rng.below(3) {
      part = rng.below(mix.size)
      choices = circuit.alternatives(mix[part])
      mix[part] = choices[rng.below(choices.size)]
    }

    counted = scout.losses(mix, Move { part, grade: mix[part] })
    expect counted == losses_in_full(rig, lot, allowed, mix)
    counts.push(counted)
    if counted is not none and rng.below(2) == 0 {
      scout.settle(mix)
      home = mix
    }
  }

  counts
}

test "the example's counts are those of full trials, for good mixes and bad" {
  set_time_limit(120s)
  counts = wander(parser.parse(samples.sensor_bias), 1, 40)
  expect counts.count(counted => counted is none) > 3
  expect counts.count(counted => counted is some(losses) and losses > 0) > 3
}

test "so are a realistic circuit's" (seed: u64) {
  set_time_limit(120s)
  _ = wander(samples.realistic(seed), seed, 12)
}

test "and those of harsh ones" (first: u64) {
  set_time_limit(120s)
  for seed in samples.seeds_from(first, 4) { _ = wander(samples.harsh(seed), seed, 8) }
}

fn wander_in_conditions(seed: u64) -> List<Size?> {
  samples.with_conditions(seed).flat_map(circuit => wander(circuit, seed, 8))
}

test "and those in several conditions" (seed: u64) {
  set_time_limit(120s)
  _ = wander_in_conditions(seed)
}

test "that test has many good mixes that lose copies, and many bad ones" {
  set_time_limit(120s)
  counts = samples.seeds_from(0, 30).flat_map(seed => wander_in_conditions(seed))
  expect counts.count(counted => counted is none) >= 45
  expect counts.count(counted => counted is some(losses) and losses > 0) >= 23
}

test "a scout whose trends leave every copy in doubt counts the unsolved ones as lost too" {
  (rig, lot) = (Bench(parser.parse(samples.overdriven)), Lot { seed: 1, first: 0, size: 100 })
  vague = Trend {
    node: 1,
    nominal: 1.15,
    limits: Window { low: -0.15, high: 0.85 },
    error: 0.0,
    slopes: List.filled(2, Slope { center: 0.0, radius: 1e6, bend: 0.0 }),
  }

  influence = Influence(rig.circuit, rig.corners, [[vague], [vague]])
  var scout =
    Scout.guided_by(influence, none, rig, lot, Allowance { losses: 100 }) else panic("it's small")
  mix = rig.circuit.listed_mix()
  counted = rig.run(mix, lot).overall
  expect counted.unsolved > 0 and scout.losses(mix, none) == counted.failed + counted.unsolved
  scout.settle(mix)
  expect scout.losses(mix, none) == counted.failed + counted.unsolved
}

test "a scout gives up rather than hold too many voltages" {
  rig = Bench(parser.parse(samples.sensor_bias))
  var scout = Scout.of(rig, Lot { seed: 1, first: 0, size: 300 }, Allowance { losses: 40 })
    else panic("it has bounds")
  scout.max_bytes = 10
  expect scout.settle(rig.circuit.listed_mix()) fails Overloaded {}
}

// Without a scout, a report takes hundreds of times as long.
fn keeps_scout(lines: [Str]) -> Bool {
  rig = Bench(parser.parse("{samples.sensor_bias}\nvoltage VX io gnd 3.3\n" + lines.join("\n")))
  Scout.of(rig, Lot { seed: 1, first: 0, size: 100 }, Allowance { losses: 1 }) is not none
}

test "an open switch that leaves a test point right at its limit doesn't cost the scout" {
  clamp = each("", "diode DX io pin 2.5n emission=1.75 grade=generic")
  expect keeps_scout([
    "resistor S pin gnd open",
    "resistor RX io pin 10k grade=1%",
    clamp,
    "point pin 3 3.3",
  ])
  expect keeps_scout([
    "resistor S pin io open",
    "resistor RX gnd pin 10k grade=1%",
    "point pin 0 0.8",
  ])
}

test "nor does one that leaves a resistor hanging by a diode's leakage" {
  (switch, led) = each(("io a", "b gnd"), ("a gnd", "io b"))
  expect keeps_scout([
    "resistor S {switch} open",
    "resistor RX a b {each("0.1", "330")} grade=1%",
    "diode DX {led} 1e-20 emission=2 gap=1.9 grade=generic",
    each("", "point a 0 3.3"),
  ])
}

test "nor does a pull-up to a high voltage, with a closed switch in series with the open one" {
  expect keeps_scout([
    "voltage VH high gnd 400",
    "resistor RX high a 100k grade=1%",
    "resistor S1 a pin 0.1",
    "resistor S2 pin gnd open",
    "point pin 300 400",
  ])
}
