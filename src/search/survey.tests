import random
import ../design/parser
import ../samples
import ../scout/scout { Scout, can_set_out }
import ../shortcuts/single { Window }
import ./allowance { Allowance }

const lot = Lot { seed: 1, first: 0, size: 200 }

const grades = """
  grade loose family=any tolerance=20% price=1
  grade tight family=any tolerance=1% price=2
  """

// The trend of the last test point.
fn trend_of(lines: [Str]) -> Trend {
  found = measure(Bench(samples.of_parts([grades[..]] + lines)), lot) else panic("it has a survey")
  found.trends[0].last() else panic("it has a test point")
}

test "a divider's slopes and bend are those of its formula, across the loosest grade" {
  slopes = trend_of([
    "voltage V in 0 12",
    "resistor A in out 3k grade=tight",
    "resistor B out 0 1k",
    "point out 2 4",
  ]).slopes

  // `out` is at 12 / (4 + 3x), which is 3 less 2.25 times x / (1 + 0.75x).
  expect slopes[0] == Slope { center: 0.0, radius: 0.0, bend: 0.0 }
  expect slopes[1].center.is_near(-2.25, 0.01) and slopes[1].bend.is_near(0.75, 0.01)
  expect (slopes[1].center + 2.25).abs() < slopes[1].radius < 0.02
}

test "a limit that a released pull-up sits at is waived, and its other one isn't" {
  (volts, limits) = each(("400", "20 400"), ("-400", "-400 -20"))
  expect trend_of([
    "voltage V bus 0 {volts}",
    "resistor R bus pin 100k grade=tight",
    "resistor S pin 0 open",
    "point pin {limits}",
  ]).limits
    == if volts == "400" {
      Window { low: -380.0, high: F32.infinity() }
    } else {
      Window { low: -F32.infinity(), high: 380.0 }
    }
}

test "a limit on a node between two clamps is waived only if the loosest grades keep it" {
  (high, is_kept) = each(("6.5", true), ("5.5", false))
  limits = trend_of([
    "voltage V rail 0 5 grade=tight",
    "diode A pin rail 2.5n grade=tight",
    "diode B 0 pin 2.5n grade=tight",
    "point pin -0.3 {high}",
  ]).limits

  expect limits.low == -F32.infinity() and (limits.high == F32.infinity()) == is_kept
}

test "there's no survey with an unsolved copy, a wrong nominal voltage or too extreme a number" {
  expect measure(Bench(parser.parse(samples.overdriven)), lot) is none
  (tolerance, volts, has_one) =
    each(("5%", "1", true), ("5%", "-1", false), ("99%", "1", false), ("5%", "1e50", false))
  rig = Bench(samples.of_parts([
    "grade only family=any tolerance={tolerance} price=1",
    "voltage V a 0 {volts} grade=only",
    "point a 0 1e100",
  ]))

  expect (measure(rig, lot) is not none) == has_one
}

test "the plain solver's bench gets the same survey" (seed: u64) {
  (circuit, few) = (samples.awkward(seed), Lot { seed, first: 0, size: 20 })
  expect measure(Bench(circuit), few)?.trends == measure(Bench(circuit, :plain), few)?.trends
}

// A survey promises nothing, so this has fixed seeds. It fails if the survey gets less careful.
test "a scout that follows a survey has the counts of full trials, on awkward circuits" {
  set_time_limit(120s)
  var lossy = 0
  for seed in samples.seeds_from(0, 60) {
    (rig, few) = (Bench(samples.awkward(seed)), Lot { ..lot, seed })
    surveyed = measure(rig, few) else panic("it has a survey")
    expect can_set_out(surveyed)
    var scout = Scout(rig, surveyed, none, few, Allowance { losses: few.size })
    var rng = random.new(seed)
    for _ in 0..6 {
      mix = samples.any_mix(rig.circuit, u64(rng.below(1000)))
      losses = few.size - rig.run(mix, few).overall.passed
      expect scout.losses(mix, none) == losses
      lossy += Int(losses > 0)
      if rng.below(2) == 0 { scout.settle(mix) }
    }
  }

  expect lossy >= 200
}

test "most awkward circuits have no bounds" {
  expect samples.seeds_from(0, 60).count(seed => Bench(samples.awkward(seed)).shortcuts is none)
    >= 40
}
