import ../design/parser
import ../samples

const leds = """
  resistor RX rail a 330
  diode L1 a gnd 1e-18 grade=generic
  diode L2 a gnd 1e-18 grade=generic
  """

test "a search goes by bounds if it can, else by a survey if it's long, else builds every copy" {
  (added, patience, expected) = each(
    ("", 0.0, "bounds"),
    (leds, 0.0, "survey"),
    (leds, usual_patience, "every copy"),
    ("grade wild family=signal tolerance=99% price=0", 0.0, "every copy"),
    ("point mid 3 4", 0.0, "no search"),
  )

  rig = Bench(parser.parse("{samples.sensor_bias}\n{added}"))
  lot = Lot { seed: 1, first: 0, size: 40 }
  listed = rig.run(rig.circuit.listed_mix(), lot).overall
  chosen = match choose(rig, lot, Allowance { losses: 1 }, listed, patience) {
    some(:by_bounds(_)) => "bounds"
    some(:by_survey(_)) => "survey"
    some(:every_copy) => "every copy"
    none => "no search"
  }

  expect chosen == expected
}

test "only a long search that has no use of bounds gets a survey" {
  (added, copies, expected) = each(("", 20_000, false), (leds, 20_000, true), (leds, 2000, false))
  rig = Bench(parser.parse("{samples.board}\n{added}"), each(bench.Solver.all))
  expect needs_survey(rig, Lot { seed: 1, first: 0, size: copies }, usual_patience) == expected
}

// Without a scout, a report takes hundreds of times as long.
fn keeps_scout(lines: [Str]) -> Bool {
  rig = Bench(parser.parse("{samples.sensor_bias}\nvoltage VX io gnd 3.3\n" + lines.join("\n")))
  exact(rig, Lot { seed: 1, first: 0, size: 100 }, Allowance { losses: 1 }) is :by_bounds(_)
}

test "an open switch that leaves a test point right at its limit doesn't cost the scout" {
  clamp = each("", "diode DX io pin 2.5n emission=1.75 grade=generic")
  expect keeps_scout([
    "resistor S pin gnd open",
    "resistor RX io pin 10k grade=1%",
    clamp,
    "point pin 3 3.3",
  ])
  expect keeps_scout([
    "resistor S pin io open",
    "resistor RX gnd pin 10k grade=1%",
    "point pin 0 0.8",
  ])
}

test "an open switch that leaves a resistor hanging by a diode's leakage doesn't cost the scout" {
  (switch, led) = each(("io a", "b gnd"), ("a gnd", "io b"))
  expect keeps_scout([
    "resistor S {switch} open",
    "resistor RX a b {each("0.1", "330")} grade=1%",
    "diode DX {led} 1e-20 emission=2 gap=1.9 grade=generic",
    each("", "point a 0 3.3"),
  ])
}

test "a pull-up to 400 V, with a closed and an open switch in series, doesn't cost the scout" {
  expect keeps_scout([
    "voltage VH high gnd 400",
    "resistor RX high a 100k grade=1%",
    "resistor S1 a pin 0.1",
    "resistor S2 pin gnd open",
    "point pin 300 400",
  ])
}
