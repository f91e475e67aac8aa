// Designs that are refused for how their parts are connected, or for a mistyped node.
import server/scenarios { CommandResult }
import ../design/parser
import ../main { chip_grades, divider_with, hundred_pass, refusal, run_design, studied }
import ../samples
import ../trial/bench { Bench }
import ../trial/variation { Lot }
import ./sketch { Sketch }

// What the tool should make of one copy of a sketch.
fn expected_run(drawn: Sketch) -> CommandResult {
  rig = Bench(parser.parse(drawn.design())) catch mistake { return refusal(mistake.explain()) }
  if drawn.first_typo() is some(typo) { return refusal(typo) }
  studied(rig, Lot { seed: 1, first: 0, size: 1 })
}

test "a loose end is refused, and the first one is named" with scenarios {
  (lines, name, node) = each(
    ("resistor RL otu gnd 47k", "RL", "otu"),
    ("voltage V2 vref gnd 3.3\ndiode D1 out ref 2.5n", "V2", "vref"),
  )

  options = each("-n 1", "-n 1 --plain")
  expect run_design(divider_with(lines), options)
    == refusal("line 7: only {name} is connected to '{node}', and it isn't a test point")
}

test "an unloaded test point, GND beside gnd, and R1 beside r1 are all accepted" with scenarios {
  volts = """
    Volts with exact parts
      Test point  Low  High    25 C
      tap         2.4   2.6  2.5000

    """
  design = """
    target 99%
    {chip_grades}
    point tap 2.4 2.6
    temperatures 25
    voltage V1 rail GND 5
    resistor R1 rail out 10k
    resistor r1 out 0 20k
    resistor R2 out Gnd 20k
    resistor R3 out tap 1k
    """
  expect run_design(design, "--copies 100") == CommandResult { stdout: volts + hundred_pass }
}

test "nodes that differ only in case are refused, even if neither is a loose end" with scenarios {
  options = each("-n 1", "-n 1 --plain")
  expect run_design(divider_with("resistor RL OUT gnd 47k\ndiode D1 gnd OUT 2.5n"), options)
    == refusal("line 7: the nodes 'OUT' and 'out' differ only in case")
}

test "a clash of case comes before a loose end, and after any other mistake" with scenarios {
  both = "point Out 0 5\npoint out 2.4 2.6\nresistor R3 in spare 1k\nresistor RL gnd Out 47k"
  expect run_design(divider_with(both), "-n 1")
    == refusal("line 10: the nodes 'Out' and 'out' differ only in case")
  expect run_design(divider_with("resistor RL Out gnd 47k\nresistor R3 a b 1k"), "-n 1")
    == refusal("'a' has no path to gnd through resistors, diodes or voltage sources")
}

test "a design is refused for its first typo, and gets its report if it has none" (first: u64)
    with scenarios {
  for seed in samples.seeds_from(first, 10) {
    drawn = Sketch(seed)
    expect run_design(drawn.design(), "-n 1") == expected_run(drawn)
  }
}

test "sketches have every kind of outcome" {
  runs = samples.seeds_from(0, 200).map(seed => expected_run(Sketch(seed)))
  expect runs.count(ran => ran.stderr.is_empty()) >= 20
  for reason in ["isn't a test point", "only in case", "no path to gnd"] {
    expect runs.count(ran => ran.stderr.contains(reason)) >= 20
  }
}

test "two sources in a loop are refused, even if their voltages agree" with scenarios {
  expect run_design(divider_with("voltage V2 in gnd 5"))
    == refusal("V2 is in a loop of voltage sources")
}
