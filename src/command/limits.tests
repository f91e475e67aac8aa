// Voltages that are at a limit, or about a nanovolt beyond one.
import server/scenarios { CommandResult }
import ../design/parser
import ../main { chip_grades, hundred_pass, run_design, studied }
import ../trial/bench { Bench, Solver }
import ../trial/variation { Lot }

// The rest of a report in which every copy passes at three temperatures, even with 5% resistors.
fn all_pass_with_saving(copies: Int, changes: Str) -> Text {
  count = "{copies}".pad_start(5)
  yields = """
      Temperature  Built  Passed  Failed  Unsolved     Yield
      -40 C        {count}   {count}       0         0  100.000%
      25 C         {count}   {count}       0         0  100.000%
      85 C         {count}   {count}       0         0  100.000%
      all          {count}   {count}       0         0  100.000%
    This meets the target of 99%.
    """
  """

    Yield with the listed grades
    {yields}

    Parts behind failures
      No copy failed.

    Cheaper mix
      Part       Listed  Price  Suggested  Price
    {changes}

    Yield with the cheaper mix, on fresh copies
    {yields}

    """
}

const one_resistor_saved = """
    R1             1%  0.006         5%  0.002
    all parts          0.006             0.002
  This saves 0.004 on each copy.
  """

const hundred_fail = """

  Yield with the listed grades
    Temperature  Built  Passed  Failed  Unsolved   Yield
    25 C           100       0     100         0  0.000%
    all            100       0     100         0  0.000%
  This misses the target of 99%.

  Parts behind failures
    Part            Grade  Cures     Share
    no single part           100  100.000%
  A part cures a failed copy if making it exact makes the copy pass.

  Cheaper mix
    None was found that meets the target.

  """

type Millivolts = Int where -1_000_000 <= it <= 1_000_000

// How far a voltage is beyond a limit. One that's a nanovolt out may go either way.
table Excess  | picovolts: Int | is_allowed: Bool {
  at_limit    | 0              | true
  barely_out  | 1              | true
  nearly_over | 990            | true
  just_over   | 1010           | false
  far_over    | 1_000_000      | false
}

// A resistor from the end of a chain to a new node, with or without a diode across it.
table Stage | ohms: Str | is_clamped: Bool {
  shunt     | "1m"      | false
  series    | "470"     | false
  pull_up   | "10k"     | false
  bleeder   | "1G"      | false
  clamped   | "47k"     | true
}

// Two stacked sources feed a chain that leads nowhere. No current flows, so in every copy the test
// point at the chain's end is exactly `excess` beyond `limit`, whatever a solver makes of it.
data Chain {
  limit: Millivolts,
  is_high_limit: Bool,
  has_equal_limits: Bool,
  excess: Excess,
  lower_source: Millivolts,
  stages: List<Stage>,
}

fn Chain.design(self) -> Text {
  outward = if @is_high_limit { 1 } else { -1 }
  other_limit = if @has_equal_limits { @limit } else { @limit - outward * 1000 }
  upper_source = (@limit - @lower_source) * 1_000_000_000 + outward * @excess.picovolts
  stages = @stages.first_items(5)
  var text = """
    temperatures -40 85
    target 99%
    {chip_grades}
    voltage V1 middle gnd {@lower_source}m
    voltage V2 rail middle {upper_source}p
    resistor R rail n0 4.7k grade=1%
    point n{stages.size} {min(@limit, other_limit)}m {max(@limit, other_limit)}m
    """
  for at, stage in stages {
    text.add("\nresistor R{at} n{at} n{at + 1} {stage.ohms} grade=1%")
    if stage.is_clamped { text.add("\ndiode D{at} n{at + 1} n{at} 2.5n emission=1.75") }
  }

  text
}

test "a pull-up that sits at its high limit passes, and can be cheaper" with scenarios {
  volts = """
    Volts with exact parts
      Test point  Low  High   -40 C    25 C    85 C
      reset       2.3   3.3  3.3000  3.3000  3.3000

    """
  design = """
    target 99%
    {chip_grades}
    temperatures -40 25 85
    voltage V1 rail gnd 3.3
    resistor R1 rail reset 10k grade=1%
    point reset 2.3 3.3
    """
  expect run_design(design)
    == CommandResult { stdout: volts + all_pass_with_saving(20_000, one_resistor_saved) }
}

test "a gate at its negative low limit passes with the plain solver" with scenarios {
  volts = """
    Volts with exact parts
      Test point  Low  High     -40 C      25 C      85 C
      gate        -12   -10  -12.0000  -12.0000  -12.0000

    """
  changes = """
      R1             1%  0.006         5%  0.002
      R2             1%  0.006         5%  0.002
      all parts          0.012             0.004
    This saves 0.008 on each copy.
    """
  design = """
    target 99%
    {chip_grades}
    temperatures -40 25 85
    voltage V1 gnd neg 12
    resistor R1 neg a 4.7k grade=1%
    resistor R2 a gate 47k grade=1%
    point gate -12 -10
    """
  expect run_design(design, "--plain --copies 1001")
    == CommandResult { stdout: volts + all_pass_with_saving(1001, changes) }
}

test "a clamped input passes between equal limits" with scenarios {
  volts = """
    Volts with exact parts
      Test point  Low  High   -40 C    25 C    85 C
      in            5     5  5.0000  5.0000  5.0000

    """
  design = """
    target 99%
    {chip_grades}
    temperatures -40 25 85
    voltage V1 rail gnd 5
    resistor R1 rail in 10k grade=1%
    diode D1 in rail 2.5n emission=1.75
    point in 5 5
    """
  expect run_design(design, "--copies 5000")
    == CommandResult { stdout: volts + all_pass_with_saving(5000, one_resistor_saved) }
}

test "two sources that add up to a limit pass" with scenarios {
  volts = """
    Volts with exact parts
      Test point  Low  High    25 C
      top           3   3.3  3.3000

    """
  design = """
    target 99%
    {chip_grades}
    temperatures 25
    voltage V1 a gnd 1.1
    voltage V2 top a 2.2
    point top 3 3.3
    """
  expect run_design(design, "--copies 100") == CommandResult { stdout: volts + hundred_pass }
}

test "0.8 nV beyond a high, a low or a zero limit passes" with scenarios {
  volts = """
    Volts with exact parts
      Test point  Low  High    25 C
      a             3   3.3  3.3000
      b           1.8     2  1.8000
      c            -1     0  0.0000

    """
  design = """
    target 99%
    {chip_grades}
    temperatures 25
    voltage V1 a gnd 3.3000000008
    voltage V2 b gnd 1.7999999992
    voltage V3 c gnd 0.8n
    point a 3 3.3
    point b 1.8 2
    point c -1 0
    """
  expect run_design(design, "--copies 100") == CommandResult { stdout: volts + hundred_pass }
}

test "1.2 nV above a high limit fails" with scenarios {
  volts = """
    Volts with exact parts
      Test point  Low  High              25 C
      out          20    24  outside: 24.0000

    """
  design = """
    target 99%
    {chip_grades}
    temperatures 25
    voltage V1 rail gnd 24.0000000012
    resistor R1 rail out 10k grade=1%
    point out 20 24
    """
  expect run_design(design, "--copies 100")
    == CommandResult { exit_code: 1, stdout: volts + hundred_fail }
}

test "1.2 nV below a negative low limit fails" with scenarios {
  volts = """
    Volts with exact parts
      Test point  Low  High              25 C
      a            -5    -4  outside: -5.0000

    """
  design = """
    target 99%
    {chip_grades}
    temperatures 25
    voltage V1 a gnd -5.0000000012
    point a -5 -4
    """
  expect run_design(design, "--copies 100")
    == CommandResult { exit_code: 1, stdout: volts + hundred_fail }
}

test "an unsolved copy doesn't pass, though its test point is right at its limits" with scenarios {
  expected = """
    Volts with exact parts
      Test point  Low  High      25 C
      rail          5     5  unsolved

    Yield with the listed grades
      Temperature  Built  Passed  Failed  Unsolved   Yield
      25 C           100       0       0       100  0.000%
      all            100       0       0       100  0.000%
    This misses the target of 99%.

    Parts behind failures
      No copy failed.

    Cheaper mix
      None was found that meets the target.

    """
  design = """
    target 99%
    {chip_grades}
    temperatures 25
    voltage V1 rail gnd 5
    diode D1 rail gnd 10f
    point rail 5 5
    """
  expect run_design(design, "--copies 100") == CommandResult { exit_code: 1, stdout: expected }
}

test "every part of the report allows a nanovolt beyond a limit, and no more" (
  chain: Chain,
  solver: Solver,
  seed: u64,
) {
  rig = Bench(parser.parse(chain.design()), solver)
  lot = Lot { seed, first: 0, size: 20 }
  ran = studied(rig, lot)
  text = ran.stdout
  counted = rig.run(rig.circuit.listed_mix(), lot).overall

  if chain.excess.is_allowed {
    expect counted.passed == 20 and ran.exit_code == 0
    expect not text.contains("outside:") and text.contains("No copy failed.")
    expect text.count("5%  0.002") == rig.circuit.parts.count(part => part.kind is :resistor)
    expect not text.contains("Rejected")
  } else {
    expect counted.failed == 20 and ran.exit_code == 1
    expect text.count("outside:") == 2 and text.contains("no single part            20  100.000%")
    expect text.contains("None was found") and not text.contains("Rejected")
  }
}
