// These tests run the real main on a simulated machine.
import server/scenarios { CommandResult, run_command }
import ./bench { Solver }
import ./samples
import ./sketch { Sketch }

const graded_divider = """
  temperatures 0 70
  target 95%
  grade 10% family=chip tolerance=10% price=0.002
  grade 1% family=chip tolerance=1% price=0.01
  grade 0.1% family=chip tolerance=0.1% price=0.2
  voltage V1 in gnd 10
  resistor R1 in out 1k grade=0.1%
  resistor R2 out gnd 1k grade=1%
  point out 4.9 5.1
  """

// Runs the command with this design on its standard input.
pub fn run_design(design: Str, options: Str = "") -> CommandResult {
  var ran = CommandResult {}
  scenarios.run(main, autostart: false, () => { ran = run_command("- {options}", input: design) })
  ran
}

// A 10k/10k divider of exact parts, and then these lines, of which the first is line 7.
pub fn divider_with(lines: Str) -> Text {
  """
    temperatures 25
    target 99%
    voltage V1 in gnd 5
    resistor R1 in out 10k
    resistor R2 out gnd 10k
    point out 2.3 2.7
    {lines}
    """
}

fn refusal(message: Str) -> CommandResult {
  CommandResult { exit_code: 2, stderr: "yield: {message}\n" }
}

test "the whole report on a design that meets its target" with scenarios {
  expected = """
    Volts with exact parts
      Test point  Low  High     0 C    70 C
      out         4.9   5.1  5.0000  5.0000

    Yield with the listed grades
      Temperature  Built  Passed  Failed  Unsolved     Yield
      0 C             50      50       0         0  100.000%
      70 C            50      50       0         0  100.000%
      all             50      50       0         0  100.000%
    This meets the target of 95%.

    Parts behind failures
      No copy failed.

    Cheaper mix
      Part       Listed  Price  Suggested  Price
      R1           0.1%    0.2         1%   0.01
      all parts           0.21              0.02
    This saves 0.19 on each copy.

    Yield with the cheaper mix, on fresh copies
      Temperature  Built  Passed  Failed  Unsolved     Yield
      0 C             50      50       0         0  100.000%
      70 C            50      50       0         0  100.000%
      all             50      50       0         0  100.000%
    This meets the target of 95%.

    """
  expect run_design(graded_divider, "-n 50") == CommandResult { stdout: expected }
}

test "a design that's wrong even with exact parts exits with 1" with scenarios {
  ran = run_design(graded_divider.replace("4.9 5.1", "6 7"), "-n 5")
  expect ran.exit_code == 1 and ran.stdout.contains("outside: 5.0000")
  expect ran.stdout.contains("This misses the target of 95%.")
  expect ran.stdout.contains("no single part             5  100.000%")
  expect ran.stdout.ends_with("Cheaper mix\n  None was found that meets the target.\n")
}

test "a design that can't be solved has no passes" with scenarios {
  ran = run_design(samples.overdriven.replace("1.15", "1.6"), "-n 2")
  expect ran.exit_code == 1 and ran.stdout.contains("unsolved  unsolved")
  expect ran.stdout.contains("all              2       0       0         2  0.000%")
}

test "bad input exits with 2" with scenarios {
  expect run_design("") == refusal("a line is missing: temperatures CELSIUS...")
  expect run_design(graded_divider + "\npoint x 1 2")
    == refusal("line 10: no part is connected to 'x'")
  expect run_design(graded_divider + "\nvoltage V2 in gnd 9")
    == refusal("V2 is in a loop of voltage sources")
  expect run_design(graded_divider, "-n 0").exit_code == 2
}

test "a design may be in a file, which has to exist" with scenarios {
  expected = run_design(graded_divider, "-n 50")
  scenarios.run(main, autostart: false, files: [("divider", graded_divider)], () => {
    expect run_command("divider -n 50") == expected
    expect run_command("x") == refusal("\"x\": no such file or folder")
  })
}

test "the plain solver gives the same report" with scenarios {
  design = graded_divider.replace("4.9 5.1", "4.98 5.02")
  expect run_design(design, "-n 40 --plain") == run_design(design, "-n 40")
}

const chip_grades = """
  grade 1% family=chip tolerance=1% drift=100ppm price=0.006
  grade 5% family=chip tolerance=5% drift=200ppm price=0.002
  """

// The rest of a report in which every copy passes at three temperatures, even with 5% resistors.
fn all_pass_with_saving(copies: Int, changes: Str) -> Text {
  count = "{copies}".pad_start(5)
  yields = """
      Temperature  Built  Passed  Failed  Unsolved     Yield
      -40 C        {count}   {count}       0         0  100.000%
      25 C         {count}   {count}       0         0  100.000%
      85 C         {count}   {count}       0         0  100.000%
      all          {count}   {count}       0         0  100.000%
    This meets the target of 99%.
    """
  """

    Yield with the listed grades
    {yields}

    Parts behind failures
      No copy failed.

    Cheaper mix
      Part       Listed  Price  Suggested  Price
    {changes}

    Yield with the cheaper mix, on fresh copies
    {yields}

    """
}

const one_resistor_saved = """
    R1             1%  0.006         5%  0.002
    all parts          0.006             0.002
  This saves 0.004 on each copy.
  """

test "a pull-up that sits at its high limit passes, and can be cheaper" with scenarios {
  volts = """
    Volts with exact parts
      Test point  Low  High   -40 C    25 C    85 C
      reset       2.3   3.3  3.3000  3.3000  3.3000

    """
  design = """
    target 99%
    {chip_grades}
    temperatures -40 25 85
    voltage V1 rail gnd 3.3
    resistor R1 rail reset 10k grade=1%
    point reset 2.3 3.3
    """
  expect run_design(design)
    == CommandResult { stdout: volts + all_pass_with_saving(20_000, one_resistor_saved) }
}

test "a gate at its negative low limit passes with the plain solver" with scenarios {
  volts = """
    Volts with exact parts
      Test point  Low  High     -40 C      25 C      85 C
      gate        -12   -10  -12.0000  -12.0000  -12.0000

    """
  changes = """
      R1             1%  0.006         5%  0.002
      R2             1%  0.006         5%  0.002
      all parts          0.012             0.004
    This saves 0.008 on each copy.
    """
  design = """
    target 99%
    {chip_grades}
    temperatures -40 25 85
    voltage V1 gnd neg 12
    resistor R1 neg a 4.7k grade=1%
    resistor R2 a gate 47k grade=1%
    point gate -12 -10
    """
  expect run_design(design, "--plain --copies 1001")
    == CommandResult { stdout: volts + all_pass_with_saving(1001, changes) }
}

test "a clamped input passes between equal limits" with scenarios {
  volts = """
    Volts with exact parts
      Test point  Low  High   -40 C    25 C    85 C
      in            5     5  5.0000  5.0000  5.0000

    """
  design = """
    target 99%
    {chip_grades}
    temperatures -40 25 85
    voltage V1 rail gnd 5
    resistor R1 rail in 10k grade=1%
    diode D1 in rail 2.5n emission=1.75
    point in 5 5
    """
  expect run_design(design, "--copies 5000")
    == CommandResult { stdout: volts + all_pass_with_saving(5000, one_resistor_saved) }
}

const hundred_pass = """

  Yield with the listed grades
    Temperature  Built  Passed  Failed  Unsolved     Yield
    25 C           100     100       0         0  100.000%
    all            100     100       0         0  100.000%
  This meets the target of 99%.

  Parts behind failures
    No copy failed.

  Cheaper mix
    None was found that meets the target.

  """

test "two sources that add up to a limit pass" with scenarios {
  volts = """
    Volts with exact parts
      Test point  Low  High    25 C
      top           3   3.3  3.3000

    """
  design = """
    target 99%
    {chip_grades}
    temperatures 25
    voltage V1 a gnd 1.1
    voltage V2 top a 2.2
    point top 3 3.3
    """
  expect run_design(design, "--copies 100") == CommandResult { stdout: volts + hundred_pass }
}

test "0.8 nV beyond a high, a low or a zero limit passes" with scenarios {
  volts = """
    Volts with exact parts
      Test point  Low  High    25 C
      a             3   3.3  3.3000
      b           1.8     2  1.8000
      c            -1     0  0.0000

    """
  design = """
    target 99%
    {chip_grades}
    temperatures 25
    voltage V1 a gnd 3.3000000008
    voltage V2 b gnd 1.7999999992
    voltage V3 c gnd 0.8n
    point a 3 3.3
    point b 1.8 2
    point c -1 0
    """
  expect run_design(design, "--copies 100") == CommandResult { stdout: volts + hundred_pass }
}

const hundred_fail = """

  Yield with the listed grades
    Temperature  Built  Passed  Failed  Unsolved   Yield
    25 C           100       0     100         0  0.000%
    all            100       0     100         0  0.000%
  This misses the target of 99%.

  Parts behind failures
    Part            Grade  Cures     Share
    no single part           100  100.000%
  A part cures a failed copy if making it exact makes the copy pass.

  Cheaper mix
    None was found that meets the target.

  """

test "1.2 nV above a high limit fails" with scenarios {
  volts = """
    Volts with exact parts
      Test point  Low  High              25 C
      out          20    24  outside: 24.0000

    """
  design = """
    target 99%
    {chip_grades}
    temperatures 25
    voltage V1 rail gnd 24.0000000012
    resistor R1 rail out 10k grade=1%
    point out 20 24
    """
  expect run_design(design, "--copies 100")
    == CommandResult { exit_code: 1, stdout: volts + hundred_fail }
}

test "1.2 nV below a negative low limit fails" with scenarios {
  volts = """
    Volts with exact parts
      Test point  Low  High              25 C
      a            -5    -4  outside: -5.0000

    """
  design = """
    target 99%
    {chip_grades}
    temperatures 25
    voltage V1 a gnd -5.0000000012
    point a -5 -4
    """
  expect run_design(design, "--copies 100")
    == CommandResult { exit_code: 1, stdout: volts + hundred_fail }
}

test "an unsolved copy doesn't pass, though its test point is right at its limits" with scenarios {
  expected = """
    Volts with exact parts
      Test point  Low  High      25 C
      rail          5     5  unsolved

    Yield with the listed grades
      Temperature  Built  Passed  Failed  Unsolved   Yield
      25 C           100       0       0       100  0.000%
      all            100       0       0       100  0.000%
    This misses the target of 99%.

    Parts behind failures
      No copy failed.

    Cheaper mix
      None was found that meets the target.

    """
  design = """
    target 99%
    {chip_grades}
    temperatures 25
    voltage V1 rail gnd 5
    diode D1 rail gnd 10f
    point rail 5 5
    """
  expect run_design(design, "--copies 100") == CommandResult { exit_code: 1, stdout: expected }
}

type Millivolts = Int where -1_000_000 <= it <= 1_000_000

// How far a voltage is beyond a limit. One that's a nanovolt out may go either way.
table Excess  | picovolts: Int | is_allowed: Bool {
  at_limit    | 0              | true
  barely_out  | 1              | true
  nearly_over | 990            | true
  just_over   | 1010           | false
  far_over    | 1_000_000      | false
}

// A resistor from the end of a chain to a new node, with or without a diode across it.
table Stage | ohms: Str | is_clamped: Bool {
  shunt     | "1m"      | false
  series    | "470"     | false
  pull_up   | "10k"     | false
  bleeder   | "1G"      | false
  clamped   | "47k"     | true
}

// Two stacked sources feed a chain that leads nowhere. No current flows, so in every copy the test
// point at the chain's end is exactly `excess` beyond `limit`, whatever a solver makes of it.
data Chain {
  limit: Millivolts,
  is_high_limit: Bool,
  has_equal_limits: Bool,
  excess: Excess,
  lower_source: Millivolts,
  stages: List<Stage>,
}

fn Chain.design(self) -> Text {
  outward = if @is_high_limit { 1 } else { -1 }
  other_limit = if @has_equal_limits { @limit } else { @limit - outward * 1000 }
  upper_source = (@limit - @lower_source) * 1_000_000_000 + outward * @excess.picovolts
  stages = @stages.first_items(5)
  var text = """
    temperatures -40 85
    target 99%
    {chip_grades}
    voltage V1 middle gnd {@lower_source}m
    voltage V2 rail middle {upper_source}p
    resistor R rail n0 4.7k grade=1%
    point n{stages.size} {min(@limit, other_limit)}m {max(@limit, other_limit)}m
    """
  for at, stage in stages {
    text.add("\nresistor R{at} n{at} n{at + 1} {stage.ohms} grade=1%")
    if stage.is_clamped { text.add("\ndiode D{at} n{at + 1} n{at} 2.5n emission=1.75") }
  }

  text
}

test "every part of the report allows a nanovolt beyond a limit, and no more" (
  chain: Chain,
  solver: Solver,
  seed: u64,
) {
  rig = Bench(parser.parse(chain.design()), solver)
  lot = Lot { seed, first: 0, size: 20 }
  (text, exit) = study(rig, lot)
  counted = rig.run(rig.circuit.listed_mix(), lot).overall

  if chain.excess.is_allowed {
    expect counted.passed == 20 and exit is :meets_target
    expect not text.contains("outside:") and text.contains("No copy failed.")
    expect text.count("5%  0.002") == rig.circuit.parts.count(part => part.kind is :resistor)
    expect not text.contains("Rejected")
  } else {
    expect counted.failed == 20 and exit is :misses_target
    expect text.count("outside:") == 2 and text.contains("no single part            20  100.000%")
    expect text.contains("None was found") and not text.contains("Rejected")
  }
}

// The words of the first line that starts with this label.
fn printed_row(text: Str, label: Str) -> Text? {
  line = try text.lines().first_where(each => each.starts_with("  {label} "))
  line.words().list().join(" ")
}

test "the table shows each count under its heading, and the share that passed" (seed: u64) {
  rig = Bench(parser.parse(samples.overdriven))
  lot = Lot { seed, first: 0, size: 10 }
  (text, _) = study(rig, lot)
  counts = rig.run(rig.circuit.listed_mix(), lot)

  expect printed_row(text, "Temperature") == "Temperature Built Passed Failed Unsolved Yield"
  for index, counted in counts.rows + [counts.overall] {
    label = ["25 C", "85 C", "all"][index]
    expect printed_row(text, label)
      == "{label} 10 {counted.passed} {counted.failed} {counted.unsolved} {10 * counted.passed}.000%"
  }
}

test "an ideal diode doesn't hold up a supply that's too low" with scenarios {
  (options, design) = (each("", " --plain"), samples.clamp(each("1m", "10u", "1u")))
  circuit = parser.parse(design)
  supply = variation.spreads(circuit, circuit.listed_mix(), 25.0)[0]
  low = Lot { seed: 1, first: 0, size: 100 }.keys().count(key => supply.value(key) < 4.75)
  ran = run_design(design, "-n 100{options}")
  expect printed_row(ran.stdout, "all") == "all 100 {100 - low} {low} 0 {100 - low}.000%"
  expect ran.exit_code == 1
}

test "a diode that's too steep or too flat for the arithmetic is unsolved" with scenarios {
  ran = run_design(samples.clamp(each("1e-30", "1e20")), "-n 2")
  expect printed_row(ran.stdout, "all") == "all 2 0 0 2 0.000%"
}

test "a loose end is refused, and the first one is named" with scenarios {
  (lines, name, node) = each(
    ("resistor RL otu gnd 47k", "RL", "otu"),
    ("voltage V2 vref gnd 3.3\ndiode D1 out ref 2.5n", "V2", "vref"),
  )

  options = each("-n 1", "-n 1 --plain")
  expect run_design(divider_with(lines), options)
    == refusal("line 7: only {name} is connected to '{node}', and it isn't a test point")
}

test "an unloaded test point, GND beside gnd, and R1 beside r1 are all accepted" with scenarios {
  volts = """
    Volts with exact parts
      Test point  Low  High    25 C
      tap         2.4   2.6  2.5000

    """
  design = """
    target 99%
    {chip_grades}
    point tap 2.4 2.6
    temperatures 25
    voltage V1 rail GND 5
    resistor R1 rail out 10k
    resistor r1 out 0 20k
    resistor R2 out Gnd 20k
    resistor R3 out tap 1k
    """
  expect run_design(design, "--copies 100") == CommandResult { stdout: volts + hundred_pass }
}

test "nodes that differ only in case are refused, even if neither is a loose end" with scenarios {
  options = each("-n 1", "-n 1 --plain")
  expect run_design(divider_with("resistor RL OUT gnd 47k\ndiode D1 gnd OUT 2.5n"), options)
    == refusal("line 7: the nodes 'OUT' and 'out' differ only in case")
}

test "a clash of case comes before a loose end, and after any other mistake" with scenarios {
  both = "point Out 0 5\npoint out 2.4 2.6\nresistor R3 in spare 1k\nresistor RL gnd Out 47k"
  expect run_design(divider_with(both), "-n 1")
    == refusal("line 10: the nodes 'Out' and 'out' differ only in case")
  expect run_design(divider_with("resistor RL Out gnd 47k\nresistor R3 a b 1k"), "-n 1")
    == refusal("'a' has no path to gnd through resistors, diodes or voltage sources")
}

// What the tool should make of one copy of a sketch.
fn expected_run(drawn: Sketch) -> CommandResult {
  rig = Bench(parser.parse(drawn.design())) catch mistake { return refusal(mistake.explain()) }
  if drawn.first_typo() is some(typo) { return refusal(typo) }
  (text, exit) = study(rig, Lot { seed: 1, first: 0, size: 1 })
  CommandResult { exit_code: exit.code, stdout: text }
}

test "a design is refused for its first typo, and gets its report if it has none" (first: u64)
    with scenarios {
  for seed in samples.seeds_from(first, 10) {
    drawn = Sketch(seed)
    expect run_design(drawn.design(), "-n 1") == expected_run(drawn)
  }
}

test "sketches have every kind of outcome" {
  runs = samples.seeds_from(0, 200).map(seed => expected_run(Sketch(seed)))
  expect runs.count(ran => ran.stderr.is_empty()) >= 20
  for reason in ["isn't a test point", "only in case", "no path to gnd"] {
    expect runs.count(ran => ran.stderr.contains(reason)) >= 20
  }
}

test "a value that's too small for the arithmetic is refused, and not read as 0" with scenarios {
  expect run_design(divider_with("current I1 in out -1e-400"), "-n 1")
    == refusal("line 7: '-1e-400' isn't a usable number, such as 3.3 or 4.7k")
}

test "a value that's written as zero is accepted, and so is 1e-100" with scenarios {
  volts = """
    Volts with exact parts
      Test point  Low  High    25 C
      out           4     6  5.0000

    """
  design = """
    target 99%
    {chip_grades}
    temperatures 25
    voltage V1 rail gnd 5
    voltage V2 rail a 0e-400
    resistor R1 a out 1k
    current I1 a out -0.0
    current I2 a out 1e-100
    point out 4 6
    """
  expect run_design(design, "--copies 100") == CommandResult { stdout: volts + hundred_pass }
}

test "an input stage is judged at three inputs together" with scenarios {
  design = """
    # A -10 to 10 V input, scaled for a 3.3 V converter.
    temperatures -20 70
    target 99%
    grade 1% family=chip tolerance=1% drift=100ppm price=0.006
    grade generic family=signal tolerance=60% price=0.01
    grade ldo-3% family=ldo tolerance=3% drift=100ppm price=0.08
    voltage VIN in gnd 0
    voltage V2 rail gnd 3.3 grade=ldo-3%
    resistor R1 in adc 100k grade=1%
    resistor R2 adc gnd 47k grade=1%
    resistor R3 rail adc 33k grade=1%
    diode D1 adc rail 2.5n emission=1.75 grade=generic
    resistor R4 adc gnd 1M grade=1%
    condition bottom VIN=-10
    condition middle
    condition top VIN=10
    point adc -0.06 0.06 when=bottom
    point adc 1.538 1.658 when=middle
    point adc 3.136 3.256 when=top
    point rail 3.1 3.5
    """
  expected = """
    Volts with exact parts
      Condition  Test point    Low   High   -20 C    70 C
      bottom            adc  -0.06   0.06  0.0000  0.0013
      bottom           rail    3.1    3.5  3.3000  3.3000
      middle            adc  1.538  1.658  1.5980  1.5993
      middle           rail    3.1    3.5  3.3000  3.3000
      top               adc  3.136  3.256  3.1959  3.1970
      top              rail    3.1    3.5  3.3000  3.3000

    Yield with the listed grades
      Condition  Temperature  Built  Passed  Failed  Unsolved    Yield
      bottom           -20 C   2000    1910      90         0  95.500%
      bottom            70 C   2000    1904      96         0  95.200%
      bottom             all   2000    1843     157         0  92.150%
      middle           -20 C   2000    1987      13         0  99.350%
      middle            70 C   2000    1993       7         0  99.650%
      middle             all   2000    1981      19         0  99.050%
      top              -20 C   2000    1978      22         0  98.900%
      top               70 C   2000    1965      35         0  98.250%
      top                all   2000    1949      51         0  97.450%
      all              -20 C   2000    1889     111         0  94.450%
      all               70 C   2000    1871     129         0  93.550%
      all                all   2000    1797     203         0  89.850%
    This misses the target of 99%.

    Parts behind failures
      Part    Grade  Cures     Share
      V2     ldo-3%    203  100.000%
      R1         1%    139   68.472%
      R3         1%    107   52.709%
      R2         1%     34   16.748%
      D1    generic      1    0.492%
      R4         1%      1    0.492%
    A part cures a failed copy if making it exact makes the copy pass.

    Cheaper mix
      None was found that meets the target.

    """
  expect run_design(design, "-n 2000") == CommandResult { exit_code: 1, stdout: expected }
}

test "a copy is one board, so a part that's high is high in every condition" with scenarios {
  design = """
    # A supply that's high in one condition is high in the other, so no copy passes both.
    temperatures 25
    target 10%
    grade 5% family=supply tolerance=5% price=0.1
    voltage V1 in gnd 5 grade=5%
    resistor R1 in out 10k
    resistor R2 out gnd 10k
    condition low V1=4
    condition high V1=8
    point out 2 3 when=low
    point out 3 4 when=high
    """
  expected = """
    Volts with exact parts
      Condition  Test point  Low  High    25 C
      low               out    2     3  2.0000
      high              out    3     4  4.0000

    Yield with the listed grades
      Condition  Temperature  Built  Passed  Failed  Unsolved    Yield
      low               25 C   1001     490     511         0  48.951%
      low                all   1001     490     511         0  48.951%
      high              25 C   1001     511     490         0  51.048%
      high               all   1001     511     490         0  51.048%
      all               25 C   1001       0    1001         0   0.000%
      all                all   1001       0    1001         0   0.000%
    This misses the target of 10%.

    Parts behind failures
      Part  Grade  Cures     Share
      V1       5%   1001  100.000%
    A part cures a failed copy if making it exact makes the copy pass.

    Cheaper mix
      None was found that meets the target.

    """
  expect run_design(design, "-n 1001 --seed 7") == CommandResult { exit_code: 1, stdout: expected }
}

test "one cheaper mix has to suit every condition" with scenarios {
  design = """
    # RA matters only at full load, RB only when idle, and RC never.
    temperatures 25
    target 99%
    grade 10% family=chip tolerance=10% price=0.002
    grade 0.1% family=chip tolerance=0.1% price=0.11
    voltage V1 in gnd 5
    resistor RA in out 100 grade=0.1%
    resistor RL out gnd 1M
    current I1 gnd sense 1m
    resistor RB sense gnd 1k grade=0.1%
    resistor RC in gnd 10k grade=0.1%
    condition idle
    condition loaded RL=100 I1=0
    point out 4.99 5 when=idle
    point out 2.49 2.51 when=loaded
    point sense 0 1.01
    """
  expected = """
    Volts with exact parts
      Condition  Test point   Low  High    25 C
      idle              out  4.99     5  4.9995
      idle            sense     0  1.01  1.0000
      loaded            out  2.49  2.51  2.5000
      loaded          sense     0  1.01  0.0000

    Yield with the listed grades
      Condition  Temperature  Built  Passed  Failed  Unsolved     Yield
      idle              25 C   2000    2000       0         0  100.000%
      idle               all   2000    2000       0         0  100.000%
      loaded            25 C   2000    2000       0         0  100.000%
      loaded             all   2000    2000       0         0  100.000%
      all               25 C   2000    2000       0         0  100.000%
      all                all   2000    2000       0         0  100.000%
    This meets the target of 99%.

    Parts behind failures
      No copy failed.

    Cheaper mix
      Part       Listed  Price  Suggested  Price
      RC           0.1%   0.11        10%  0.002
      all parts           0.33             0.222
    This saves 0.108 on each copy.

    Yield with the cheaper mix, on fresh copies
      Condition  Temperature  Built  Passed  Failed  Unsolved     Yield
      idle              25 C   2000    2000       0         0  100.000%
      idle               all   2000    2000       0         0  100.000%
      loaded            25 C   2000    2000       0         0  100.000%
      loaded             all   2000    2000       0         0  100.000%
      all               25 C   2000    2000       0         0  100.000%
      all                all   2000    2000       0         0  100.000%
    This meets the target of 99%.

    """
  expect run_design(design, "-n 2000") == CommandResult { stdout: expected }
}

test "a copy that fails in one condition and is unsolved in another has failed" with scenarios {
  design = """
    # The diode is straight across the supply, so a reversed supply is unsolved.
    temperatures 0 50
    target 50%
    grade 5% family=chip tolerance=5% drift=200ppm price=0.002
    voltage V1 in gnd 5
    diode D1 gnd in 10f
    resistor R1 in out 10k grade=5%
    resistor R2 out gnd 10k
    condition normal
    condition reversed V1=-5
    point out 2.46 2.54 when=normal
    point out -3 0 when=reversed
    """
  expected = """
    Volts with exact parts
      Condition  Test point   Low  High       0 C      50 C
      normal            out  2.46  2.54    2.5000    2.5000
      reversed          out    -3     0  unsolved  unsolved

    Yield with the listed grades
      Condition  Temperature  Built  Passed  Failed  Unsolved    Yield
      normal             0 C    300     195     105         0  65.000%
      normal            50 C    300     189     111         0  63.000%
      normal             all    300     172     128         0  57.333%
      reversed           0 C    300       0       0       300   0.000%
      reversed          50 C    300       0       0       300   0.000%
      reversed           all    300       0       0       300   0.000%
      all                0 C    300       0     105       195   0.000%
      all               50 C    300       0     111       189   0.000%
      all                all    300       0     128       172   0.000%
    This misses the target of 50%.

    Parts behind failures
      Part            Grade  Cures     Share
      no single part           128  100.000%
    A part cures a failed copy if making it exact makes the copy pass.

    Cheaper mix
      None was found that meets the target.

    """
  expect run_design(design, "-n 300") == CommandResult { exit_code: 1, stdout: expected }
}

test "conditions keep the order of their lines, and case matters in their names" with scenarios {
  design = """
    point tap 2.4 2.6 when=Rest
    condition loaded RL=10k
    point out 2 2.6
    resistor R1 in out 10k grade=1%
    condition Rest
    resistor R2 out gnd 10k grade=1%
    resistor RL out gnd 1G
    resistor RT out tap 1k
    condition rest V1=4.02 R1=10k
    voltage V1 in gnd 5
    grade 1% family=chip tolerance=1% price=0.006
    target 90%
    temperatures 25
    """
  expected = """
    Volts with exact parts
      Condition  Test point  Low  High             25 C
      loaded            out    2   2.6  outside: 1.6667
      Rest              tap  2.4   2.6           2.5000
      Rest              out    2   2.6           2.5000
      rest              out    2   2.6           2.0100

    Yield with the listed grades
      Condition  Temperature  Built  Passed  Failed  Unsolved     Yield
      loaded            25 C    200       0     200         0    0.000%
      loaded             all    200       0     200         0    0.000%
      Rest              25 C    200     200       0         0  100.000%
      Rest               all    200     200       0         0  100.000%
      rest              25 C    200     166      34         0   83.000%
      rest               all    200     166      34         0   83.000%
      all               25 C    200       0     200         0    0.000%
      all                all    200       0     200         0    0.000%
    This misses the target of 90%.

    Parts behind failures
      Part            Grade  Cures     Share
      no single part           200  100.000%
    A part cures a failed copy if making it exact makes the copy pass.

    Cheaper mix
      None was found that meets the target.

    """
  expect run_design(design, "-n 200 --plain") == CommandResult { exit_code: 1, stdout: expected }
}

test "a mistake about a condition is refused, before a clash of case or a loose end"
    with scenarios {
  (lines, message) = each(
    (
      "resistor RL otu gnd 47k\ncondition low v1=4.5\npoint out 2 3",
      "line 7: no part is called 'v1'",
    ),
    (
      "condition low V1=4.5\npoint out 2 3\npoint out 2.2 2.3 when=lwo",
      "line 8: no condition is called 'lwo'",
    ),
    (
      "condition low V1=4.5\ncondition high V1=5.5\npoint out 2.2 2.3 when=low",
      "line 7: no test point applies in 'high'",
    ),
  )

  clash = each("", "resistor R3 OUT gnd 1k")
  design = divider_with("{lines}\n{clash}").replace("point out 2.3 2.7\n", "")
  expect run_design(design) == refusal(message)
}

const readme: Str = embed "../README.md"
const input_stage: Str = embed "../examples/input-stage.txt"
const input_stage_report: Str = embed "../examples/input-stage.report"

// test/reports.sh checks that the tool gives this report.
test "README.md shows the example with conditions, and the end of its report" {
  shown = readme.replace("\n    ", "\n")
  expect shown.contains(input_stage)
  expect input_stage_report.cut_text("Cheaper mix").1 is some(end) and shown.contains(end)
}

test "an unplugged load takes nothing from a divider of ten megohms" with scenarios {
  design = """
    temperatures -20 70
    target 99%
    grade 5% family=chip tolerance=5% drift=200ppm price=0.002
    grade 1% family=chip tolerance=1% drift=100ppm price=0.006
    grade 0.1% family=chip tolerance=0.1% drift=25ppm price=0.11
    voltage V1 in gnd 5
    resistor RL out gnd 10M
    resistor R1 in out 10M grade=0.1%
    resistor R2 out gnd 10M grade=0.1%
    condition metered
    condition unloaded RL=open
    point out 1.657 1.677 when=metered
    point out 2.49 2.51 when=unloaded
    """
  expected = """
    Volts with exact parts
      Condition  Test point    Low   High   -20 C    70 C
      metered           out  1.657  1.677  1.6667  1.6667
      unloaded          out   2.49   2.51  2.5000  2.5000

    Yield with the listed grades
      Condition  Temperature  Built  Passed  Failed  Unsolved     Yield
      metered          -20 C    500     500       0         0  100.000%
      metered           70 C    500     500       0         0  100.000%
      metered            all    500     500       0         0  100.000%
      unloaded         -20 C    500     500       0         0  100.000%
      unloaded          70 C    500     500       0         0  100.000%
      unloaded           all    500     500       0         0  100.000%
      all              -20 C    500     500       0         0  100.000%
      all               70 C    500     500       0         0  100.000%
      all                all    500     500       0         0  100.000%
    This meets the target of 99%.

    Parts behind failures
      No copy failed.

    Cheaper mix
      None was found that meets the target.

    """
  expect run_design(design, "-n 500") == CommandResult { stdout: expected }
}

test "an open resistor keeps its price and its place in the draws, and may be regraded"
    with scenarios {
  design = """
    temperatures 25 85
    target 90%
    grade 5% family=chip tolerance=5% drift=200ppm price=0.002
    grade 1% family=chip tolerance=1% drift=100ppm price=0.006
    grade 0.1% family=chip tolerance=0.1% drift=25ppm price=0.11
    voltage V1 in gnd 12
    resistor R3 in out open grade=0.1%
    resistor R1 in out 30k grade=1%
    resistor R2 out gnd 10k grade=1%
    point out 2.96 3.04
    """
  expected = """
    Volts with exact parts
      Test point   Low  High    25 C    85 C
      out         2.96  3.04  3.0000  3.0000

    Yield with the listed grades
      Temperature  Built  Passed  Failed  Unsolved    Yield
      25 C          1000     987      13         0  98.700%
      85 C          1000     941      59         0  94.100%
      all           1000     936      64         0  93.600%
    This meets the target of 90%.

    Parts behind failures
      Part  Grade  Cures     Share
      R1       1%     64  100.000%
      R2       1%     64  100.000%
    A part cures a failed copy if making it exact makes the copy pass.

    Cheaper mix
      Part       Listed  Price  Suggested  Price
      R3           0.1%   0.11         5%  0.002
      all parts          0.122             0.014
    This saves 0.108 on each copy.

    Yield with the cheaper mix, on fresh copies
      Temperature  Built  Passed  Failed  Unsolved    Yield
      25 C          1000     986      14         0  98.600%
      85 C          1000     963      37         0  96.300%
      all           1000     953      47         0  95.300%
    This meets the target of 90%.

    """
  expect run_design(design, "-n 1000") == CommandResult { stdout: expected }
}

test "a condition may close a switch that's listed as open" with scenarios {
  design = """
    temperatures 0 50
    target 90%
    grade 5% family=chip tolerance=5% drift=200ppm price=0.002
    grade 1% family=chip tolerance=1% drift=100ppm price=0.006
    grade 0.1% family=chip tolerance=0.1% drift=25ppm price=0.11
    voltage V1 rail gnd 3.3
    resistor S1 pin tap open
    resistor R1 rail pin 10k grade=0.1%
    resistor R2 tap gnd 1k grade=1%
    condition open
    condition pressed S1=0.1
    point pin 3 3.3 when=open
    point pin 0.296 0.304 when=pressed
    """
  expected = """
    Volts with exact parts
      Condition  Test point    Low   High     0 C    50 C
      open              pin      3    3.3  3.3000  3.3000
      pressed           pin  0.296  0.304  0.3000  0.3000

    Yield with the listed grades
      Condition  Temperature  Built  Passed  Failed  Unsolved     Yield
      open               0 C    500     500       0         0  100.000%
      open              50 C    500     500       0         0  100.000%
      open               all    500     500       0         0  100.000%
      pressed            0 C    500     500       0         0  100.000%
      pressed           50 C    500     500       0         0  100.000%
      pressed            all    500     500       0         0  100.000%
      all                0 C    500     500       0         0  100.000%
      all               50 C    500     500       0         0  100.000%
      all                all    500     500       0         0  100.000%
    This meets the target of 90%.

    Parts behind failures
      No copy failed.

    Cheaper mix
      None was found that meets the target.

    """
  expect run_design(design, "-n 500 --seed 3") == CommandResult { stdout: expected }
}

test "several loads may be open, and each is still blamed for where it's plugged in"
    with scenarios {
  design = """
    temperatures 25 60
    target 99%
    grade 5% family=chip tolerance=5% drift=200ppm price=0.002
    grade 1% family=chip tolerance=1% drift=100ppm price=0.006
    grade 0.1% family=chip tolerance=0.1% drift=25ppm price=0.11
    voltage V1 in gnd 5
    resistor RA out gnd 220 grade=5%
    resistor RB out gnd 330 grade=5%
    resistor R1 in out 4.7k grade=5%
    diode D1 out gnd 2.5n emission=1.75
    condition both
    condition one RA=open V1=4.5
    condition neither RA=open RB=open V1=5.5
    point out 0.127 0.146 when=both
    point out 0.27 0.315 when=one
    point out 0.5 0.587 when=neither
    """
  expected = """
    Volts with exact parts
      Condition  Test point    Low   High    25 C    60 C
      both              out  0.127  0.146  0.1366  0.1365
      one               out   0.27  0.315  0.2947  0.2911
      neither           out    0.5  0.587  0.5820  0.5112

    Yield with the listed grades
      Condition  Temperature  Built  Passed  Failed  Unsolved     Yield
      both              25 C    333     323      10         0   96.996%
      both              60 C    333     321      12         0   96.396%
      both               all    333     320      13         0   96.096%
      one               25 C    333     321      12         0   96.396%
      one               60 C    333     329       4         0   98.798%
      one                all    333     318      15         0   95.495%
      neither           25 C    333     333       0         0  100.000%
      neither           60 C    333     333       0         0  100.000%
      neither            all    333     333       0         0  100.000%
      all               25 C    333     317      16         0   95.195%
      all               60 C    333     319      14         0   95.795%
      all                all    333     313      20         0   93.993%
    This misses the target of 99%.

    Parts behind failures
      Part  Grade  Cures     Share
      R1       5%     20  100.000%
      RB       5%     18   90.000%
      RA       5%      5   25.000%
    A part cures a failed copy if making it exact makes the copy pass.

    Cheaper mix
      None was found that meets the target.

    """
  expect run_design(design, "-n 333") == CommandResult { exit_code: 1, stdout: expected }
}

test "a source or a diode can't be open, and an open resistor hides no typo" with scenarios {
  design = """
    temperatures 25
    target 99%
    voltage V1 in gnd 5
    resistor R1 in out 4.7k
    diode D1 out gnd 2.5n emission=1.75
    resistor RL out gnd 10k
    point out 0.45 0.7
    """
  expect run_design("{design}\ncondition off V1=open")
    == refusal("line 8: only a resistor can be open")
  expect run_design(design.replace("2.5n", "open"))
    == refusal("line 5: only a resistor can be open")
  expect run_design("{design}\ncondition unloaded RL=OPEN")
    == refusal("line 8: 'OPEN' isn't a usable number, such as 3.3 or 4.7k")
  expect run_design(design.replace("10k", "open").replace("D1 out", "D1 uot"))
    == refusal("line 5: only D1 is connected to 'uot', and it isn't a test point")
}

test "for loose ends, an open resistor is a part on both of its nodes" with scenarios {
  ends = each("out tap", "tap out")
  alone = divider_with(chip_grades).replace("10k", "10k grade=1%").replace("2.3 2.7", "2.4 2.6")
  switched = "{alone}\nresistor S1 {ends} open\nresistor R3 tap gnd 1k"
  expect run_design(switched, "-n 9") == run_design(alone, "-n 9")
}

test "a node that's cut off in one condition is refused, before a loose end" with scenarios {
  lines = """
    resistor S1 in tap 0.1
    resistor S2 tap out open
    resistor RL otu gnd 47k
    condition one
    condition neither S1=open
    """
  options = each("-n 1", "-n 1 --plain")
  expect run_design(divider_with(lines), options) == refusal(
    "'tap' has no path to gnd through resistors, diodes or voltage sources"
      + " while S1 is open in 'neither'"
  )
}

test "every copy of an unplugged charger passes" with scenarios {
  expected = """
    Volts with exact parts
      Condition  Test point   Low  High    -20 C     25 C     70 C
      plugged           out  11.5    15  13.2751  13.3824  13.4915
      unplugged         out  11.5    15  12.0000  12.0000  12.0000

    Yield with the listed grades
      Condition  Temperature  Built  Passed  Failed  Unsolved     Yield
      plugged          -20 C   2000    2000       0         0  100.000%
      plugged           25 C   2000    2000       0         0  100.000%
      plugged           70 C   2000    2000       0         0  100.000%
      plugged            all   2000    2000       0         0  100.000%
      unplugged        -20 C   2000    2000       0         0  100.000%
      unplugged         25 C   2000    2000       0         0  100.000%
      unplugged         70 C   2000    2000       0         0  100.000%
      unplugged          all   2000    2000       0         0  100.000%
      all              -20 C   2000    2000       0         0  100.000%
      all               25 C   2000    2000       0         0  100.000%
      all               70 C   2000    2000       0         0  100.000%
      all                all   2000    2000       0         0  100.000%
    This meets the target of 99%.

    Parts behind failures
      No copy failed.

    Cheaper mix
      None was found that meets the target.

    """
  design = """
    {samples.charger}
    temperatures -20 25 70
    condition plugged
    condition unplugged PLUG=open
    point out 11.5 15
    """
  expect run_design(design, "--copies 2000") == CommandResult { stdout: expected }
}

test "a node of the charger that's held by leakage is judged by its true voltage" with scenarios {
  expected = """
    Volts with exact parts
      Condition  Test point   Low  High             25 C             70 C
      unplugged           a    -1     3  outside: 6.0000  outside: 6.0000
      unplugged         out  11.5    15          12.0000          12.0000
      damp              out  11.5    15          12.0000          12.0000

    Yield with the listed grades
      Condition  Temperature  Built  Passed  Failed  Unsolved     Yield
      unplugged         25 C    500     316     184         0   63.200%
      unplugged         70 C    500     318     182         0   63.600%
      unplugged          all    500     316     184         0   63.200%
      damp              25 C    500     500       0         0  100.000%
      damp              70 C    500     500       0         0  100.000%
      damp               all    500     500       0         0  100.000%
      all               25 C    500     316     184         0   63.200%
      all               70 C    500     318     182         0   63.600%
      all                all    500     316     184         0   63.200%
    This misses the target of 99%.

    Parts behind failures
      Part              Grade  Cures    Share
      D3              generic     51  27.717%
      D1              generic     46  25.000%
      D4              generic     17   9.239%
      D2              generic      8   4.347%
      no single part              90  48.913%
    A part cures a failed copy if making it exact makes the copy pass.

    Cheaper mix
      None was found that meets the target.

    """
  design = """
    {samples.charger}
    temperatures 25 70
    condition unplugged PLUG=open
    condition damp PLUG=1M
    point a -1 3 when=unplugged
    point out 11.5 15
    """
  expect run_design(design, "--copies 500") == CommandResult { exit_code: 1, stdout: expected }
}

test "the plain solver solves every copy of a charger with Schottky diodes" with scenarios {
  expected = """
    Volts with exact parts
      Condition  Test point   Low  High    -20 C     25 C     70 C
      plugged           out  11.5    15  14.2039  14.3316  14.4614
      unplugged         out  11.5    15  12.0000  11.9994  11.9900
      leaky             out  11.5    15  12.0000  11.9994  11.9900

    Yield with the listed grades
      Condition  Temperature  Built  Passed  Failed  Unsolved     Yield
      plugged          -20 C    500     500       0         0  100.000%
      plugged           25 C    500     500       0         0  100.000%
      plugged           70 C    500     500       0         0  100.000%
      plugged            all    500     500       0         0  100.000%
      unplugged        -20 C    500     500       0         0  100.000%
      unplugged         25 C    500     500       0         0  100.000%
      unplugged         70 C    500     500       0         0  100.000%
      unplugged          all    500     500       0         0  100.000%
      leaky            -20 C    500     500       0         0  100.000%
      leaky             25 C    500     500       0         0  100.000%
      leaky             70 C    500     500       0         0  100.000%
      leaky              all    500     500       0         0  100.000%
      all              -20 C    500     500       0         0  100.000%
      all               25 C    500     500       0         0  100.000%
      all               70 C    500     500       0         0  100.000%
      all                all    500     500       0         0  100.000%
    This meets the target of 99%.

    Parts behind failures
      No copy failed.

    Cheaper mix
      None was found that meets the target.

    """
  schottky = samples.charger.replace("2.5n emission=1.75", "30u emission=1.4 gap=0.69")
  design = """
    {schottky}
    temperatures -20 25 70
    condition plugged
    condition unplugged PLUG=open
    condition leaky PLUG=1G
    point out 11.5 15
    """
  expect run_design(design, "--copies 500 --plain") == CommandResult { stdout: expected }
}

test "a # in a condition's name doesn't drop its values" with scenarios {
  design = divider_with("condition sw#1 V1=1")
  expected = """
    Volts with exact parts
      Condition  Test point  Low  High             25 C
      sw#1              out  2.3   2.7  outside: 0.5000

    Yield with the listed grades
      Condition  Temperature  Built  Passed  Failed  Unsolved   Yield
      sw#1              25 C    100       0     100         0  0.000%
      sw#1               all    100       0     100         0  0.000%
      all               25 C    100       0     100         0  0.000%
      all                all    100       0     100         0  0.000%
    This misses the target of 99%.

    Parts behind failures
      Part            Grade  Cures     Share
      no single part           100  100.000%
    A part cures a failed copy if making it exact makes the copy pass.

    Cheaper mix
      None was found that meets the target.

    """
  expect run_design(design, "--copies 100") == CommandResult { exit_code: 1, stdout: expected }
}

test "parts, nodes and conditions may have a # in their names, beside comments" with scenarios {
  design = """
    #A reset line, with button #1.
    temperatures -40 37.5 1e2 #Celsius
    target 99%
    grade 5% family=chip tolerance=5% drift=200ppm price=0.002
      # The pull-up
    voltage V1 rail gnd 3.3\t#after a tab
    resistor R#1 rail RESET# 10k grade=5% # R#2 is in series with the button
    resistor R#2 RESET# tap 1k grade=5%
    resistor S#1 tap gnd open
    condition sw#0 #S#1=0.1
    condition sw#1 S#1=0.1
    point RESET# 3 3.3 when=sw#0
    point RESET# 0 0.32 when=sw#1
    """
  expected = """
    Volts with exact parts
      Condition  Test point  Low  High   -40 C  37.5 C   100 C
      sw#0           RESET#    3   3.3  3.3000  3.3000  3.3000
      sw#1           RESET#    0  0.32  0.3000  0.3000  0.3000

    Yield with the listed grades
      Condition  Temperature  Built  Passed  Failed  Unsolved     Yield
      sw#0             -40 C   1000    1000       0         0  100.000%
      sw#0            37.5 C   1000    1000       0         0  100.000%
      sw#0             100 C   1000    1000       0         0  100.000%
      sw#0               all   1000    1000       0         0  100.000%
      sw#1             -40 C   1000     948      52         0   94.800%
      sw#1            37.5 C   1000     954      46         0   95.400%
      sw#1             100 C   1000     952      48         0   95.200%
      sw#1               all   1000     925      75         0   92.500%
      all              -40 C   1000     948      52         0   94.800%
      all             37.5 C   1000     954      46         0   95.400%
      all              100 C   1000     952      48         0   95.200%
      all                all   1000     925      75         0   92.500%
    This misses the target of 99%.

    Parts behind failures
      Part  Grade  Cures     Share
      R#1      5%     75  100.000%
      R#2      5%     75  100.000%
    A part cures a failed copy if making it exact makes the copy pass.

    Cheaper mix
      None was found that meets the target.

    """
  expect run_design(design, "--copies 1000") == CommandResult { exit_code: 1, stdout: expected }
}

test "a # straight after a number spoils it" with scenarios {
  design = divider_with("").replace("out 10k", "out 10k#top")
  expect run_design(design)
    == refusal("line 4: '10k#top' isn't a usable number, such as 3.3 or 4.7k")
}

test "a temperature with a suffix is refused, and the first one is named" with scenarios {
  (temperatures, word) = each(("32f 158f", "32f"), ("25 343k 70C", "343k"))
  design = """
    target 99%
    current I1 gnd a 1m
    diode D1 a gnd 1e-14
    point a 0.65 0.75
    """
  expect run_design("temperatures 0 70\n{design}").exit_code == 1
  expect run_design("temperatures {temperatures}\n{design}")
    == refusal("line 1: '{word}' isn't a temperature in Celsius, such as -20 or 85")
}
