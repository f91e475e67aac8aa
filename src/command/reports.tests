// The report's sections, and the exit code that goes with them.
import server/scenarios { CommandResult }
import ../design/parser
import ../main { graded_divider, printed_row, run_design, studied }
import ../samples
import ../trial/bench { Bench }
import ../trial/variation { Lot }

test "the whole report on a design that meets its target" with scenarios {
  expected = """
    Volts with exact parts
      Test point  Low  High     0 C    70 C
      out         4.9   5.1  5.0000  5.0000

    Yield with the listed grades
      Temperature  Built  Passed  Failed  Unsolved     Yield
      0 C             50      50       0         0  100.000%
      70 C            50      50       0         0  100.000%
      all             50      50       0         0  100.000%
    This meets the target of 95%.

    Parts behind failures
      No copy failed.

    Cheaper mix
      Part       Listed  Price  Suggested  Price
      R1           0.1%    0.2         1%   0.01
      all parts           0.21              0.02
    This saves 0.19 on each copy.

    Yield with the cheaper mix, on fresh copies
      Temperature  Built  Passed  Failed  Unsolved     Yield
      0 C             50      50       0         0  100.000%
      70 C            50      50       0         0  100.000%
      all             50      50       0         0  100.000%
    This meets the target of 95%.

    """
  expect run_design(graded_divider, "-n 50") == CommandResult { stdout: expected }
}

test "a design that's wrong even with exact parts exits with 1" with scenarios {
  ran = run_design(graded_divider.replace("4.9 5.1", "6 7"), "-n 5")
  expect ran.exit_code == 1 and ran.stdout.contains("outside: 5.0000")
  expect ran.stdout.contains("This misses the target of 95%.")
  expect ran.stdout.contains("no single part             5  100.000%")
  expect ran.stdout.ends_with("Cheaper mix\n  None was found that meets the target.\n")
}

test "a design that can't be solved has no passes" with scenarios {
  ran = run_design(samples.overdriven.replace("1.15", "1.6"), "-n 2")
  expect ran.exit_code == 1 and ran.stdout.contains("unsolved  unsolved")
  expect ran.stdout.contains("all              2       0       0         2  0.000%")
}

test "the plain solver gives the same report" with scenarios {
  design = graded_divider.replace("4.9 5.1", "4.98 5.02")
  expect run_design(design, "-n 40 --plain") == run_design(design, "-n 40")
}

test "the table shows each count under its heading, and the share that passed" (seed: u64) {
  rig = Bench(parser.parse(samples.overdriven))
  lot = Lot { seed, first: 0, size: 10 }
  text = studied(rig, lot).stdout
  counts = rig.run(rig.circuit.listed_mix(), lot)

  expect printed_row(text, "Temperature") == "Temperature Built Passed Failed Unsolved Yield"
  for index, counted in counts.rows + [counts.overall] {
    label = ["25 C", "85 C", "all"][index]
    expect printed_row(text, label)
      == "{label} 10 {counted.passed} {counted.failed} {counted.unsolved} {10 * counted.passed}.000%"
  }
}

test "a yield that equals the target meets it" with scenarios {
  design = """
    temperatures 25
    target 90%
    grade 5% family=source tolerance=5% price=0.3
    current I1 gnd out 1m grade=5%
    resistor R1 out gnd 1k
    point out 0.955 1.045
    """
  expected = """
    Volts with exact parts
      Test point    Low   High    25 C
      out         0.955  1.045  1.0000

    Yield with the listed grades
      Temperature  Built  Passed  Failed  Unsolved    Yield
      25 C           200     180      20         0  90.000%
      all            200     180      20         0  90.000%
    This meets the target of 90%.

    Parts behind failures
      Part  Grade  Cures     Share
      I1       5%     20  100.000%
    A part cures a failed copy if making it exact makes the copy pass.

    Cheaper mix
      None was found that meets the target.

    """
  expect run_design(design, "-n 200 --seed 22") == CommandResult { stdout: expected }
}

test "a mix that fresh copies reject is reported, and a dearer one is suggested" with scenarios {
  design = """
    temperatures 25
    target 100%
    grade 10% family=supply tolerance=10% price=0.1
    grade 5% family=supply tolerance=5% price=0.2
    grade 1% family=supply tolerance=1% price=0.5
    voltage V1 out gnd 5 grade=1%
    point out 4.51 5.49
    """
  expected = """
    Volts with exact parts
      Test point   Low  High    25 C
      out         4.51  5.49  5.0000

    Yield with the listed grades
      Temperature  Built  Passed  Failed  Unsolved     Yield
      25 C            50      50       0         0  100.000%
      all             50      50       0         0  100.000%
    This meets the target of 100%.

    Parts behind failures
      No copy failed.

    Cheaper mix
      Rejected a mix that costs 0.1: only 98.000% of fresh copies passed.
      Part       Listed  Price  Suggested  Price
      V1             1%    0.5         5%    0.2
      all parts            0.5               0.2
    This saves 0.3 on each copy.

    Yield with the cheaper mix, on fresh copies
      Temperature  Built  Passed  Failed  Unsolved     Yield
      25 C            50      50       0         0  100.000%
      all             50      50       0         0  100.000%
    This meets the target of 100%.

    """
  expect run_design(design, "-n 50 --seed 7") == CommandResult { stdout: expected }
}
