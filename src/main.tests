// Helpers for the tests in command/, which run the real main on a simulated machine.
import server/scenarios { CommandResult, run_command }

// Runs the command with this design on its standard input.
pub fn run_design(design: Str, options: Str = "") -> CommandResult {
  var ran = CommandResult {}
  scenarios.run(main, autostart: false, () => { ran = run_command("- {options}", input: design) })
  ran
}

// What the command gives for a design that it has accepted, without the simulated machine.
pub fn studied(rig: Bench, lot: Lot) -> CommandResult {
  (text, exit) = study(rig, lot)
  CommandResult { exit_code: exit.code, stdout: text }
}

pub fn refusal(message: Str) -> CommandResult {
  CommandResult { exit_code: 2, stderr: "yield: {message}\n" }
}

// The words of the first line that starts with this label.
pub fn printed_row(text: Str, label: Str) -> Text? {
  line = try text.lines().first_where(each => each.starts_with("  {label} "))
  line.words().list().join(" ")
}

// A 10k/10k divider of exact parts, and then these lines, of which the first is line 7.
pub fn divider_with(lines: Str) -> Text {
  """
    temperatures 25
    target 99%
    voltage V1 in gnd 5
    resistor R1 in out 10k
    resistor R2 out gnd 10k
    point out 2.3 2.7
    {lines}
    """
}

// A divider whose top resistor is better than it needs to be.
pub const graded_divider = """
  temperatures 0 70
  target 95%
  grade 10% family=chip tolerance=10% price=0.002
  grade 1% family=chip tolerance=1% price=0.01
  grade 0.1% family=chip tolerance=0.1% price=0.2
  voltage V1 in gnd 10
  resistor R1 in out 1k grade=0.1%
  resistor R2 out gnd 1k grade=1%
  point out 4.9 5.1
  """

pub const chip_grades = """
  grade 1% family=chip tolerance=1% drift=100ppm price=0.006
  grade 5% family=chip tolerance=5% drift=200ppm price=0.002
  """

// The rest of a report in which all of 100 copies pass at 25 C, and nothing can be cheaper.
pub const hundred_pass = """

  Yield with the listed grades
    Temperature  Built  Passed  Failed  Unsolved     Yield
    25 C           100     100       0         0  100.000%
    all            100     100       0         0  100.000%
  This meets the target of 99%.

  Parts behind failures
    No copy failed.

  Cheaper mix
    None was found that meets the target.

  """

test "a design may be in a file, which has to exist" with scenarios {
  expected = run_design(graded_divider, "-n 50")
  scenarios.run(main, autostart: false, files: [("divider", graded_divider)], () => {
    expect run_command("divider -n 50") == expected
    expect run_command("x") == refusal("\"x\": no such file or folder")
  })
}
