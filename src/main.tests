// These tests run the real main on a simulated machine.
import server/scenarios { CommandResult, run_command }
import ./samples

const divider = """
  temperatures 0 70
  target 95%
  grade 10% family=chip tolerance=10% price=0.002
  grade 1% family=chip tolerance=1% price=0.01
  grade 0.1% family=chip tolerance=0.1% price=0.2
  voltage V1 in gnd 10
  resistor R1 in out 1k grade=0.1%
  resistor R2 out gnd 1k grade=1%
  point out 4.9 5.1
  """

fn with_tool(scene: fn()) {
  scenarios.run(main, autostart: false, files: [("divider", divider)], scene)
}

fn refusal(message: Str) -> CommandResult {
  CommandResult { exit_code: 2, stderr: "yield: {message}\n" }
}

test "the whole report on a design that meets its target" with scenarios {
  expected = """
    Volts with exact parts
      Test point  Low  High     0 C    70 C
      out         4.9   5.1  5.0000  5.0000

    Yield with the listed grades
      Temperature  Built  Passed  Failed  Unsolved     Yield
      0 C             50      50       0         0  100.000%
      70 C            50      50       0         0  100.000%
      all             50      50       0         0  100.000%
    This meets the target of 95%.

    Parts behind failures
      No copy failed.

    Cheaper mix
      Part       Listed  Price  Suggested  Price
      R1           0.1%    0.2         1%   0.01
      all parts           0.21              0.02
    This saves 0.19 on each copy.

    Yield with the cheaper mix, on fresh copies
      Temperature  Built  Passed  Failed  Unsolved     Yield
      0 C             50      50       0         0  100.000%
      70 C            50      50       0         0  100.000%
      all             50      50       0         0  100.000%
    This meets the target of 95%.

    """
  with_tool(() => {
    expect run_command("divider -n 50") == CommandResult { stdout: expected }
  })
}

test "a design that's wrong even with exact parts exits with 1" with scenarios {
  with_tool(() => {
    ran = run_command("- -n 5", input: divider.replace("4.9 5.1", "6 7"))
    expect ran.exit_code == 1 and ran.stdout.contains("outside: 5.0000")
    expect ran.stdout.contains("This misses the target of 95%.")
    expect ran.stdout.contains("no single part             5  100.000%")
    expect ran.stdout.ends_with("Cheaper mix\n  None was found that meets the target.\n")
  })
}

test "a design that can't be solved has no passes" with scenarios {
  with_tool(() => {
    ran = run_command("- -n 2", input: samples.overdriven.replace("1.15", "1.6"))
    expect ran.exit_code == 1 and ran.stdout.contains("unsolved  unsolved")
    expect ran.stdout.contains("all              2       0       0         2  0.000%")
  })
}

test "bad input exits with 2" with scenarios {
  with_tool(() => {
    expect run_command("x") == refusal("\"x\": no such file or folder")
    expect run_command("-", input: "") == refusal("a line is missing: temperatures CELSIUS...")
    expect run_command("-", input: divider + "\npoint x 1 2")
      == refusal("line 10: no part is connected to 'x'")
    expect run_command("-", input: divider + "\nvoltage V2 in gnd 9")
      == refusal("V2 is in a loop of voltage sources")
    expect run_command("divider -n 0").exit_code == 2
  })
}

test "the plain solver gives the same report" with scenarios {
  with_tool(() => {
    design = divider.replace("4.9 5.1", "4.98 5.02")
    expect run_command("- -n 40 --plain", input: design) == run_command("- -n 40", input: design)
  })
}
