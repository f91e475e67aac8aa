// Lines, numbers and comments that are refused, and lookalikes that are accepted.
import server/scenarios { CommandResult }
import ../main { chip_grades, divider_with, graded_divider, hundred_pass, refusal, run_design }

test "bad input exits with 2" with scenarios {
  expect run_design("") == refusal("a line is missing: temperatures CELSIUS...")
  expect run_design(graded_divider + "\npoint x 1 2")
    == refusal("line 10: no part is connected to 'x'")
  expect run_design(graded_divider + "\nvoltage V2 in gnd 9")
    == refusal("V2 is in a loop of voltage sources")
  expect run_design(graded_divider, "-n 0").exit_code == 2
}

test "a value that's too small for the arithmetic is refused, and not read as 0" with scenarios {
  expect run_design(divider_with("current I1 in out -1e-400"), "-n 1")
    == refusal("line 7: '-1e-400' isn't a usable number, such as 3.3 or 4.7k")
}

test "a value that's written as zero is accepted, and so is 1e-100" with scenarios {
  volts = """
    Volts with exact parts
      Test point  Low  High    25 C
      out           4     6  5.0000

    """
  design = """
    target 99%
    {chip_grades}
    temperatures 25
    voltage V1 rail gnd 5
    voltage V2 rail a 0e-400
    resistor R1 a out 1k
    current I1 a out -0.0
    current I2 a out 1e-100
    point out 4 6
    """
  expect run_design(design, "--copies 100") == CommandResult { stdout: volts + hundred_pass }
}

test "a temperature with a suffix is refused, and the first one is named" with scenarios {
  (temperatures, word) = each(("32f 158f", "32f"), ("25 343k 70C", "343k"))
  design = """
    target 99%
    current I1 gnd a 1m
    diode D1 a gnd 1e-14
    point a 0.65 0.75
    """
  expect run_design("temperatures 0 70\n{design}").exit_code == 1
  expect run_design("temperatures {temperatures}\n{design}")
    == refusal("line 1: '{word}' isn't a temperature in Celsius, such as -20 or 85")
}

test "a # in a condition's name doesn't drop its values" with scenarios {
  design = divider_with("condition sw#1 V1=1")
  expected = """
    Volts with exact parts
      Condition  Test point  Low  High             25 C
      sw#1              out  2.3   2.7  outside: 0.5000

    Yield with the listed grades
      Condition  Temperature  Built  Passed  Failed  Unsolved   Yield
      sw#1              25 C    100       0     100         0  0.000%
      sw#1               all    100       0     100         0  0.000%
      all               25 C    100       0     100         0  0.000%
      all                all    100       0     100         0  0.000%
    This misses the target of 99%.

    Parts behind failures
      Part            Grade  Cures     Share
      no single part           100  100.000%
    A part cures a failed copy if making it exact makes the copy pass.

    Cheaper mix
      None was found that meets the target.

    """
  expect run_design(design, "--copies 100") == CommandResult { exit_code: 1, stdout: expected }
}

test "parts, nodes and conditions may have a # in their names, beside comments" with scenarios {
  design = """
    #A reset line, with button #1.
    temperatures -40 37.5 1e2 #Celsius
    target 99%
    grade 5% family=chip tolerance=5% drift=200ppm price=0.002
      # The pull-up
    voltage V1 rail gnd 3.3\t#after a tab
    resistor R#1 rail RESET# 10k grade=5% # R#2 is in series with the button
    resistor R#2 RESET# tap 1k grade=5%
    resistor S#1 tap gnd open
    condition sw#0 #S#1=0.1
    condition sw#1 S#1=0.1
    point RESET# 3 3.3 when=sw#0
    point RESET# 0 0.32 when=sw#1
    """
  expected = """
    Volts with exact parts
      Condition  Test point  Low  High   -40 C  37.5 C   100 C
      sw#0           RESET#    3   3.3  3.3000  3.3000  3.3000
      sw#1           RESET#    0  0.32  0.3000  0.3000  0.3000

    Yield with the listed grades
      Condition  Temperature  Built  Passed  Failed  Unsolved     Yield
      sw#0             -40 C   1000    1000       0         0  100.000%
      sw#0            37.5 C   1000    1000       0         0  100.000%
      sw#0             100 C   1000    1000       0         0  100.000%
      sw#0               all   1000    1000       0         0  100.000%
      sw#1             -40 C   1000     948      52         0   94.800%
      sw#1            37.5 C   1000     954      46         0   95.400%
      sw#1             100 C   1000     952      48         0   95.200%
      sw#1               all   1000     925      75         0   92.500%
      all              -40 C   1000     948      52         0   94.800%
      all             37.5 C   1000     954      46         0   95.400%
      all              100 C   1000     952      48         0   95.200%
      all                all   1000     925      75         0   92.500%
    This misses the target of 99%.

    Parts behind failures
      Part  Grade  Cures     Share
      R#1      5%     75  100.000%
      R#2      5%     75  100.000%
    A part cures a failed copy if making it exact makes the copy pass.

    Cheaper mix
      None was found that meets the target.

    """
  expect run_design(design, "--copies 1000") == CommandResult { exit_code: 1, stdout: expected }
}

test "a # straight after a number spoils it" with scenarios {
  design = divider_with("").replace("out 10k", "out 10k#top")
  expect run_design(design)
    == refusal("line 4: '10k#top' isn't a usable number, such as 3.3 or 4.7k")
}

test "a design that was saved on Windows gets its report" with scenarios {
  design = """
    temperatures 0 70
    target 99%
    grade 5% family=chip tolerance=5% drift=200ppm price=0.002
    grade 1% family=chip tolerance=1% drift=100ppm price=0.006
    grade 0.1% family=chip tolerance=0.1% drift=25ppm price=0.11
    voltage V1 in gnd 5
    resistor R1 in out 10k grade=5%
    resistor R2 out gnd 10k grade=1%
    resistor R3 in led 1k grade=0.1%
    diode D1 led gnd 1e-18 emission=2 gap=1.9
    point out 2.46 2.54
    point led 1.6 2.05
    """
  expected = """
    Volts with exact parts
      Test point   Low  High     0 C    70 C
      out         2.46  2.54  2.5000  2.5000
      led          1.6  2.05  1.8455  1.8120

    Yield with the listed grades
      Temperature  Built  Passed  Failed  Unsolved    Yield
      0 C           1000     601     399         0  60.100%
      70 C          1000     608     392         0  60.800%
      all           1000     528     472         0  52.800%
    This misses the target of 99%.

    Parts behind failures
      Part  Grade  Cures     Share
      R1       5%    472  100.000%
      R2       1%     54   11.440%
    A part cures a failed copy if making it exact makes the copy pass.

    Cheaper mix
      Part       Listed  Price  Suggested  Price
      R1             5%  0.002         1%  0.006
      R3           0.1%   0.11         5%  0.002
      all parts          0.118             0.014
    This saves 0.104 on each copy.

    Yield with the cheaper mix, on fresh copies
      Temperature  Built  Passed  Failed  Unsolved     Yield
      0 C           1000    1000       0         0  100.000%
      70 C          1000    1000       0         0  100.000%
      all           1000    1000       0         0  100.000%
    This meets the target of 99%.

    """
  saved = "\u{feff}{design}\n".replace("\n", "\r\n")
  expect run_design(saved, "-n 1000") == CommandResult { exit_code: 1, stdout: expected }
}

test "a word that looks like an option is no temperature" with scenarios {
  design = divider_with("").replace("temperatures 25", "temperatures 32 158 unit=F")
  expect run_design(design)
    == refusal("line 1: 'unit=F' isn't a temperature in Celsius, such as -20 or 85")
}
