// Designs with operating conditions.
import server/scenarios { CommandResult }
import ../main { divider_with, refusal, run_design }

test "an input stage is judged at three inputs together" with scenarios {
  design = """
    # A -10 to 10 V input, scaled for a 3.3 V converter.
    temperatures -20 70
    target 99%
    grade 1% family=chip tolerance=1% drift=100ppm price=0.006
    grade generic family=signal tolerance=60% price=0.01
    grade ldo-3% family=ldo tolerance=3% drift=100ppm price=0.08
    voltage VIN in gnd 0
    voltage V2 rail gnd 3.3 grade=ldo-3%
    resistor R1 in adc 100k grade=1%
    resistor R2 adc gnd 47k grade=1%
    resistor R3 rail adc 33k grade=1%
    diode D1 adc rail 2.5n emission=1.75 grade=generic
    resistor R4 adc gnd 1M grade=1%
    condition bottom VIN=-10
    condition middle
    condition top VIN=10
    point adc -0.06 0.06 when=bottom
    point adc 1.538 1.658 when=middle
    point adc 3.136 3.256 when=top
    point rail 3.1 3.5
    """
  expected = """
    Volts with exact parts
      Condition  Test point    Low   High   -20 C    70 C
      bottom            adc  -0.06   0.06  0.0000  0.0013
      bottom           rail    3.1    3.5  3.3000  3.3000
      middle            adc  1.538  1.658  1.5980  1.5993
      middle           rail    3.1    3.5  3.3000  3.3000
      top               adc  3.136  3.256  3.1959  3.1970
      top              rail    3.1    3.5  3.3000  3.3000

    Yield with the listed grades
      Condition  Temperature  Built  Passed  Failed  Unsolved    Yield
      bottom           -20 C   2000    1910      90         0  95.500%
      bottom            70 C   2000    1904      96         0  95.200%
      bottom             all   2000    1843     157         0  92.150%
      middle           -20 C   2000    1987      13         0  99.350%
      middle            70 C   2000    1993       7         0  99.650%
      middle             all   2000    1981      19         0  99.050%
      top              -20 C   2000    1978      22         0  98.900%
      top               70 C   2000    1965      35         0  98.250%
      top                all   2000    1949      51         0  97.450%
      all              -20 C   2000    1889     111         0  94.450%
      all               70 C   2000    1871     129         0  93.550%
      all                all   2000    1797     203         0  89.850%
    This misses the target of 99%.

    Parts behind failures
      Part    Grade  Cures     Share
      V2     ldo-3%    203  100.000%
      R1         1%    139   68.472%
      R3         1%    107   52.709%
      R2         1%     34   16.748%
      D1    generic      1    0.492%
      R4         1%      1    0.492%
    A part cures a failed copy if making it exact makes the copy pass.

    Cheaper mix
      None was found that meets the target.

    """
  expect run_design(design, "-n 2000") == CommandResult { exit_code: 1, stdout: expected }
}

test "a copy is one board, so a part that's high is high in every condition" with scenarios {
  design = """
    # A supply that's high in one condition is high in the other, so no copy passes both.
    temperatures 25
    target 10%
    grade 5% family=supply tolerance=5% price=0.1
    voltage V1 in gnd 5 grade=5%
    resistor R1 in out 10k
    resistor R2 out gnd 10k
    condition low V1=4
    condition high V1=8
    point out 2 3 when=low
    point out 3 4 when=high
    """
  expected = """
    Volts with exact parts
      Condition  Test point  Low  High    25 C
      low               out    2     3  2.0000
      high              out    3     4  4.0000

    Yield with the listed grades
      Condition  Temperature  Built  Passed  Failed  Unsolved    Yield
      low               25 C   1001     490     511         0  48.951%
      low                all   1001     490     511         0  48.951%
      high              25 C   1001     511     490         0  51.048%
      high               all   1001     511     490         0  51.048%
      all               25 C   1001       0    1001         0   0.000%
      all                all   1001       0    1001         0   0.000%
    This misses the target of 10%.

    Parts behind failures
      Part  Grade  Cures     Share
      V1       5%   1001  100.000%
    A part cures a failed copy if making it exact makes the copy pass.

    Cheaper mix
      None was found that meets the target.

    """
  expect run_design(design, "-n 1001 --seed 7") == CommandResult { exit_code: 1, stdout: expected }
}

test "one cheaper mix has to suit every condition" with scenarios {
  design = """
    # RA matters only at full load, RB only when idle, and RC never.
    temperatures 25
    target 99%
    grade 10% family=chip tolerance=10% price=0.002
    grade 0.1% family=chip tolerance=0.1% price=0.11
    voltage V1 in gnd 5
    resistor RA in out 100 grade=0.1%
    resistor RL out gnd 1M
    current I1 gnd sense 1m
    resistor RB sense gnd 1k grade=0.1%
    resistor RC in gnd 10k grade=0.1%
    condition idle
    condition loaded RL=100 I1=0
    point out 4.99 5 when=idle
    point out 2.49 2.51 when=loaded
    point sense 0 1.01
    """
  expected = """
    Volts with exact parts
      Condition  Test point   Low  High    25 C
      idle              out  4.99     5  4.9995
      idle            sense     0  1.01  1.0000
      loaded            out  2.49  2.51  2.5000
      loaded          sense     0  1.01  0.0000

    Yield with the listed grades
      Condition  Temperature  Built  Passed  Failed  Unsolved     Yield
      idle              25 C   2000    2000       0         0  100.000%
      idle               all   2000    2000       0         0  100.000%
      loaded            25 C   2000    2000       0         0  100.000%
      loaded             all   2000    2000       0         0  100.000%
      all               25 C   2000    2000       0         0  100.000%
      all                all   2000    2000       0         0  100.000%
    This meets the target of 99%.

    Parts behind failures
      No copy failed.

    Cheaper mix
      Part       Listed  Price  Suggested  Price
      RC           0.1%   0.11        10%  0.002
      all parts           0.33             0.222
    This saves 0.108 on each copy.

    Yield with the cheaper mix, on fresh copies
      Condition  Temperature  Built  Passed  Failed  Unsolved     Yield
      idle              25 C   2000    2000       0         0  100.000%
      idle               all   2000    2000       0         0  100.000%
      loaded            25 C   2000    2000       0         0  100.000%
      loaded             all   2000    2000       0         0  100.000%
      all               25 C   2000    2000       0         0  100.000%
      all                all   2000    2000       0         0  100.000%
    This meets the target of 99%.

    """
  expect run_design(design, "-n 2000") == CommandResult { stdout: expected }
}

test "a copy that fails in one condition and is unsolved in another has failed" with scenarios {
  design = """
    # The diode is straight across the supply, so a reversed supply is unsolved.
    temperatures 0 50
    target 50%
    grade 5% family=chip tolerance=5% drift=200ppm price=0.002
    voltage V1 in gnd 5
    diode D1 gnd in 10f
    resistor R1 in out 10k grade=5%
    resistor R2 out gnd 10k
    condition normal
    condition reversed V1=-5
    point out 2.46 2.54 when=normal
    point out -3 0 when=reversed
    """
  expected = """
    Volts with exact parts
      Condition  Test point   Low  High       0 C      50 C
      normal            out  2.46  2.54    2.5000    2.5000
      reversed          out    -3     0  unsolved  unsolved

    Yield with the listed grades
      Condition  Temperature  Built  Passed  Failed  Unsolved    Yield
      normal             0 C    300     195     105         0  65.000%
      normal            50 C    300     189     111         0  63.000%
      normal             all    300     172     128         0  57.333%
      reversed           0 C    300       0       0       300   0.000%
      reversed          50 C    300       0       0       300   0.000%
      reversed           all    300       0       0       300   0.000%
      all                0 C    300       0     105       195   0.000%
      all               50 C    300       0     111       189   0.000%
      all                all    300       0     128       172   0.000%
    This misses the target of 50%.

    Parts behind failures
      Part            Grade  Cures     Share
      no single part           128  100.000%
    A part cures a failed copy if making it exact makes the copy pass.

    Cheaper mix
      None was found that meets the target.

    """
  expect run_design(design, "-n 300") == CommandResult { exit_code: 1, stdout: expected }
}

test "conditions keep the order of their lines, and case matters in their names" with scenarios {
  design = """
    point tap 2.4 2.6 when=Rest
    condition loaded RL=10k
    point out 2 2.6
    resistor R1 in out 10k grade=1%
    condition Rest
    resistor R2 out gnd 10k grade=1%
    resistor RL out gnd 1G
    resistor RT out tap 1k
    condition rest V1=4.02 R1=10k
    voltage V1 in gnd 5
    grade 1% family=chip tolerance=1% price=0.006
    target 90%
    temperatures 25
    """
  expected = """
    Volts with exact parts
      Condition  Test point  Low  High             25 C
      loaded            out    2   2.6  outside: 1.6667
      Rest              tap  2.4   2.6           2.5000
      Rest              out    2   2.6           2.5000
      rest              out    2   2.6           2.0100

    Yield with the listed grades
      Condition  Temperature  Built  Passed  Failed  Unsolved     Yield
      loaded            25 C    200       0     200         0    0.000%
      loaded             all    200       0     200         0    0.000%
      Rest              25 C    200     200       0         0  100.000%
      Rest               all    200     200       0         0  100.000%
      rest              25 C    200     166      34         0   83.000%
      rest               all    200     166      34         0   83.000%
      all               25 C    200       0     200         0    0.000%
      all                all    200       0     200         0    0.000%
    This misses the target of 90%.

    Parts behind failures
      Part            Grade  Cures     Share
      no single part           200  100.000%
    A part cures a failed copy if making it exact makes the copy pass.

    Cheaper mix
      None was found that meets the target.

    """
  expect run_design(design, "-n 200 --plain") == CommandResult { exit_code: 1, stdout: expected }
}

test "a mistake about a condition is refused, before a clash of case or a loose end"
    with scenarios {
  (lines, message) = each(
    (
      "resistor RL otu gnd 47k\ncondition low v1=4.5\npoint out 2 3",
      "line 7: no part is called 'v1'",
    ),
    (
      "condition low V1=4.5\npoint out 2 3\npoint out 2.2 2.3 when=lwo",
      "line 8: no condition is called 'lwo'",
    ),
    (
      "condition low V1=4.5\ncondition high V1=5.5\npoint out 2.2 2.3 when=low",
      "line 7: no test point applies in 'high'",
    ),
  )

  clash = each("", "resistor R3 OUT gnd 1k")
  design = divider_with("{lines}\n{clash}").replace("point out 2.3 2.7\n", "")
  expect run_design(design) == refusal(message)
}

test "a condition can't give a part a value twice, even the same one" with scenarios {
  expect run_design(divider_with("condition low V1=4.5 R1=9k V1=4.5"))
    == refusal("line 7: 'V1' is given a value twice")
}
