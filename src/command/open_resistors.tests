// Designs with resistors that are open.
import server/scenarios { CommandResult }
import ../main { chip_grades, divider_with, refusal, run_design }

test "an unplugged load takes nothing from a divider of ten megohms" with scenarios {
  design = """
    temperatures -20 70
    target 99%
    grade 5% family=chip tolerance=5% drift=200ppm price=0.002
    grade 1% family=chip tolerance=1% drift=100ppm price=0.006
    grade 0.1% family=chip tolerance=0.1% drift=25ppm price=0.11
    voltage V1 in gnd 5
    resistor RL out gnd 10M
    resistor R1 in out 10M grade=0.1%
    resistor R2 out gnd 10M grade=0.1%
    condition metered
    condition unloaded RL=open
    point out 1.657 1.677 when=metered
    point out 2.49 2.51 when=unloaded
    """
  expected = """
    Volts with exact parts
      Condition  Test point    Low   High   -20 C    70 C
      metered           out  1.657  1.677  1.6667  1.6667
      unloaded          out   2.49   2.51  2.5000  2.5000

    Yield with the listed grades
      Condition  Temperature  Built  Passed  Failed  Unsolved     Yield
      metered          -20 C    500     500       0         0  100.000%
      metered           70 C    500     500       0         0  100.000%
      metered            all    500     500       0         0  100.000%
      unloaded         -20 C    500     500       0         0  100.000%
      unloaded          70 C    500     500       0         0  100.000%
      unloaded           all    500     500       0         0  100.000%
      all              -20 C    500     500       0         0  100.000%
      all               70 C    500     500       0         0  100.000%
      all                all    500     500       0         0  100.000%
    This meets the target of 99%.

    Parts behind failures
      No copy failed.

    Cheaper mix
      None was found that meets the target.

    """
  expect run_design(design, "-n 500") == CommandResult { stdout: expected }
}

test "an open resistor keeps its price and its place in the draws, and may be regraded"
    with scenarios {
  design = """
    temperatures 25 85
    target 90%
    grade 5% family=chip tolerance=5% drift=200ppm price=0.002
    grade 1% family=chip tolerance=1% drift=100ppm price=0.006
    grade 0.1% family=chip tolerance=0.1% drift=25ppm price=0.11
    voltage V1 in gnd 12
    resistor R3 in out open grade=0.1%
    resistor R1 in out 30k grade=1%
    resistor R2 out gnd 10k grade=1%
    point out 2.96 3.04
    """
  expected = """
    Volts with exact parts
      Test point   Low  High    25 C    85 C
      out         2.96  3.04  3.0000  3.0000

    Yield with the listed grades
      Temperature  Built  Passed  Failed  Unsolved    Yield
      25 C          1000     987      13         0  98.700%
      85 C          1000     941      59         0  94.100%
      all           1000     936      64         0  93.600%
    This meets the target of 90%.

    Parts behind failures
      Part  Grade  Cures     Share
      R1       1%     64  100.000%
      R2       1%     64  100.000%
    A part cures a failed copy if making it exact makes the copy pass.

    Cheaper mix
      Part       Listed  Price  Suggested  Price
      R3           0.1%   0.11         5%  0.002
      all parts          0.122             0.014
    This saves 0.108 on each copy.

    Yield with the cheaper mix, on fresh copies
      Temperature  Built  Passed  Failed  Unsolved    Yield
      25 C          1000     986      14         0  98.600%
      85 C          1000     963      37         0  96.300%
      all           1000     953      47         0  95.300%
    This meets the target of 90%.

    """
  expect run_design(design, "-n 1000") == CommandResult { stdout: expected }
}

test "a condition may close a switch that's listed as open" with scenarios {
  design = """
    temperatures 0 50
    target 90%
    grade 5% family=chip tolerance=5% drift=200ppm price=0.002
    grade 1% family=chip tolerance=1% drift=100ppm price=0.006
    grade 0.1% family=chip tolerance=0.1% drift=25ppm price=0.11
    voltage V1 rail gnd 3.3
    resistor S1 pin tap open
    resistor R1 rail pin 10k grade=0.1%
    resistor R2 tap gnd 1k grade=1%
    condition open
    condition pressed S1=0.1
    point pin 3 3.3 when=open
    point pin 0.296 0.304 when=pressed
    """
  expected = """
    Volts with exact parts
      Condition  Test point    Low   High     0 C    50 C
      open              pin      3    3.3  3.3000  3.3000
      pressed           pin  0.296  0.304  0.3000  0.3000

    Yield with the listed grades
      Condition  Temperature  Built  Passed  Failed  Unsolved     Yield
      open               0 C    500     500       0         0  100.000%
      open              50 C    500     500       0         0  100.000%
      open               all    500     500       0         0  100.000%
      pressed            0 C    500     500       0         0  100.000%
      pressed           50 C    500     500       0         0  100.000%
      pressed            all    500     500       0         0  100.000%
      all                0 C    500     500       0         0  100.000%
      all               50 C    500     500       0         0  100.000%
      all                all    500     500       0         0  100.000%
    This meets the target of 90%.

    Parts behind failures
      No copy failed.

    Cheaper mix
      None was found that meets the target.

    """
  expect run_design(design, "-n 500 --seed 3") == CommandResult { stdout: expected }
}

test "several loads may be open, and each is still blamed for where it's plugged in"
    with scenarios {
  design = """
    temperatures 25 60
    target 99%
    grade 5% family=chip tolerance=5% drift=200ppm price=0.002
    grade 1% family=chip tolerance=1% drift=100ppm price=0.006
    grade 0.1% family=chip tolerance=0.1% drift=25ppm price=0.11
    voltage V1 in gnd 5
    resistor RA out gnd 220 grade=5%
    resistor RB out gnd 330 grade=5%
    resistor R1 in out 4.7k grade=5%
    diode D1 out gnd 2.5n emission=1.75
    condition both
    condition one RA=open V1=4.5
    condition neither RA=open RB=open V1=5.5
    point out 0.127 0.146 when=both
    point out 0.27 0.315 when=one
    point out 0.5 0.587 when=neither
    """
  expected = """
    Volts with exact parts
      Condition  Test point    Low   High    25 C    60 C
      both              out  0.127  0.146  0.1366  0.1365
      one               out   0.27  0.315  0.2947  0.2911
      neither           out    0.5  0.587  0.5820  0.5112

    Yield with the listed grades
      Condition  Temperature  Built  Passed  Failed  Unsolved     Yield
      both              25 C    333     323      10         0   96.996%
      both              60 C    333     321      12         0   96.396%
      both               all    333     320      13         0   96.096%
      one               25 C    333     321      12         0   96.396%
      one               60 C    333     329       4         0   98.798%
      one                all    333     318      15         0   95.495%
      neither           25 C    333     333       0         0  100.000%
      neither           60 C    333     333       0         0  100.000%
      neither            all    333     333       0         0  100.000%
      all               25 C    333     317      16         0   95.195%
      all               60 C    333     319      14         0   95.795%
      all                all    333     313      20         0   93.993%
    This misses the target of 99%.

    Parts behind failures
      Part  Grade  Cures     Share
      R1       5%     20  100.000%
      RB       5%     18   90.000%
      RA       5%      5   25.000%
    A part cures a failed copy if making it exact makes the copy pass.

    Cheaper mix
      None was found that meets the target.

    """
  expect run_design(design, "-n 333") == CommandResult { exit_code: 1, stdout: expected }
}

test "a source or a diode can't be open, and an open resistor hides no typo" with scenarios {
  design = """
    temperatures 25
    target 99%
    voltage V1 in gnd 5
    resistor R1 in out 4.7k
    diode D1 out gnd 2.5n emission=1.75
    resistor RL out gnd 10k
    point out 0.45 0.7
    """
  expect run_design("{design}\ncondition off V1=open")
    == refusal("line 8: only a resistor can be open")
  expect run_design(design.replace("2.5n", "open"))
    == refusal("line 5: only a resistor can be open")
  expect run_design("{design}\ncondition unloaded RL=OPEN")
    == refusal("line 8: 'OPEN' isn't a usable number, such as 3.3 or 4.7k")
  expect run_design(design.replace("10k", "open").replace("D1 out", "D1 uot"))
    == refusal("line 5: only D1 is connected to 'uot', and it isn't a test point")
}

test "for loose ends, an open resistor is a part on both of its nodes" with scenarios {
  ends = each("out tap", "tap out")
  alone = divider_with(chip_grades).replace("10k", "10k grade=1%").replace("2.3 2.7", "2.4 2.6")
  switched = "{alone}\nresistor S1 {ends} open\nresistor R3 tap gnd 1k"
  expect run_design(switched, "-n 9") == run_design(alone, "-n 9")
}

test "a node that's cut off in one condition is refused, before a loose end" with scenarios {
  lines = """
    resistor S1 in tap 0.1
    resistor S2 tap out open
    {each("", "resistor RL otu gnd 47k")}
    condition one
    condition neither S1=open
    """
  options = each("-n 1", "-n 1 --plain")
  expect run_design(divider_with(lines), options) == refusal(
    "'tap' has no path to gnd through resistors, diodes or voltage sources"
      + " while S1 is open in 'neither'"
  )
}
