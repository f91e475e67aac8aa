// Diodes that are hard to solve.
import server/scenarios { CommandResult }
import ../design/parser
import ../main { printed_row, run_design }
import ../samples
import ../trial/variation { Lot }

test "an ideal diode doesn't hold up a supply that's too low" with scenarios {
  (options, design) = (each("", " --plain"), samples.clamp(each("1m", "10u", "1u")))
  circuit = parser.parse(design)
  supply = variation.spreads(circuit, circuit.listed_mix(), 25.0)[0]
  low = Lot { seed: 1, first: 0, size: 100 }.keys().count(key => supply.value(key) < 4.75)
  ran = run_design(design, "-n 100{options}")
  expect printed_row(ran.stdout, "all") == "all 100 {100 - low} {low} 0 {100 - low}.000%"
  expect ran.exit_code == 1
}

test "a diode that's too steep or too flat for the arithmetic is unsolved" with scenarios {
  ran = run_design(samples.clamp(each("1e-30", "1e20")), "-n 2")
  expect printed_row(ran.stdout, "all") == "all 2 0 0 2 0.000%"
}

test "every copy of an unplugged charger passes" with scenarios {
  expected = """
    Volts with exact parts
      Condition  Test point   Low  High    -20 C     25 C     70 C
      plugged           out  11.5    15  13.2751  13.3824  13.4915
      unplugged         out  11.5    15  12.0000  12.0000  12.0000

    Yield with the listed grades
      Condition  Temperature  Built  Passed  Failed  Unsolved     Yield
      plugged          -20 C   2000    2000       0         0  100.000%
      plugged           25 C   2000    2000       0         0  100.000%
      plugged           70 C   2000    2000       0         0  100.000%
      plugged            all   2000    2000       0         0  100.000%
      unplugged        -20 C   2000    2000       0         0  100.000%
      unplugged         25 C   2000    2000       0         0  100.000%
      unplugged         70 C   2000    2000       0         0  100.000%
      unplugged          all   2000    2000       0         0  100.000%
      all              -20 C   2000    2000       0         0  100.000%
      all               25 C   2000    2000       0         0  100.000%
      all               70 C   2000    2000       0         0  100.000%
      all                all   2000    2000       0         0  100.000%
    This meets the target of 99%.

    Parts behind failures
      No copy failed.

    Cheaper mix
      None was found that meets the target.

    """
  design = """
    {samples.charger}
    temperatures -20 25 70
    condition plugged
    condition unplugged PLUG=open
    point out 11.5 15
    """
  expect run_design(design, "--copies 2000") == CommandResult { stdout: expected }
}

test "a node of the charger that's held by leakage is judged by its true voltage" with scenarios {
  expected = """
    Volts with exact parts
      Condition  Test point   Low  High             25 C             70 C
      unplugged           a    -1     3  outside: 6.0000  outside: 6.0000
      unplugged         out  11.5    15          12.0000          12.0000
      damp              out  11.5    15          12.0000          12.0000

    Yield with the listed grades
      Condition  Temperature  Built  Passed  Failed  Unsolved     Yield
      unplugged         25 C    500     316     184         0   63.200%
      unplugged         70 C    500     318     182         0   63.600%
      unplugged          all    500     316     184         0   63.200%
      damp              25 C    500     500       0         0  100.000%
      damp              70 C    500     500       0         0  100.000%
      damp               all    500     500       0         0  100.000%
      all               25 C    500     316     184         0   63.200%
      all               70 C    500     318     182         0   63.600%
      all                all    500     316     184         0   63.200%
    This misses the target of 99%.

    Parts behind failures
      Part              Grade  Cures    Share
      D3              generic     51  27.717%
      D1              generic     46  25.000%
      D4              generic     17   9.239%
      D2              generic      8   4.347%
      no single part              90  48.913%
    A part cures a failed copy if making it exact makes the copy pass.

    Cheaper mix
      None was found that meets the target.

    """
  design = """
    {samples.charger}
    temperatures 25 70
    condition unplugged PLUG=open
    condition damp PLUG=1M
    point a -1 3 when=unplugged
    point out 11.5 15
    """
  expect run_design(design, "--copies 500") == CommandResult { exit_code: 1, stdout: expected }
}

test "the plain solver solves every copy of a charger with Schottky diodes" with scenarios {
  expected = """
    Volts with exact parts
      Condition  Test point   Low  High    -20 C     25 C     70 C
      plugged           out  11.5    15  14.2039  14.3316  14.4614
      unplugged         out  11.5    15  12.0000  11.9994  11.9900
      leaky             out  11.5    15  12.0000  11.9994  11.9900

    Yield with the listed grades
      Condition  Temperature  Built  Passed  Failed  Unsolved     Yield
      plugged          -20 C    500     500       0         0  100.000%
      plugged           25 C    500     500       0         0  100.000%
      plugged           70 C    500     500       0         0  100.000%
      plugged            all    500     500       0         0  100.000%
      unplugged        -20 C    500     500       0         0  100.000%
      unplugged         25 C    500     500       0         0  100.000%
      unplugged         70 C    500     500       0         0  100.000%
      unplugged          all    500     500       0         0  100.000%
      leaky            -20 C    500     500       0         0  100.000%
      leaky             25 C    500     500       0         0  100.000%
      leaky             70 C    500     500       0         0  100.000%
      leaky              all    500     500       0         0  100.000%
      all              -20 C    500     500       0         0  100.000%
      all               25 C    500     500       0         0  100.000%
      all               70 C    500     500       0         0  100.000%
      all                all    500     500       0         0  100.000%
    This meets the target of 99%.

    Parts behind failures
      No copy failed.

    Cheaper mix
      None was found that meets the target.

    """
  schottky = samples.charger.replace("2.5n emission=1.75", "30u emission=1.4 gap=0.69")
  design = """
    {schottky}
    temperatures -20 25 70
    condition plugged
    condition unplugged PLUG=open
    condition leaky PLUG=1G
    point out 11.5 15
    """
  expect run_design(design, "--copies 500 --plain") == CommandResult { stdout: expected }
}
