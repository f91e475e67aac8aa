# Reviews

## 2027-01-08, at 51ccafc

Two bugs were found. The program wasn't changed.

### Bug 1: an unplugged battery charger gets a yield of 91%, though every copy is good

This is a bridge rectifier that charges a battery, with a power LED on its input:

    temperatures -20 25 70
    target 99%
    grade generic family=diode tolerance=60% price=0.01
    voltage VIN src b 15
    resistor PLUG src a 0.1
    resistor R1 a led 2.2k
    diode LED led b 1e-18 emission=2 gap=1.9
    diode D1 a out 2.5n emission=1.75 grade=generic
    diode D2 b out 2.5n emission=1.75 grade=generic
    diode D3 gnd a 2.5n emission=1.75 grade=generic
    diode D4 gnd b 2.5n emission=1.75 grade=generic
    resistor R2 out bat 10
    voltage BAT bat gnd 12
    condition plugged
    condition unplugged PLUG=open
    point out 11.5 15

**The right answer** is 20,000 passes, and exit code 0. Unplugged, `out` is tied to the battery by 10 ohms that carry only leakage. An independent solver solved all of the same 20,000 copies, unplugged at 25 °C, and `out` was within 0.1 µV of 12 V in each.

**The program** exits with 1, and blames no part. `--plain` gives the same report:

    Condition  Temperature  Built  Passed  Failed  Unsolved     Yield
    unplugged         25 C  20000   19151       0       849   95.755%
    unplugged         70 C  20000   19054       0       946   95.270%
    all                all  20000   18205       0      1795   91.025%
    This misses the target of 99%.

NOTES.md lets a copy be unsolved after 200 steps, and the report does show these as unsolved. I count it as a bug because these are everyday parts at room temperature, and a sound design is rejected.

The yield is 66.100% with `PLUG=1G`, 69.650% with `PLUG=1M`, and 93.255% with a tolerance of 5%. With Schottky diodes (`30u emission=1.4 gap=0.69`) it's 82.550%. Without the LED and R1, or with exact diodes, it's 100%.

### Bug 2: `open` can take a thousand times as long as `1G`

Add these lines to examples/board-101.txt, for a released switch on a 400 V bus:

    voltage VX bus gnd 400
    resistor RP bus pin 100k grade=1%
    resistor RS pin tap 10 grade=1%
    resistor S1 tap gnd open
    point pin 20 400

Or add these, for an unplugged input between two clamps:

    diode DA pin rail 1e-14 grade=binned
    diode DB gnd pin 1e-14 grade=binned
    resistor S1 pin ref open
    point pin -0.3 5.5

**The right time** is about a tenth of a second. The ticket says "A design should run about as quickly with `open` as with `1G`", and with `1G` these take 0.09 s and 0.07 s.

**The program** takes 87 s and 82 s, on four cores. README.md warns of the second case, but says that a pull-up whose switch is open stays quick. On board-31.txt, the first was quick at the five supplies that I tried from 12 to 230 V, and at 400 V without RS.

### Gaps, for the owner to decide

README.md or NOTES.md allows each of these, but it could hurt a user.
- **A `#` in a condition's name drops its values without a warning.** On a 10k/10k divider from 5 V, with limits of 2.3 and 2.7, `condition sw1 V1=1` exits with 1. `condition sw#1 V1=1` exits with 0, since the rest of the line is a comment.
- **Clamps can be slow even with `1G`.** With `2.5n emission=1.75` for the two clamps above, board-31.txt goes from 13 ms to 12 s with `1G`, and to 26 s with `open`. README.md says 5 or 6 s.
- **Two released switches in series are refused,** even if the node between them has no test point. This is the open question in NOTES.md.
- **Rounding can fail a copy that's right at a limit.** Two reversed `30u gap=0.69` diodes in series across 5 V, with limits of 2.5 and 2.5 between them, yield 0% at 125 °C and show `outside: 2.5000`. A pull-up at its limit yields 100% at 100 kV, and 93.190% at 9 MV.
- **A large design runs with no sign of progress.** I stopped a string of 1,501 resistors after two minutes.

### What else was tried, with nothing found

- About 4,000 random designs with conditions, open resistors, floating sources, drifting diodes and tight limits. Every report matched `--plain`, and the volts with exact parts matched an independent 60-digit solver. One had unsolved copies, which led to bug 1.
- The failures and cures among 1,000 copies of a switched load, which matched that solver's exactly.
- The search, on 60 designs of four resistors, against trying the mixes in order of price. It missed no cheaper mix that yields 99.3% for a target of 99%.
- Bridges, diode ORs, LEDs, relay coils, pull-ups and pull-downs behind open switches.
- Odd prices, targets, numbers, temperatures, names and line endings; from 1 to 20 million copies; and the largest seed.
- A design that's empty, doubled or behind a link, a report piped back in, a full disk and a closed output.
