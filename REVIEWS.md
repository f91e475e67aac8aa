# Reviews

## 2027-01-08, at 51ccafc

Two bugs were found. The program wasn't changed.

### Bug 1: an unplugged battery charger gets a yield of 91%, though every copy is good

This is a bridge rectifier that charges a battery, with a power LED on its input:

    temperatures -20 25 70
    target 99%
    grade generic family=diode tolerance=60% price=0.01
    voltage VIN src b 15
    resistor PLUG src a 0.1
    resistor R1 a led 2.2k
    diode LED led b 1e-18 emission=2 gap=1.9
    diode D1 a out 2.5n emission=1.75 grade=generic
    diode D2 b out 2.5n emission=1.75 grade=generic
    diode D3 gnd a 2.5n emission=1.75 grade=generic
    diode D4 gnd b 2.5n emission=1.75 grade=generic
    resistor R2 out bat 10
    voltage BAT bat gnd 12
    condition plugged
    condition unplugged PLUG=open
    point out 11.5 15

**The right answer** is 20,000 passes, and exit code 0. Unplugged, `out` is tied to the battery by 10 ohms that carry only leakage. An independent solver solved all of the same 20,000 copies, unplugged at 25 °C, and `out` was within 0.1 µV of 12 V in each.

**The program** exits with 1, and blames no part. `--plain` gives the same report:

    Condition  Temperature  Built  Passed  Failed  Unsolved     Yield
    unplugged         25 C  20000   19151       0       849   95.755%
    unplugged         70 C  20000   19054       0       946   95.270%
    all                all  20000   18205       0      1795   91.025%
    This misses the target of 99%.

NOTES.md lets a copy be unsolved after 200 steps, and the report does show these as unsolved. I count it as a bug because these are everyday parts at room temperature, and a sound design is rejected.

The yield is 66.100% with `PLUG=1G`, 69.650% with `PLUG=1M`, and 93.255% with a tolerance of 5%. With Schottky diodes (`30u emission=1.4 gap=0.69`) it's 82.550%. Without the LED and R1, or with exact diodes, it's 100%.

### Bug 2: `open` can take a thousand times as long as `1G`

Add these lines to examples/board-101.txt, for a released switch on a 400 V bus:

    voltage VX bus gnd 400
    resistor RP bus pin 100k grade=1%
    resistor RS pin tap 10 grade=1%
    resistor S1 tap gnd open
    point pin 20 400

Or add these, for an unplugged input between two clamps:

    diode DA pin rail 1e-14 grade=binned
    diode DB gnd pin 1e-14 grade=binned
    resistor S1 pin ref open
    point pin -0.3 5.5

**The right time** is about a tenth of a second. The ticket says "A design should run about as quickly with `open` as with `1G`", and with `1G` these take 0.09 s and 0.07 s.

**The program** takes 87 s and 82 s, on four cores. README.md warns of the second case, but says that a pull-up whose switch is open stays quick. On board-31.txt, the first was quick at the five supplies that I tried from 12 to 230 V, and at 400 V without RS.

### Gaps, for the owner to decide

README.md or NOTES.md allows each of these, but it could hurt a user.
- **A `#` in a condition's name drops its values without a warning.** On a 10k/10k divider from 5 V, with limits of 2.3 and 2.7, `condition sw1 V1=1` exits with 1. `condition sw#1 V1=1` exits with 0, since the rest of the line is a comment.
- **Clamps can be slow even with `1G`.** With `2.5n emission=1.75` for the two clamps above, board-31.txt goes from 13 ms to 12 s with `1G`, and to 26 s with `open`. README.md says 5 or 6 s.
- **Two released switches in series are refused,** even if the node between them has no test point. This is the open question in NOTES.md.
- **Rounding can fail a copy that's right at a limit.** Two reversed `30u gap=0.69` diodes in series across 5 V, with limits of 2.5 and 2.5 between them, yield 0% at 125 °C and show `outside: 2.5000`. A pull-up at its limit yields 100% at 100 kV, and 93.190% at 9 MV.
- **A large design runs with no sign of progress.** I stopped a string of 1,501 resistors after two minutes.

### What else was tried, with nothing found

- About 4,000 random designs with conditions, open resistors, floating sources, drifting diodes and tight limits. Every report matched `--plain`, and the volts with exact parts matched an independent 60-digit solver. One had unsolved copies, which led to bug 1.
- The failures and cures among 1,000 copies of a switched load, which matched that solver's exactly.
- The search, on 60 designs of four resistors, against trying the mixes in order of price. It missed no cheaper mix that yields 99.3% for a target of 99%.
- Bridges, diode ORs, LEDs, relay coils, pull-ups and pull-downs behind open switches.
- Odd prices, targets, numbers, temperatures, names and line endings; from 1 to 20 million copies; and the largest seed.
- A design that's empty, doubled or behind a link, a report piped back in, a full disk and a closed output.

## 2027-01-08, a second review, at 9bd0fbf

One more bug was found, and it's about time. I found no wrong count and no panic. The program wasn't changed, so the two bugs above are still there.

### Bug 3: everyday diode circuits take minutes, with no resistor open

Each of these is a change to examples/board-101.txt, which takes 0.07 s by itself.

**A reversed supply, or a brown-out.** Put `when=on` on each `point` line, and add:

    condition on
    condition low V1=-5
    point ref -3 3 when=low

**A backup battery, behind a diode OR.** Add:

    voltage VB bat gnd 4.5 grade=ldo-3%
    diode DA rail sys 2.5n emission=1.75 grade=generic
    diode DB bat sys 2.5n emission=1.75 grade=generic
    resistor RL sys gnd 1k
    point sys 4 5

**Two LEDs on one resistor.** Add:

    resistor RX rail a 330 grade=5%
    diode L1 a gnd 1e-18 emission=2 gap=1.9 grade=generic
    diode L2 a gnd 1e-18 emission=2 gap=1.9 grade=generic
    point a 1.5 2.3

**The right time** is seconds at most. No copy is unsolved, and the overall counts and the saving are those of the board without the change. README.md says that a condition with a diode about to turn on "can take ten times as long". It does warn that a design with no bounds is slow, but a user couldn't tell from its examples that the brown-out, the OR or the LEDs would be.

**The program** takes over a thousand times as long, on four cores, and prints nothing meanwhile:

| Change | Time | A design that's nearly the same |
|-|-|-|
| `condition low V1=-5` | 532 s | 0.08 s with `V1=0` |
| `condition low V1=1` | 177 s | 0.09 s with `V1=1.8` |
| The diode OR | 104 s, and 112 s with a 5 V battery | under 0.1 s with a 3 V or a 9 V battery |
| The two LEDs | 102 s | 0.08 s without L2 |

The 5 V OR and its supply, without the rest of the board, take 0.03 s. For a quicker try, the same changes take board-31.txt from 0.01 s to between 6 and 33 s.

### More gaps, for the owner to decide

- **A high target is "met" by a trial that's too small to show it.** Give board-31.txt `target 99.999%` and `--seed 3`. After two rejected mixes, it suggests one with "100.000%" and "This meets the target". On 10 million other copies that mix loses 1,342, where the target allows 100. The default seed's mix loses 434. NOTES.md says that a fresh trial needs no margin, but nothing in the report says that 20,000 copies are too few for this target.
- **Fahrenheit is read as femtodegrees, which can give a false pass.** Feed 1 mA to a `1e-14` diode, with limits of 0.65 and 0.75. `temperatures 0 70` exits with 1. `temperatures 32f 158f` tries 0 °C twice and exits with 0. The only sign is headings such as `1.58e-13 C`. README.md offers suffixes only for values and limits.
- **Small voltages are shown as zero.** 20 mA in a `1m` shunt, with limits of `19.5u` and `20.5u`, is judged as it should be, but its volts with exact parts are `0.0000`.
- **A saving that has no risk can be missed.** Give input-stage.txt `target 99.99%`, and a last part `resistor RL rail gnd 10k grade=2%`, in a family of its own with 2% at 0.003 and 10% at 0.001. RL can't move any test point, and with it at 10% the design yields 99.998%. `--seed 54` rejects two other mixes and says "None was found". Of 500 seeds, 12 found none.
- **Many conditions can cost far more than as many temperatures.** An 8-bit R-2R ladder, with a condition for each code, limits of half a step and three temperatures, takes 14 s. Its top code at 768 temperatures takes 0.12 s.

### What else was tried, with nothing found

- About 3,500 random designs with up to nine grades in a family, prices out of order, drifts up to 3,900 ppm, one-sided limits up to 1e100, targets from 30% to 100% and shuffled lines. Every report matched `--plain`, apart from three where I didn't wait for it.
- About 32,000 more with extreme values, tolerances, emissions, prices and temperatures, and with test points on ground. All matched `--plain`, and none panicked.
- On about 700 of the first kind, writing any suggested mix back into the design. Its printed saving was right, and it met its target on 100,000 other copies, except for three with a target of 100%. Where none was suggested, no single cheaper grade clearly met the target.
- 1,296 LED matrices, strips and bar graphs, diode ladders and stacks, shaded solar strings, sampling gates, and three-phase and twin bridges, from -40 to 125 °C. No copy was unsolved.
- Five billion copies, the search at 30 million, and the same report on one to four cores.
