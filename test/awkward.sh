#!/bin/sh
# Runs the built program, $PROGRAM, on examples/board-101.txt with additions that have no bounds,
# or that leave a test point right at its limit. It runs in an empty folder.
set -eu
. "$(dirname "$0")/helpers.sh"
examples=$(dirname "$0")/../examples
board=$examples/board-101.txt

# Kills a command after this many seconds of processor time, so that it exits with 137. A busy
# machine doesn't matter.
within_seconds() {
  (ulimit -t "$1" && shift && exec "$@")
}

# Without --thorough, stet test gives scripts a build whose lanes are over ten times as slow. This
# takes it 5 s, and an optimized one 0.3 s.
code=0
within_seconds 2 "$PROGRAM" "$examples/sensor-bias.txt" -n 2000000 > out || code=$?
if [ "$code" = 137 ]; then
  echo "it needs an optimized build, which --thorough makes" > "$SKIP_FILE"
  exit 0
fi

# Runs the file `design`, under the name that's given second, so that a failure says which it was.
# A board may take five seconds on four cores.
expect_in_time() {
  mv design "$2"
  expect_exit "$1" within_seconds 20 "$PROGRAM" "$2"
}

# The second argument is what a search that builds every copy of every mix saves.
expect_saving() {
  expect_in_time 0 "$1"
  awk -v best="$2" '$2 == "saves" && $3 >= 0.98 * best { found = 1 } END { exit !found }' out ||
    { echo "$1: it saves under 98% of $2"; cat out; exit 1; }
}

# Each of these writes a design. This one takes the battery's volts and the limits.
backup_battery() {
  cat "$board" - > design <<END
voltage VB bat gnd $1 grade=ldo-3%
diode DA rail sys 2.5n emission=1.75 grade=generic
diode DB bat sys 2.5n emission=1.75 grade=generic
resistor RL sys gnd 1k
point sys $2
END
}

# It takes the node that feeds them, the resistor's ohms and the limits.
two_leds() {
  cat "$board" - > design <<END
resistor RX $1 a $2 grade=5%
diode L1 a gnd 1e-18 emission=2 gap=1.9 grade=generic
diode L2 a gnd 1e-18 emission=2 gap=1.9 grade=generic
point a $3
END
}

# It takes the supply's volts and a test point.
low_supply() {
  sed '/^point/s/$/ when=on/' "$board" > design
  printf 'condition on\ncondition low V1=%s\npoint %s when=low\n' "$1" "$2" >> design
}

# It takes the bus's volts.
released_switch() {
  cat "$board" - > design <<END
voltage VX bus gnd $1
resistor RP bus pin 100k grade=1%
resistor RS pin tap 10 grade=1%
resistor S1 tap gnd open
point pin 20 $1
END
}

# It takes the clamps' value, the ohms to the input, and the limits.
clamped_input() {
  cat "$board" - > design <<END
diode DA pin rail $1 grade=binned
diode DB gnd pin $1 grade=binned
resistor S1 pin ref $2
point pin $3
END
}

backup_battery 4.5 '4 5'
expect_saving 'a backup battery' 4.184
two_leds rail 330 '1.5 2.3'
expect_saving 'two LEDs' 4.184
low_supply -5 'ref -3 3'
expect_saving 'a reversed supply' 4.184
low_supply 1 'ref -3 3'
expect_saving 'a brown-out' 4.184
released_switch 400
expect_saving 'a released switch' 4.192
clamped_input 1e-14 open '-0.3 5.5'
expect_saving 'an unplugged input' 4.264

# Whether a board has bounds turns on small changes of value, so each kind is swept across the range
# where its diodes turn on. No copy fails for these, so the board's own saving is still there.
for volts in 4 4.2 5 5.8 6; do
  backup_battery $volts '4 6'
  expect_saving "a battery of $volts V" 4.184
done

for volts in -1 0 0.1 0.5 1.3 1.4; do
  low_supply $volts 'bias3 -1.1 1.2'
  expect_saving "a supply of $volts V" 4.184
done

for volts in 24 230 50k; do
  released_switch $volts
  expect_saving "a bus of $volts V" 4.184
done

for clamp in 1e-14 '2.5n emission=1.75' '30u emission=1.4 gap=0.69'; do
  for ohms in open 1G; do
    clamped_input "$clamp" $ohms '-0.3 5.5'
    expect_saving "clamps of $clamp with $ohms" 4.184
  done
done

# These do cost copies: one loads the board's reference, and the other has tight limits.
two_leds ref 47k '1 2.3'
expect_saving 'two LEDs on the reference' 4.18
backup_battery 5 '4.2 4.7'
expect_saving 'a battery with tight limits' 4.18

# Each part is tried as a cure for each of the 20,000 failures.
low_supply 1 'ref 2 3'
expect_in_time 1 'a brown-out that every copy fails'
grep -q 'no single part  *20000' out
