#!/bin/sh
# Tests the output and exit codes of the built program, $PROGRAM. It runs in an empty folder.
set -eu
. "$(dirname "$0")/helpers.sh"

cat > divider <<'END'
temperatures 25
target 99%
grade 1% family=chip tolerance=1% price=0.01
voltage V1 in gnd 10
resistor R1 in out 1k grade=1%
resistor R2 out gnd 1k grade=1%
point out 4.9 5.1
END
expect_exit 0 "$PROGRAM" divider
expect_text out 'all          20000   20000       0         0  100.000%'

sed 's/4.9 5.1/4.99 5.01/' divider > narrow
expect_exit 1 "$PROGRAM" - < narrow
expect_text out 'This misses the target of 99%.'

expect_exit 2 "$PROGRAM" missing
expect_text err 'no such file or folder'

expect_exit 3 sh -c '"$PROGRAM" divider > /dev/full'
expect_text err 'the report is incomplete'

expect_exit 0 "$PROGRAM" --help
expect_text out usage

expect_exit 3 sh -c '"$PROGRAM" --help > /dev/full'
expect_text err 'the help is incomplete'
