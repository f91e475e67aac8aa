#!/bin/sh
# Compares whole reports from the built program, $PROGRAM, with those in examples/. They were
# written before any tuning or with --plain, so every copy of every mix was solved in full.
set -eu
examples=$(dirname "$0")/../examples

expect_report() {
  name=$1
  shift
  "$PROGRAM" "$examples/$name.txt" "$@" | diff - "$examples/$name.report"
}

expect_report board-31
expect_report board-59
expect_report board-101
expect_report sensor-bias --copies 2000000
expect_report input-stage
expect_report reference

# This one has no bounds, so even with --plain its search goes by a survey.
expect_report battery-backup --copies 30000
