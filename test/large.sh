#!/bin/sh
# Runs the built program, $PROGRAM, at real sizes. It runs in an empty folder.
set -eu
. "$(dirname "$0")/helpers.sh"

# Expects this exit code and the same report from both solvers, and leaves the report in out.
expect_solvers_agree() {
  expect_exit "$@" --plain
  mv out plain
  expect_exit "$@"
  diff out plain
}

# With R1 and R2 even over +/-10%, out fails in two corners of a square. Each is a triangle whose
# sides are 1.1 - 0.9r and 1.1/r - 0.9, where r = 5.25/4.75. So the yield is 74.937%, and the
# standard deviation of ten million copies is 0.014%.
cat > divider <<'END'
temperatures 25
target 99%
grade 10% family=chip tolerance=10% price=0.01
voltage V1 in gnd 10
resistor R1 in out 1k grade=10%
resistor R2 out gnd 1k grade=10%
point out 4.75 5.25
END
expect_exit 1 "$PROGRAM" divider --copies 10000001
awk '$1 == "all" && $2 == 10000001 && $3 + $4 == $2 && $3 > 7488000 && $3 < 7499400 { found = 1 }
  END { exit !found }' out || { cat out; exit 1; }

# A ring of four biased diodes. The whole report, including what the search finds, has to be the
# plain solver's.
cat > ring <<'END'
temperatures -40 85
target 95%
grade 5% family=chip tolerance=5% drift=200ppm price=0.002
grade 1% family=chip tolerance=1% drift=100ppm price=0.006
grade generic family=signal tolerance=60% price=0.01
voltage V1 rail gnd 5
END
for i in 0 1 2 3; do
  cat >> ring <<END
resistor A$i rail n$i 10k grade=1%
resistor B$i n$i d$i 10k grade=1%
resistor C$i n$i n$(((i + 1) % 4)) 47k grade=1%
diode D$i d$i gnd 2.5n emission=1.75 grade=generic
point n$i 2.635 2.86
END
done
expect_solvers_agree 0 "$PROGRAM" ring --copies 10001
expect_text out 'A part cures'
expect_text out 'This saves'

# The same goes for a design with many unsolved copies, which share their batches with solved ones.
cat > overdriven <<'END'
temperatures 25 85
target 90%
grade loose family=any tolerance=20% price=1
voltage V1 in gnd 1.15 grade=loose
diode D1 in gnd 10f
point in 1 2
END
expect_solvers_agree 1 "$PROGRAM" overdriven
awk '$1 == "all" && $3 > 0 && $4 > 0 && $5 > 0 && $3 + $4 + $5 == 20000 { found = 1 }
  END { exit !found }' out || { cat out; exit 1; }

mv out first_seed
expect_exit 1 "$PROGRAM" overdriven --seed 2
if cmp -s first_seed out; then echo "another seed gave the same report"; exit 1; fi

# The ring in conditions that change a source, a resistor and a diode, with different test points.
grep -v '^point' ring > conditions
cat >> conditions <<'END'
condition typical
condition reversed V1=-0.05 D2=1u
condition loaded V1=24 B0=1k
point n0 2.635 2.86 when=typical
point n1 2.635 2.86 when=typical
point n1 -0.051 -0.04 when=reversed
point n0 2.87 3.27 when=loaded
point n3 -1 11.8
END
expect_solvers_agree 0 "$PROGRAM" conditions --copies 10001
expect_text out 'A part cures'
expect_text out 'This saves'

# The ring with two switches. Released, one leaves a pull-up right at its limit, and the other leaves
# an LED's resistor hanging by its leakage.
cat ring - > switched <<'END'
resistor P rail pin 10k grade=1%
resistor S1 pin gnd open grade=1%
diode LED rail led 1e-20 emission=2 gap=1.9 grade=generic
resistor L led sink 330 grade=1%
resistor S2 sink gnd 0.1
condition released S2=open C0=open
condition pressed S1=1k
point pin 4 5 when=released
point sink 4 5 when=released
point pin 0.43 0.48 when=pressed
END
expect_solvers_agree 0 "$PROGRAM" switched --copies 5001
expect_text out 'A part cures'
expect_text out 'This saves'

# A design may have any number of conditions, and the others don't change one's counts.
sed 's/gnd 10$/gnd 10.2/' divider > alone
awk 'BEGIN { for (i = 1; i <= 3000; i++) printf "condition c%d V1=10.%04d\n", i, i }' |
  cat divider - > many
expect_exit 1 "$PROGRAM" alone --copies 2000
expected=$(awk '$1 == "all" { print $2, $3, $4, $5 }' out)
[ -n "$expected" ]
expect_exit 1 "$PROGRAM" many --copies 2000
[ "$(awk '$1 == "c2000" && $2 == "all" { print $3, $4, $5, $6 }' out)" = "$expected" ]
