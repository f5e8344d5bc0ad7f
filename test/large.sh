#!/bin/sh
# Audits large models with the built program, $PROGRAM. It runs in an empty folder.
set -eu

# Turns lines of the form "LOW_X LOW_Y LOW_Z HIGH_X HIGH_Y HIGH_Z" into an OBJ model of boxes. In
# each box, half of the triangles face in and half face out.
boxes() {
  awk 'BEGIN { split("1 5 7 3  2 4 8 6  1 2 6 5  3 7 8 4  1 3 4 2  5 6 8 7", side, " ") }
  {
    for (i = 0; i < 8; i++) print "v", (i % 2 ? $4 : $1), (i % 4 > 1 ? $5 : $2), (i > 3 ? $6 : $3)
    for (i = 1; i < 24; i += 4) {
      print "f", side[i] - 9, side[i + 1] - 9, side[i + 2] - 9
      print "f", side[i] - 9, side[i + 3] - 9, side[i + 2] - 9
    }
  }'
}

expect_line() {
  grep -qxF -- "$1" report || { echo "expected '$1', but got: $(tail -n 5 report)"; exit 1; }
}

# A bar with a row of cavities has about a million triangles, and every ray runs through the row.
awk 'BEGIN {
  print 0, 0, 0, 160002, 4, 4
  for (i = 0; i < 80000; i++) print 2 * i + 1, 1, 1, 2 * i + 2, 3, 3
}' | boxes > bar.obj
"$PROGRAM" bar.obj --out saved.obj > report
expect_line 'solid: 960,012 triangles in 80,001 shells'
expect_line 'triangles that faced the wrong way: 480,006'
expect_line 'volume: 2240032'

"$PROGRAM" saved.obj > report
expect_line 'triangles that faced the wrong way: 0'
expect_line 'volume: 2240032'

# The bar is the same solid if each pair of triangles is one face with four corners.
awk '$1 != "f" { print; next } ++n % 2 { first = $0; next } { print first, $3 }' bar.obj > quads.obj
"$PROGRAM" quads.obj --out saved.obj > report
expect_line 'solid: 960,012 triangles in 80,001 shells'
expect_line 'shell 80001: cavity in shell 1, 12 triangles starting at triangle 960001, encloses 4'
expect_line 'volume: 2240032'
test "$(grep -c '^v ' saved.obj)" = 640008

# One more box, which rests on the bar's far end, is found among them.
echo 160002 1 2 160003 2 3 | boxes >> bar.obj
code=0
"$PROGRAM" bar.obj > report || code=$?
test "$code" = 1
grep -q '^triangle 4: intersects triangles 960013, ' report

# These pins are a million triangles. They take seconds, or minutes if the tree is split badly.
awk 'BEGIN {
  for (i = 0; i < 288 * 288; i++) {
    x = 2 * (i % 288); y = 2 * int(i / 288)
    print x, y, 0, x + 1, y + 1, 100 * (1 + (i * 7919) % (288 * 288))
  }
}' | boxes > pins.obj
timeout 90 "$PROGRAM" pins.obj > report
expect_line "volume: $((100 * 82944 * 82945 / 2))"

# Of 5,000 cubes that are each inside the next, every other one is a cavity.
awk 'BEGIN { for (i = 1; i <= 5000; i++) print -i, -i, -i, i, i, i }' | boxes | "$PROGRAM" > report
expect_line 'shell 1: cavity in shell 2, 12 triangles starting at triangle 1, encloses 8'
expect_line 'volume: 500150000000'
expect_line 'center of mass: (0, 0, 0)'

# The bar again, as a design program might export it: a tenth of the size, and a little off.
awk 'BEGIN {
  print "6.123234e-17", 0, 0, 16000.2, 0.4, 0.4
  for (i = 0; i < 80000; i++) {
    printf "%.17g 0.1 0.1 %.17g 0.29999998 0.3\n", (2 * i + 1) / 10, (2 * i + 2) / 10
  }
}' | boxes > exported.obj
timeout 90 "$PROGRAM" --grid 0.001 exported.obj --out snapped.obj > report
expect_line 'solid: 960,012 triangles in 80,001 shells'
expect_line 'volume: 280004/125, about 2240.032'

timeout 90 "$PROGRAM" --grid 0.001 snapped.obj > report
expect_line 'grid 0.001: 0 triangles moved, 0 dropped'
expect_line 'triangles that faced the wrong way: 0'
expect_line 'volume: 280004/125, about 2240.032'

# On a grid that's far too coarse, all of it lands on one point. Trying each pair would take hours.
code=0
timeout 90 "$PROGRAM" --grid 100000 exported.obj > report || code=$?
test "$code" = 1
expect_line 'not a solid: 960,012 faults'
expect_line 'triangle 960012: vanishes on this grid'
