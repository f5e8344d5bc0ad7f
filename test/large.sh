#!/bin/sh
# Audits large models, and ones that are easy to be slow on. Each should take seconds.
set -eu
. "$(dirname "$0")/helpers.sh"

# Takes the exit code to expect, a time limit in seconds, and the program's arguments.
audit() {
  wanted=$1 seconds=$2
  shift 2
  expect_exit "$wanted" timeout "$seconds" "$PROGRAM" "$@"
}

expect_line() { grep -qxF -- "$1" out || fail "expected '$1', but got: $(tail -n 5 out)"; }

# Turns each face with four corners into two triangles, of which one faces in and one faces out.
mixed_triangles() {
  awk '$1 != "f" { print; next } { print "f", $2, $3, $4; print "f", $2, $5, $4 }'
}

# The bar has about a million triangles, and its cavities are all in a row.
shape bar 80000 > quads.obj
mixed_triangles < quads.obj > bar.obj
audit 0 90 bar.obj --out saved.obj
expect_line 'solid: 960,012 triangles in 80,001 shells'
expect_line 'triangles that faced the wrong way: 480,006'
expect_line 'volume: 2240032'

audit 0 90 saved.obj
expect_line 'triangles that faced the wrong way: 0'
expect_line 'volume: 2240032'

# It's the same solid if each pair of triangles is one face with four corners.
audit 0 90 quads.obj --out saved.obj
expect_line 'solid: 960,012 triangles in 80,001 shells'
expect_line 'shell 80001: cavity in shell 1, 12 triangles starting at triangle 960001, encloses 4'
expect_line 'volume: 2240032'
test "$(grep -c '^v ' saved.obj)" = 640008

# One more box, which rests on the bar's far end, is found among them.
shape bar_tip 80000 | mixed_triangles >> bar.obj
audit 1 90 bar.obj
grep -q '^triangle 12: intersects triangles 960013, ' out

# An exported bar is mended by a grid.
shape exported_bar 80000 | mixed_triangles > exported.obj
audit 0 90 --grid 0.001 exported.obj --out snapped.obj
expect_line 'solid: 960,012 triangles in 80,001 shells'
expect_line 'volume: 280004/125, about 2240.032'

audit 0 90 --grid 0.001 snapped.obj
expect_line 'grid 0.001: 0 triangles moved, 0 dropped'
expect_line 'triangles that faced the wrong way: 0'
expect_line 'volume: 280004/125, about 2240.032'

# On a grid that's far too coarse, all of it lands on one point. Trying each pair would take hours.
audit 1 90 --grid 100000 exported.obj
expect_line 'not a solid: 960,012 faults'
expect_line 'triangle 960012: vanishes on this grid'

# These pins are a million triangles. They take minutes if the tree is split badly.
shape pins 288 | mixed_triangles > pins.obj
audit 0 90 pins.obj
expect_line "volume: $((100 * 82944 * 82945 / 2))"

# Of 5,000 cubes that are each inside the next, every other one is a cavity.
shape nested_cubes 5000 | mixed_triangles | audit 0 90
expect_line 'shell 1: cavity in shell 2, 12 triangles starting at triangle 1, encloses 8'
expect_line 'volume: 500150000000'
expect_line 'center of mass: (0, 0, 0)'

# The rod takes minutes if each cavity's ray runs along it, through the ribs.
shape rod 22000 > rod.obj
audit 0 90 rod.obj
expect_line 'volume: 150832000/3, about 50277333.333333'

# These take minutes if each part needs a ray for every other part in its box.
shape wires 40000 > wires.obj
audit 0 90 wires.obj
expect_line 'volume: 25600960000'

shape frames 30000 > frames.obj
audit 0 90 frames.obj
expect_line 'volume: 57602880000'

# The cylinder takes a minute if its distance from the origin rules out the quick exact tests.
shape cylinder 4000 | move '2000 0 0' > cylinder.obj
audit 0 30 --grid 0.000000001 cylinder.obj
expect_line 'center of mass: (2000, 0, 10)'
