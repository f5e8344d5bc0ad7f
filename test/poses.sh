#!/bin/sh
# However and wherever a sound model lies, the built program, $PROGRAM, has to find the same shells
# in it, and take about as long. It runs in an empty folder.
set -eu
. "$(dirname "$0")/helpers.sh"

# Saves the report, and prints the processor's milliseconds, which other work hardly changes.
timed_audit() {
  ("$PROGRAM" "$@" > report && times > used) || exit 1
  awk -F '[ms ]+' 'NR == 2 { print int(1000 * (60 * ($1 + $3) + $2 + $4)) }' used
}

# Puts the faces in a random order, so that each shell starts at a random corner.
shuffled() {
  awk '$1 == "v" { print; vertices++; next }
    { for (i = 2; i <= NF; i++) $i += vertices + 1; at = 1 + int(++count * rand())
      faces[count] = faces[at]; faces[at] = $0 }
    END { for (i = 1; i <= count; i++) print faces[i] }'
}

# Moves each coordinate on by this many axes, and multiplies it by the sign.
pose() {
  awk -v turn="$1" -v sign="$2" '$1 != "v" { print; next }
    { print "v", sign * $(2 + turn), sign * $(2 + (turn + 1) % 3), sign * $(2 + (turn + 2) % 3) }'
}

triangles() { head -n 1 report | tr -dc '0-9 ' | awk '{ print $1 }'; }

# A model may take six times as long for each triangle as these do. Those below are large enough
# that work which grows with the square of their size takes longer than that.
shape cubes 20000 > cubes.obj
cubes_took=$(timed_audit cubes.obj)
cubes_triangles=$(triangles)

# Takes a shape, its count, and perhaps a filter for it.
check_poses() {
  shape "$1" "$2" | "${3:-cat}" > model.obj
  rm -f shells
  for lie in '0 1' '1 -1' '2 1'; do
    pose $lie < model.obj > posed.obj
    took=$(timed_audit posed.obj)
    limit=$((6 * cubes_took * $(triangles) / cubes_triangles))
    test "$took" -le "$limit" || fail "$1, posed $lie: $took ms is over $limit"
    test -f shells || grep -E '^(shell|volume)' report > shells
    grep -E '^(shell|volume)' report | cmp - shells
  done
}

check_poses rod 4500
check_poses bent_rod 6000
check_poses fins 1500
check_poses wires 8000
check_poses channels 8000 shuffled
check_poses frames 6000 shuffled
check_poses flasks 5000 shuffled

# On the finest grid, these moves reach nearly to the ends of the coordinates' range.
check_moves() {
  shape "$1" "$2" > model.obj
  move '0 0 0' < model.obj > moved.obj
  limit=$((2 * $(timed_audit --grid 0.000000001 moved.obj) + 200))
  grep -E '^(shell|volume)' report > shells
  for by in '2000 0 0' '-9e9 9e9 -9e9'; do
    move "$by" < model.obj > moved.obj
    took=$(timed_audit --grid 0.000000001 moved.obj)
    test "$took" -le "$limit" || fail "$1, moved by $by: $took ms is over $limit"
    grep -E '^(shell|volume)' report | cmp - shells
  done
}

check_moves cylinder 1000
check_moves cubes 5000
check_moves fins 100
