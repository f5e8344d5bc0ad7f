#!/bin/sh
# Audits sound models that are easy to be slow on, with the built program, $PROGRAM. Each takes
# seconds. It runs in an empty folder.
set -eu

shape() { awk -v shape="$1" -v n="$2" -f "$(dirname "$0")/shapes.awk"; }

expect_quick_volume() {
  name=$1 volume=$2
  shift 2
  timeout 90 "$PROGRAM" "$@" > report || { echo "$name: failed, or took too long"; exit 1; }
  grep -qE "^volume: $volume(,|\$)" report || { echo "$name: $(grep ^volume report)"; exit 1; }
}

shape rod 22000 > model.obj
expect_quick_volume 'a ribbed rod along x' 150832000/3 model.obj

shape wires 40000 > model.obj
expect_quick_volume 'wires that turn a corner' 25600960000 model.obj

shape frames 30000 > model.obj
expect_quick_volume 'concentric frames' 57602880000 model.obj

shape cylinder 4000 | awk '$1 == "v" { $2 = sprintf("%.4f", $2 + 2000) } 1' > model.obj
timeout 30 "$PROGRAM" --grid 0.000000001 model.obj > report ||
  { echo 'a cylinder far from the origin: failed, or took too long'; exit 1; }
grep -q '^center of mass: (2000, 0, 10)$' report
