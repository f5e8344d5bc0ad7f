# What the scripts share. Each runs in an empty folder, with the built program in $PROGRAM.

fail() { echo "$1" >&2; exit 1; }

# Runs a command, saves what it prints in the files out and err, and checks its exit code.
expect_exit() {
  expected_code=$1
  shift
  code=0
  "$@" > out 2> err || code=$?
  test "$code" = "$expected_code" ||
    fail "$*: expected exit code $expected_code, but got $code: $(cat err)"
}

# Prints a model from shapes.awk, given its name and its count.
shape() { awk -v shape="$1" -v n="$2" -f "$(dirname "$0")/shapes.awk"; }

# Moves a model by these amounts on the three axes, as in `move '2000 0 0'`.
move() {
  awk -v by="$1" 'BEGIN { split(by, d, " ") } $1 != "v" { print; next }
    { printf "v %.4f %.4f %.4f\n", $2 + d[1], $3 + d[2], $4 + d[3] }'
}
