#!/bin/sh
# Tests the output and exit codes of the built program, $PROGRAM. It runs in an empty folder.
set -eu
. "$(dirname "$0")/helpers.sh"

expect_text() {
  grep -qF -- "$2" "$1" || fail "expected '$2' in $1, but got: $(cat "$1")"
}

printf 'v 0 0 0\nv 1 0 0\nv 0 1 0\nv 0 0 1\nf 1 2 3\nf 1 2 4\nf 1 3 4\n' > open.obj
expect_exit 1 "$PROGRAM" open.obj
expect_text out 'triangle 1: open edge from (1, 0, 0) to (0, 1, 0)'

{ cat open.obj; echo 'f 2 3 4'; } > closed.obj
expect_exit 0 "$PROGRAM" < closed.obj
expect_text out 'volume: 1/6'

expect_exit 0 "$PROGRAM" --out saved.stl closed.obj
expect_exit 0 "$PROGRAM" saved.stl
expect_text out 'triangles that faced the wrong way: 0'

ln -s closed.obj link.obj
expect_exit 2 "$PROGRAM" closed.obj --out link.obj
expect_text err '--out names the input file'

cp closed.obj before.obj
expect_exit 2 "$PROGRAM" --out closed.obj < closed.obj
expect_text err '--out names the input file'
cmp closed.obj before.obj

expect_exit 2 "$PROGRAM" --out closed.obj <> closed.obj
cmp closed.obj before.obj

{ echo 'a line for the shell'; cat closed.obj; } > headed.obj
{ read -r _; expect_exit 2 "$PROGRAM" --out headed.obj; } < headed.obj
expect_text err '--out names the input file'
expect_text headed.obj 'a line for the shell'

# Any other file can be saved from standard input, whether that's a file or a pipe.
expect_exit 0 "$PROGRAM" --out before.obj < closed.obj
expect_text before.obj '# volume: 1/6'
cat closed.obj | expect_exit 0 "$PROGRAM" --out piped.obj
cmp piped.obj before.obj

"$PROGRAM" closed.obj --out /dev/stdout 2> report | expect_exit 0 "$PROGRAM"
expect_text out 'volume: 1/6'

# However --out leads to standard output, the model and the report each arrive whole, and apart.
ln -s /dev/stdout stdout.obj
"$PROGRAM" closed.obj --out model.obj > whole_report
for name in /dev/stdout /dev/fd/1 /dev/fd/3 stdout.obj; do
  "$PROGRAM" closed.obj --out "$name" 3>&1 2> report | cmp - model.obj
  cmp report whole_report
done

for name in /dev/stdout /dev/fd/1 /dev/fd/3 stdout.obj printed.obj; do
  "$PROGRAM" closed.obj --out "$name" > printed.obj 3>&1 2> report
  cmp printed.obj model.obj
  cmp report whole_report
done

# Faults don't go where a model is expected either.
expect_exit 1 "$PROGRAM" open.obj --out /dev/stdout
test ! -s out
expect_text err 'not a solid: 3 faults'

"$PROGRAM" closed.obj --out /dev/null > /dev/null 2> err
test ! -s err

ln -s loop.obj loop.obj
expect_exit 3 "$PROGRAM" closed.obj --out loop.obj

# An --out that can't be written exits with 3, whatever the reason, and however the model came.
for name in loop.obj loop.obj/a "$(printf '%0300d' 0)" missing/a closed.obj/a . /dev/full; do
  expect_exit 3 "$PROGRAM" --out "$name" closed.obj
  expect_exit 3 "$PROGRAM" --out "$name" < closed.obj
  cat closed.obj | expect_exit 3 "$PROGRAM" --out "$name"
done

expect_exit 2 "$PROGRAM" missing
expect_text err 'no such file or folder'

expect_exit 0 "$PROGRAM" --help
expect_text out usage
