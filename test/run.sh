#!/bin/sh
# Tests the output and exit codes of the built program, $PROGRAM. It runs in an empty folder.
set -eu

# Runs a command, saves what it prints in the files out and err, and checks its exit code.
expect_exit() {
  expected_code=$1
  shift
  code=0
  "$@" > out 2> err || code=$?
  if [ "$code" != "$expected_code" ]; then
    echo "$*: expected exit code $expected_code, but got $code: $(cat err)"
    exit 1
  fi
}

expect_text() {
  grep -qF -- "$2" "$1" || { echo "expected '$2' in $1, but got: $(cat "$1")"; exit 1; }
}

printf 'x1,y1,x2,y2,layer\n0,0,3,1,road\n0,1,1,-1,road\n' > drawing
printf 'layer,joins\nroad,road\n' > joins
expect_exit 0 "$PROGRAM" drawing --joins joins
expect_text out '{"id":1,"at":["3/7","1/7"],"segments":[1,2]}'
expect_text err '2 segments, 4 pieces, 1 junction, 1 meeting, 0 forbidden'

expect_exit 1 "$PROGRAM" joins --joins joins
expect_text err 'line 1: expected a header'

expect_exit 2 "$PROGRAM" missing --joins joins
expect_text err 'no such file or folder'

if [ -w /dev/full ]; then
  expect_exit 3 sh -c '"$PROGRAM" drawing --joins joins > /dev/full'
  expect_text err 'the output is incomplete'
fi

expect_exit 0 "$PROGRAM" --help
expect_text out usage
