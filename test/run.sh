#!/bin/sh
# Tests the output and exit codes of the built program, $PROGRAM. It runs in an empty folder.
set -eu

# Runs a command, saves what it prints in the files out and err, and checks its exit code.
expect_exit() {
  expected_code=$1
  shift
  code=0
  "$@" > out 2> err || code=$?
  if [ "$code" != "$expected_code" ]; then
    echo "$*: expected exit code $expected_code, but got $code: $(cat err)"
    exit 1
  fi
}

expect_text() {
  grep -qF -- "$2" "$1" || { echo "expected '$2' in $1, but got: $(cat "$1")"; exit 1; }
}

echo 'print 2 / 3' > third
expect_exit 0 "$PROGRAM" run third --digits 3
expect_text out '0.667    0.6666666…'

printf '\377' > binary
expect_exit 2 "$PROGRAM" run binary
expect_text err "isn't UTF-8"

expect_exit 2 "$PROGRAM" run missing
expect_text err 'no such file or folder'

expect_exit 0 "$PROGRAM" --help
expect_text out usage

# Every example runs to its end.
for example in "$(dirname "$0")"/../examples/*.shadow; do
  expect_exit 0 "$PROGRAM" run "$example"
  expect_text out 'Lines that added relative error'
  expect_exit 0 "$PROGRAM" sweep "$example"
  expect_text out 'survive'
done
