#!/bin/sh
# Tests the output and exit codes of the built program, $PROGRAM. It runs in an empty folder.
set -eu

# Runs a command, saves what it prints in the files out and err, and checks its exit code.
expect_exit() {
  expected_code=$1
  shift
  code=0
  "$@" > out 2> err || code=$?
  if [ "$code" != "$expected_code" ]; then
    echo "$*: expected exit code $expected_code, but got $code: $(cat err)"
    exit 1
  fi
}

expect_text() {
  grep -qF -- "$2" "$1" || { echo "expected '$2' in $1, but got: $(cat "$1")"; exit 1; }
}

echo 'print 2 / 3' > third
expect_exit 0 "$PROGRAM" run third --digits 3
expect_text out '0.667    0.6666666…'

printf '\377' > binary
expect_exit 2 "$PROGRAM" run binary
expect_text err "isn't UTF-8"

expect_exit 2 "$PROGRAM" run missing
expect_text err 'no such file or folder'

expect_exit 0 "$PROGRAM" --help
expect_text out usage

# Every example runs to its end.
for example in "$(dirname "$0")"/../examples/*.shadow; do
  expect_exit 0 "$PROGRAM" run "$example"
  expect_text out 'Lines that added relative error'
  expect_exit 0 "$PROGRAM" sweep "$example"
  expect_text out 'survive'
done

# A million passes, most of them after the shadow is lost.
echo 's = 0; for i in 1..1000001 { s += 1 / i }; print s' > harmonic
expect_exit 0 "$PROGRAM" run harmonic --digits 16 --bounds 0
expect_text out '14.392726722'
expect_text out 'lost (too large at line 1)'
expect_exit 0 "$PROGRAM" run harmonic --digits 16
expect_text out 'lost, in [14.392726722865723631, 14.392726722865723632]'

# With a higher limit, the same sum keeps a shadow of 43,000 digits. This takes a few seconds.
echo 's = 0; for i in 1..100001 { s += 1 / i }; print s' > harmonic
expect_exit 0 timeout 60 "$PROGRAM" run harmonic --shadow-limit 100000
expect_text out '12.090146129…'

# An operation on one long shadow takes time in proportion to its length, whichever it is. Here x
# has 49,000 digits, and each run takes a fraction of a second.
for statement in 'y = x + 0.7' 'y = 0.7 + x' 'y = x - 0.7' 'y = 0.7 - x' 'y = x * 0.7' \
  'y = 0.7 * x' 'y = x / 0.7' 'y = 0.7 / x' 'y = abs(-x)' 'y = floor(x)' 'if x < 0.7 {}' \
  'y = max(x, 0.7)' 'y = min(0.7, x)'; do
  echo "x = 1.000001; for i in 0..13 { x *= x }; for i in 0..3000 { $statement }" > repeated
  timeout 15 "$PROGRAM" run repeated --shadow-limit 100000 > out ||
    { echo "$statement failed, or took too long"; exit 1; }
done

# The most digits of bounds, beside the highest precision, and against a shadow of 790,000 digits.
echo 'x = 2; for i in 0..200 { x = sqrt(x * x / 3 + 1); if x > 1 { print x } }' > roots
expect_exit 0 timeout 60 "$PROGRAM" run roots --bounds 10000 --digits 100
expect_text out 'Decisions: 200 agreed'
echo 'x = 1.000001; for i in 0..17 { x *= x }; for i in 0..20 { print x * sqrt(2) }' > mixed
expect_exit 0 timeout 60 "$PROGRAM" run mixed --bounds 10000 --shadow-limit 1000000
expect_text out 'lost, in [1.6122'
echo 'x = 1.000001; for i in 0..17 { x *= x }; print min(x, sqrt(2)), max(x, sqrt(2))' > mixed
expect_exit 0 timeout 60 "$PROGRAM" run mixed --bounds 10000 --shadow-limit 1000000
expect_text out '1.1400497'
expect_text out 'lost, in [1.4142'

# No operation, rating or note writes out a bound with a vast exponent.
echo 'x = 1e-999999990; y = 1e999999990
print x + y, x - y, x * y, x / 3, sqrt(x), sqrt(y), abs(-x), floor(x), y + 1 - y, y * 1e12
print min(x, y), max(x, 1 / 3), max(0, x), min(y, y + 1), max(1 / 3 * 3 - 1, -x)
if 1 / 3 * 3 - 1 + x < 0 {}; if x < 1 / 3 or y < x {}; if y / 3 * 3 < x + y - 1e999999980 {}' > vast
expect_exit 0 timeout 15 "$PROGRAM" run vast
expect_text out 'lost (unbounded at line 2)'
expect_text out 'as they differ by at least 1e-999999990'

echo 'x = 0; while x < 5000 { x += 1 }' > stalled
expect_exit 1 "$PROGRAM" run stalled --digits 3
expect_text err 'this loop is stuck'
echo 'x = 0; int steps = 0; while x < 5000 { x += 1; steps += 1 }' > stalled
expect_exit 1 "$PROGRAM" run stalled --digits 3
expect_text err "didn't end in 1,000,000 passes"

# Watching for a stuck loop doesn't go through a large array, on each pass or on each entry. Each
# of these takes a second or so.
for loop in 'while xs[99999999] < 300000 { xs[99999999] += 1 }' \
  'for i in 0..2000 { int k = 0; while k < 2500 { k += 1; xs[99999999] = 1 } }'; do
  echo "xs = zeros(100000000); $loop" > beside
  expect_exit 0 timeout 30 "$PROGRAM" run beside
done
echo 'xs = zeros(100000000); while 0 < 1 { xs[99999999] = 1 - xs[99999999] }' > beside
expect_exit 1 timeout 30 "$PROGRAM" run beside
expect_text err 'this loop is stuck'

echo 'xs = zeros(100000000); xs[99999999] = 0.5; print xs[len(xs) - 1]' > long
expect_exit 0 "$PROGRAM" run long --digits 100 --shadow-limit 1000000
expect_text out '0.5      0.5     exact'

# This takes each of the interpreter's recursions to its limit, on the real stack.
echo 'fn f() { while 0 < 1 { if 1 + floor(f()) < 1 {} } }; f()' > endless
expect_exit 1 "$PROGRAM" run endless
expect_text err 'nested too deeply'
echo 'fn f() { while 0 < 1 { if max(0.5, min(1, floor(f()))) < 1 {} } }; f()' > endless
expect_exit 1 "$PROGRAM" run endless
expect_text err 'nested too deeply'
