#!/bin/sh
# Runs the built program, $PROGRAM, on the example night.
set -e
example=$(dirname "$0")/../example

"$PROGRAM" "$example" < "$example/scans.txt" > out
test "$(wc -l < out)" -eq 6
grep -qx 'C103 COLA 8 -> 2 to shelf A1, 6 to display END1' out

"$PROGRAM" --help > out
grep -q usage out
