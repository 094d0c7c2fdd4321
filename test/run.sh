#!/bin/sh
# Runs the built program, $PROGRAM, on the example night.
set -e
example=$(dirname "$0")/../example

"$PROGRAM" "$example" < "$example/scans.txt" > out
test "$(wc -l < out)" -eq 6
grep -qx 'C103 COLA 8 -> 2 to shelf A1, 6 to display END1' out

# A journal stays one file, whichever of its names a scanner is given.
for link in 'ln' 'ln -s'; do
  rm -f night other
  "$PROGRAM" "$example" --journal night < /dev/null
  $link night other
  echo C1 BEANS 24 | "$PROGRAM" "$example" --journal other > out
  echo C2 BEANS 24 | "$PROGRAM" "$example" --journal night > out
  grep -qx 'C2 BEANS 24 -> 6 to shelf A1, 18 to ledge TOP1' out
done

"$PROGRAM" --help > out
grep -q usage out
