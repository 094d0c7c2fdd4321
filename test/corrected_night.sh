#!/bin/sh
# Runs 75,000 scans and 5,000 corrections through the built program, $PROGRAM, and then restarts it.
# It's a hard night: every case has a date, and all of them compete for one shelf of 75,000 units.
set -e

mkdir store
printf 'sku,width_mm,height_mm,depth_mm,storage,max_stack\nP,1,1,1,ambient,\n' > store/products.csv
printf 'shelf,kind,width_mm,height_mm,depth_mm\nS,home,75000,1,1\n' > store/shelves.csv
printf 'shelf,sku,units,facings,expires\nS,P,0,,\n' > store/counts.csv

# Each cancel takes away the latest date, and each count then leaves no room for the newest case.
awk 'BEGIN {
  for (i = 0; i < 75000; i++) print "C" i, "P", 1, 9999 - int(i / 10) "-01-" 20 - i % 10
  for (i = 0; i < 2500; i++) print "cancel C" i "\ncount S P", 2 * (i + 1)
}' > lines

timeout 60 "$PROGRAM" store < lines > out
test "$(wc -l < out)" -eq 82500
test "$(grep -c -e '-> cancelled | was 1 to shelf S$' out)" -eq 2500
test "$(grep -c -e '-> 1 to back room | WARNING: .* | was 1 to shelf S$' out)" -eq 2500
moved='C72500 P 1 2749-01-20 -> 1 to back room'
moved="$moved | WARNING: expires before stock on shelf S (9749-01-20) | was 1 to shelf S"
test "$(tail -n 1 out)" = "$moved"

"$PROGRAM" store --journal night < lines | cmp - out
printf 'C72500 P 1 2749-01-20\ncount S P 5000\n' | timeout 60 "$PROGRAM" store --journal night > out
printf '%s | already scanned\ncount S P 5000 -> was 5000\n' "$moved" | cmp - out
