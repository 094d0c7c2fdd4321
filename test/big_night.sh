#!/bin/sh
# Runs a night far larger than any real one through the built program, $PROGRAM, and checks the
# rules on what it prints. Each home shelf has room for 30 more units, and each ledge for 600.
set -e

mkdir store
awk 'BEGIN {
  print "sku,width_mm,height_mm,depth_mm,storage,max_stack" > "store/products.csv"
  print "shelf,kind,width_mm,height_mm,depth_mm" > "store/shelves.csv"
  print "shelf,sku,units,facings,expires" > "store/counts.csv"
  for (i = 0; i < 1000; i++) print "L" i ",overhead,6000,200,500" > "store/shelves.csv"
  for (i = 0; i < 50000; i++) {
    print "P" i ",100,100,100," (i % 7 ? "ambient" : "chilled") ",2" > "store/products.csv"
    print "S" i ",home,400,200,500" > "store/shelves.csv"
    print "S" i ",P" i ",10,,\nL" i % 1000 ",P" i ",0,," > "store/counts.csv"
  }
  for (i = 0; i < 300000; i++) print "C" i, "P" (i * 7919) % 50000, 1 + i % 23 > "scans"
}'

check_rules() {
  awk '/already scanned/ { next }
    {
      total = 0
      for (i = 5; i < NF; i += 4) {
        total += $i
        kind = $(i + 2); place = $(i + 3); sub(/,$/, "", place)
        given[place] += $i
        if (kind == "shelf" && given[place] > 30) broken = 1
        if (kind == "ledge" && (given[place] > 600 || substr($2, 2) % 7 == 0)) broken = 1
      }
      if (total != $3 || broken) { print "a rule is broken by: " $0; exit 1 }
    }' "$@"
}

cat scans scans | "$PROGRAM" store > out
test "$(wc -l < out)" -eq 600000
check_rules out
head -n 300000 out | sed 's/$/ | already scanned/' > repeats
tail -n 300000 out | cmp - repeats

# Three scanners with one journal race to read the same cases, and each is new to only one of them.
awk 'BEGIN { for (i = 0; i < 300; i++) print "C" i, "P" i % 20, 1 + i % 23 }' > few
sort few | "$PROGRAM" store --journal night > first &
first=$!
sort -r few | "$PROGRAM" store --journal night > second &
second=$!
"$PROGRAM" store --journal night < few > third
wait $first
wait $second
check_rules first second third
test "$(cat first second third | grep -vc 'already scanned')" -eq 300
test "$(cat first second third | sed 's/ | already scanned//' | sort -u | wc -l)" -eq 300
