#!/bin/sh
# Runs a very large night through the built program, $PROGRAM, once with named ledges and once with
# a row of zeros for each instead. The answers have to be the same.
set -e

mkdir named rows
awk 'BEGIN {
  print "sku,width_mm,height_mm,depth_mm,storage,max_stack" > "named/products.csv"
  print "shelf,kind,width_mm,height_mm,depth_mm,ledge" > "named/shelves.csv"
  print "shelf,sku,units,facings,expires" > "named/counts.csv"
  for (i = 0; i < 50000; i++) {
    print "P" i ",100,100,100," (i % 7 ? "ambient" : "chilled") ",2" > "named/products.csv"
    print "S" i ",home,400,200,500,L" i % 1000 > "named/shelves.csv"
    print "S" i ",P" i ",10,," > "named/counts.csv"
    print "L" i % 1000 ",P" i ",0,," > "zeros"
  }
  for (i = 0; i < 1000; i++) print "L" i ",overhead,6000,200,500," > "named/shelves.csv"
  for (i = 0; i < 300000; i++) print "C" i, "P" (i * 7919) % 50000, 1 + i % 23 > "lines"
  for (i = 0; i < 2500; i++) print "cancel C" i * 100 "\ncount L" i % 1000, "P" i, 100 > "lines"
}'

cp named/products.csv rows
cut -d , -f 1-5 named/shelves.csv > rows/shelves.csv
cat named/counts.csv zeros > rows/counts.csv

timeout 60 "$PROGRAM" named < lines > out
timeout 60 "$PROGRAM" rows < lines | cmp - out
grep -q -e '-> [0-9]* to ledge' out
grep -q 'to back room | was [0-9]* to ledge' out
