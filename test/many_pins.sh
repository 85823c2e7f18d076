#!/bin/sh
# Checks a breadboard end far longer than any table's: 500 tenons, with a pin in each. One more pin
# is just past the last tenon.
set -e

awk 'BEGIN {
  print "shop minimum wood 1/4\nshop socket clearance 1/16\nshop fixed width 4"
  print "wood oak moves 0 per 12"
  print "part end, oak, 1501 x 3 x 1, grain front-back, width left-right"
  print "left at 0, front at 0, top at 30"
  print "part slab, oak, 61 x 1501 x 1, grain left-right, width front-back"
  print "front at 0, top at 30"
  for (i = 0; i < 500; i++) {
    print "tenon left into end, 1 x 2 x 3/8, socket 1-1/16, " 3 * i + 1 " from front"
    print "fasten slab to end, at end.right - 1/2, at slab.front + " 3 * i + 2
  }
  print "fasten slab to end, at end.right - 1/2, at slab.back - 1/2"
}' > breadboard.txt

code=0
"$PROGRAM" breadboard.txt > out || code=$?
test "$code" = 1
grep -q '^1 correction. Checked 2 parts, 500 tenons and 501 fastenings.' out
grep -q 'Fix: Put it between 1498 and 1500.' out
