#!/bin/sh
# Checks a sheet far larger than any table's: a row of 1,000 legs, each measured from the one
# after it in the list, with a rail between each two. Every rail is cut without its tenons.
set -e

awk 'BEGIN {
  print "shop minimum wood 1/4\nshop socket clearance 1/16\nshop fixed width 4"
  print "wood oak moves 1/8 per 12"
  for (i = 1000; i >= 1; i--) {
    print "part leg-" i ", oak, 29 x 3 x 3, grain up-down, width left-right"
    print "front at 0, bottom at 0, left at " (i == 1 ? "0" : "leg-" i - 1 ".right + 20-1/3")
    if (i == 1) continue
    print "part rail-" i ", oak, 20-1/3 x 4 x 1, grain left-right, width up-down"
    print "centered front-back on leg-" i ", top at 29"
    print "tenon left into leg-" i - 1 ", 1 x 3 x 3/8, socket 1-1/16"
    print "tenon right into leg-" i ", 1 x 3 x 3/8, socket 1-1/16"
  }
}' > row.txt

code=0
"$PROGRAM" --positions row.txt > out || code=$?
test "$code" = 1
grep -q '^999 corrections. Checked 1,999 parts, 1,998 tenons' out
test "$(grep -c 'Fix: Cut it 22-1/3 long.' out)" = 999
grep -q '^leg-1000  *23310 to 23313 ' out
