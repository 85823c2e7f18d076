#!/bin/sh
# Fixes a sheet far larger than any table's. It has a row of 1,000 legs, with a rail between each
# two that's cut without its tenons, and whose sockets meet. A board is screwed tight to each rail.
# There's also a breadboard end with 500 pinned tenons that are too long for it.
set -e

awk 'BEGIN {
  print "shop minimum wood 1/4\nshop socket clearance 1/16\nshop fixed width 4"
  print "shop shortest tenon 3/4\nwood oak moves 1/8 per 12\nwood ply moves 0 per 12"
  for (i = 1; i <= 1000; i++) {
    print "part leg-" i ", oak, 29 x 3 x 3, grain up-down, width left-right"
    print "front at 0, bottom at 0, left at " 23 * i
    if (i == 1) continue
    print "part rail-" i ", oak, 20 x 4 x 1, grain left-right, width up-down"
    print "centered front-back on leg-" i ", top at 29"
    print "tenon left into leg-" i - 1 ", 1-1/2 x 3 x 3/8, socket 1-1/2"
    print "tenon right into leg-" i ", 1-1/2 x 3 x 3/8, socket 1-1/2"
    print "part board-" i ", oak, 9 x 18 x 1, grain front-back, width left-right"
    print "centered left-right on rail-" i ", front at 0, bottom at 29"
    print "fasten board-" i " to rail-" i
    print "fasten board-" i " to rail-" i ", at board-" i ".left"
  }
  print "part end, ply, 1501 x 2 x 1, grain front-back, width left-right"
  print "left at 0, front at 0, top at 40"
  print "part slab, ply, 62 x 1501 x 1, grain left-right, width front-back"
  print "front at 0, top at 40"
  for (i = 0; i < 500; i++) {
    print "tenon left into end, 2 x 2 x 3/8, socket 2-1/16, " 3 * i + 1 " from front"
    print "fasten slab to end, at end.right - 1/2, at slab.front + " 3 * i + 2
  }
}' > sheet.txt

"$PROGRAM" --fix-into new.txt sheet.txt > out
grep -q '^No corrections. Checked 3,000 parts, 2,498 tenons and 2,498' out
test "$(grep -c 'length was 1-1/2, now 1-1/8\.' out)" = 998
test "$(grep -c ', play 3/32 left-right$' new.txt)" = 999
test "$(grep -c '1-11/16 x 2 x 3/8, socket 1-3/4' new.txt)" = 500

# The same table with stubs for tenons. At a shortest of 1-1/2, most legs have room for only one.
sed -e 's|shortest tenon 3/4|shortest tenon 1-1/2|' \
  -e 's|1-1/2 x 3 x 3/8, socket 1-1/2|1/2 x 3 x 3/8, socket 1/2|' \
  -e 's|2 x 2 x 3/8, socket 2-1/16|1/2 x 2 x 3/8, socket 1/2|' sheet.txt > stubs.txt
code=0
"$PROGRAM" --fix-into new.txt stubs.txt > out || code=$?
test "$code" = 1
grep -q '^998 corrections. Checked 3,000 parts' out
test "$(grep -c 'Fix: Make that tenon 1-1/2 long and its socket 1-9/16 deep\.' out)" = 998
test "$(grep -c 'length was 1/2, now 1-1/2\.' out)" = 1500
