#!/bin/sh
# Runs 100,000 boxes of many sizes and teams through the built program. They pile up at the curb,
# and then half of the rooms are canceled. The report has to list each box once.
set -eu

awk 'BEGIN {
  print "packers 5\ncarriers 12\nloaders 1\nhallway 12\npack 1s\ncarry 1s\nload 1h"
  for (room = 1; room <= 10; room++) {
    print "room r" room " r" room "b*10000"
    print "for r" room " space " room " carriers " room % 9 + 1
    print "for r" room "/r" room "b*5000 space " 13 - room " carriers 2 carry 2s"
    if (room % 2 == 0) print "at 100h cancel r" room
  }
}' > plan

"$PROGRAM" plan > report
grep -q '^Finished at .* with 100,000 boxes: 50,000 delivered, 50,000 left at home\.$' report
grep -q 'held at most 12 of 12\.$' report
grep -q '^9 more carriers: ' report
[ "$(grep -c '^  back in its room: ' report)" = 5 ]
[ "$(grep -Eow 'r[0-9]+b[0-9]+' report | wc -l)" = 100000 ]
[ "$(grep -Eow 'r[0-9]+b[0-9]+' report | sort -u | wc -l)" = 100000 ]
