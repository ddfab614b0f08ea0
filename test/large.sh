#!/bin/sh
# Runs a move of 100,000 boxes through the built program, with a third of the rooms canceled along
# the way, and checks that the report lists each box once.
set -eu

awk 'BEGIN {
  print "packers 20\ncarriers 20\nloaders 20\nhallway 5\npack 40s\nload 70s"
  for (room = 0; room < 1000; room++) {
    printf "room r%d", room
    for (box = 0; box < 100; box++) printf " b%d", room * 100 + box
    print ""
    if (room % 3 == 0) print "at " room * 300 "s cancel r" room
  }
}' > plan

"$PROGRAM" plan > report
grep -Eq '^Finished at .* with 100,000 boxes: [0-9]+,[0-9]{3} delivered, [0-9,]+ left at home\.$' report
grep -q '^  back in its room: ' report

grep -Eow 'b[0-9]+' plan | sort > planned
grep -Eow 'b[0-9]+' report | sort > reported
cmp planned reported
