#!/bin/sh
# Runs 100,000 boxes through the built program while all but two of each role go home, and then
# again with those two loaders leaving as well, which has to be refused.
set -eu

awk 'BEGIN {
  print "packers 20\ncarriers 20\nloaders 20\nhallway 5"
  for (room = 1; room <= 10; room++) print "room r" room " r" room "b*10000"
  print "for r10 carriers 2"
  for (number = 3; number <= 20; number++) {
    print "at " number * 10 "h leave packer " number
    print "at " number * 10 "h leave carrier " number
    print "at " number * 10 "h leave loader " number
  }
}' > plan

"$PROGRAM" plan > report
grep -q '^Finished at .* with 100,000 boxes: 100,000 delivered\.$' report
[ "$(grep -Ec '^(Packer|Carrier|Loader) [0-9]+ left at [0-9]+0:0[0-2]:[03]0\.$' report)" = 54 ]

printf '%s\n' 'at 300h leave loader 1' 'at 400h leave loader 2' >> plan
code=0
"$PROGRAM" plan --log > report 2> error || code=$?
[ "$code" = 2 ]
[ ! -s report ]
grep -q '^crew: line 71: without loader 2, too few loaders ' error

# A halt that's still to come lets the same plan run, and its report says who's short.
echo 'at 9000h halt' >> plan
code=0
"$PROGRAM" plan > report || code=$?
[ "$code" = 3 ]
[ "$(grep '^Too few ' report)" = 'Too few loaders are left to finish the move.' ]
