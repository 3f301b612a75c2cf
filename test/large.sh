#!/bin/sh
# Runs a large appeal through the built program: 100,000 donors and 1,000,000 pledges, half of them
# entered while their donors were being merged.
set -eu

awk 'BEGIN {
  print "sam begin"
  for (i = 0; i < 100000; i++) print "sam add d" i " name=Donor" int(i / 2) " email=d" i "@example.org"
  print "sam commit\nvic begin\nsam begin"
  for (i = 0; i < 100000; i += 2) print "sam merge d" i " into d" i + 1 " take email"
  print "sam commit"
  for (i = 0; i < 1000000; i++) print "vic pledge d" i % 100000 " 1.25"
  print "vic commit"
}' | "$PROGRAM" --store db run > out
[ "$(grep -c 'forwarded to' out)" = 500000 ]
"$PROGRAM" --store db list > out
[ "$(head -n 1 out)" = 'version 3: 50,000 donors, 1,250,000.00 in 1,000,000 pledges' ]

awk 'BEGIN {
  print "sam begin"
  for (i = 0; i < 100000; i += 2) print "sam undo d" i
  print "sam commit"
}' | "$PROGRAM" --store db run > out
"$PROGRAM" --store db list > out
[ "$(head -n 1 out)" = 'version 4: 100,000 donors, 1,250,000.00 in 1,000,000 pledges' ]
[ "$(grep -c ': 12.50 in 10 pledges$' out)" = 100000 ]
"$PROGRAM" --store db history d0 > out
[ "$(tail -n 1 out)" = 'd0 is a live donor' ]

# A chain of 2,000 merges, which a late pledge follows to its end.
awk 'BEGIN {
  print "sam begin"
  for (i = 0; i <= 2000; i++) print "sam add d" i
  print "sam commit\nvic begin\nvic pledge d0 5\nsam begin"
  for (i = 0; i < 2000; i++) print "sam merge d" i " into d" i + 1
  print "sam commit\nvic commit"
}' | "$PROGRAM" --store chain run > out
[ "$(tail -n 1 out)" = '  pledged 5.00 under d0, forwarded to d2000' ]
"$PROGRAM" --store chain history d0 > out
[ "$(grep -c ': merged' out)" = 2000 ]
