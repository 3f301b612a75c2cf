#!/bin/sh
# Runs a large appeal through the built program: 100,000 donors and 1,000,000 pledges, half of them
# entered while their donors were being merged.
set -eu
. "$(dirname "$0")/helpers.sh"

awk 'BEGIN {
  print "sam begin"
  for (i = 0; i < 100000; i++) print "sam add d" i " name=Donor" int(i / 2) " email=d" i "@example.org"
  print "sam commit\nvic begin\nsam begin"
  for (i = 0; i < 100000; i += 2) print "sam merge d" i " into d" i + 1 " take email"
  print "sam commit"
  for (i = 0; i < 1000000; i++) print "vic pledge d" i % 100000 " 1.25"
  print "vic commit"
}' | donors run
expect_lines 500000 'forwarded to'
donors list
expect_first_line 'version 3: 50,000 donors, 1,250,000.00 in 1,000,000 pledges'

awk 'BEGIN {
  print "sam begin"
  for (i = 0; i < 100000; i += 2) print "sam undo d" i
  print "sam commit"
}' | donors run
donors list
expect_first_line 'version 4: 100,000 donors, 1,250,000.00 in 1,000,000 pledges'
expect_lines 100000 ': 12.50 in 10 pledges$'
donors history d0
expect_last_line 'd0 is a live donor'
