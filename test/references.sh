#!/bin/sh
# Enters a million references for one donor, enters them all again, and then makes 100,000 of each
# kind of correction. Each step takes seconds, and minutes if a change has to go through the others.
set -eu
. "$(dirname "$0")/helpers.sh"
time_limit=60

{
  printf 'sam begin\nsam add one\nsam add two\nsam commit\n'
  echo 'vic begin'
  repeat 1000000 'vic pledge one 1 ref c{n}'
  printf 'vic commit\nvic begin\n'
  repeat 1000000 'vic pledge one 1 ref c{n}'
  echo 'vic commit'
} | donors run
expect_lines 1000000 '^  pledged 1.00 under one, ref c'
expect_lines 1000000 '^  already had pledge c'
expect_lines 1 '^vic: nothing to commit$'

# Vic's corrections all come too late, and only his pledge is saved.
{
  printf 'vic begin\nsam begin\n'
  repeat 100000 'sam amend c{n} 3'
  repeat 100000 'sam move c{n} to two'
  repeat 100000 'sam withdraw c{n}' 100000
  echo 'sam commit'
  repeat 100000 'vic amend c{n} 9'
  printf 'vic pledge two 5\nvic commit\nsam begin\nsam list\nsam show two\n'
} | donors_exits 1 run
expect_lines 1 '^vic: committed version 4, with 100,000 edits refused$'
expect_lines 1 '^  one "": 800,000.00 in 800,000 pledges$'
expect_lines 1 '^  two "": 300,005.00 in 100,001 pledges$'
expect_lines 100000 '^  pledge c[0-9]* of 3.00 under two, in version 3$'

donors history two
expect_lines 100000 'moved pledge c[0-9]* of 3.00 from one to two$'
