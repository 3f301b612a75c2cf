#!/bin/sh
# Enters a million references for one donor, enters them all again, and then makes 100,000 of each
# kind of correction. Each step takes seconds, and minutes if a change has to go through the others.
set -eu

# Prints this line for each number below a count, with that number for %d.
repeat() {
  awk -v count="$1" -v line="$2" 'BEGIN { for (n = 0; n < count; n++) printf line "\n", n }'
}

donors() {
  timeout 60 "$PROGRAM" --store db "$@" > out
}

expect_lines() {
  found=$(grep -c -- "$2" out) || true
  [ "$found" = "$1" ] || { echo "expected $1 lines with '$2', but got $found"; exit 1; }
}

{
  printf 'sam begin\nsam add one\nsam add two\nsam commit\n'
  echo 'vic begin'
  repeat 1000000 'vic pledge one 1 ref c%d'
  printf 'vic commit\nvic begin\n'
  repeat 1000000 'vic pledge one 1 ref c%d'
  echo 'vic commit'
} | donors run
expect_lines 1000000 '^  pledged 1.00 under one, ref c'
expect_lines 1000000 '^  already had pledge c'
expect_lines 1 '^vic: nothing to commit$'

# Vic's corrections all come too late, and only his pledge is saved.
code=0
{
  printf 'vic begin\nsam begin\n'
  repeat 100000 'sam amend c%d 3'
  repeat 100000 'sam move c%d to two'
  repeat 100000 'sam withdraw c1%05d'
  echo 'sam commit'
  repeat 100000 'vic amend c%d 9'
  printf 'vic pledge two 5\nvic commit\nsam begin\nsam list\nsam show two\n'
} | donors run || code=$?
[ "$code" = 1 ]
expect_lines 1 '^vic: committed version 4, with 100,000 edits refused$'
expect_lines 1 '^  one "": 800,000.00 in 800,000 pledges$'
expect_lines 1 '^  two "": 300,005.00 in 100,001 pledges$'
expect_lines 100000 '^  pledge c[0-9]* of 3.00 under two, in version 3$'

donors history two
expect_lines 100000 'moved pledge c[0-9]* of 3.00 from one to two$'
