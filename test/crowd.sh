#!/bin/sh
# Aims 100,000 of each kind of change at one donor. Each step takes about a second, and minutes if
# a change has to go through the earlier ones.
set -eu
. "$(dirname "$0")/helpers.sh"
time_limit=30
crowd=100000

expect_listed() {
  donors list
  expect_first_line "$1"
}

{
  printf 'sam begin\nsam add one\n'
  repeat $crowd 'sam add d{n} name=Donor{n}\nsam set one address={n}\nsam pledge one 1'
  printf 'sam commit\nvic begin\nsam begin\n'
  repeat $crowd 'sam merge d{n} into one keep name'
  echo 'sam commit'
  repeat $crowd 'vic pledge d{n} 1'
  printf 'sam begin\nvic commit\n'
  repeat $crowd 'sam set one phone={n}'
  echo 'sam commit'
} | donors run
expect_listed 'version 4: 1 donor, 200,000.00 in 200,000 pledges'

donors show one
expect_lines 100000 'also known as'
donors history one
expect_lines 100000 'forwarded to one'

{
  echo 'sam begin'
  repeat $crowd 'sam undo d{n}'
  echo 'sam commit'
} | donors run
expect_listed 'version 5: 100,001 donors, 200,000.00 in 200,000 pledges'

# Each of 100,000 edits is refused alone, and the pledges between them are saved.
{
  printf 'vic begin\nsam begin\n'
  repeat $crowd 'sam merge d{n} into one keep name'
  echo 'sam commit'
  repeat $crowd 'vic set d{n} name=Late\nvic pledge d{n} 1'
  echo 'vic commit'
} | donors_exits 1 run
expect_lines 1 '^vic: committed version 7, with 100,000 edits refused$'
donors run < /dev/null
expect_listed 'version 7: 1 donor, 300,000.00 in 300,000 pledges'

# 100,000 donors are removed, while a volunteer edits each of them and pledges to each.
{
  echo 'sam begin'
  repeat $crowd 'sam add t{n}'
  printf 'sam commit\nvic begin\nsam begin\n'
  repeat $crowd 'sam remove t{n}'
  echo 'sam commit'
  repeat $crowd 'vic set t{n} name=Late\nvic pledge t{n} 1 ref card{n}\nvic amend card{n} 2'
  printf 'vic pledge one 1\nvic commit\n'
} | donors_exits 1 run
expect_lines 1 '^vic: committed version 10, with 100,000 pledges and 200,000 edits refused$'
expect_lines 200000 'was removed$'
donors run < /dev/null
expect_listed 'version 10: 1 donor, 300,001.00 in 300,001 pledges'
