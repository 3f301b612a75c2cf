#!/bin/sh
# Aims 100,000 of each kind of change at one donor. Each step takes about a second, and minutes if
# a change has to go through the earlier ones.
set -eu

# Prints these lines 100,000 times, with a different number for N each time.
repeat() {
  awk -v lines="$1" 'BEGIN {
    count = split(lines, parts, "N")
    for (n = 0; n < 100000; n++) {
      for (at = 1; at < count; at++) printf "%s%d", parts[at], n
      print parts[count]
    }
  }'
}

# Runs the script on standard input, and then checks the first line of `list`.
expect_listed() {
  timeout 30 "$PROGRAM" --store db run > out
  timeout 30 "$PROGRAM" --store db list > out
  [ "$(head -n 1 out)" = "$1" ] || { echo "expected '$1', but got: $(head -n 1 out)"; exit 1; }
}

{
  printf 'sam begin\nsam add one\n'
  repeat 'sam add dN name=DonorN\nsam set one address=N\nsam pledge one 1'
  printf 'sam commit\nvic begin\nsam begin\n'
  repeat 'sam merge dN into one keep name'
  echo 'sam commit'
  repeat 'vic pledge dN 1'
  printf 'sam begin\nvic commit\n'
  repeat 'sam set one phone=N'
  echo 'sam commit'
} | expect_listed 'version 4: 1 donor, 200,000.00 in 200,000 pledges'

timeout 30 "$PROGRAM" --store db show one > out
[ "$(grep -c 'also known as' out)" = 100000 ]
timeout 30 "$PROGRAM" --store db history one > out
[ "$(grep -c 'forwarded to one' out)" = 100000 ]

{
  echo 'sam begin'
  repeat 'sam undo dN'
  echo 'sam commit'
} | expect_listed 'version 5: 100,001 donors, 200,000.00 in 200,000 pledges'

# Each of 100,000 edits is refused alone, and the pledges between them are saved.
code=0
{
  printf 'vic begin\nsam begin\n'
  repeat 'sam merge dN into one keep name'
  echo 'sam commit'
  repeat 'vic set dN name=Late\nvic pledge dN 1'
  echo 'vic commit'
} | timeout 30 "$PROGRAM" --store db run > out || code=$?
[ "$code" = 1 ]
grep -qx 'vic: committed version 7, with 100,000 edits refused' out
expect_listed 'version 7: 1 donor, 300,000.00 in 300,000 pledges' < /dev/null

# 100,000 donors are removed, while a volunteer edits each of them and pledges to each.
code=0
{
  echo 'sam begin'
  repeat 'sam add tN'
  printf 'sam commit\nvic begin\nsam begin\n'
  repeat 'sam remove tN'
  echo 'sam commit'
  repeat 'vic set tN name=Late\nvic pledge tN 1 ref cardN\nvic amend cardN 2'
  printf 'vic pledge one 1\nvic commit\n'
} | timeout 30 "$PROGRAM" --store db run > out || code=$?
[ "$code" = 1 ]
grep -qx 'vic: committed version 10, with 100,000 pledges and 200,000 edits refused' out
[ "$(grep -c 'was removed$' out)" = 200000 ]
expect_listed 'version 10: 1 donor, 300,001.00 in 300,001 pledges' < /dev/null
