#!/bin/sh
# Merges each of 20,000 donors into the next, and undoes it all, in several orders and with each way
# in which details can travel. Each command takes under a second, and most of a minute if each undo
# has to walk the chain.
set -eu

fail() { echo "details $details, undone $order: $1"; exit 1; }

quickly() { timeout 10 "$PROGRAM" --store db "$@" > out || fail "$* failed or took 10 seconds"; }

expect_count() { [ "$(grep -c "$2" out)" = "$1" ] || fail "expected $1 lines with '$2'"; }

adds() {
  case $details in
    kept) seq 0 20000 | sed 's/.*/s add d& name=Own/' ;;
    taken) echo 's add d0 name=Own'; seq 1 20000 | sed 's/.*/s add d&/' ;;
    *) seq 0 20000 | sed 's/.*/s add d&/' ;;
  esac
}

undos() {
  case $order in
    forward) seq 0 19999 ;;
    backward) seq 19999 -1 0 ;;
    inward) seq 0 9999 | awk '{ print 19999 - $1; print $1 }' ;;
  esac | sed 's/.*/s undo d&/'
}

for details in none kept taken forwarded; do
  for order in forward backward inward; do
    {
      echo 's begin'
      adds
      printf 's commit\nv begin\ns begin\n'
      seq 0 19999 | awk '{ print "s merge d" $1 " into d" $1 + 1 }'
      printf 's commit\nv pledge d0 5\n'
      if [ "$details" = forwarded ]; then echo 'v set d0 name=Own'; fi
      printf 'v commit\ns begin\n'
      undos
      echo 's commit'
    } > script

    rm -rf db
    quickly run script
    quickly run < /dev/null
    quickly show d20000
    expect_count 1 '^version 4: d20000 has 0.00 in 0 pledges$'

    quickly list
    expect_count 1 '^version 4: 20,001 donors, 5.00 in 1 pledge$'
    case $details in
      none) expect_count 0 Own ;;
      kept) expect_count 20001 Own ;;
      *) expect_count 1 Own ;;
    esac

    for id in d0 d10000 d20000; do
      quickly history "$id"
      expect_count 1 "^$id is a live donor$"
    done
  done
done
