#!/bin/sh
# Merges each of 20,000 donors into the next, and undoes it all, in several orders and with each way
# in which details can travel. Each command takes under a second, and most of a minute if each undo
# has to walk the chain.
set -eu
. "$(dirname "$0")/helpers.sh"
time_limit=10

# Merges this many donors, each into the next.
merges() { seq 1 "$1" | awk '{ print "s merge d" $1 - 1 " into d" $1 }'; }

adds() {
  case $details in
    kept) repeat 20001 's add d{n} name=Own' ;;
    taken) echo 's add d0 name=Own'; repeat 20000 's add d{n}' 1 ;;
    *) repeat 20001 's add d{n}' ;;
  esac
}

undos() {
  case $order in
    forward) seq 0 19999 ;;
    backward) seq 19999 -1 0 ;;
    inward) seq 0 9999 | awk '{ print 19999 - $1; print $1 }' ;;
  esac | sed 's/.*/s undo d&/'
}

for details in none kept taken forwarded; do
  for order in forward backward inward; do
    echo "details $details, undone $order"
    {
      echo 's begin'
      adds
      printf 's commit\nv begin\ns begin\n'
      merges 20000
      printf 's commit\nv pledge d0 5\n'
      if [ "$details" = forwarded ]; then echo 'v set d0 name=Own'; fi
      printf 'v commit\ns begin\n'
      undos
      echo 's commit'
    } > script

    rm -rf db
    donors run script
    donors run < /dev/null
    donors show d20000
    expect_lines 1 '^version 4: d20000 has 0.00 in 0 pledges$'

    donors list
    expect_lines 1 '^version 4: 20,001 donors, 5.00 in 1 pledge$'
    case $details in
      none) expect_lines 0 Own ;;
      kept) expect_lines 20001 Own ;;
      *) expect_lines 1 Own ;;
    esac

    for id in d0 d10000 d20000; do
      donors history "$id"
      expect_lines 1 "^$id is a live donor$"
    done
  done
done

# A late pledge follows a standing chain to its end, and the first donor's history has every link.
echo 'a chain that stands'
rm -rf db
{
  echo 's begin'
  repeat 2001 's add d{n}'
  printf 's commit\nv begin\nv pledge d0 5\ns begin\n'
  merges 2000
  printf 's commit\nv commit\n'
} | donors run
expect_last_line '  pledged 5.00 under d0, forwarded to d2000'
donors history d0
expect_lines 2000 ': merged'
