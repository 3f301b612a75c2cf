#!/bin/sh
# Merges each of 20,000 donors into the next, and undoes it all. Each command takes well under a
# second, and most of a minute if each undo has to walk the chain.
set -eu

quickly() {
  timeout 10 "$PROGRAM" --store db "$@" > out || { echo "$*: failed or took 10 seconds"; exit 1; }
}

{
  echo 's begin'
  seq 0 20000 | sed 's/.*/s add d&/'
  seq 0 19999 | awk '{ print "s merge d" $1 " into d" $1 + 1 }'
  printf 's commit\ns begin\n'
  seq 0 19999 | sed 's/.*/s undo d&/'
  echo 's commit'
} > script

quickly run script
quickly list
grep -qx 'version 2: 20,001 donors, 0.00 in 0 pledges' out
