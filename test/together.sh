#!/bin/sh
# Four real runs enter pledges while a fifth keeps merging and separating their donors.
set -eu
. "$(dirname "$0")/helpers.sh"

wait_until() {
  tries=0
  until "$@"; do
    tries=$((tries + 1))
    [ "$tries" -lt 600 ] || fail "gave up waiting for: $*"
    sleep 0.1
  done
}

printf 'sam begin\nsam add a\nsam add b\nsam add c\nsam commit\n' | donors run

awk 'BEGIN {
  for (i = 0; i < 50; i++) {
    print "sam begin\nsam merge a into b\nsam commit\nsam begin\nsam merge b into c\nsam commit"
    print "sam begin\nsam undo a\nsam undo b\nsam commit"
  }
}' > staff

# All of a volunteer's sessions begin at version 1, before the file `go` lets anyone commit.
volunteer() {
  awk 'BEGIN { for (i = 0; i < 100; i++) print "v" i " begin\nv" i " pledge a 1\nv" i " pledge b 2" }'
  wait_until test -e go
  awk 'BEGIN { for (i = 0; i < 100; i++) print "v" i " commit" }'
}

runs=
for n in 1 2 3 4; do
  volunteer | "$PROGRAM" --store db run > "out$n" &
  runs="$runs $!"
done
for n in 1 2 3 4; do wait_until grep -qs 'v99: began' "out$n"; done

touch go
donors run staff
for run in $runs; do wait "$run"; done

donors list
diff - out <<'END'
version 551: 3 donors, 1,200.00 in 800 pledges
  a "": 400.00 in 400 pledges
  b "": 800.00 in 400 pledges
  c "": 0.00 in 0 pledges
END
