#!/bin/sh
# Tests the output and exit codes of the built program, $PROGRAM. It runs in an empty folder.
set -eu

# Runs a command, saves what it prints in the files out and err, and checks its exit code.
expect_exit() {
  expected_code=$1
  shift
  code=0
  "$@" > out 2> err || code=$?
  if [ "$code" != "$expected_code" ]; then
    echo "$*: expected exit code $expected_code, but got $code: $(cat err)"
    exit 1
  fi
}

expect_text() {
  grep -qF -- "$2" "$1" || { echo "expected '$2' in $1, but got: $(cat "$1")"; exit 1; }
}

# The README's example.
expect_exit 1 "$PROGRAM" --store db run "$(dirname "$0")/../examples/appeal.txt"
expect_text out 'pledged 25.00 under ada2, forwarded to ada'
expect_text out "wes: commit refused, nothing saved: ada's email was chosen"
expect_exit 0 "$PROGRAM" --store db history ada2
expect_text out 'version 4, sam: separated ada2 from ada'
expect_exit 0 "$PROGRAM" --store db show ada2 --at 3
expect_text out 'ada2 is merged into ada, who has 65.00 in 2 pledges'
expect_exit 0 "$PROGRAM" --store db list
diff - out <<'END'
version 4: 2 donors, 65.00 in 2 pledges
  ada "Ada Lovelace": 40.00 in 1 pledge
  ada2 "A. Lovelace": 25.00 in 1 pledge
END

printf 'ann begin\nann add ada\nann commit\n' > script
expect_exit 1 "$PROGRAM" --store db run < script
expect_text out 'the id ada is taken'

# A lost last line, and the README's way to accept that and go on.
head -n 3 db/donors.journal > shorter
cp shorter db/donors.journal
for command in list 'history ada' 'run script'; do
  expect_exit 3 "$PROGRAM" --store db $command
  expect_text err 'commits are missing'
  expect_text err 'it reaches version 3, but version 4 was reported'
  [ ! -s out ]
done
cmp shorter db/donors.journal
rm db/reported
expect_exit 0 "$PROGRAM" --store db run < /dev/null
expect_exit 0 "$PROGRAM" --store db list
expect_text out 'version 3: 1 donor'

expect_exit 2 "$PROGRAM" --store db run missing
expect_text err 'no such file or folder'

expect_exit 0 "$PROGRAM" --help
expect_text out usage
