#!/bin/sh
# Tests the output and exit codes of the built program.
set -eu
. "$(dirname "$0")/helpers.sh"

project=$(dirname "$0")/..

# The README's commands print just what it shows.
sed -n '/^```console$/,/^```$/p' "$project/README.md" | grep -v '^```' > shown
mkdir tmp
cp -r "$project/examples" .
sed -n 's/^\$ //p' shown | while read -r program arguments; do
  echo "\$ $program $arguments"
  if [ "$program" = tmp/main ]; then program=$PROGRAM; fi
  "$program" $arguments || true
done > printed
diff shown printed

# The same example, with its exit codes.
donors_exits 1 run examples/appeal.txt
expect_text out 'pledged 25.00 under ada2, forwarded to ada'
expect_text out "wes: commit refused, nothing saved: ada's email was chosen"
donors history ada2
expect_text out 'version 4, sam: separated ada2 from ada'
donors show ada2 --at 3
expect_text out 'ada2 is merged into ada, who has 65.00 in 2 pledges'
donors list
diff - out <<'END'
version 4: 2 donors, 65.00 in 2 pledges
  ada "Ada Lovelace": 40.00 in 1 pledge
  ada2 "A. Lovelace": 25.00 in 1 pledge
END

printf 'ann begin\nann add ada\nann commit\n' > script
donors_exits 1 run < script
expect_text out 'the id ada is taken'

# A lost last line, and the README's way to accept that and go on.
head -n 3 db/donors.journal > shorter
cp shorter db/donors.journal
for command in list 'history ada' 'run script'; do
  donors_exits 3 $command
  expect_text err 'commits are missing'
  expect_text err 'it reaches version 3, but version 4 was reported'
  [ ! -s out ]
done
cmp shorter db/donors.journal
rm db/reported
donors run < /dev/null
donors list
expect_text out 'version 3: 1 donor'

donors_exits 2 run missing
expect_text err 'no such file or folder'

"$PROGRAM" --help > out
expect_text out usage
