# What the scripts share. Each starts in an empty folder, with the built program in $PROGRAM.

# The seconds that each command may take, or 0 for no limit. A script that tests speed sets this.
time_limit=0

fail() { echo "$1" >&2; exit 1; }

# donors_exits CODE ARGUMENT...
# Runs the program on the store db, and checks its exit code. What it prints goes to out and err.
donors_exits() {
  expected_code=$1
  shift
  code=0
  timeout "$time_limit" "$PROGRAM" --store db "$@" > out 2> err || code=$?
  [ "$code" != 124 ] || fail "$*: took more than $time_limit seconds"
  [ "$code" = "$expected_code" ] ||
    fail "$*: expected exit code $expected_code, but got $code: $(cat err)"
}

donors() { donors_exits 0 "$@"; }

# repeat COUNT LINES [FIRST]
# Prints the lines that many times, with {n} counting up from FIRST, or else from 0.
repeat() {
  awk -v count="$1" -v lines="$2" -v first="${3:-0}" 'BEGIN {
    last = split(lines, parts, /[{]n[}]/)
    for (n = first; n < first + count; n++) {
      for (at = 1; at < last; at++) printf "%s%d", parts[at], n
      print parts[last]
    }
  }'
}

# expect_lines COUNT PATTERN
expect_lines() {
  found=$(grep -c -- "$2" out) || true
  [ "$found" = "$1" ] || fail "expected $1 lines with '$2', but got $found"
}

expect_first_line() {
  [ "$(head -n 1 out)" = "$1" ] || fail "expected '$1' first, but got: $(head -n 1 out)"
}

expect_last_line() {
  [ "$(tail -n 1 out)" = "$1" ] || fail "expected '$1' last, but got: $(tail -n 1 out)"
}

# expect_text FILE TEXT
expect_text() { grep -qF -- "$2" "$1" || fail "expected '$2' in $1, but got: $(cat "$1")"; }
