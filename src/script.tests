import ./shorthand { amend, email, merge, move, phone, withdraw }

fn command(line: Str) -> Command? { parse(line)?.command }

fn mistake(line: [u8]) -> Text {
  _ = parse(line) catch found { return found.message }
  "no mistake"
}

expect parse(each("", "  ", "# ann's note")) is none
expect parse("ann begin  # a note") == Statement { session: "ann", command: :begin }
expect command("ann show zoë") == :show("zoë")
expect command("ann pledge a 12.5") == :stage([:pledge("a", 12.50)])
expect command("ann pledge a@b 5 ref c-1") == :stage([:pledge_ref("a@b", 5, "c-1")])
expect command("ann amend a@1 2.5") == :stage([amend("a@1", 2.50)])
expect command("ann withdraw c1") == :stage([withdraw("c1")])
expect command("ann move c1 to b") == :stage([move("c1", "b")])
expect command("ann undo a") == :stage([:undo("a")])
expect command("ann remove a") == :stage([:remove("a")])
expect command(`ann add a email="o'neil = #1"`) == :stage([:add("a"), email("a", "o'neil = #1")])
expect command("ann set a email= phone=1") == :stage([email("a", ""), phone("a", "1")])
expect command("ann merge a into b") == :stage([merge("a", "b")])

expect command("ann merge a into b take email keep name")
  == :stage([:merge(Merge { duplicate: "a", survivor: "b", taken: [:email], kept: [:name] })])

test "each mistake in a line is explained" {
  expect mistake([0xff]) == "the line isn't UTF-8"
  expect mistake("ann add a name=O'Neil") == "a quote or an escape isn't finished"
  expect mistake(each("begin", "ann frob")).starts_with("expected a session's name")
  expect mistake("ann commit now") == "expected SESSION commit"
  expect mistake(each("ann remove", "ann remove a b")) == "expected SESSION remove ID"
  expect mistake("ann set a") == "expected SESSION set ID FIELD=VALUE..."
  expect mistake("ann set a name=Ada King") == `expected FIELD=VALUE, but found "King"`
  expect mistake("ann set a age=3") == `"age" isn't one of the fields: name, email, phone, address`
  expect mistake("ann pledge a -5") == `"-5" isn't an amount above zero, such as 25 or 12.50`
  expect mistake("ann pledge a 5 " + each("ref", "c1", "card c1"))
    == "expected SESSION pledge ID AMOUNT [ref REF]"
  expect mistake("ann pledge a 5 ref " + each("''", "a@1", "@", "'c 1'", "c=1"))
    .contains("can't be a reference")
  expect mistake("ann amend c1 0") == `"0" isn't an amount above zero, such as 25 or 12.50`
  expect mistake("ann move c1 into b") == "expected SESSION move NAME to ID"
  expect mistake("ann withdraw 'c 1'").contains("can't be a pledge's name")
  expect mistake("ann merge a into b take email keep email") == "email is chosen twice"
  expect mistake("ann merge a " + each("b", "into b take", "into b use email"))
    .starts_with("expected SESSION merge")
  expect mistake("ann add " + each("''", "'a b'", "name=Ada", `$'a\e'`)).contains("can't be an id")
}

test "only white space may follow a carriage return, even in a comment or in quotes" {
  line = `ann set a name="A B" email='c d' # a note`
  at = each(0..line.size)
  expect mistake("{line[..at]}\r{line[at..]}" + each("", "\r")).contains("carriage return")
  expect command(line + each("\r", "\r\r", "\r \t\r", "\r\u{a0}")) == command(line)
}

expect mistake(concat(["# a note\r", [0xff]])).contains("carriage return")
expect command(`ann set a email=$'a\rb'`) == :stage([email("a", "a\rb")])

test "no line makes the parser panic" (verb: Verb, rest: Text) {
  _ = mistake("ann {verb.name} {rest}")
}
