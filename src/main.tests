// These tests run the real main on a simulated machine.
import server/scenarios { CommandResult, run_command }
import ./appeals { Appeal }
import ./scenes/setup {
  card_commit, journal_text, merge_commit, run_lines, with_journal, with_no_store, with_two_donors,
}

const older_journal = """
  93669d6f\t\{"version":1,"session":"s","changes":[\{"add":"b"},\{"set":\{"id":"b","field":"name","value":"Bea"}},\{"add":"c"},\{"set":\{"id":"c","field":"name","value":"Cy"}},\{"add":"x"},\{"set":\{"id":"x","field":"name","value":"Bea"}},\{"pledge":["x",40.00]}]}
  22e304f4\t\{"version":2,"session":"s","changes":[\{"merge":\{"duplicate":"b","survivor":"c","taken":[],"kept":[]}}]}
  4a7eb15f\t\{"version":3,"session":"t","changes":[\{"merge":\{"duplicate":"x","survivor":"b","taken":[],"kept":[]}}]}
  28780294\t\{"version":4,"session":"s","changes":[\{"undo":"b"}]}

  """

test "a merge that an earlier release forwarded keeps its meaning" with scenarios {
  stdout = """
    version 4: 2 donors, 40.00 in 1 pledge
      b "Bea": 0.00 in 0 pledges
      c "Cy": 40.00 in 1 pledge

    """
  with_journal(older_journal, () => {
    expect run_command("-s db list") == CommandResult { stdout }
    expect run_command("-s db history x").stdout.ends_with(
      "version 3, t: merged x into b, forwarded to c, keeping name \"Cy\"\nx forwards to c\n"
    )
  })
}

test "so do a late merge and a late removal that would now be refused" with scenarios {
  saved = """
    08e371da\t\{"version":1,"session":"s","changes":[\{"add":"b"},\{"set":\{"id":"b","field":"name","value":"Bob"}},\{"add":"a"},\{"set":\{"id":"a","field":"name","value":"Ada"}},\{"add":"c"},\{"set":\{"id":"c","field":"name","value":"Ada"}},\{"add":"e"},\{"pledge":["c",5.00]},\{"merge":\{"duplicate":"a","survivor":"b","taken":["name"],"kept":[]}}]}
    c0e5ecde\t\{"version":2,"session":"s","changes":[\{"undo":"a"},\{"set":\{"id":"e","field":"name","value":"Real"}}]}
    2fb7f0e4\t\{"version":3,"session":"v","changes":[\{"merge":\{"duplicate":"c","survivor":"b","taken":[],"kept":[]}},\{"remove":"e"}]}

    """
  stdout = """
    version 3: 2 donors, 5.00 in 1 pledge
      a "Ada": 0.00 in 0 pledges
      b "Bob": 5.00 in 1 pledge

    """
  with_journal(saved, () => { expect run_command("-s db list") == CommandResult { stdout } })
}

test "a refused change spoils its session, but a failed look doesn't" with scenarios {
  spoiled = """
    vic: began at version 1
    vic: line 2 refused: the id ada is taken
    vic: commit refused, nothing saved: one of this session's changes was refused

    """
  looked = """
    vic: began at version 1
    vic: line 2 refused: there is no donor bo
    vic: nothing to commit

    """
  with_two_donors(() => {
    expect run_lines("vic begin\nvic add ada\nvic pledge ada 5\nvic commit")
      == CommandResult { exit_code: 1, stdout: spoiled }
    expect run_lines("vic begin\nvic show bo\nvic commit")
      == CommandResult { exit_code: 1, stdout: looked }
  })
}

test "a session that's rolled back or left open saves nothing" with scenarios {
  pledging = "vic begin\nvic pledge ada 5\n"
  began = "vic: began at version 1\n"
  with_two_donors(() => {
    expect run_lines(pledging + "vic rollback")
      == CommandResult { stdout: began + "vic: rolled back\n" }
    expect run_lines(pledging)
      == CommandResult { exit_code: 1, stdout: began + "vic: never committed, nothing saved\n" }
    expect run_lines("vic begin") == CommandResult { stdout: began }
  })
}

test "a mistake stops the script" with scenarios {
  with_two_donors(() => {
    expect run_lines("vic begin\nvic pledge ada 5\nvic begin\nvic commit") == CommandResult {
      exit_code: 2,
      stdout: "vic: began at version 1\nvic: never committed, nothing saved\n",
      stderr: "donors: stopped at line 3: vic has already begun\n",
    }

    expect run_lines("\nvic " + each("list", "show ada", "undo ada", "commit", "rollback"))
      == CommandResult { exit_code: 2, stderr: "donors: stopped at line 2: vic hasn't begun\n" }
    expect run_command("-s db run x")
      == CommandResult { exit_code: 2, stderr: "donors: \"x\": no such file or folder\n" }
  })
}

test "a pledge that follows a comment and a bare carriage return stops the script" with scenarios {
  lines = "# donors\r\ns begin\r\ns add a\r\ns commit\r\n"
    + "s begin\ns pledge a 5\n# cards\rs pledge a 100\ns commit\n"
  stdout = """
    s: began at version 0
    s: committed version 1
      added a
    s: began at version 1
    s: never committed, nothing saved

    """
  stderr = "donors: stopped at line 7: the line goes on after a carriage return\n"
  with_no_store(() => {
    expect run_lines(lines) == CommandResult { exit_code: 2, stdout, stderr }
  })
}

table TypedLine | words: Str                   | pledge_count: Int {
  blank         | " \t"                        | 0
  comment       | "# cards"                    | 0
  pledge        | "vic pledge ada 1"           | 1
  noted         | "vic pledge ada 1 # by post" | 1
}

table Ending | mark: Str {
  lf         | "\n"
  crlf       | "\r\n"
  cr         | "\r"
}

test "however a script's lines end, it saves each pledge that a reader sees, or says where it stopped" (
  typed: List<(TypedLine, Ending)>,
) with scenarios {
  var lines = "vic begin\n", line_number = 2, is_after_return = false, stop: Int? = none
  for (line, ending) in typed {
    lines.add("{line.words}{ending.mark}")
    if is_after_return and line != :blank and stop is none { stop = line_number }
    is_after_return = ending == :cr
    if not is_after_return { line_number += 1 }
  }

  with_two_donors(() => {
    ran = run_lines(lines + "\nvic commit")
    if stop is some(at) {
      expect ran.exit_code == 2
      expect ran.stderr
        == "donors: stopped at line {at}: the line goes on after a carriage return\n"
    } else {
      expect ran.exit_code == 0
    }

    count = if stop is none { typed.sum(((line, _)) => line.pledge_count) } else { 0 }
    expect run_command("-s db show ada").stdout.count("  pledge ") == count
  })
}

test "list and show read the latest version, or any earlier one" with scenarios {
  merged = """
    version 2: ada2 is merged into ada, who has 10.00 in 1 pledge
      name "Ada"
      email "ada@old.example"
      also known as ada2
      pledge ada2@1 of 10.00 under ada2, in version 1

    """
  with_two_donors(() => {
    before = run_command("-s db list")
    expect run_lines(merge_commit).exit_code == 0
    expect run_command("-s db list --at 1") == before
    expect run_command("-s db list").stdout
      == "version 2: 1 donor, 10.00 in 1 pledge\n  ada \"Ada\": 10.00 in 1 pledge\n"
    expect run_command("-s db show ada2") == CommandResult { stdout: merged }
  })
}

test "what isn't there is reported" with scenarios {
  with_two_donors(() => {
    expect run_command("-s db show ada --at 0")
      == CommandResult { exit_code: 1, stderr: "donors: there is no donor ada\n" }
    expect run_command("-s db list --at 2")
      == CommandResult { exit_code: 1, stderr: "donors: the latest version is 1\n" }
    expect run_command("-s other list") == CommandResult {
      exit_code: 3,
      stderr: "donors: \"other/donors.journal\": no such file or folder\n",
    }
  })
}

test "a script with no sessions still makes a missing store" with scenarios {
  with_no_store(() => {
    expect run_lines("# Nothing yet.") == CommandResult {}
    expect run_command("-s db list")
      == CommandResult { stdout: "version 0: 0 donors, 0.00 in 0 pledges\n" }
  })
}

test "a history follows an identity through merges and undos, and leaves out the rest"
    with scenarios {
  lines = """
    vic begin
    sam begin
    sam merge ada2 into ada take email
    sam add king
    sam merge ada into king
    sam pledge king 1
    sam commit
    vic pledge ada2 25
    vic commit
    """
  merged = """
    version 1, sam: added ada2
    version 1, sam: set ada2's name to "Ada"
    version 1, sam: set ada2's email to "ada@new.example"
    version 1, sam: pledged 10.00 under ada2
    version 2, sam: merged ada2 into ada, taking email "ada@new.example"
    version 2, sam: merged ada into king, taking name "Ada", taking email "ada@new.example"
    version 3, vic: pledged 25.00 under ada2, forwarded to king

    """
  separated = """
    version 4, pat: separated ada2 from ada, returning ada's email to "ada@old.example", returning king's email to ""

    """
  king = """
    version 2, sam: added king
    version 2, sam: merged ada into king, taking name "Ada", taking email "ada@new.example"
    version 2, sam: pledged 1.00 under king
    version 3, vic: pledged 25.00 under ada2, forwarded to king

    """
  with_two_donors(() => {
    expect run_lines(lines).exit_code == 0
    expect run_command("-s db history ada2")
      == CommandResult { stdout: merged + "ada2 forwards to ada, and then to king\n" }

    expect run_lines("pat begin\npat undo ada2\npat commit").exit_code == 0
    expect run_command("-s db history ada2").stdout == merged + separated + "ada2 is a live donor\n"
    expect run_command("-s db history king").stdout == king + separated + "king is a live donor\n"
    expect run_command("-s db history bo")
      == CommandResult { exit_code: 1, stderr: "donors: there is no donor bo\n" }
  })
}

test "pledges are named, corrected and repeated, across merges and undos" with scenarios {
  correcting = """
    sam begin
    sam add ada
    sam add ada2
    sam add bo
    sam commit
    vic begin
    vic pledge ada2 25 ref c1
    vic pledge bo 1000 ref c2
    vic pledge bo 5
    sam begin
    sam merge ada2 into ada
    sam commit
    vic commit
    sam begin
    sam amend c2 100
    sam withdraw bo@1
    sam pledge ada 40 ref c3
    sam pledge bo 7
    sam show bo
    sam commit
    sam begin
    sam undo ada2
    sam move c3 to ada2
    sam commit
    sam begin
    sam show ada2
    sam show bo
    sam list
    sam rollback
    """
  correcting_reply = """
    sam: began at version 0
    sam: committed version 1
      added ada
      added ada2
      added bo
    vic: began at version 1
    sam: began at version 1
    sam: committed version 2
      merged ada2 into ada
    vic: committed version 3
      pledged 25.00 under ada2, ref c1, forwarded to ada
      pledged 1000.00 under bo, ref c2
      pledged 5.00 under bo
    sam: began at version 3
    sam: bo has 107.00 in 2 pledges
      pledge c2 of 100.00 under bo, not yet committed
      pledge of 7.00 under bo, not yet committed
    sam: committed version 4
      amended pledge c2 under bo from 1000.00 to 100.00
      withdrew pledge bo@1 of 5.00 under bo
      pledged 40.00 under ada, ref c3
      pledged 7.00 under bo
    sam: began at version 4
    sam: committed version 5
      separated ada2 from ada
      moved pledge c3 of 40.00 from ada to ada2
    sam: began at version 5
    sam: ada2 has 65.00 in 2 pledges
      pledge c1 of 25.00 under ada2, in version 3
      pledge c3 of 40.00 under ada2, in version 5
    sam: bo has 107.00 in 2 pledges
      pledge c2 of 100.00 under bo, in version 4
      pledge bo@2 of 7.00 under bo, in version 4
    sam: 3 donors, 172.00 in 4 pledges
      ada "": 0.00 in 0 pledges
      ada2 "": 65.00 in 2 pledges
      bo "": 107.00 in 2 pledges
    sam: rolled back

    """
  earlier = """
    version 3: bo has 1,005.00 in 2 pledges
      pledge c2 of 1000.00 under bo, in version 3
      pledge bo@1 of 5.00 under bo, in version 3

    """
  repeating = """
    sam begin
    sam merge ada2 into bo
    sam withdraw c1
    sam commit
    vic begin
    vic pledge ada2 25.00 ref c1
    vic pledge bo 1000 ref c2
    vic commit
    vic begin
    vic pledge ada 3 ref c4
    vic pledge ada 3 ref c4
    wes begin
    wes pledge ada 3 ref c4
    wes pledge ada 9 ref c5
    vic commit
    wes commit
    """
  repeating_reply = """
    sam: began at version 5
    sam: committed version 6
      merged ada2 into bo
      withdrew pledge c1 of 25.00 under ada2
    vic: began at version 6
    vic: nothing to commit
      already had pledge c1
      already had pledge c2
    vic: began at version 6
    wes: began at version 6
    vic: committed version 7
      pledged 3.00 under ada, ref c4
      already had pledge c4
    wes: committed version 8
      already had pledge c4
      pledged 9.00 under ada, ref c5

    """
  history = """
    version 1, sam: added ada
    version 2, sam: merged ada2 into ada
    version 3, vic: pledged 25.00 under ada2, ref c1, forwarded to ada
    version 4, sam: pledged 40.00 under ada, ref c3
    version 5, sam: separated ada2 from ada
    version 5, sam: moved pledge c3 of 40.00 from ada to ada2
    version 7, vic: pledged 3.00 under ada, ref c4
    version 8, wes: pledged 9.00 under ada, ref c5
    ada is a live donor

    """
  with_no_store(() => {
    expect run_lines(correcting) == CommandResult { stdout: correcting_reply }
    expect run_command("-s db show bo --at 3") == CommandResult { stdout: earlier }
    expect run_lines(repeating) == CommandResult { stdout: repeating_reply }
    expect run_command("-s db history ada") == CommandResult { stdout: history }
  })
}

test "a correction that clashes is refused alone, and a taken reference refuses all"
    with scenarios {
  clashing = """
    s begin
    s add a
    s add b
    s add c
    s pledge a 10 ref r1
    s pledge a 20 ref r2
    s commit
    t begin
    t amend r1 11
    t move r2 to b
    t pledge b 5 ref r3
    u begin
    u pledge a 10 ref r1
    u withdraw r1
    s begin
    s amend r1 12
    s merge b into c
    s commit
    t commit
    u commit
    s begin
    s show c
    s undo b
    s list
    s rollback
    """
  clashing_reply = """
    s: began at version 0
    s: committed version 1
      added a
      added b
      added c
      pledged 10.00 under a, ref r1
      pledged 20.00 under a, ref r2
    t: began at version 1
    u: began at version 1
    s: began at version 1
    s: committed version 2
      amended pledge r1 under a from 10.00 to 12.00
      merged b into c
    t: committed version 3, with 1 edit refused
      refused to amend pledge r1: pledge r1 was corrected in version 2
      moved pledge r2 of 20.00 from a to b, forwarded to c
      pledged 5.00 under b, ref r3, forwarded to c
    u: commit refused, nothing saved: pledge r1 was corrected in version 2
    s: began at version 3
    s: c has 25.00 in 2 pledges
      also known as b
      pledge r2 of 20.00 under b, in version 3
      pledge r3 of 5.00 under b, in version 3
    s: 3 donors, 37.00 in 3 pledges
      a "": 12.00 in 1 pledge
      b "": 25.00 in 2 pledges
      c "": 0.00 in 0 pledges
    s: rolled back

    """
  mistaken = """
    s begin
    s pledge a 12 ref r1
    s amend a@1 5
    s move r1 to b
    s withdraw r3
    s amend r3 6
    s commit
    t begin
    t pledge a 1
    t pledge a 8 ref r4
    u begin
    u pledge c 8 ref r4
    u commit
    t commit
    """
  mistaken_reply = """
    s: began at version 3
    s: line 2 refused: the reference r1 is taken
    s: line 3 refused: there is no pledge a@1
    s: line 4 refused: b is merged into c
    s: line 6 refused: pledge r3 was withdrawn
    s: commit refused, nothing saved: one of this session's changes was refused
    t: began at version 3
    u: began at version 3
    u: committed version 4
      pledged 8.00 under c, ref r4
    t: commit refused, nothing saved: the reference r4 is taken

    """
  with_no_store(() => {
    expect run_lines(clashing) == CommandResult { exit_code: 1, stdout: clashing_reply }
    expect run_lines(mistaken) == CommandResult { exit_code: 1, stdout: mistaken_reply }
  })
}

test "an older store's pledges have names, and can be moved" with scenarios {
  mistaken = """
    s begin
    s show x
    s move x@1 to b
    s pledge b 1 ref x@2
    s commit
    """
  mistaken_reply = """
    s: began at version 4
    s: x is merged into c, who has 40.00 in 1 pledge
      name "Cy"
      also known as x
      pledge x@1 of 40.00 under x, in version 1
    s: never committed, nothing saved

    """
  moving = """
    s begin
    s pledge b 2
    s move x@1 to b
    s commit
    s begin
    s show b
    s rollback
    """
  moving_reply = """
    s: began at version 4
    s: committed version 5
      pledged 2.00 under b
      moved pledge x@1 of 40.00 from x to b
    s: began at version 5
    s: b has 42.00 in 2 pledges
      name "Bea"
      pledge x@1 of 40.00 under b, in version 5
      pledge b@1 of 2.00 under b, in version 5
    s: rolled back

    """
  with_journal(older_journal, () => {
    expect run_lines(mistaken) == CommandResult {
      exit_code: 2,
      stdout: mistaken_reply,
      stderr: "donors: stopped at line 4: \"x@2\" can't be a reference, which is one word with no = or @\n",
    }

    expect run_lines(moving) == CommandResult { stdout: moving_reply }
  })
}

test "a script that's run again writes nothing, even if its donor has been merged" with scenarios {
  stdout = "vic: began at version 3\nvic: nothing to commit\n  already had pledge c1\n"
  with_two_donors(() => {
    expect run_lines(card_commit).stdout.ends_with("version 2\n  pledged 5.00 under ada2, ref c1\n")
    expect run_lines(merge_commit).exit_code == 0
    before = journal_text()
    expect run_lines(card_commit) == CommandResult { stdout }
    expect journal_text() == before
  })
}

// The model says whether something is refused, but not why.
fn without_reasons(output: Str) -> Text {
  output.lines()
    .map(line => if line.starts_with("  refused to ") {
      "{line.cut(':').0}\n"
    } else if line.cut_text(" refused") is (start, some(_)) {
      "{start} refused\n"
    } else {
      "{line}\n"
    })
    .join("")
}

fn expect_as_modeled(appeal: Appeal) {
  with_no_store(() => {
    ran = run_lines(appeal.script)
    expect without_reasons(ran.stdout) == appeal.output
    expect ran.exit_code == if appeal.has_refusal { 1 } else { 0 }

    latest = appeal.latest()
    for model in [appeal.versions[latest.version / 2], latest] {
      at = model.version
      expect run_command("-s db list --at {at}").stdout == "version {at}: {model.listing()}"
      for id in model.ids {
        expect run_command("-s db show {id} --at {at}").stdout
          == "version {at}: {model.profile(id, at)}"
      }
    }

    for id in latest.ids {
      expect run_command("-s db history {id}").stdout == latest.history(id)
    }
  })
}

test "all that a random appeal prints matches the model, then and afterward" (seed: u64)
    with scenarios {
  expect_as_modeled(Appeal.random(seed, 800))
}

test "the same holds for an appeal in which donors are removed" (seed: u64) with scenarios {
  expect_as_modeled(Appeal.random(seed, 800, has_removals: true))
}

test "and for batches of pledges whose donors are being removed" (seed: u64) with scenarios {
  expect_as_modeled(Appeal.of_batches(seed, 30))
}
