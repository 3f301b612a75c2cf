// These tests run the real main on a simulated machine.
import server/scenarios { CommandResult, run_command }
import ./appeals { Appeal }
import ./scenes/setup { merge_commit, run_lines, with_no_store, with_two_donors }

test "a refused change spoils its session, but a failed look doesn't" with scenarios {
  spoiled = """
    vic: began at version 1
    vic: line 2 refused: the id ada is taken
    vic: commit refused, nothing saved: one of this session's changes was refused

    """
  looked = """
    vic: began at version 1
    vic: line 2 refused: there is no donor bo
    vic: nothing to commit

    """
  with_two_donors(() => {
    expect run_lines("vic begin\nvic add ada\nvic pledge ada 5\nvic commit")
      == CommandResult { exit_code: 1, stdout: spoiled }
    expect run_lines("vic begin\nvic show bo\nvic commit")
      == CommandResult { exit_code: 1, stdout: looked }
  })
}

test "a session that's rolled back or left open saves nothing" with scenarios {
  pledging = "vic begin\nvic pledge ada 5\n"
  began = "vic: began at version 1\n"
  with_two_donors(() => {
    expect run_lines(pledging + "vic rollback")
      == CommandResult { stdout: began + "vic: rolled back\n" }
    expect run_lines(pledging)
      == CommandResult { exit_code: 1, stdout: began + "vic: never committed, nothing saved\n" }
    expect run_lines("vic begin") == CommandResult { stdout: began }
  })
}

test "a mistake stops the script" with scenarios {
  with_two_donors(() => {
    expect run_lines("vic begin\nvic pledge ada 5\nvic begin\nvic commit") == CommandResult {
      exit_code: 2,
      stdout: "vic: began at version 1\nvic: never committed, nothing saved\n",
      stderr: "donors: stopped at line 3: vic has already begun\n",
    }

    expect run_lines("\nvic " + each("list", "show ada", "undo ada", "commit", "rollback"))
      == CommandResult { exit_code: 2, stderr: "donors: stopped at line 2: vic hasn't begun\n" }
    expect run_command("-s db run x")
      == CommandResult { exit_code: 2, stderr: "donors: \"x\": no such file or folder\n" }
  })
}

test "a pledge that follows a comment and a bare carriage return stops the script" with scenarios {
  lines = "# donors\r\ns begin\r\ns add a\r\ns commit\r\n"
    + "s begin\ns pledge a 5\n# cards\rs pledge a 100\ns commit\n"
  stdout = """
    s: began at version 0
    s: committed version 1
      added a
    s: began at version 1
    s: never committed, nothing saved

    """
  stderr = "donors: stopped at line 7: the line goes on after a carriage return\n"
  with_no_store(() => {
    expect run_lines(lines) == CommandResult { exit_code: 2, stdout, stderr }
  })
}

table TypedLine | words: Str                   | pledge_count: Int {
  blank         | " \t"                        | 0
  comment       | "# cards"                    | 0
  pledge        | "vic pledge ada 1"           | 1
  noted         | "vic pledge ada 1 # by post" | 1
}

table Ending | mark: Str {
  lf         | "\n"
  crlf       | "\r\n"
  cr         | "\r"
}

test "however a script's lines end, it saves each pledge that a reader sees, or says where it stopped" (
  typed: List<(TypedLine, Ending)>,
) with scenarios {
  var lines = "vic begin\n", line_number = 2, is_after_return = false, stop: Int? = none
  for (line, ending) in typed {
    lines.add("{line.words}{ending.mark}")
    if is_after_return and line != :blank and stop is none { stop = line_number }
    is_after_return = ending == :cr
    if not is_after_return { line_number += 1 }
  }

  with_two_donors(() => {
    ran = run_lines(lines + "\nvic commit")
    if stop is some(at) {
      expect ran.exit_code == 2
      expect ran.stderr
        == "donors: stopped at line {at}: the line goes on after a carriage return\n"
    } else {
      expect ran.exit_code == 0
    }

    count = if stop is none { typed.sum(((line, _)) => line.pledge_count) } else { 0 }
    expect run_command("-s db show ada").stdout.count("  pledge ") == count
  })
}

test "list and show read the latest version, or any earlier one" with scenarios {
  merged = """
    version 2: ada2 is merged into ada, who has 10.00 in 1 pledge
      name "Ada"
      email "ada@old.example"
      also known as ada2
      pledge ada2@1 of 10.00 under ada2, in version 1

    """
  with_two_donors(() => {
    before = run_command("-s db list")
    expect run_lines(merge_commit).exit_code == 0
    expect run_command("-s db list --at 1") == before
    expect run_command("-s db list").stdout
      == "version 2: 1 donor, 10.00 in 1 pledge\n  ada \"Ada\": 10.00 in 1 pledge\n"
    expect run_command("-s db show ada2") == CommandResult { stdout: merged }
  })
}

test "what isn't there is reported" with scenarios {
  with_two_donors(() => {
    expect run_command("-s db show ada --at 0")
      == CommandResult { exit_code: 1, stderr: "donors: there is no donor ada\n" }
    expect run_command("-s db list --at 2")
      == CommandResult { exit_code: 1, stderr: "donors: the latest version is 1\n" }
    expect run_command("-s other list") == CommandResult {
      exit_code: 3,
      stderr: "donors: \"other/donors.journal\": no such file or folder\n",
    }
  })
}

test "a script with no sessions still makes a missing store" with scenarios {
  with_no_store(() => {
    expect run_lines("# Nothing yet.") == CommandResult {}
    expect run_command("-s db list")
      == CommandResult { stdout: "version 0: 0 donors, 0.00 in 0 pledges\n" }
  })
}

test "a history follows an identity through merges and undos, and leaves out the rest"
    with scenarios {
  lines = """
    vic begin
    sam begin
    sam merge ada2 into ada take email
    sam add king
    sam merge ada into king
    sam pledge king 1
    sam commit
    vic pledge ada2 25
    vic commit
    """
  merged = """
    version 1, sam: added ada2
    version 1, sam: set ada2's name to "Ada"
    version 1, sam: set ada2's email to "ada@new.example"
    version 1, sam: pledged 10.00 under ada2
    version 2, sam: merged ada2 into ada, taking email "ada@new.example"
    version 2, sam: merged ada into king, taking name "Ada", taking email "ada@new.example"
    version 3, vic: pledged 25.00 under ada2, forwarded to king

    """
  separated = """
    version 4, pat: separated ada2 from ada, returning ada's email to "ada@old.example", returning king's email to ""

    """
  king = """
    version 2, sam: added king
    version 2, sam: merged ada into king, taking name "Ada", taking email "ada@new.example"
    version 2, sam: pledged 1.00 under king
    version 3, vic: pledged 25.00 under ada2, forwarded to king

    """
  with_two_donors(() => {
    expect run_lines(lines).exit_code == 0
    expect run_command("-s db history ada2")
      == CommandResult { stdout: merged + "ada2 forwards to ada, and then to king\n" }

    expect run_lines("pat begin\npat undo ada2\npat commit").exit_code == 0
    expect run_command("-s db history ada2").stdout == merged + separated + "ada2 is a live donor\n"
    expect run_command("-s db history king").stdout == king + separated + "king is a live donor\n"
    expect run_command("-s db history bo")
      == CommandResult { exit_code: 1, stderr: "donors: there is no donor bo\n" }
  })
}

// The model says whether something is refused, but not why.
fn without_reasons(output: Str) -> Text {
  output.lines()
    .map(line => if line.starts_with("  refused to ") {
      "{line.cut(':').0}\n"
    } else if line.cut_text(" refused") is (start, some(_)) {
      "{start} refused\n"
    } else {
      "{line}\n"
    })
    .join("")
}

fn expect_as_modeled(appeal: Appeal) {
  with_no_store(() => {
    ran = run_lines(appeal.script)
    expect without_reasons(ran.stdout) == appeal.output
    expect ran.exit_code == if appeal.has_refusal { 1 } else { 0 }

    latest = appeal.latest()
    for model in [appeal.versions[latest.version / 2], latest] {
      at = model.version
      expect run_command("-s db list --at {at}").stdout == "version {at}: {model.listing()}"
      for id in model.ids {
        expect run_command("-s db show {id} --at {at}").stdout
          == "version {at}: {model.profile(id, at)}"
      }
    }

    for id in latest.ids {
      expect run_command("-s db history {id}").stdout == latest.history(id)
    }
  })
}

test "all that a random appeal prints matches the model, then and afterward" (seed: u64)
    with scenarios {
  expect_as_modeled(Appeal.random(seed, 800))
}

test "the same holds for an appeal in which donors are removed" (seed: u64) with scenarios {
  expect_as_modeled(Appeal.random(seed, 800, has_removals: true))
}

test "and for batches of pledges whose donors are being removed" (seed: u64) with scenarios {
  expect_as_modeled(Appeal.of_batches(seed, 30))
}
