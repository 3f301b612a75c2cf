// How a script is run: its mistakes, its line endings and its unfinished sessions.
import server/scenarios { CommandResult, run_command }
import ./setup { run_lines, with_no_store, with_two_donors }

test "a refused change spoils its session, but a failed look doesn't" with scenarios {
  spoiled = """
    vic: began at version 1
    vic: line 2 refused: the id ada is taken
    vic: commit refused, nothing saved: one of this session's changes was refused

    """
  looked = """
    vic: began at version 1
    vic: line 2 refused: there is no donor bo
    vic: nothing to commit

    """
  with_two_donors(() => {
    expect run_lines("vic begin\nvic add ada\nvic pledge ada 5\nvic commit")
      == CommandResult { exit_code: 1, stdout: spoiled }
    expect run_lines("vic begin\nvic show bo\nvic commit")
      == CommandResult { exit_code: 1, stdout: looked }
  })
}

test "a session that's rolled back or left open saves nothing" with scenarios {
  pledging = "vic begin\nvic pledge ada 5\n"
  began = "vic: began at version 1\n"
  with_two_donors(() => {
    expect run_lines(pledging + "vic rollback")
      == CommandResult { stdout: began + "vic: rolled back\n" }
    expect run_lines(pledging)
      == CommandResult { exit_code: 1, stdout: began + "vic: never committed, nothing saved\n" }
    expect run_lines("vic begin") == CommandResult { stdout: began }
  })
}

test "a mistake stops the script" with scenarios {
  with_two_donors(() => {
    expect run_lines("vic begin\nvic pledge ada 5\nvic begin\nvic commit") == CommandResult {
      exit_code: 2,
      stdout: "vic: began at version 1\nvic: never committed, nothing saved\n",
      stderr: "donors: stopped at line 3: vic has already begun\n",
    }

    expect run_lines("\nvic " + each("list", "show ada", "undo ada", "commit", "rollback"))
      == CommandResult { exit_code: 2, stderr: "donors: stopped at line 2: vic hasn't begun\n" }
    expect run_command("-s db run x")
      == CommandResult { exit_code: 2, stderr: "donors: \"x\": no such file or folder\n" }
  })
}

test "a script with no sessions still makes a missing store" with scenarios {
  with_no_store(() => {
    expect run_lines("# Nothing yet.") == CommandResult {}
    expect run_command("-s db list")
      == CommandResult { stdout: "version 0: 0 donors, 0.00 in 0 pledges\n" }
  })
}

test "a pledge that follows a comment and a bare carriage return stops the script" with scenarios {
  lines = "# donors\r\ns begin\r\ns add a\r\ns commit\r\n"
    + "s begin\ns pledge a 5\n# cards\rs pledge a 100\ns commit\n"
  stdout = """
    s: began at version 0
    s: committed version 1
      added a
    s: began at version 1
    s: never committed, nothing saved

    """
  stderr = "donors: stopped at line 7: the line goes on after a carriage return\n"
  with_no_store(() => {
    expect run_lines(lines) == CommandResult { exit_code: 2, stdout, stderr }
  })
}

table TypedLine | words: Str                   | pledge_count: Int {
  blank         | " \t"                        | 0
  comment       | "# cards"                    | 0
  pledge        | "vic pledge ada 1"           | 1
  noted         | "vic pledge ada 1 # by post" | 1
}

table Ending | mark: Str {
  lf         | "\n"
  crlf       | "\r\n"
  cr         | "\r"
}

test "however a script's lines end, it saves each pledge that a reader sees, or says where it stopped" (
  typed: List<(TypedLine, Ending)>,
) with scenarios {
  var lines = "vic begin\n", line_number = 2, is_after_return = false, stop: Int? = none
  for (line, ending) in typed {
    lines.add("{line.words}{ending.mark}")
    if is_after_return and line != :blank and stop is none { stop = line_number }
    is_after_return = ending == :cr
    if not is_after_return { line_number += 1 }
  }

  with_two_donors(() => {
    ran = run_lines(lines + "\nvic commit")
    if stop is some(at) {
      expect ran.exit_code == 2
      expect ran.stderr
        == "donors: stopped at line {at}: the line goes on after a carriage return\n"
    } else {
      expect ran.exit_code == 0
    }

    count = if stop is none { typed.sum(((line, _)) => line.pledge_count) } else { 0 }
    expect run_command("-s db show ada").stdout.count("  pledge ") == count
  })
}

test "references are compared exactly, and double quotes keep a detail whole" with scenarios {
  lines = """
    s begin
    s add a name="Pat O'Brien" address="Flat #4"
    s pledge a 5 ref 007
    s pledge a 5 ref 7
    s pledge a 5.00 ref 007
    s commit
    """
  stdout = """
    s: began at version 0
    s: committed version 1
      added a
      set a's name to "Pat O'Brien"
      set a's address to "Flat #4"
      pledged 5.00 under a, ref 007
      pledged 5.00 under a, ref 7
      already had pledge 007

    """
  with_no_store(() => {
    expect run_lines(lines) == CommandResult { stdout }
    expect run_command("-s db list --at 2")
      == CommandResult { exit_code: 1, stderr: "donors: the latest version is 1\n" }
  })
}
