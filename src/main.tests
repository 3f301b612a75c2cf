// The commands that read a store. The scenes on other subjects are in scenes/.
import server/scenarios { CommandResult, run_command }
import ./scenes/setup { merge_commit, run_lines, with_two_donors }

test "list and show read the latest version, or any earlier one" with scenarios {
  merged = """
    version 2: ada2 is merged into ada, who has 10.00 in 1 pledge
      name "Ada"
      email "ada@old.example"
      also known as ada2
      pledge ada2@1 of 10.00 under ada2, in version 1

    """
  with_two_donors(() => {
    before = run_command("-s db list")
    expect run_lines(merge_commit).exit_code == 0
    expect run_command("-s db list --at 1") == before
    expect run_command("-s db list").stdout
      == "version 2: 1 donor, 10.00 in 1 pledge\n  ada \"Ada\": 10.00 in 1 pledge\n"
    expect run_command("-s db show ada2") == CommandResult { stdout: merged }
  })
}

test "a donor, a version or a store that isn't there is reported" with scenarios {
  with_two_donors(() => {
    expect run_command("-s db show ada --at 0")
      == CommandResult { exit_code: 1, stderr: "donors: there is no donor ada\n" }
    expect run_command("-s db list --at 2")
      == CommandResult { exit_code: 1, stderr: "donors: the latest version is 1\n" }
    expect run_command("-s other list") == CommandResult {
      exit_code: 3,
      stderr: "donors: \"other/donors.journal\": no such file or folder\n",
    }
  })
}

test "a history follows an identity through merges and undos, and leaves out the rest"
    with scenarios {
  lines = """
    vic begin
    sam begin
    sam merge ada2 into ada take email
    sam add king
    sam merge ada into king
    sam pledge king 1
    sam commit
    vic pledge ada2 25
    vic commit
    """
  merged = """
    version 1, sam: added ada2
    version 1, sam: set ada2's name to "Ada"
    version 1, sam: set ada2's email to "ada@new.example"
    version 1, sam: pledged 10.00 under ada2
    version 2, sam: merged ada2 into ada, taking email "ada@new.example"
    version 2, sam: merged ada into king, taking name "Ada", taking email "ada@new.example"
    version 3, vic: pledged 25.00 under ada2, forwarded to king

    """
  separated = """
    version 4, pat: separated ada2 from ada, returning ada's email to "ada@old.example", returning king's email to ""

    """
  king = """
    version 2, sam: added king
    version 2, sam: merged ada into king, taking name "Ada", taking email "ada@new.example"
    version 2, sam: pledged 1.00 under king
    version 3, vic: pledged 25.00 under ada2, forwarded to king

    """
  with_two_donors(() => {
    expect run_lines(lines).exit_code == 0
    expect run_command("-s db history ada2")
      == CommandResult { stdout: merged + "ada2 forwards to ada, and then to king\n" }

    expect run_lines("pat begin\npat undo ada2\npat commit").exit_code == 0
    expect run_command("-s db history ada2").stdout == merged + separated + "ada2 is a live donor\n"
    expect run_command("-s db history king").stdout == king + separated + "king is a live donor\n"
    expect run_command("-s db history bo")
      == CommandResult { exit_code: 1, stderr: "donors: there is no donor bo\n" }
  })
}
