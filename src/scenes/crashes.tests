// Kills, power cuts and disk errors during a commit.
import server/scenarios { check_all_or_nothing, power_loss, run_command, write_file }
import ./setup { journal_text, mixed_commit, run_lines, two_donors, with_no_store, with_two_donors }

// A kill or a power cut may leave this a version behind the journal.
const may_lag: List<Text> = ["db/reported"]

test "whatever fails, a commit is saved whole or not at all" with scenarios {
  reads: List<Text> = ["-s db list", "-s db show ada2"]
  with_two_donors(() => {
    check_all_or_nothing("-s db run", input: mixed_commit, reads: reads, ignored_files: may_lag)
  })
}

test "whatever fails, a commit of several disk blocks is saved whole or not at all" with scenarios {
  long = mixed_commit.replace("sam commit", "sam set ada address={"x".repeat(9000)}\nsam commit")
  reads: List<Text> = ["-s db list", "-s db show ada"]
  with_two_donors(() => {
    check_all_or_nothing("-s db run", input: long, reads: reads, ignored_files: may_lag)
  })
}

test "whatever fails, a commit that follows a torn one is saved whole or not at all"
    with scenarios {
  with_two_donors(() => {
    write_file("db/donors.journal", journal_text() + "1234abcd\t\{\"vers")
    check_all_or_nothing("-s db run", input: mixed_commit, reads: ["-s db list"], ignored_files: [
      "db/discarded",
      "db/reported",
    ])
  })
}

test "whatever became of a run, all that a command shows afterward outlasts a power cut"
    with scenarios {
  look = "-s db " + each("list", "show ada2", "history ada2", "run look")
  with_two_donors(() => {
    write_file("look", "pat begin\npat list")
    _ = simulate(() => run_lines(mixed_commit))
    shown = run_command(look)
    expect shown.exit_code == 0
    power_loss()
    expect run_command(look).stdout == shown.stdout
  })
}

test "whatever became of a store's first commit, what's shown afterward outlasts a power cut"
    with scenarios {
  with_no_store(() => {
    _ = simulate(() => run_lines(two_donors))
    shown = run_command("-s db show ada2")
    power_loss()
    expect run_command("-s db show ada2").stdout == shown.stdout
  })
}
