// A journal that is damaged, replaced or short of a reported commit.
import random
import tasks
import server/scenarios {
  CommandResult, read_file, remove_file, run_command, start_command, write_file,
}
import ./clashes { one_clashing_edit }
import ./setup {
  journal_text, mixed_commit, pledge_commit, run_lines, two_donors, type_until, with_no_store,
  with_two_donors,
}

test "a damaged journal is refused, and left alone" with scenarios {
  with_two_donors(() => {
    expect run_lines(mixed_commit).exit_code == 0
    damaged = journal_text().replace("10.00", "90.00")
    write_file("db/donors.journal", damaged)
    expect run_command("-s db " + each("list", "history ada", "run setup"))
      == CommandResult { exit_code: 3, stderr: "donors: the journal is damaged at line 1\n" }
    expect journal_text() == damaged
  })
}

test "a script with no sessions fails on a damaged journal" with scenarios {
  with_two_donors(() => {
    write_file("db/donors.journal", "bad\n" + journal_text())
    expect run_lines("")
      == CommandResult { exit_code: 3, stderr: "donors: the journal is damaged at line 1\n" }
  })
}

test "a run stops, and writes nothing, if its store is put back to an earlier one" with scenarios {
  with_two_donors(() => {
    backup = journal_text()
    reported_backup = read_file("db/reported") else panic("a commit was reported")
    expect run_lines(mixed_commit).exit_code == 0
    volunteer = start_command("-s db run")
    type_until(volunteer, "vic begin\nvic pledge bo 5\n", "began at version 2\n")
    write_file("db/donors.journal", backup)
    write_file("db/reported", reported_backup)
    volunteer.type_text("vic commit\n")
    expect volunteer.wait_for_exit(1s) == 3
    expect volunteer.stderr() == "donors: the journal was replaced or cut short during this run\n"
    expect journal_text() == backup
  })
}

fn missing(reached: Int, reported: Int) -> CommandResult {
  CommandResult {
    exit_code: 3,
    stderr: "donors: commits are missing, as the journal is damaged, cut short or gone: "
      + "it reaches version {reached}, but version {reported} was reported\n",
  }
}

fn first_lines(text: Str, count: Size) -> Text { text.lines()[..count].join("\n") + "\n" }

test "a store that has lost its last line is refused" with scenarios {
  with_no_store(() => {
    expect run_lines(one_clashing_edit).exit_code == 1
    write_file("db/donors.journal", first_lines(journal_text(), 2))
    expect run_command("-s db list") == missing(2, 3)
  })
}

test "a store whose last block is zeroed is refused" with scenarios {
  with_two_donors(() => {
    expect run_lines("vic begin\nvic pledge ada 1\nvic commit\n".repeat(200)).exit_code == 0
    left = journal_text().first_bytes(journal_text().size - 4096) + "\u{0}".repeat(4096)
    write_file("db/donors.journal", left)
    expect run_command("-s db list") == missing(left.count("\n"), 201)
  })
}

// What can become of the journal's last bytes. Garbling leaves their newlines.
type Loss = cut | zeroed | garbled | all_newlines | file_gone

fn garble(byte: u8) -> u8 {
  if byte == '\n' { byte } else { '~' }
}

// Returns the number of whole lines that come before the loss.
fn lose(loss: Loss, count: Int) -> Int {
  whole = journal_text()
  start = whole.first_bytes(whole.size - count)
  end = whole.last_bytes(count)
  match loss {
    :cut => write_file("db/donors.journal", start)
    :zeroed => write_file("db/donors.journal", start + "\u{0}".repeat(count))
    :garbled => write_file("db/donors.journal", concat([start, end.bytes.map(garble)]))
    :all_newlines => write_file("db/donors.journal", start + "\n".repeat(count))
    :file_gone => {
      remove_file("db/donors.journal")
      return 0
    }
  }

  whole.lines().count(line => journal_text().contains(line + "\n"))
}

const every_command: List<Text> = [
  "list", "list --at 0", "show ada", "history ada", "run", "run setup",
]

test "however a journal's end is lost, every command says so and changes nothing" (
  loss: Loss,
  seed: u64,
) with scenarios {
  var rng = random.new(seed)
  reported = 1 + rng.below(4)
  with_two_donors(() => {
    for _ in 1..reported { expect run_lines(pledge_commit).exit_code == 0 }

    // Garbling just the last byte, a newline, would be no loss.
    reached = lose(loss, 2 + rng.below(journal_text().size - 1))
    left = read_file("db/donors.journal")
    for command in every_command {
      expect run_command("-s db {command}") == missing(reached, reported)
    }

    expect read_file("db/donors.journal") == left and read_file("db/discarded") is none
  })
}

test "a run that's already open stops at a loss, whichever run reported the commit" with scenarios {
  (loss, next_line) = (each(Loss.all), each("vic commit\n", "wes begin\n"))
  with_two_donors(() => {
    volunteer = start_command("-s db run")
    type_until(volunteer, "vic begin\nvic pledge ada 5\n", "began at version 1\n")
    first_size = journal_text().size
    expect run_lines(mixed_commit).exit_code == 0
    if each(false, true) { type_until(volunteer, "pat begin\n", "began at version 2\n") }

    reached = lose(loss, journal_text().size - first_size)
    (left, printed) = (read_file("db/donors.journal"), volunteer.stdout())
    volunteer.type_text(next_line)
    expect volunteer.wait_for_exit(1s) == 3
    expect volunteer.stderr() == missing(reached, 2).stderr and volunteer.stdout() == printed
    expect read_file("db/donors.journal") == left
  })
}

test "whatever else fails but the power, the loss of a reported commit is noticed" with scenarios {
  with_two_donors(() => {
    backup = journal_text()
    ran = simulate(except: [:power_loss], () => run_lines(mixed_commit))
    write_file("db/donors.journal", backup)
    if ran.stdout.contains("committed version") {
      expect run_command("-s db list") == missing(1, 2)
    }
  })
}

test "no fault or race makes a new store seem to have lost a commit" with scenarios {
  scripts = [two_donors, "pat begin\npat add bo\npat commit\npat begin\npat add cy\npat commit"]
  with_no_store(() => {
    results = simulate(() => tasks.map_index(3, at => {
      if scripts.get(at) is some(lines) { run_lines(lines) } else { run_command("-s db list") }
    }))

    expect results.all(result => not result.stderr.contains("missing"))
    expect run_lines("").exit_code == 0
  })
}

test "removing the file `reported` accepts a loss, and the next commit is protected again"
    with scenarios {
  with_two_donors(() => {
    backup = journal_text()
    expect run_lines(mixed_commit).exit_code == 0
    _ = lose(each(Loss.cut, :zeroed), 10)
    remove_file("db/reported")
    expect run_command("-s db list").stdout.starts_with("version 1: ")
    expect run_lines(mixed_commit).exit_code == 0 and read_file("db/discarded") is not none

    write_file("db/donors.journal", backup)
    expect run_command("-s db list") == missing(1, 2)
  })
}

test "a torn `reported` brings a warning, until the next commit mends it" with scenarios {
  with_two_donors(() => {
    listed = run_command("-s db list")
    write_file("db/reported", each("\u{0}".repeat(4096), "00000000\t9\n", "9"))
    expect run_command("-s db list") == CommandResult {
      ..listed,
      stderr: "donors: the file `reported` is damaged, so a loss can't be noticed until the next commit\n",
    }

    expect run_lines(mixed_commit).exit_code == 0
    _ = lose(:cut, 1)
    expect run_command("-s db list") == missing(1, 2)
  })
}
