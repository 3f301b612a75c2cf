// Several runs that use one store at the same time.
import tasks
import server/scenarios { check_concurrent, power_loss, run_command, start_command, write_file }
import ./setup { card_commit, merge_commit, pledge_commit, run_lines, type_until, with_two_donors }

test "a session stays open in one run while another run merges its donor" with scenarios {
  with_two_donors(() => {
    volunteer = start_command("-s db run")
    type_until(volunteer, "vic begin\nvic pledge ada2 5\n", "began at version 1\n")
    expect run_lines(merge_commit).exit_code == 0
    type_until(
      volunteer,
      "vic commit\n",
      "version 3\n  pledged 5.00 under ada2, forwarded to ada\n",
    )
    volunteer.close_input()
    expect volunteer.wait_for_exit(1s) == 0
  })
}

// Scripts that may run at the same time.
table Rival | lines: Str {
  merging   | merge_commit
  reversing | "pat begin\npat merge ada into ada2\npat commit"
  pledging  | pledge_commit
}

test "a reader sees all of a commit or none of it" (rival: Rival) with scenarios {
  with_two_donors(() => {
    write_file("rival", rival.lines)
    check_concurrent("-s db run rival", "-s db history ada2")
    check_concurrent("-s db history ada2", "-s db run rival")
  })
}

// Runs all the rivals at once, and returns whether each was told that it had committed.
fn race_rivals() -> List<Bool> {
  tasks.map_index(
    Rival.all.size,
    at => run_lines(Rival.all[at].lines).stdout.contains("committed version"),
  )
}

test "of three runs at once, the pledge and just one of two opposite merges are saved"
    with scenarios {
  with_two_donors(() => {
    [merged, reversed, pledged] =
      simulate(only: [], race_rivals) else panic("there are three rivals")
    expect merged != reversed

    // A volunteer is only turned away who began after ada2 was merged.
    expect pledged or merged
    total = if pledged {
      "version 3: 1 donor, 15.00 in 2"
    } else {
      "version 2: 1 donor, 10.00 in 1"
    }

    expect run_command("-s db list").stdout.starts_with(total)
  })
}

test "whatever fails while three runs race, all that was reported outlasts a power cut"
    with scenarios {
  with_two_donors(() => {
    [merged, reversed, pledged] = simulate(race_rivals) else panic("there are three rivals")
    power_loss()

    history = run_command("-s db history ada2")
    expect history.exit_code == 0
    expect history.stdout.count(": merged ") <= 1 and history.stdout.count("pledged 5.00") <= 1
    if merged { expect history.stdout.contains("merged ada2 into ada") }
    if reversed { expect history.stdout.contains("merged ada into ada2") }
    if pledged { expect history.stdout.contains("pledged 5.00") }
  })
}

test "whatever fails, a reference that three runs enter at once is counted once" with scenarios {
  with_two_donors(() => {
    results = simulate(() => tasks.map_index(3, _ => run_lines(card_commit)))
    expect results.count(result => result.stdout.contains("committed version")) <= 1
    power_loss()

    again = run_lines(card_commit)
    expect again.exit_code == 0
    if results.any(result => result.stdout.contains(" c1")) {
      expect again.stdout.ends_with("already had pledge c1\n")
    }

    expect run_command("-s db list").stdout.starts_with("version 2: 2 donors, 15.00 in 2 pledges")
  })
}

test "of three runs that correct one pledge at once, none overwrites what it hadn't seen"
    with scenarios {
  with_two_donors(() => {
    replies = simulate(
      only: [],
      () => tasks.map_index(
        3,
        at => run_lines("s begin\ns amend ada2@1 {at + 1}\ns commit").stdout,
      ),
    )
    saved = replies.filter(reply => reply.contains("committed version"))
    expect not saved.is_empty()
    for version in 1..=saved.size {
      expect saved.count(
        reply => reply.starts_with(
          "s: began at version {version}\ns: committed version {version + 1}\n"
        )
      ) == 1
    }

    expect replies.count(reply => reply.contains("ada2@1 was corrected")) == 3 - saved.size
  })
}

test "of a removal and a pledge that race for one donor, just one is saved" with scenarios {
  scripts = ["sam begin\nsam remove ada\nsam commit", "vic begin\nvic pledge ada 5\nvic commit"]
  with_two_donors(() => {
    codes = simulate(only: [], () => tasks.map_index(2, at => run_lines(scripts[at]).exit_code))
    expect codes.sorted() == [0, 1]
    total = if codes[0] == 0 {
      "1 donor, 10.00 in 1 pledge"
    } else {
      "2 donors, 15.00 in 2 pledges"
    }

    expect run_command("-s db list").stdout.starts_with("version 2: {total}\n")
  })
}
