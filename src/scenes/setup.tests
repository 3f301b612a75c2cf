// What the scenes share. A scene runs the real main on a simulated machine, with its store in db.
import server/scenarios { CommandResult, HostProcess, becomes_true, read_file, run_command }
import ../main

pub const two_donors = """
  sam begin
  sam add ada name=Ada email=ada@old.example
  sam add ada2 name=Ada email=ada@new.example
  sam pledge ada2 10
  sam commit

  """

// Each of these scripts makes one commit, on the store that `two_donors` leaves.
pub const merge_commit = "sam begin\nsam merge ada2 into ada\nsam commit"
pub const pledge_commit = "vic begin\nvic pledge ada2 5\nvic commit"
pub const card_commit = "vic begin\nvic pledge ada2 5 ref c1\nvic commit"

// The `add` makes a second run of this one harmless, if the first was saved.
pub const mixed_commit = """
  sam begin
  sam add bo
  sam pledge ada2 5
  sam merge ada2 into ada take email
  sam commit
  """

pub fn run_lines(lines: Str) -> CommandResult { run_command("-s db run", input: lines) }

pub fn type_until(process: HostProcess, lines: Str, reply: Str) {
  process.type_text(lines)
  expect becomes_true(1s, () => process.stdout().ends_with(reply))
}

pub fn journal_text() -> Text {
  read_file("db/donors.journal") else panic("the store has a journal")
}

fn with_files(files: [(Str, [u8])], scene: fn()) {
  scenarios.run(main.main, autostart: false, files: files, scene)
}

pub fn with_no_store(scene: fn()) { with_files([], scene) }

pub fn with_journal(journal: Str, scene: fn()) {
  with_files([("db/donors.journal", journal)], scene)
}

// Runs a scene on a store whose version 1 has two records for Ada. The file `setup` has its script.
pub fn with_two_donors(scene: fn()) {
  with_files([("setup", two_donors)], () => {
    expect run_command("-s db run setup").exit_code == 0
    scene()
  })
}
