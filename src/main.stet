// The `donors` command.
import cli
import io
import system
import ./changes { Refusal, Version }
import ./history
import ./journal { Trouble }
import ./report
import ./reported
import ./runner { Runner }
import ./script { Mistake }
import ./snapshot { Snapshot }
import ./store

// Keeps a charity's donors and pledges, and merges duplicates while sessions still use them.
data Options {
  store: cli.File,  // the folder that holds the data
  command: Command,
}

type Command =
  | run(script: cli.File?)  // run a script of sessions, from a file or standard input
  | list(When)              // list the live donors, and what they've pledged
  | show(id: Text, When)    // show a donor's details and pledges
  | history(id: Text)       // show all that has happened to an identity

data When {
  at: Version?,  // as it was at this version
}

Options is cli.Cli { store as "-s --store DIR", command as "COMMAND" }
When is cli.Cli { at as "--at VERSION" }

// Only a checked commit is added to the journal, and only a torn end is taken from it.
claim never uses journal.Journal.append except [store.Store.commit]
claim never uses reported.write except [journal.Journal.append]

claim never uses files except [
  files.read,
  io.File.lock,
  io.File.unlock,
  io.File.sync,
  io.make_private_folders,
  io.open_to_write,
  journal.Journal.append,
  journal.Journal.discard_torn_end,
  io.open_appender,
  io.Appender.sync,
  io.Appender.into_bookmark,
]

// A writer's turn is never unlocked early.
claim never uses io.File.unlock except [journal.contents_of]

// Redoing a journal is slow, so no reader keeps other runs waiting meanwhile.
claim before store.redo(_, _, _) {
  if io.File.lock(shared: true) called { io.File.unlock returned _ }
}

const exit_refused: u8 = 1
const exit_bad_input: u8 = 2
const exit_trouble: u8 = 3

type Failure = bad_input(Text) | no_version(latest: Version) | output_lost(io.Error)

fn print(text: Str) {
  if text.is_empty() { return }
  io.write_stdout(text) catch error { fail Failure.output_lost(error) }
}

// Each line is answered before the next is read, so a person can type the script as it runs.
fn run_script(folder: Path, file: cli.File?) -> u8 {
  var input = io.reader_or_stdin(file?.path()) catch error { fail Failure.bad_input("{error}") }
  var runner = Runner.open(folder), line_number = 0
  while (input.read_line() catch error { fail Failure.bad_input("{error}") }) is some(line) {
    line_number += 1
    {
      if script.parse(line) is some(statement) { print(runner.run(statement, line_number)) }
    } catch Mistake(mistake) {
      print(runner.finish())
      fail Failure.bad_input("stopped at line {line_number}: {mistake.message}")
    }
  }

  print(runner.finish())
  if runner.has_refused { exit_refused } else { 0 }
}

fn snapshot_at(folder: Path, when: When) -> Snapshot {
  snapshot = store.read(folder, when.at, (_, _, _) => {})
  if when.at is some(version) and version > snapshot.version {
    fail Failure.no_version(snapshot.version)
  }

  snapshot
}

fn run(options: Options) -> u8 {
  folder = options.store.path()
  match options.command {
    :run(file) => return run_script(folder, file)
    :history(id) => print(history.of(folder, id))
    :list(when) => {
      snapshot = snapshot_at(folder, when)
      print("version {snapshot.version}: {report.donors(snapshot)}")
    }
    :show(id, when) => {
      snapshot = snapshot_at(folder, when)
      print("version {snapshot.version}: {report.donor(snapshot, id, snapshot.version)}")
    }
  }

  0
}

fn trouble_message(trouble: Trouble) -> Text {
  match trouble {
    :damaged(line) => "the journal is damaged at line {line}"
    :missing(reached, last_reported) =>
      "commits are missing, as the journal is damaged, cut short or gone: "
        + "it reaches version {reached}, but version {last_reported} was reported"
    :replaced => "the journal was replaced or cut short during this run"
    :unconfirmed(error) => "a commit may not have been saved, so look before repeating it: {error}"
  }
}

fn complain(exit_code: u8, message: Str) -> u8 {
  io.report(exit_code, "donors: {system.unquoted_line(message)}")
}

fn main() -> u8 {
  options = cli.read<Options>("donors") catch error { return cli.report(error) }
  run(options) catch failure {
    match failure {
      Failure(:bad_input(message)) => complain(exit_bad_input, message)
      Failure(:no_version(latest)) => complain(exit_refused, "the latest version is {latest}")
      Refusal(refusal) => complain(exit_refused, report.refusal(refusal))
      Failure(:output_lost(error)) => complain(exit_trouble, "output was lost: {error}")
      Trouble(trouble) => complain(exit_trouble, trouble_message(trouble))
      io.Error(error) => complain(exit_trouble, "{error}")
    }
  }
}
