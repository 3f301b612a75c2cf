import system { FakeDisk }

with Fs, Disk, FileInfo, FileControl = FakeDisk.new()

const file_name = "store/donors.journal"

fn commit_of(version: Version) -> Commit {
  Commit { version, session: "ann", changes: [:add("d{version}")] }
}

fn line_of(version: Version) -> Text { records.encode(commit_of(version)) }

// Adds a commit, and returns the versions that the turn caught up on.
fn Journal.add(edit self, version: Version) -> List<Version> {
  var seen = List<Version>()
  var turn = @take_turn(commit => {
    seen.push(commit.version)
    true
  })

  @append(edit turn, commit_of(version))
  @end_turn(turn)
  seen
}

fn versions() -> List<Version> {
  var seen = List<Version>()
  read("store", commit => {
    seen.push(commit.version)
    true
  })

  seen
}

fn write_journal(contents: [u8]) {
  io.make_folders("store")
  io.save(file_name, contents)
}

test "each run reads what the others have added, once" {
  var first = Journal.open("store"), second = Journal.open("store")
  expect first.add(1) == [] and first.add(2) == []
  expect second.add(3) == [1, 2]
  expect first.add(4) == [3]
  expect versions() == [1, 2, 3, 4]
}

test "another run can commit while a reader goes through the journal" {
  write_journal(line_of(1) + line_of(2) + each("", "torn"))
  var journal = Journal.open("store"), seen = List<Version>()
  read("store", commit => {
    if commit.version == 1 {
      _ = io.lock(file_name, wait: 1s)
      _ = journal.add(3)
    }

    seen.push(commit.version)
    true
  })

  expect seen == [1, 2] and versions() == [1, 2, 3]
}

test "another run can commit while a new one reads ahead, and the new one then catches up" {
  write_journal(line_of(1) + each("", "torn"))
  var starting = Journal.open("store"), other = Journal.open("store")
  starting.read_ahead(commit => {
    _ = io.lock(file_name, wait: 1s)
    _ = other.add(2)
    commit.version == 1
  })

  expect starting.add(3) == [2] and versions() == [1, 2, 3]
}

test "a commit that has been read outlasts a power cut, though its run was killed before its sync" {
  write_journal(line_of(1))
  var killed = io.open_appender(file_name)
  killed.add(line_of(2))
  _ = take killed

  expect versions() == [1, 2]
  Disk.restart(each(0..10))
  expect versions() == [1, 2]
}

test "a commit that was cut short anywhere is set aside" {
  torn = line_of(2).first_bytes(each(1..line_of(2).size))
  write_journal(line_of(1) + torn)
  expect versions() == [1]

  var journal = Journal.open("store")
  expect journal.add(2) == [1] and versions() == [1, 2]
  expect io.read_text("store/discarded") == torn.trim_end() + "\n"
}

test "a changed byte in the last line never reaches a reader, and the line is kept" {
  var last = line_of(2).into_bytes()
  last[each(0..last.size)] ^= 1
  write_journal(concat([line_of(1), last]))

  var journal = Journal.open("store")
  expect versions() == [1]
  expect journal.add(2) == [1] and versions() == [1, 2]
  expect io.read("store/discarded") == concat([last.trim_end(), "\n"])
}

test "a last line that has a good checksum but isn't a commit is damage, and nothing is cut" {
  body = `{"version":2,"session":"ann","changes":["from a later release"]}`
  contents = "{line_of(1)}{Int(crc.crc32c(0, body)).hex(8)}\t{body}\n"
  write_journal(contents)

  var journal = Journal.open("store")
  expect journal.add(2) fails Trouble.damaged(2)
  expect io.read_text(file_name) == contents
}

test "a changed byte before the last line is damage, and nothing is cut" {
  var contents = (line_of(1) + line_of(2)).into_bytes()
  contents[each(0..line_of(1).size)] ^= 1
  write_journal(contents)

  var journal = Journal.open("store")
  expect versions() fails Trouble.damaged(1)
  expect journal.add(3) fails Trouble.damaged(1)
  expect io.read(file_name) == contents
}

test "a missing or repeated line is damage" {
  write_journal(line_of(1) + line_of(each(1, 3)))
  expect versions() fails Trouble.damaged(2)
}

test "a run notices when its journal is swapped for another, but not for a copy" {
  var journal = Journal.open("store")
  _ = journal.add(1)
  write_journal(line_of(1) + line_of(2))
  expect journal.add(3) == [2]

  other = each(records.encode(Commit { ..commit_of(1), session: "bob" }), "bad\n")
  write_journal(other + line_of(2) + line_of(3))
  expect journal.add(4) fails Trouble.replaced

  write_journal(line_of(1))
  expect journal.add(4) fails Trouble.missing(1, 3)

  write_journal((line_of(1) + line_of(2) + line_of(3)).replace("ann", "bob"))
  expect journal.add(4) fails Trouble.missing(0, 3)
}

test "a changed byte in a last line that was reported is a loss, and nothing is cut" {
  var journal = Journal.open("store")
  _ = journal.add(1)
  var contents = line_of(1).into_bytes()
  contents[each(0..contents.size)] ^= 1
  write_journal(contents)

  expect versions() fails Trouble.missing(0, 1)
  expect journal.add(2) fails Trouble.missing(0, 1)
  expect io.read(file_name) == contents
}

test "what follows the last reported commit is no loss" {
  var journal = Journal.open("store")
  _ = journal.add(1)
  write_journal(line_of(1) + "garbage\nwith a newline")
  expect versions() fails Trouble.damaged(2)

  write_journal(line_of(1) + line_of(2) + "torn")
  expect versions() == [1, 2] and journal.add(3) == [2]
}

test "nothing is saved if `reported` can't be written" {
  var journal = Journal.open("store")
  var turn = journal.take_turn(_ => true)
  Fs.denied = ["store/reported"]
  expect journal.append(edit turn, commit_of(1)) fails io.Error { reason: :denied, .. }
  expect io.read(file_name).is_empty()
}
