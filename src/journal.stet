// The one file that a store keeps its commits in. Any number of runs can share it. Each takes a
// short turn, in which it reads what the others have added, and may then add a commit.
//
// A commit is synced before the next is written, so a crash can only tear the last line. A bad line
// anywhere else is damage, and the journal is then refused and left as it is.
import crc
import io
import ./changes { Version }
import ./records { Commit }

pub type Trouble =
  | damaged(line: Int)
  | replaced               // by something that doesn't begin with what this run has read
  | unconfirmed(io.Error)  // a commit was being written, and may or may not have been saved

// How much of the journal has been read, and a checksum of it.
type Progress { version: Version = 0, end: Size = 0, checksum: u32 = 0 }

fn Progress.pass(edit self, line: [u8]) {
  @version += 1
  @end += line.size + 1
  @checksum = crc.crc32c(crc.crc32c(@checksum, line), "\n")
}

// Passes on each whole commit in the part that hasn't been read yet. `apply` returns whether it
// made sense.
fn Progress.read_on(edit self, unread: [u8], apply: fn(Commit) -> Bool) {
  var rest = unread
  while rest.cut('\n') is (line, some(after)) {
    damage = Trouble.damaged(@version + 1)
    body = records.checked_body(line) else {
      if not after.is_empty() or records.ends_with_record(line) { fail damage }
      return
    }

    commit = records.decode(body) else fail damage
    if commit.version != @version + 1 or not apply(commit) { fail damage }
    @pass(line)
    rest = after
  }
}

fn Progress.is_start_of(self, file: io.File) -> Bool {
  var checksum: u32 = 0
  file.read_with(max_bytes: @end, piece => checksum = crc.crc32c(checksum, piece))
  file.size() >= @end and checksum == @checksum
}

fn path_in(folder: Path) -> Path { "{folder}/donors.journal" }

// Returns what the journal holds between two turns. Other runs only wait while it's copied.
fn contents_of(folder: Path) -> List<u8> {
  file = io.open(path_in(folder))
  file.lock(shared: true)

  // A run may have been killed before its sync, and nobody may rely on its commit until it's safe.
  // A disk that can't be written to has nothing to sync.
  file.sync() catch io.Error { reason: :read_only | :unsupported | :invalid, .. } {}
  contents = file.read_all()
  file.unlock()
  contents
}

// Passes on every commit, and changes nothing.
pub fn read(folder: Path, apply: fn(Commit) -> Bool) {
  contents = contents_of(folder)
  var progress = Progress {}
  progress.read_on(contents, apply)
  if progress.end < contents.size {
    io.print_error("donors: ignoring an incomplete commit after version {progress.version}")
  }
}

pub unique type Journal { folder: Path, progress: Progress, bookmark: io.Bookmark? }

// Other runs wait until this is dropped.
pub unique type Turn { file: io.Appender }

pub fn Journal.open(folder: Path) -> Journal {
  io.make_private_folders(folder)
  _ = io.open_to_write(path_in(folder))  // This syncs its name, so readers only sync its bytes.
  Journal { folder, progress: Progress {}, bookmark: none }
}

// Passes on the commits that are there already, so that this run's first turn is short too.
pub fn Journal.read_ahead(edit self, apply: fn(Commit) -> Bool) {
  require @progress.end == 0

  @progress.read_on(contents_of(@folder), apply)
}

// Waits for a turn, and passes on the commits that this run hasn't seen.
pub fn Journal.take_turn(edit self, apply: fn(Commit) -> Bool) -> Turn {
  var file = io.open_appender(path_in(@folder), @bookmark.take())
  if file.change is :other and not @progress.is_start_of(file.file) { fail Trouble.replaced }

  has_news = file.size > @progress.end
  @progress.read_on(file.file.reader(@progress.end).read_all(), apply)
  if file.size > @progress.end { @discard_torn_end(edit file) }

  // Another run may have been killed before its sync, and nothing may be built on that until it's
  // safe.
  if has_news { file.sync() }
  Turn { file }
}

// A torn commit was never reported as saved. But decay in the last line looks the same, so the
// bytes are kept for someone to look at.
fn Journal.discard_torn_end(self, edit file: io.Appender) {
  claim before io.Appender.cut_to(_, size) { size == @progress.end and io.append_lines returned _ }

  torn = file.file.reader(@progress.end).read_all()
  io.append_lines("{@folder}/discarded", concat([torn.trim_end(), "\n"]))
  file.cut_to(@progress.end)
  io.print_error(
    "donors: moved an incomplete commit after version {@progress.version} to the file `discarded`"
  )
}

// Returns once the commit would survive a power cut.
pub fn Journal.append(edit self, edit turn: Turn, commit: Commit) {
  require commit.version == @progress.version + 1
  claim if succeeds { io.Appender.sync returned _ }
  claim if succeeds {
    turn.file.added == old turn.file.added + records.encode(commit).bytes
      and turn.file.synced_size == turn.file.size
  }

  line = records.encode(commit)
  {
    turn.file.add(line)
    turn.file.sync()
  } catch error {
    fail Trouble.unconfirmed(error)
  }

  @progress.pass(line.trim_end())
}

pub fn Journal.end_turn(edit self, take turn: Turn) { @bookmark = turn.file.into_bookmark() }
