// The one file that a store keeps its commits in. Any number of runs can share it. Each takes a
// short turn, in which it reads what the others have added, and may then add a commit.
//
// A commit is synced before the next is written, so a crash can only tear the last line. A bad line
// anywhere else is damage, and the journal is then refused and left as it is. So is a journal that
// stops short of the last commit that was reported.
import crc
import io
import ./changes { Version }
import ./records { Commit }
import ./reported

pub type Trouble =
  | damaged(line: Int)
  | missing(reached: Version, last_reported: Version)
  | replaced               // by something that doesn't begin with what this run has read
  | unconfirmed(io.Error)  // a commit was being written, and may or may not have been saved

// How much of the journal has been read, and a checksum of it.
type Progress { version: Version = 0, end: Size = 0, checksum: u32 = 0 }

fn Progress.pass(edit self, line: [u8]) {
  @version += 1
  @end += line.size + 1
  @checksum = crc.crc32c(crc.crc32c(@checksum, line), "\n")
}

// Passes on each whole commit in the part that hasn't been read yet, which has to reach the last
// one that was reported. `apply` returns whether a commit made sense.
fn Progress.read_on(edit self, unread: [u8], last_reported: Version, apply: fn(Commit) -> Bool) {
  claim if succeeds { @version >= last_reported }

  @read_lines(unread, apply) catch Trouble.damaged(line) {
    // Damage that takes in the last reported commit is a lost end, whatever newlines it has.
    if @version >= last_reported or records.has_version(unread, last_reported) {
      fail Trouble.damaged(line)
    }
  }

  if @version < last_reported { fail Trouble.missing(@version, last_reported) }
}

fn Progress.read_lines(edit self, unread: [u8], apply: fn(Commit) -> Bool) {
  var rest = unread
  while rest.cut('\n') is (line, some(after)) {
    damage = Trouble.damaged(@version + 1)
    body = records.checked_body(line) else {
      if not after.is_empty() or records.ends_with_record(line) { fail damage }
      return
    }

    commit = records.decode(body) else fail damage
    if commit.version != @version + 1 or not apply(commit) { fail damage }
    @pass(line)
    rest = after
  }
}

fn Progress.is_start_of(self, file: io.File) -> Bool {
  var checksum: u32 = 0
  file.read_with(max_bytes: @end, piece => checksum = crc.crc32c(checksum, piece))
  file.size() >= @end and checksum == @checksum
}

fn path_in(folder: Path) -> Path { "{folder}/donors.journal" }

// Fails if the journal's file is gone, and reported commits with it. This comes before opening it,
// which may make an empty one.
fn check_not_gone(folder: Path) {
  if io.stat(path_in(folder)) is not none { return }

  // No lock is held, so another run may make the store and commit between the two looks.
  last_reported = reported.read(folder) else 0
  if last_reported > 0 and io.stat(path_in(folder)) is none {
    fail Trouble.missing(0, last_reported)
  }
}

// Returns what the journal holds between two turns, and the last version that had been reported by
// then. Other runs only wait while it's copied.
fn contents_of(folder: Path) -> (List<u8>, Version) {
  check_not_gone(folder)
  file = io.open(path_in(folder))
  file.lock(shared: true)

  // A run may have been killed before its sync, and nobody may rely on its commit until it's safe.
  // A disk that can't be written to has nothing to sync.
  file.sync() catch io.Error { reason: :read_only | :unsupported | :invalid, .. } {}
  contents = file.read_all()
  last_reported = reported.read(folder)
  file.unlock()
  if last_reported is none {
    io.print_error(
      "donors: the file `reported` is damaged, so a loss can't be noticed until the next commit"
    )
  }

  (contents, last_reported else 0)
}

// Passes on every commit, and changes nothing.
pub fn read(folder: Path, apply: fn(Commit) -> Bool) {
  claim if succeeds {
    last reported.read returned found
      and any Progress.read_on(_, _, wanted, _) returned _ { wanted == (found else 0) }
  }

  (contents, last_reported) = contents_of(folder)
  var progress = Progress {}
  progress.read_on(contents, last_reported, apply)
  if progress.end < contents.size {
    io.print_error("donors: ignoring an incomplete commit after version {progress.version}")
  }
}

pub unique type Journal { folder: Path, progress: Progress, bookmark: io.Bookmark? }

// Other runs wait until this is dropped.
pub unique type Turn { file: io.Appender }

pub fn Journal.open(folder: Path) -> Journal {
  io.make_private_folders(folder)
  check_not_gone(folder)
  _ = io.open_to_write(path_in(folder))  // This syncs its name, so readers only sync its bytes.
  Journal { folder, progress: Progress {}, bookmark: none }
}

// Passes on the commits that are there already, so that this run's first turn is short too.
pub fn Journal.read_ahead(edit self, apply: fn(Commit) -> Bool) {
  require @progress.end == 0

  (contents, last_reported) = contents_of(@folder)
  @progress.read_on(contents, last_reported, apply)
}

// Waits for a turn, and passes on the commits that this run hasn't seen.
pub fn Journal.take_turn(edit self, apply: fn(Commit) -> Bool) -> Turn {
  // Nobody gets a turn at a journal that falls short of `reported`, and nothing is cut from one.
  claim if succeeds {
    last reported.read returned found and @progress.version >= (found else 0)
  }

  claim before Journal.discard_torn_end(_, _) { Progress.read_on returned _ }

  check_not_gone(@folder)
  var file = io.open_appender(path_in(@folder), @bookmark.take())
  last_reported = reported.read(@folder) else 0
  if file.change is :other and not @progress.is_start_of(file.file) {
    // If the journal has lost reported commits, that's the trouble to tell of.
    var afresh = Progress {}
    afresh.read_on(file.file.read_all(), last_reported, _ => true) catch Trouble.damaged(_) {}
    fail Trouble.replaced
  }

  has_news = file.size > @progress.end
  @progress.read_on(file.file.reader(@progress.end).read_all(), last_reported, apply)
  if file.size > @progress.end { @discard_torn_end(edit file) }

  // Another run may have been killed before its sync, and nothing may be built on that until it's
  // safe.
  if has_news { file.sync() }
  Turn { file }
}

// A torn commit was never reported as saved. But if `reported` is behind, decay in the last line
// looks the same, so the bytes are kept for someone to look at.
fn Journal.discard_torn_end(self, edit file: io.Appender) {
  claim before io.Appender.cut_to(_, size) { size == @progress.end and io.append_lines returned _ }

  torn = file.file.reader(@progress.end).read_all()
  io.append_lines("{@folder}/discarded", concat([torn.trim_end(), "\n"]))
  file.cut_to(@progress.end)
  io.print_error(
    "donors: moved an incomplete commit after version {@progress.version} to the file `discarded`"
  )
}

// Returns once the commit would survive a power cut, and its loss would be noticed.
pub fn Journal.append(edit self, edit turn: Turn, commit: Commit) {
  require commit.version == @progress.version + 1
  claim if succeeds { io.Appender.sync returned _ }

  // Its version is noted before anyone hears of it, and never before its line is safe.
  claim if succeeds { reported.write returned _ }
  claim before reported.write(_, version) {
    version == commit.version and io.Appender.sync returned _
  }

  claim if succeeds {
    turn.file.added == old turn.file.added + records.encode(commit).bytes
      and turn.file.synced_size == turn.file.size
  }

  // This is opened first, so that nothing is saved if it can't be.
  reported_file = reported.open(@folder)
  line = records.encode(commit)
  {
    turn.file.add(line)
    turn.file.sync()
    reported.write(reported_file, commit.version)
  } catch error {
    fail Trouble.unconfirmed(error)
  }

  @progress.pass(line.trim_end())
}

pub fn Journal.end_turn(edit self, take turn: Turn) { @bookmark = turn.file.into_bookmark() }
