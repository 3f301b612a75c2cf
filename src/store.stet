// The engine: the latest snapshot in memory, kept in step with the journal on disk.
import ./changes { Event, Refusal, Version }
import ./commit_terms { donors_unchanged, is_batch, may_refuse_batch }
import ./journal { Journal, Turn }
import ./outcome { Outcome }
import ./records { Commit }
import ./session { Session }
import ./snapshot { Snapshot }

pub unique type Store { journal: Journal, latest: Snapshot }
  // Whatever other runs have written, no identity or pledge is ever dropped.
  claim every method { @latest.keeps(old @latest) }

  // Nor does a detail change without its date.
  claim every method { @latest.dates_changes(old @latest, (old @latest).version) }

// Whether the store has all that this session began with, and can tell which details have changed.
pub spec fn Store.follows(self, session: Session) -> Bool {
  @latest.keeps(session.start) and @latest.dates_changes(session.start, session.began)
}

// Whether the latest version gives grounds to refuse this session's batch, for that reason.
pub spec fn Store.may_refuse(self, session: Session, reason: Refusal) -> Bool {
  may_refuse_batch(session.changes, @latest, reason)
}

// Opens the store in this folder, and makes it if it's missing.
pub fn Store.open(folder: Path) -> Store {
  // Whoever holds a store has read its journal to the end, whatever they go on to do.
  claim if succeeds { Journal.take_turn returned _ }

  // Other runs wait during a turn, so most of that is done beforehand.
  claim before Journal.take_turn(_, _) { Journal.read_ahead returned _ }

  var journal = Journal.open(folder), latest = Snapshot.new()
  journal.read_ahead(commit => redo(edit latest, commit, (_, _) => {}))

  var store = Store { journal, latest }
  store.catch_up()
  store
}

// Begins a session that sees all that any run has committed so far.
pub fn Store.begin(edit self, name: Str) -> Session {
  claim if succeeds {
    identical(result.start, @latest.next()) and result.changes.is_empty()
  }

  @catch_up()
  Session.begin(name, @latest)
}

fn Store.catch_up(edit self) {
  turn = @take_turn()
  @journal.end_turn(turn)
}

// Saves a session's changes as the next version, apart from repeats and the pledges, edits and
// corrections that are refused alone. Or else it fails with a Refusal, and saves nothing.
pub fn Store.commit(edit self, session: Session) -> Outcome {
  // What's written is what the check let through. `redo` makes the same version from it.
  claim before Journal.append(_, _, commit) {
    last Session.commit(checked, latest) returned outcome
      and identical(checked, session)
      and commit.session == session.name
      and commit.changes == outcome.saved
      and not commit.changes.is_empty()
      and commit.version == latest.version + 1
      and identical(latest.next().after_all(commit.changes), some(outcome.snapshot))
  }

  // Nobody is merged or removed whose details aren't those that the session began with.
  claim before Journal.append(_, _, _) {
    last Session.commit(_, latest) returned _
      and if (old self).follows(session) {
        donors_unchanged(session.changes, session.start, latest)
      }
  }

  // No other run can get in between the check and the write.
  claim before Session.commit(_, _) { Journal.take_turn returned _ }
  claim before Journal.append(_, _, _) { Journal.end_turn never called }
  claim Journal.take_turn.calls.size <= 1

  // It's written once, or not at all if it's refused, and that version is the one reported.
  claim Journal.append.calls.size <= 1
  claim if fails Refusal { Journal.append never called }
  claim if succeeds {
    last Session.commit returned outcome and identical(outcome, result)
  }

  claim if succeeds and not result.saved.is_empty() {
    Journal.append returned _ and identical(@latest, result.snapshot)
  }

  // A batch is never refused, whatever was committed after it began, unless that took one of its
  // references or it has no pledge to save.
  claim if (old self).follows(session) and not session.is_spoiled and is_batch(session.changes) {
    if fails Refusal(reason) { @may_refuse(session, reason) }
  }

  var turn = @take_turn()
  outcome = session.commit(@latest) catch refusal {
    @journal.end_turn(turn)
    fail refusal
  }

  if outcome.saved.is_empty() {
    @journal.end_turn(turn)
    return outcome
  }

  commit = Commit {
    version: outcome.snapshot.version,
    session: session.name,
    changes: outcome.saved,
  }

  @journal.append(edit turn, commit)
  @journal.end_turn(turn)
  @latest = outcome.snapshot
  outcome
}

// Waits for a turn at the journal, and catches up on what other runs have committed.
fn Store.take_turn(edit self) -> Turn {
  @journal.take_turn(commit => redo(edit @latest, commit, (_, _) => {}))
}

// Reads a store as it was at a version, or at the latest one if that's none or still to come.
// `visit` gets each event on the way, with its session's name and the snapshot just after it.
pub fn read(folder: Path, until: Version?, visit: fn(Snapshot, Str, Event)) -> Snapshot {
  var snapshot = Snapshot.new(), wanted: Snapshot? = none
  journal.read(folder, commit => {
    if snapshot.version == until { wanted = snapshot }

    // Later commits are still redone, since one that doesn't fit is damage.
    redo(edit snapshot, commit, (after, event) => {
      if wanted is none { visit(after, commit.session, event) }
    })
  })

  wanted else snapshot
}

// Applies a saved commit, and returns false if it doesn't fit the commits before it.
fn redo(edit snapshot: Snapshot, commit: Commit, visit: fn(Snapshot, Event)) -> Bool {
  claim snapshot.keeps(old snapshot)
  claim snapshot.dates_changes(old snapshot, (old snapshot).version)
  claim result == ((old snapshot).next().after_all(commit.changes) is not none)
  claim if result {
    identical((old snapshot).next().after_all(commit.changes), some(snapshot))
  }

  snapshot = snapshot.next()
  for at, change in commit.changes {
    invariant identical((old snapshot).next().after_all(commit.changes[..at]), some(snapshot))

    event = snapshot.apply(change) catch _ { return false }
    visit(snapshot, event)
  }

  true
}
