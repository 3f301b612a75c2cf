// Runs a script's statements against a store, and keeps its open sessions.
import ./changes { Refusal }
import ./commit_terms { is_batch }
import ./report
import ./script { Command, Mistake, Statement }
import ./session { Session }
import ./store { Store }

pub unique type Runner {
  store: Store,
  sessions: Map<Text, Session> = Map(),
  pub readonly has_refused: Bool = false,
}
  claim every _, session in @sessions { @store.follows(session) }

pub fn Runner.open(folder: Path) -> Runner { Runner { store: Store.open(folder) } }

// Returns what to print. A refusal is part of that, and the script can go on after it.
pub fn Runner.run(edit self, statement: Statement, line_number: Int) -> Text {
  Statement { session: name, command } = statement
  reply = @execute(name, command) catch Refusal(refusal) {
    @has_refused = true
    what = if command is :commit {
      "commit refused, nothing saved"
    } else {
      "line {line_number} refused"
    }

    "{what}: {report.refusal(refusal)}\n"
  }

  if reply.is_empty() { "" } else { "{name}: {reply}" }
}

// Ends the sessions that are still open, and names those that had changes to lose.
pub fn Runner.finish(edit self) -> Text {
  var text = ""
  for name in @sessions.keys().sorted() {
    if @sessions[name].changes.is_empty() { continue }
    @has_refused = true
    text.add("{name}: never committed, nothing saved\n")
  }

  @sessions.clear()
  text
}

fn Runner.execute(edit self, name: Str, command: Command) -> Text {
  match command {
    :begin => @begin(name)
    :commit => @commit(name)
    :rollback => {
      _ = @end(name)
      "rolled back\n"
    }
    :stage(changes) => {
      edit session = @sessions.get(name) else fail not_begun(name)
      for change in changes { session.stage(change) }
      ""
    }
    :show(id) => {
      session = @sessions.get(name) else fail not_begun(name)
      report.donor(session.view, id, session.began)
    }
    :list => report.donors((@sessions.get(name) else fail not_begun(name)).view)
  }
}

fn Runner.begin(edit self, name: Str) -> Text {
  if @sessions.has(name) { fail Mistake { message: "{name} has already begun" } }
  @sessions[name] = @store.begin(name)
  "began at version {@sessions[name].began}\n"
}

fn Runner.commit(edit self, name: Str) -> Text {
  // A session's changes are only answered for once they're saved, and can't be committed twice.
  claim not @sessions.has(name)
  claim if succeeds and (old @sessions).get(name) is some(session) and session.changes.size > 0 {
    any Store.commit(_, saved) returned outcome {
      identical(saved, session)
        and report.announces(result, outcome)
        and (outcome.refused_count() == 0 or @has_refused)
    }
  }

  // A batch that was accepted as it was entered is never refused now, unless one of its references
  // has been taken or it has no pledge to save.
  claim if (old @sessions).get(name) is some(session)
      and not session.is_spoiled
      and is_batch(session.changes) {
    if fails Refusal(reason) { @store.may_refuse(session, reason) }
  }

  session = @end(name)
  if session.changes.is_empty() and not session.is_spoiled { return "nothing to commit\n" }

  outcome = @store.commit(session)
  if outcome.refused_count() > 0 { @has_refused = true }
  report.commit(outcome)
}

fn Runner.end(edit self, name: Str) -> Session {
  @sessions.swap_remove(name) else fail not_begun(name)
}

fn not_begun(name: Str) -> Mistake { Mistake { message: "{name} hasn't begun" } }
