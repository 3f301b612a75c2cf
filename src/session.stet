// A transaction. It works on its own snapshot and takes no locks. To commit, it makes its changes
// again on the latest snapshot, which forwards them through any merges made since it began.
import ./changes { Change, Event, Field, Refusal, Version }
import ./snapshot { Snapshot }

pub type Session {
  pub readonly name: Text,
  pub readonly began: Version,
  pub readonly view: Snapshot,
  pub readonly changes: List<Change> = [],
  is_spoiled: Bool = false,
}

// The version that a commit would make, and what each of its changes did.
pub data Outcome { snapshot: Snapshot, events: List<Event> }

pub fn Session.begin(name: Str, latest: Snapshot) -> Session {
  Session { name, began: latest.version, view: latest.next() }
}

// Makes a change that only this session sees until it commits. If the change is refused, the
// commit will be too, since the changes after it may count on it: a pledge that follows a refused
// `add` would go to whoever already has that id.
pub fn Session.stage(edit self, change: Change) {
  apply_as_seen(edit @view, change) catch refusal {
    @is_spoiled = true
    fail refusal
  }

  @changes.push(change)
}

// A session can only write to the donors that are live in its view.
fn apply_as_seen(edit view: Snapshot, change: Change) {
  match change {
    :set(wanted) => view.check_live(wanted.id)
    :pledge(id, _) => view.check_live(id)
    :merge(merge) => view.check_live(merge.survivor)
    :add(_) | :undo(_) => {}
  }

  _ = view.apply(change)
}

// Works out the version that follows `latest`, or refuses the whole session.
pub fn Session.commit(self, latest: Snapshot) -> Outcome {
  if @is_spoiled { fail Refusal.spoiled }

  var snapshot = latest.next(), events = List<Event>()
  for change in @changes { events.push(forward(edit snapshot, change, latest, @began)) }
  Outcome { snapshot, events }
}

// Makes one change, and fails if it clashes with what was committed after `began`. That's judged
// from `latest`, so that the session's own earlier changes can't hide a clash.
fn forward(edit snapshot: Snapshot, change: Change, latest: Snapshot, began: Version) -> Event {
  event = snapshot.apply(change)
  match event {
    :added(_) | :pledged(_, _, _) => {}
    :edited(wanted, _) => for stop in snapshot.identities.route(wanted.id) {
      check_as_seen(latest, stop, wanted.field, began)
    }
    :merged(merged) => {
      // The duplicate's details may be dropped, so the session has to have seen them all.
      for field in Field.all { check_as_seen(latest, merged.duplicate, field, began) }
      for choice in merged.choices {
        if not choice.is_taken and not is_named_kept(change, choice.field) { continue }
        for stop in snapshot.identities.route(merged.survivor) {
          check_as_seen(latest, stop, choice.field, began)
        }
      }
    }
    :separated(duplicate, _, restored) => {
      if latest.identities.link(duplicate) is some(link) and link.version > began {
        fail Refusal.merged_again(duplicate, link.version)
      }

      for detail in restored { check_not_chosen(latest, detail.id, detail.field, began) }
    }
  }

  event
}

fn is_named_kept(change: Change, field: Field) -> Bool {
  change is :merge(merge) and merge.kept.has(field)
}

// Fails if a detail has been chosen or changed after `began`.
fn check_as_seen(latest: Snapshot, id: Str, field: Field, began: Version) {
  check_not_chosen(latest, id, field, began)
  changed = latest.detail_changed(id, field)
  if changed > began { fail Refusal.changed(id, field, changed) }
}

fn check_not_chosen(latest: Snapshot, id: Str, field: Field, began: Version) {
  for duplicate in latest.identities.absorbed(id) {
    link = latest.identities.link(duplicate) else panic("an absorbed identity has a link")
    if link.version > began and link.chosen.has(field) {
      fail Refusal.chosen(id, field, duplicate, link.version)
    }
  }
}
