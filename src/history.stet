// An identity's history, which is read straight from the journal. An undo adds to it, and erases
// nothing.
import ./changes { Event }
import ./identities { Identities }
import ./report
import ./store

// Lists every committed event that concerned `id`, and then where it stands now.
pub fn of(folder: Path, id: Str) -> Text {
  var text = ""
  latest = store.read(folder, none, (snapshot, session, event) => {
    if concerns(event, id, snapshot.identities) {
      text.add("version {snapshot.version}, {session}: {report.event(event)}\n")
    }
  })

  if latest.owner(id) == id { return text + "{id} is a live donor\n" }
  text + "{id} forwards to {latest.identities.route(id)[1..].join(", and then to ")}\n"
}

// An event concerns the identity that it names, and each one that it was forwarded to. A merge or
// an undo also concerns all who move with the duplicate. `after` is how the event left things.
fn concerns(event: Event, id: Str, after: Identities) -> Bool {
  match event {
    :added(added) => added == id
    :edited(wanted, _) => reaches(after, wanted.id, id)
    :pledged(pledger, _, _) => reaches(after, pledger, id)
    :merged(merged) => reaches(after, merged.survivor, id) or reaches(after, id, merged.duplicate)
    :separated(duplicate, from, _) => reaches(after, from, id) or reaches(after, id, duplicate)
  }
}

fn reaches(identities: Identities, from: Str, to: Str) -> Bool { identities.route(from).has(to) }
