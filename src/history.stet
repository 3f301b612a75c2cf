// An identity's history, which is read straight from the journal. An undo or a removal adds to it,
// and erases nothing.
import ./changes { Change, Event, Field }
import ./kin { Kin }
import ./ledger { counted_under }
import ./report
import ./snapshot { Snapshot }
import ./store

// Lists every committed event that concerned `id`, and then where it stands now.
pub fn of(folder: Path, id: Str) -> Text {
  var text = "", kin = Kin.new(id)
  latest = store.read(folder, none, (snapshot, session, event) => {
    kin.follow(event, snapshot.identities)
    if concerns(event, kin) {
      text.add("version {snapshot.version}, {session}: {report.event(event)}\n")
    }
  })

  text + standing(latest, id)
}

fn standing(latest: Snapshot, id: Str) -> Text {
  owner = latest.owner(id)
  is_removed = latest.identities.is_removed(owner)
  if owner == id {
    return if is_removed { "{id} was removed\n" } else { "{id} is a live donor\n" }
  }

  onward = latest.identities.route(id)[1..].join(", and then to ")
  "{id} forwards to {onward}{if is_removed { ", who was removed" } else { "" }}\n"
}

// An event concerns the identity that it names, and each one that it was forwarded to. A merge or
// an undo also concerns all who move with the duplicate, a removal all who go with the donor, and a
// correction the identity that its pledge was under. `kin` are as the event left them.
fn concerns(event: Event, kin: Kin) -> Bool {
  match event {
    :added(added) => added == kin.id
    :removed(donor) => kin.onward.has(donor)
    :edited(wanted, _) => kin.behind.has(wanted.id)
    :pledged(pledger, _, _, _) => kin.behind.has(pledger)
    :repeated(_) => false
    :amended(_, under, _, _) | :withdrew(_, under, _) => kin.behind.has(under)
    :moved(_, _, from, to, _) => kin.behind.has(from) or kin.behind.has(to)
    :merged(merged) => kin.behind.has(merged.survivor) or kin.onward.has(merged.duplicate)
    :separated(duplicate, from, _) => kin.behind.has(from) or kin.onward.has(duplicate)
  }
}

// A history leaves out nothing that matters. If it skips a change, that change didn't add the
// identity, give it another donor, remove its donor, or alter its details or the pledges that it
// holds.
pub fn omits_nothing(before: Snapshot, change: Change, kin: Kin) -> ProofOnly<Bool> {
  proved require if before.after(change) is some(changed) { kin.is_true_of(changed.identities) }
  claim result

  id = kin.id
  var after = copy before
  event = after.apply(change) catch _ { return proof_only(true) }
  if concerns(event, kin) { return proof_only(true) }
  proof if event is :merged(_) { after.identities.passes_earlier_donor(before.identities, id) }
  proof if event is :separated(duplicate, from, _) {
    before.identities.along_route(from, duplicate)
    prove after.identities.end_of(from) == before.identities.end_of(duplicate)
    prove every other: Text {
      if before.identities.leads_to(other, duplicate) {
        before.identities.end_of(other) == after.identities.end_of(from)
      }
    } by {
      before.identities.along_route(other, duplicate)
    }
  }

  prove after.identities.leads_to(id, id)
  prove after.identities.has(id) == before.identities.has(id)
  prove after.identities.end_of(id) == before.identities.end_of(id)
  prove every field: Field { after.detail(id, field) == before.detail(id, field) }
  prove every other: Text {
    if after.identities.leads_to(other, id) {
      counted_under(after.ledger.all(), other) == counted_under(before.ledger.all(), other)
    }
  } by {
    if change is :correct(wanted) and before.ledger.find(wanted.name) is some(at) {
      ledger.others_unaffected(before.ledger.all(), at, after.ledger.all()[at], other)
    }
  }

  prove every other: Text {
    (after.identities.end_of(other) == id) == (before.identities.end_of(other) == id)
  }

  proof_only(is_untouched(before, after, id))
}

spec fn is_untouched(before: Snapshot, after: Snapshot, id: Text) -> Bool {
  after.identities.has(id) == before.identities.has(id)
    and after.identities.end_of(id) == before.identities.end_of(id)
    and after.identities.has_live_donor(id) == before.identities.has_live_donor(id)
    and (every field: Field { after.detail(id, field) == before.detail(id, field) })
    and counted_under(after.ledger.all(), id) == counted_under(before.ledger.all(), id)
    and every other: Text {
      (after.identities.end_of(other) == id) == (before.identities.end_of(other) == id)
        and if after.identities.end_of(other) == id {
          counted_under(after.ledger.all(), other) == counted_under(before.ledger.all(), other)
        }
    }
}
