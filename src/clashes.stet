// Why a change that its session accepted is refused at commit, and which reason comes first.
//
// `next` is the version that the commit is making, with the session's earlier changes in it. What
// the session hasn't seen is what `latest` got after version `began`. That's judged from `latest`,
// and not `next`, so that a session's own changes neither hide a clash nor count as one.
import ./changes { Change, Correction, Edit, Event, Field, Merge, Merged, Refusal, Version }
import ./commit_terms { chosen_since, merged_since }
import ./outcome { Verdict }
import ./snapshot { Snapshot, restores_detail, takes_from_duplicate }

// Makes a change in `next`, unless it's a repeat or is refused alone. Fails if it refuses the whole
// commit, and `next` must then be dropped. This and `apply_checked` are inline so that the proofs
// of `Session.commit` can see into them.
pub inline fn try_change(
  edit next: Snapshot,
  change: Change,
  latest: Snapshot,
  began: Version,
) -> Verdict {
  event = apply_checked(edit next, change, latest, began) catch reason {
    if not is_refused_alone(change, reason) { fail reason }
    return :refused_alone(Frozen.of(change), reason)
  }

  if event is :repeated(reference) { :repeated(reference) } else { :made(event) }
}

// Whether the rest of a commit goes on without a change that's refused for this reason.
table is_refused_alone(change: Change, reason: Refusal) -> Bool {
  :set(_) or :correct(_)                         | _           => true
  :pledge(_, _) or :pledge_ref(_, _, _)          | :removed(_) => true
  :pledge(_, _) or :pledge_ref(_, _, _)          | _           => false
  :add(_) or :merge(_) or :undo(_) or :remove(_) | _           => false
}

// Each arm gives its kind's reasons in order, and the first that applies is the one reported.
// `apply` refuses what nobody could do now, and the checks refuse what rests on something unseen.
//
// A change that can be refused alone is checked first, so that it leaves no trace. The others are
// checked once they're made, by what they turned out to do.
inline fn apply_checked(
  edit next: Snapshot,
  change: Change,
  latest: Snapshot,
  began: Version,
) -> Event {
  match change {
    // Its id is taken.
    :add(_) => next.apply(change)

    // Its reference is taken, or its donor was removed.
    :pledge(_, _) | :pledge_ref(_, _, _) => next.apply(change)

    // Its donor was removed, or the detail was chosen or changed in a record on its way.
    :set(wanted) => {
      check_edit(latest, next, wanted, began)
      next.apply(change)
    }

    // Its pledge was corrected, or isn't there, or would be moved to a removed donor.
    :correct(wanted) => {
      check_correction(latest, next, wanted, began)
      next.apply(change)
    }

    // Its duplicate isn't live, the two are already one donor, or its survivor isn't live. Then
    // come the duplicate's details, and then the survivor's.
    :merge(merge) => {
      event = next.apply(change)
      :merged(merged) = event else panic("a merge's event is :merged")
      check_merge(latest, merge, merged, began)
      event
    }

    // Its duplicate isn't merged, or was merged again, or a detail that it restores was chosen.
    :undo(duplicate) => {
      event = next.apply(change)
      :separated(_, _, restored) = event else panic("an undo's event is :separated")
      check_undo(latest, duplicate, restored, began)
      event
    }

    // Its donor isn't live, has pledges, has gained a duplicate, or has had a detail changed.
    :remove(donor) => {
      event = next.apply(change)
      check_removal(latest, next, donor, began)
      event
    }
  }
}

fn check_edit(latest: Snapshot, next: Snapshot, wanted: Edit, began: Version) {
  claim if succeeds { next.identities.has_live_donor(wanted.id) }
  claim every stop: Text {
    if succeeds and next.identities.leads_to(wanted.id, stop) {
      not chosen_since(latest, began, stop, wanted.field)
    }
  }

  _ = next.live_owner(wanted.id)
  for stop in next.identities.route(wanted.id) { check_as_seen(latest, stop, wanted.field, began) }
}

fn check_correction(latest: Snapshot, next: Snapshot, wanted: Correction, began: Version) {
  position = next.ledger.find(wanted.name) else return

  // A pledge that the session is entering itself lies past the end of `latest`.
  if position >= latest.ledger.size() { return }
  pledge = latest.ledger.at(position)
  if pledge.is_corrected_after(began) { fail Refusal.corrected(wanted.name, pledge.version()) }
}

fn check_merge(latest: Snapshot, wanted: Merge, merged: Merged, began: Version) {
  claim if succeeds { merged.owner == merged.survivor }
  claim every field: Field {
    if succeeds { not chosen_since(latest, began, merged.duplicate, field) }
  }

  claim every field: Field {
    if succeeds and takes_from_duplicate(merged.choices, field) {
      not chosen_since(latest, began, merged.owner, field)
    }
  }

  claim every field: Field {
    if succeeds {
      latest.detail_changed(merged.duplicate, field) <= began
        and latest.detail_changed(merged.survivor, field) <= began
    }
  }

  // Nobody has said that the duplicate is the donor that its survivor went into.
  if merged.owner != merged.survivor { fail Refusal.retired(merged.survivor, merged.owner) }

  // The duplicate's details may be dropped, so the session has to have seen them all.
  for field in Field.all { check_as_seen(latest, merged.duplicate, field, began) }

  // Without this step, the claim about the duplicate needs the longer search.
  prove every field: Field { not chosen_since(latest, began, merged.duplicate, field) }

  for choice in merged.choices {
    if choice.is_taken or wanted.kept.has(choice.field) {
      check_as_seen(latest, merged.owner, choice.field, began)
    }
  }

  // Likewise for the survivor.
  prove every choice in merged.choices {
    if choice.is_taken { not chosen_since(latest, began, merged.owner, choice.field) }
  }

  check_no_detail_changed(latest, merged.survivor, began)
}

fn check_undo(latest: Snapshot, duplicate: Str, restored: [Edit], began: Version) {
  claim if succeeds { not merged_since(latest, began, duplicate) }
  claim every id: Text, field: Field {
    if succeeds and restores_detail(restored, id, field) {
      not chosen_since(latest, began, id, field)
    }
  }

  if latest.identities.link(duplicate) is some(link) and link.version > began {
    fail Refusal.merged_again(duplicate, link.version)
  }

  for detail in restored { check_not_chosen(latest, detail.id, detail.field, began) }
}

fn check_removal(latest: Snapshot, next: Snapshot, donor: Str, began: Version) {
  claim every id: Text {
    if succeeds and next.identities.end_of(id) == donor { not merged_since(latest, began, id) }
  }

  claim every field: Field {
    if succeeds { latest.detail_changed(donor, field) <= began }
  }

  // A removal takes with it all who are merged into the donor, so its session has to have seen
  // those merges. Otherwise it could take someone whom it knew as a donor in their own right.
  for id in next.identities.members(donor) {
    if latest.identities.link(id) is some(link) and link.version > began {
      fail Refusal.merged_meanwhile(id, link.into, link.version)
    }
  }

  check_no_detail_changed(latest, donor, began)
}

// Details say who a donor is, so one that has had any changed may not be whom the session meant.
fn check_no_detail_changed(latest: Snapshot, id: Str, began: Version) {
  claim succeeds == every field: Field { latest.detail_changed(id, field) <= began }

  for field in Field.all { check_unchanged(latest, id, field, began) }
}

// Fails if a detail has been chosen after `began`, or else if it has been changed.
fn check_as_seen(latest: Snapshot, id: Str, field: Field, began: Version) {
  check_not_chosen(latest, id, field, began)
  check_unchanged(latest, id, field, began)
}

fn check_unchanged(latest: Snapshot, id: Str, field: Field, began: Version) {
  changed = latest.detail_changed(id, field)
  if changed > began { fail Refusal.changed(id, field, changed) }
}

fn check_not_chosen(latest: Snapshot, id: Str, field: Field, began: Version) {
  claim fails == chosen_since(latest, began, id, field)

  if latest.identities.last_merge(id) <= began { return }
  for duplicate in latest.identities.absorbed(id) {
    link = latest.identities.link(duplicate) else panic("an absorbed identity has a link")
    if link.version > began and link.chosen.has(field) {
      fail Refusal.chosen(id, field, duplicate, link.version)
    }
  }

  prove every duplicate: Text {
    if latest.identities.absorbed(id).has(duplicate)
        and latest.identities.link(duplicate) is some(link) {
      link.version <= began or not link.chosen.has(field)
    }
  }
}
