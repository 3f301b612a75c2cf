// The terms in which claims about commits are written. None of this runs, and it calls none of
// the checks in clashes.stet, so that one slip can't change both.
import ./changes { Change, Field, Refusal, Version }
import ./outcome { Verdict }
import ./snapshot { Snapshot, repeats }

// Whether a merge that was committed after `began`, and still stands, chose this detail of `id`.
pub spec fn chosen_since(latest: Snapshot, began: Version, id: Text, field: Field) -> Bool {
  any duplicate: Text {
    latest.identities.link(duplicate) is some(link)
      and link.into == id
      and link.version > began
      and link.chosen.has(field)
  }
}

// Whether `id` is merged, by a merge that was committed after `began`.
pub spec fn merged_since(latest: Snapshot, began: Version, id: Text) -> Bool {
  latest.identities.link(id) is some(link) and link.version > began
}

// Whether `next` has each merge that `latest` got after `began`, and still has each live donor for
// whom one of those chose a detail.
pub spec fn keeps_unseen_merges(latest: Snapshot, began: Version, next: Snapshot) -> Bool {
  (every id: Text {
    if merged_since(latest, began, id) { next.identities.link(id) == latest.identities.link(id) }
  })
    and every id: Text, field: Field {
      if chosen_since(latest, began, id, field) and latest.identities.link(id) is none {
        next.identities.link(id) is none
          and next.identities.is_removed(id) == latest.identities.is_removed(id)
      }
    }
}

// Whether this change rests on who `id` is, so that it would be wrong if that were someone else.
spec fn rests_on(change: Change, id: Text) -> Bool {
  change == :remove(id)
    or (change is :merge(merge) and (merge.duplicate == id or merge.survivor == id))
}

// Whether each donor on whom one of these changes rests still has the details that it had in
// `start`.
pub spec fn donors_unchanged(changes: [Change], start: Snapshot, latest: Snapshot) -> Bool {
  every change in changes {
    every id: Text, field: Field {
      if rests_on(change, id) { latest.detail(id, field) == start.detail(id, field) }
    }
  }
}

// Whether no donor on whom this change rests has had a detail changed after `began`.
pub spec fn is_up_to_date(change: Change, latest: Snapshot, began: Version) -> Bool {
  every id: Text, field: Field {
    if rests_on(change, id) { latest.detail_changed(id, field) <= began }
  }
}

// Whether each link in `next` is as `latest` has it, or else has the version of `next`.
pub spec fn dates_new_links(latest: Snapshot, next: Snapshot) -> Bool {
  every id: Text {
    if next.identities.link(id) is some(link) {
      latest.identities.link(id) == link or link.version == next.version
    }
  }
}

// Whether each link in `next` is as `latest` has it, or else joins the very two identities that one
// of these merges names.
pub spec fn links_as_asked(latest: Snapshot, changes: [Change], next: Snapshot) -> Bool {
  every id: Text {
    if next.identities.link(id) is some(link) and latest.identities.link(id) != link {
      any change in changes {
        change is :merge(merge) and merge.duplicate == id and merge.survivor == link.into
      }
    }
  }
}

// Whether each donor that's removed in `next` was removed already, or is named by one of these
// removals.
pub spec fn removed_as_asked(latest: Snapshot, changes: [Change], next: Snapshot) -> Bool {
  every id: Text {
    if next.identities.is_removed(id) and not latest.identities.is_removed(id) {
      any change in changes { change is :remove(donor) and donor == id }
    }
  }
}

// Whether `next` has each pledge that was corrected after `began` just as `latest` has it.
pub spec fn keeps_unseen_corrections(latest: Snapshot, began: Version, next: Snapshot) -> Bool {
  every at, pledge in latest.ledger.all() {
    if pledge.is_corrected_after(began) { next.ledger.all().get(at) == pledge }
  }
}

// Whether each pledge of `latest` is the same in `next`, or else is named by one of these
// corrections, and dated by the version of `next`.
pub spec fn corrected_as_asked(latest: Snapshot, changes: [Change], next: Snapshot) -> Bool {
  every at, pledge in latest.ledger.all() {
    next.ledger.all().get(at) is some(now)
      and (now == pledge
        or (now.corrected?.version == next.version and any change in changes {
          change is :correct(wanted) and wanted.name == pledge.name()
        }))
  }
}

// The changes whose verdict, at the same position, is that they were made.
pub spec fn made_of(changes: [Change], verdicts: [Verdict]) -> [Change] {
  change = changes.last() else return []
  verdict = verdicts.last() else return []
  earlier = made_of(changes[..changes.size - 1], verdicts[..verdicts.size - 1])
  if verdict is :made(_) { earlier + [change] } else { earlier }
}

// Whether this verdict can be about that change, in a commit that leads to `next`.
pub spec fn is_verdict_on(verdict: Verdict, change: Change, next: Snapshot) -> Bool {
  match verdict {
    :made(event) => event is not :repeated(_)
    :repeated(reference) =>
      change is :pledge_ref(_, _, card) and card == reference and repeats(change, next.ledger.all())
    :refused_alone(refused, reason) => refused.value == change
      and (change is :set(_) | :correct(_)
        or (change is :pledge(_, _) | :pledge_ref(_, _, _) and reason is :removed(_)))
  }
}

// A batch has only pledges, with or without references, and edits of details.
pub spec fn is_batch(changes: [Change]) -> Bool {
  every change in changes { change is :pledge(_, _) | :pledge_ref(_, _, _) | :set(_) }
}

// Whether `snapshot` has the identity of each pledge and edit among these changes.
pub spec fn has_ids_of(snapshot: Snapshot, changes: [Change]) -> Bool {
  every change in changes {
    (if change is :pledge(id, _) | :pledge_ref(id, _, _) { snapshot.identities.has(id) })
      and if change is :set(wanted) { snapshot.identities.has(wanted.id) }
  }
}

// Whether this is a pledge whose donor hasn't been removed, as `latest` has it.
pub spec fn is_for_live_donor(change: Change, latest: Snapshot) -> Bool {
  change is :pledge(id, _) | :pledge_ref(id, _, _) and latest.identities.has_live_donor(id)
}

pub spec fn is_pledge_to_save(change: Change, latest: Snapshot) -> Bool {
  is_for_live_donor(change, latest) and not repeats(change, latest.ledger.all())
}

// The two grounds for refusing a whole batch: one of its references is taken, or it has changes but
// no pledge to save.
pub spec fn may_refuse_batch(changes: [Change], latest: Snapshot, reason: Refusal) -> Bool {
  (reason is :reference_taken(_) and any change in changes { change is :pledge_ref(_, _, _) })
    or (not changes.is_empty()
      and every change in changes { not is_pledge_to_save(change, latest) })
}
