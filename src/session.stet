// A transaction. It works on its own snapshot and takes no locks. To commit, it makes its changes
// again on the latest snapshot, which forwards its pledges and edits through any merges made since
// it began. What can stop a change there is in clashes.stet.
part commit_proofs

import ./changes { Change, Field, Merge, Refusal, Version }
import ./clashes
import ./commit_terms {
  chosen_since, corrected_as_asked, dates_new_links, has_ids_of, is_batch, is_for_live_donor,
  is_pledge_to_save, is_up_to_date, is_verdict_on, keeps_unseen_corrections, keeps_unseen_merges,
  links_as_asked, made_of, may_refuse_batch, merged_since, removed_as_asked,
}
import ./outcome { Outcome, Verdict }
import ./snapshot { Snapshot, entries_of, repeats }

pub type Session {
  pub readonly name: Text,
  pub readonly began: Version,
  pub readonly view: Snapshot,
  pub readonly changes: List<Change> = [],
  pub readonly is_spoiled: Bool = false,
  pub readonly start: ProofOnly<Snapshot>,  // its view before it made any change
}
  // A session sees the store as it was when it began, and its own changes, and nothing else.
  claim @start.version == @began + 1
  claim identical(@start.after_all(@changes), some(@view))

  // A batch is for identities that existed when its session began.
  claim if is_batch(@changes) {
    (every id: Text { @view.identities.has(id) == @start.identities.has(id) })
      and has_ids_of(@start, @changes)
  }

  claim every method { identical(@start, old @start) }

pub fn Session.begin(name: Str, latest: Snapshot) -> Session {
  claim identical(result.start, latest.next())
    and result.changes.is_empty()
    and not result.is_spoiled

  view = latest.next()
  Session { name, began: latest.version, view, start: proof_only(view) }
}

// Makes a change that only this session sees until it commits. If the change is refused, the
// commit will be too, since the changes after it may count on it: a pledge that follows a refused
// `add` would go to whoever already has that id.
pub fn Session.stage(edit self, change: Change) {
  claim if succeeds {
    @changes == old @changes + [change] and @is_spoiled == old @is_spoiled
  }

  claim if fails { @changes == old @changes and @is_spoiled }

  // A pledge is accepted just if its donor is live as far as this session can see.
  claim if change is :pledge(id, _) { succeeds == (old @view).identities.is_live(id) }

  // One with a reference also needs that to be free, unless it's a repeat, which needs neither.
  claim if change is :pledge_ref(id, _, reference) {
    succeeds
      == (repeats(change, (old @view).ledger.all())
        or ((old @view).identities.is_live(id)
          and (old @view).ledger.first_entry(reference) is none))
  }

  apply_as_seen(edit @view, change) catch refusal {
    @is_spoiled = true
    fail refusal
  }

  @changes.push(change)
}

// A session can only write to the donors that are live in its view.
fn apply_as_seen(edit view: Snapshot, change: Change) {
  match change {
    :set(wanted) => view.check_live(wanted.id)
    :pledge(id, _) => view.check_live(id)
    :pledge_ref(id, _, reference) => if view.ledger.first_entry(reference) is none {
      view.check_live(id)
    }
    :merge(merge) => view.check_live(merge.survivor)
    :correct(wanted) => if wanted.action is :move(to) {
      _ = view.correctable(wanted.name)
      view.check_live(to)
    }
    :add(_) | :undo(_) | :remove(_) => {}
  }

  _ = view.apply(change)
}

// Works out the version that follows `latest`, leaving out each repeat and each change that's
// refused alone. It fails if a clash refuses the whole commit, or if refusals leave nothing to
// save.
pub fn Session.commit(self, latest: Snapshot) -> Outcome {
  // No commit overwrites a detail that was chosen in a merge which its session hadn't seen.
  claim every id: Text, field: Field {
    if succeeds and chosen_since(latest, @began, id, field) {
      result.snapshot.detail(id, field) == latest.detail(id, field)
    }
  }

  // Nor does it get round that, by undoing that merge or by merging or removing its survivor.
  claim if succeeds { keeps_unseen_merges(latest, @began, result.snapshot) }

  // Its own merges are dated after every session that has begun so far.
  claim if succeeds {
    result.snapshot.version == latest.version + 1 and dates_new_links(latest, result.snapshot)
  }

  // Nobody is merged into a donor whom the session didn't name as their survivor.
  claim if succeeds { links_as_asked(latest, @changes, result.snapshot) }

  // No merge or removal commits if a donor that it names has had a detail changed that the session
  // hadn't seen.
  claim if succeeds {
    every change in @changes { is_up_to_date(change, latest, @began) }
  }

  // Its own changes to details are dated after every session that has begun so far.
  claim if succeeds { result.snapshot.dates_changes(latest, latest.version) }

  // Nobody is removed whom the session didn't name.
  claim if succeeds { removed_as_asked(latest, @changes, result.snapshot) }

  // A batch that has a pledge to save can always commit, whatever has been merged, undone, edited
  // or removed, unless one of its references is taken. Its identities only have to exist, as they
  // do in every version that follows the one that it saw.
  claim if not @is_spoiled
      and is_batch(@changes)
      and (has_ids_of(latest, @changes) or latest.keeps(@start)) {
    succeeds or (fails Refusal(reason) and may_refuse_batch(@changes, latest, reason))
  }

  // No removal costs a batch its pledges to other donors.
  claim if succeeds and is_batch(@changes) {
    every at, change in @changes {
      if is_for_live_donor(change, latest) {
        result.verdicts.get(at) is some(:made(_) | :repeated(_))
      }
    }
  }

  claim if @is_spoiled { fails }

  // No commit overwrites a correction that its session hadn't seen.
  claim if succeeds { keeps_unseen_corrections(latest, @began, result.snapshot) }

  // The earlier pledges stay as they were, apart from its own corrections, which have its version.
  claim if succeeds { corrected_as_asked(latest, result.saved, result.snapshot) }

  // The new pledges are the session's own, with their identities and amounts, in their order.
  claim if succeeds {
    result.snapshot.ledger.entries()
      == latest.ledger.entries() + entries_of(result.saved, result.snapshot.version)
  }

  claim if succeeds { result.snapshot.keeps(latest) }

  // Each change has a verdict. Only edits, corrections, repeats and pledges to removed donors are
  // left out.
  claim if succeeds {
    result.verdicts.size == @changes.size
      and result.saved == made_of(@changes, result.verdicts)
      and every at, verdict in result.verdicts {
        is_verdict_on(verdict, @changes[at], result.snapshot)
      }
  }

  // The new version is the latest one with the other changes, and nothing else.
  claim if succeeds {
    identical(latest.next().after_all(result.saved), some(result.snapshot))
      and (not result.saved.is_empty()
        or every verdict in result.verdicts { verdict is :repeated(_) })
  }

  if @is_spoiled { fail Refusal.spoiled }

  var snapshot = latest.next(), saved = List<Change>(), verdicts = List<Verdict>()
  for at, change in @changes {
    // `apply` writes only what its event says, and the checks refuse that if it was chosen.
    invariant every id: Text, field: Field {
      if chosen_since(latest, @began, id, field) {
        snapshot.detail(id, field) == latest.detail(id, field)
      }
    }

    invariant keeps_unseen_merges(latest, @began, snapshot)
    invariant snapshot.version == latest.version + 1
    invariant dates_new_links(latest, snapshot)
    invariant links_as_asked(latest, @changes, snapshot)
    invariant every done in @changes[..at] { is_up_to_date(done, latest, @began) }

    // A removal is never forwarded, so it only reaches the donor that it names.
    invariant removed_as_asked(latest, @changes, snapshot)

    // Pledges and edits leave every identity with the donor that it had.
    invariant if is_batch(@changes[..at]) {
      identical(snapshot.identities, latest.identities) and every n, done in @changes[..at] {
        if is_for_live_donor(done, latest) { verdicts.get(n) is some(:made(_) | :repeated(_)) }
      }
    }

    // Pledges keep their positions, so a correction is checked against the one that it will alter.
    invariant snapshot.keeps(latest)

    // A refused pledge leaves nothing in the ledger, so it uses up no name or reference.
    invariant snapshot.ledger.entries()
      == latest.ledger.entries() + entries_of(saved, snapshot.version)

    // `apply` alters only that pledge, and isn't reached if it has a correction that wasn't seen.
    invariant keeps_unseen_corrections(latest, @began, snapshot)
    invariant corrected_as_asked(latest, saved, snapshot)
    invariant identical(latest.next().after_all(saved), some(snapshot))
    invariant verdicts.size == at and saved == made_of(@changes[..at], verdicts)
    invariant if saved.is_empty() {
      (every verdict in verdicts { verdict is not :made(_) })
        and every done in @changes[..at] { not is_pledge_to_save(done, latest) }
        and identical(snapshot.ledger, latest.ledger)
    }

    verdict = clashes.try_change(edit snapshot, change, latest, @began)

    // These steps say what the checks on a merge or a removal have made sure of.
    prove is_up_to_date(change, latest, @began)
    prove if change is :merge(merge) {
      snapshot.identities.link(merge.duplicate) is some(link)
        and link.into == merge.survivor
        and link.version == snapshot.version
    }

    prove every id: Text {
      if change is :remove(donor)
          and snapshot.identities.link(id) is some(link)
          and link.into == donor {
        not merged_since(latest, @began, id)
      }
    }

    if verdict is :made(_) { saved.push(change) }
    verdicts.push(verdict)
  }

  if saved.is_empty() and verdicts.filter_map(verdict => verdict.reason()) is [reason, ..] {
    fail reason
  }

  Outcome { snapshot, saved, verdicts }
}
