// Proofs about one commit that follows another.
part of session

// The harm, in words that don't depend on what a merge records: staff settle a detail by merging,
// and then someone who began before that commits anything at all. The settled value is still there.
pub proof fn late_commit_keeps_choice(
  before: Snapshot,
  staff: Session,
  late: Session,
  merge: Merge,
  field: Field,
) {
  require staff.changes == [Change.merge(merge)], late.began <= before.version

  spec survivor = before.identities.end_of(merge.survivor)

  require merge.taken.has(field)
    or merge.kept.has(field)
    or before.detail(merge.duplicate, field) != before.detail(survivor, field)

  claim if staff.commit(before) returns merged and late.commit(merged.snapshot) returns later {
    later.snapshot.identities.end_of(merge.duplicate) == survivor
      and later.snapshot.detail(survivor, field) == before.merged_detail(merge, field)
  }

  if staff.commit(before) returns merged and late.commit(merged.snapshot) returns later {
    // Without this step, the proof needs the longer search.
    prove merged.saved == [Change.merge(merge)]
    prove identical(before.next().after_all([]), some(before.next()))
    prove identical(before.next().after(:merge(merge)), some(merged.snapshot))
    prove merged.snapshot.shows_merge(before.next(), merge)
    prove chosen_since(merged.snapshot, late.began, survivor, field)
    prove merged_since(merged.snapshot, late.began, merge.duplicate)
    prove later.snapshot.identities.end_of(survivor) == survivor
  }
}

// The same for corrections: one session's commit alters a pledge, and then someone who began before
// that commits anything at all. The pledge is as the first one left it.
pub proof fn late_commit_keeps_correction(
  before: Snapshot,
  first: Session,
  late: Session,
  at: Size,
) {
  require late.began <= before.version, at < before.ledger.all().size
  claim if first.commit(before) returns corrected
      and late.commit(corrected.snapshot) returns later {
    corrected.snapshot.ledger.all()[at] == before.ledger.all()[at]
      or later.snapshot.ledger.all()[at] == corrected.snapshot.ledger.all()[at]
  }
}
