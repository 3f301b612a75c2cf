// How details travel between a snapshot's records: an edit writes one, a merge settles them, and an
// undo returns them. The terms that the claims use are at the end.
part of snapshot

// Returns one of an identity's details, which is empty if it's blank.
pub fn Snapshot.detail(self, id: Str, field: Field) -> Text {
  @details.get(id)?.value(field) else ""
}

// Returns the last version in which that detail changed.
pub fn Snapshot.detail_changed(self, id: Str, field: Field) -> Version {
  @details.get(id)?.changed(field) else 0
}

fn Snapshot.write_detail(edit self, id: Str, field: Field, sourced: SourcedValue) {
  claim @detail(id, field) == sourced.value
  claim @dates_changes(old self, @version - 1)
  claim every other: Text, which: Field {
    (other == id and which == field) or @detail(other, which) == (old self).detail(other, which)
  }

  @details.update(id, Details.new(), details => details.write(id, field, sourced, @version))
}

// A forwarded edit is written at each stop, so it's in the right place whichever merge is undone.
fn Snapshot.set(edit self, wanted: Edit) -> Event {
  claim @dates_changes(old self, @version - 1)

  owner = @live_owner(wanted.id)
  sourced = SourcedValue { value: wanted.value, source: wanted.id }
  for stop in @identities.route(wanted.id) { @write_detail(stop, wanted.field, sourced) }
  :edited(wanted, owner)
}

// Returns how a merge into `owner` settles each detail that needs it.
fn Snapshot.choices(self, merge: Merge, owner: Str) -> List<Choice> {
  proved require owner == @identities.end_of(merge.survivor)
  claim every field: Field {
    result.map(choice => choice.field).has(field) == @would_choose(merge, field)
  }

  claim every field: Field {
    @merged_detail(merge, field)
      == @detail(if takes_from_duplicate(result, field) { merge.duplicate } else { owner }, field)
  }

  choices = Field.all.filter_map(field => @choice(merge, owner, field))
  prove every choice in choices { @choice(merge, owner, choice.field) == choice }
  choices
}

// Returns how a merge into `owner` settles a detail, or none if there's nothing to settle. Unless
// the merge says otherwise, the survivor's value stays, and only a blank is filled in.
fn Snapshot.choice(self, merge: Merge, owner: Str, field: Field) -> Choice? {
  proved require owner == @identities.end_of(merge.survivor)
  claim (result is not none) == @would_choose(merge, field)
  claim if result is some(choice) {
    choice.field == field
      and choice.value == @merged_detail(merge, field)
      and choice.value == @detail(if choice.is_taken { merge.duplicate } else { owner }, field)
  }

  offered = @detail(merge.duplicate, field)
  held = @detail(owner, field)
  taken = Choice { field, value: offered, is_taken: true }
  kept = Choice { field, value: held, is_taken: false }

  if merge.taken.has(field) { return taken }
  if merge.kept.has(field) { return kept }
  if offered != held {
    return if held.is_empty() { taken } else { kept }
  }

  // The records agree, but an earlier merge's choice still has to be protected.
  if @identities.absorbed(merge.duplicate).any(id => @was_chosen(id, field)) { kept } else { none }
}

// Returns whether `duplicate` is merged, by a merge that chose this detail.
pub fn Snapshot.was_chosen(self, duplicate: Str, field: Field) -> Bool {
  @identities.link(duplicate) is some(link) and link.chosen.has(field)
}

fn Snapshot.take_details(edit self, duplicate: Str, owner: Str, choices: [Choice]) {
  proved require duplicate != owner
  claim @dates_changes(old self, @version - 1)
  claim every field: Field {
    if takes_from_duplicate(choices, field) {
      @detail(owner, field) == (old self).detail(duplicate, field)
    }
  }

  claim every id: Text, field: Field {
    (id == owner and takes_from_duplicate(choices, field))
      or @detail(id, field) == (old self).detail(id, field)
  }

  for choice in choices {
    if not choice.is_taken { continue }
    sourced = @details.get(duplicate)?.in_use(choice.field)
      else SourcedValue { value: "", source: duplicate }
    @write_detail(owner, choice.field, sourced)
  }
}

// Takes back each value that reached `from`, or a record beyond it, through a duplicate that has
// just been separated from it. Returns the values that took their places.
fn Snapshot.return_details(edit self, duplicate: Str, from: Str) -> List<Edit> {
  claim @dates_changes(old self, @version - 1)
  claim every id: Text, field: Field {
    (restores_detail(result, id, field) and @identities.leads_to(from, id))
      or @detail(id, field) == (old self).detail(id, field)
  }

  // The duplicate's whole family leaves with it, but its sources can stand for them. A value only
  // gets out of the family by way of the duplicate's record, since a merge takes it from there and
  // a forwarded edit is written at each stop. That record then lists its source for as long as the
  // source is in the family. Any other member has nothing to take back.
  var leaving = Set<Text>()
  leaving.add(duplicate)
  if @details.get(duplicate) is some(details) { leaving.add_all(details.sources.value) }

  // A value only travels one link at a time, so it's nowhere beyond a record that it never reached.
  var stop: Text = from, restored = List<Edit>()
  loop {
    invariant every id: Text {
      if @identities.leads_to(stop, id) { @identities.leads_to(from, id) }
    }

    leaving.retain(source => @has_source(stop, source))
    if leaving.is_empty() { break }
    restored.append(@give_back(stop, leaving))
    onward = @identities.link(stop) else break
    stop = onward.into
  }

  restored
}

fn Snapshot.has_source(self, holder: Str, source: Str) -> Bool {
  @details.get(holder) is some(details) and details.sources.has(source)
}

// Drops the details of `holder` that came from `leaving`, and returns what took their places.
fn Snapshot.give_back(edit self, holder: Str, leaving: Set<Text>) -> List<Edit> {
  claim every restored in result { restored.id == holder }
  claim @dates_changes(old self, @version - 1)
  claim every id: Text, field: Field {
    restores_detail(result, id, field) or @detail(id, field) == (old self).detail(id, field)
  }

  var fields = List<Field>()
  @details.update(holder, Details.new(), details => fields = details.give_back(leaving, @version))
  fields.map(field => Edit { id: holder, field, value: @detail(holder, field) })
}

// Whether each detail is as `earlier` has it, or else is dated after version `since`.
pub spec fn Snapshot.dates_changes(self, earlier: Snapshot, since: Int) -> Bool {
  @version >= since and every id: Text, field: Field {
    @detail_changed(id, field) > since
      or (@detail(id, field) == earlier.detail(id, field)
        and @detail_changed(id, field) == earlier.detail_changed(id, field))
  }
}

// Whether the event that led to this snapshot could have written that detail.
pub spec fn Snapshot.may_write(self, event: Event, id: Text, field: Field) -> Bool {
  match event {
    :added(_) | :pledged(_, _, _, _) | :repeated(_) | :removed(_) => false
    :amended(_, _, _, _) | :withdrew(_, _, _) | :moved(_, _, _, _, _) => false
    :edited(wanted, _) => wanted.field == field and @identities.leads_to(wanted.id, id)
    :merged(merged) =>
      @identities.leads_to(merged.survivor, id) and takes_from_duplicate(merged.choices, field)
    :separated(_, from, restored) =>
      restores_detail(restored, id, field) and @identities.leads_to(from, id)
  }
}

// Whether a merge that's made now chooses this detail, by the rule in NOTES.md.
pub spec fn Snapshot.would_choose(self, merge: Merge, field: Field) -> Bool {
  merge.taken.has(field)
    or merge.kept.has(field)
    or @detail(merge.duplicate, field) != @detail(@identities.end_of(merge.survivor), field)
    or any earlier: Text {
      @identities.link(earlier) is some(link)
        and link.into == merge.duplicate
        and link.chosen.has(field)
    }
}

// The value that such a merge leaves its survivor with.
pub spec fn Snapshot.merged_detail(self, merge: Merge, field: Field) -> Text {
  held = @detail(@identities.end_of(merge.survivor), field)
  if merge.taken.has(field) or (held == "" and not merge.kept.has(field)) {
    @detail(merge.duplicate, field)
  } else {
    held
  }
}

// Whether this snapshot has just what `merge` should record and choose, if it's made on `before`.
pub spec fn Snapshot.shows_merge(self, before: Snapshot, merge: Merge) -> Bool {
  @identities.link(merge.duplicate) is some(link)
    and link.into == before.identities.end_of(merge.survivor)
    and link.version == before.version
    and every field: Field {
      link.chosen.has(field) == before.would_choose(merge, field)
        and @detail(link.into, field) == before.merged_detail(merge, field)
    }
}

// Whether a merge with these choices uses the duplicate's value of this detail.
pub spec fn takes_from_duplicate(choices: [Choice], field: Field) -> Bool {
  any choice in choices { choice.is_taken and choice.field == field }
}

// Whether this detail of `id` is among those that an undo restored.
pub spec fn restores_detail(restored: [Edit], id: Text, field: Field) -> Bool {
  any detail in restored { detail.id == id and detail.field == field }
}
