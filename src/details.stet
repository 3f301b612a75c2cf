// A donor's contact details. Like a pledge, a value remembers the identity that it was entered
// under, so that it can go back with that identity when a merge is undone.
import ./changes { Field, Version }

// A blank detail has an empty `value`.
pub data Entry { value: Text, source: Text }

// The last entry is the one in use. Those before it come back if its source is separated.
type Detail { entries: List<Entry> = [], changed: Version = 0 }

// `lenders` are the merged identities from which a value has reached this record. One stays listed
// if its value is overwritten here, since that may have been passed on.
pub type Details { by_field: Map<Field, Detail>, pub readonly lenders: Frozen<Set<Text>> }

pub fn Details.new() -> Details { Details { by_field: Map(), lenders: Frozen.of(Set<Text>()) } }

pub fn Details.entry(self, field: Field) -> Entry? { (try @by_field.get(field)).entries.last() }

pub fn Details.value(self, field: Field) -> Text { @entry(field)?.value else "" }

// Returns the last version in which the detail was written, or changed by an undo.
pub fn Details.changed(self, field: Field) -> Version { @by_field.get(field)?.changed else 0 }

// `holder` is the identity whose details these are.
pub fn Details.write(edit self, holder: Str, field: Field, take entry: Entry, version: Version) {
  if entry.source != holder {
    _ = @lenders.edit_value(lenders => lenders.add(entry.source))
  }

  edit detail = @by_field.get_or_insert(field, Detail {})

  // No undo can take away the holder's own entry, so nothing before it could come back.
  if entry.source == holder { detail.entries.clear() }
  detail.entries.push(entry)
  detail.changed = version
}

// Drops what was entered under any of these identities, and returns the fields that this changed.
pub fn Details.give_back(edit self, sources: Set<Text>, version: Version) -> List<Field> {
  claim every field: Field {
    result.has(field) or @value(field) == (old self).value(field)
  }

  claim every field: Field {
    @changed(field) == if result.has(field) { version } else { (old self).changed(field) }
  }

  claim every field: Field {
    if @entry(field) is some(entry) { not sources.has(entry.source) }
  }

  for source in sources {
    _ = @lenders.edit_value(lenders => lenders.swap_remove(source))
  }

  var changed = List<Field>()
  for at, field in Field.all {
    invariant every done in Field.all[..at] {
      if @entry(done) is some(entry) { not sources.has(entry.source) }
    }

    edit detail = @by_field.get(field) else continue
    before: Text = detail.entries.last()?.value else ""
    detail.entries.retain(entry => not sources.has(entry.source))
    if (detail.entries.last()?.value else "") != before {
      detail.changed = version
      changed.push(field)
    }
  }

  changed
}
