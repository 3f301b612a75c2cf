// A donor's contact details. Like a pledge, a value remembers the identity that it was entered
// under, so that it can go back with that identity when a merge is undone.
import ./changes { Field, Version }

// `source` is the identity that the value was entered under. A blank detail has an empty `value`.
pub data SourcedValue { value: Text, source: Text }

// The last value is the one in use. Those before it come back if its source is separated.
type Detail { values: List<SourcedValue> = [], changed: Version = 0 }

// `sources` has the source of each value that has reached this record from another. One stays
// listed if its value is overwritten here, since that may have been passed on.
pub type Details { by_field: Map<Field, Detail>, pub readonly sources: Frozen<Set<Text>> }

pub fn Details.new() -> Details { Details { by_field: Map(), sources: Frozen.of(Set<Text>()) } }

pub fn Details.in_use(self, field: Field) -> SourcedValue? {
  (try @by_field.get(field)).values.last()
}

pub fn Details.value(self, field: Field) -> Text { @in_use(field)?.value else "" }

// Returns the last version in which the detail was written, or changed by an undo.
pub fn Details.changed(self, field: Field) -> Version { @by_field.get(field)?.changed else 0 }

// `holder` is the identity whose details these are.
pub fn Details.write(
  edit self,
  holder: Str,
  field: Field,
  take sourced: SourcedValue,
  version: Version,
) {
  if sourced.source != holder {
    _ = @sources.edit_value(sources => sources.add(sourced.source))
  }

  edit detail = @by_field.get_or_insert(field, Detail {})

  // No undo can take away the holder's own value, so nothing before it could come back.
  if sourced.source == holder { detail.values.clear() }
  detail.values.push(sourced)
  detail.changed = version
}

// Drops what was entered under any of these identities, and returns the fields that this changed.
pub fn Details.give_back(edit self, leaving: Set<Text>, version: Version) -> List<Field> {
  claim every field: Field {
    result.has(field) or @value(field) == (old self).value(field)
  }

  claim every field: Field {
    @changed(field) == if result.has(field) { version } else { (old self).changed(field) }
  }

  claim every field: Field {
    if @in_use(field) is some(sourced) { not leaving.has(sourced.source) }
  }

  for source in leaving {
    _ = @sources.edit_value(sources => sources.swap_remove(source))
  }

  var changed = List<Field>()
  for at, field in Field.all {
    invariant every done in Field.all[..at] {
      if @in_use(done) is some(sourced) { not leaving.has(sourced.source) }
    }

    edit detail = @by_field.get(field) else continue
    before: Text = detail.values.last()?.value else ""
    detail.values.retain(sourced => not leaving.has(sourced.source))
    if (detail.values.last()?.value else "") != before {
      detail.changed = version
      changed.push(field)
    }
  }

  changed
}
