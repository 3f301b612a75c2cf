// A slow, plain model of the store, which shares no logic with the engine. It keeps flat lists,
// and it really moves each pledge from donor to donor.
import ./changes { Change, Field, Merge }

pub data ModelPledge { under: Text, holder: Text, cents: Int }
pub data ModelMerge { duplicate: Text, into: Text, version: Int, chosen: List<Field> }
pub data ModelValue { holder: Text, field: Field, value: Text, source: Text }

pub data Model {
  version: Int = 0,
  ids: List<Text> = [],
  merges: List<ModelMerge> = [],
  pledges: List<ModelPledge> = [],
  values: List<ModelValue> = [],
  changed: Map<(Text, Field), Int> = Map(),
}

pub data Refused {}

fn refuse_if(condition: Bool) {
  if condition { fail Refused {} }
}

pub fn Model.is_live(self, id: Str) -> Bool {
  @ids.has(id) and @merges.all(merge => merge.duplicate != id)
}

// Lists `id` and all that it has been merged into.
pub fn Model.line(self, id: Str) -> List<Text> {
  merge = @merges.first_where(merge => merge.duplicate == id) else return [id]
  [Text(id)] + @line(merge.into)
}

pub fn Model.owner(self, id: Str) -> Text { @line(id).last() else panic("a line has its start") }

fn Model.in_use(self, id: Str, field: Field) -> ModelValue {
  @values.last_where(it => it.holder == id and it.field == field)
    else ModelValue { holder: id, field, value: "", source: id }
}

pub fn Model.value(self, id: Str, field: Field) -> Text { @in_use(id, field).value }

fn Model.write(edit self, take value: ModelValue) {
  @changed[(value.holder, value.field)] = @version
  @values.push(value)
}

fn Model.chose(self, id: Str, field: Field, since: Int) -> Bool {
  @merges.any(merge => merge.into == id and merge.version > since and merge.chosen.has(field))
}

fn Model.has_news(self, id: Str, field: Field, since: Int) -> Bool {
  @chose(id, field, since) or (@changed.get((id, field)) else 0) > since
}

// Makes a change for a session that hasn't seen what `others` got after version `began`.
pub fn Model.apply(edit self, change: Change, others: Model, began: Int) {
  match change {
    :add(id) => {
      refuse_if(@ids.has(id))
      @ids.push(id)
    }
    :pledge(id, amount) =>
      @pledges.push(ModelPledge { under: id, holder: @owner(id), cents: amount.units })
    :set(wanted) => for holder in @line(wanted.id) {
      refuse_if(others.has_news(holder, wanted.field, began))
      @write(ModelValue { holder, field: wanted.field, value: wanted.value, source: wanted.id })
    }
    :merge(merge) => @merge(merge, others, began)
    :undo(duplicate) => @undo(duplicate, others, began)
  }
}

fn Model.merge(edit self, merge: Merge, others: Model, began: Int) {
  duplicate = merge.duplicate
  into = @owner(merge.survivor)
  refuse_if(not @is_live(duplicate) or into == duplicate)

  var chosen = List<Field>()
  for field in Field.all {
    offered = @in_use(duplicate, field)
    held = @value(into, field)
    is_named = merge.taken.has(field) or merge.kept.has(field)
    is_taken = if is_named { merge.taken.has(field) } else { held == "" and offered.value != "" }

    refuse_if(others.has_news(duplicate, field, began))
    refuse_if(
      (is_named or is_taken) and @line(merge.survivor).any(id => others.has_news(id, field, began))
    )
    if is_named or held != offered.value or @chose(duplicate, field, 0) { chosen.push(field) }
    if is_taken { @write(ModelValue { ..offered, holder: into }) }
  }

  @merges.push(ModelMerge { duplicate, into, version: @version, chosen })
  for edit pledge in @pledges {
    if pledge.holder == duplicate { pledge.holder = into }
  }
}

fn Model.undo(edit self, duplicate: Str, others: Model, began: Int) {
  refuse_if(@merges.all(merge => merge.duplicate != duplicate))
  refuse_if(others.merges.any(merge => merge.duplicate == duplicate and merge.version > began))

  before = copy self
  leaving = @ids.filter(id => before.line(id).has(duplicate))
  @merges.retain(merge => merge.duplicate != duplicate)
  for edit pledge in @pledges {
    if leaving.has(pledge.under) { pledge.holder = duplicate }
  }

  @values.retain(it => leaving.has(it.holder) or not leaving.has(it.source))

  for id in before.ids {
    for field in Field.all {
      if @value(id, field) == before.value(id, field) { continue }
      refuse_if(others.chose(id, field, began))
      @changed[(id, field)] = @version
    }
  }
}
