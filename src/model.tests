// A slow, plain model of the store, which shares no logic with the engine. It keeps flat lists,
// and it really moves each pledge from donor to donor.
import ./changes { Change, Correction, Edit, Field, Merge }

// `name` is empty until the pledge has one.
pub data ModelPledge { name: Text, under: Text, holder: Text, cents: Int, version: Int }
pub data ModelMerge { duplicate: Text, into: Text, version: Int, chosen: List<Field> }
pub data ModelValue { holder: Text, field: Field, value: Text, source: Text }

// What a change did, in words, and whose histories it belongs in.
pub data ModelEvent { version: Int, session: Text, words: Text, concerned: List<Text> }

pub data Model {
  version: Int = 0,
  ids: List<Text> = [],
  removed: List<Text> = [],
  merges: List<ModelMerge> = [],
  pledges: List<ModelPledge> = [],
  cards: List<Change> = [],  // each pledge that came with a reference
  withdrawn: List<Text> = [],
  corrected: Map<Text, Int> = Map(),
  values: List<ModelValue> = [],
  changed: Map<(Text, Field), Int> = Map(),
  session: Text = "",  // who is making this version
  events: List<ModelEvent> = [],
}

pub data Refused {}

fn refuse_if(condition: Bool) {
  if condition { fail Refused {} }
}

pub fn Model.is_live(self, id: Str) -> Bool {
  @ids.has(id) and not @removed.has(id) and @merges.all(merge => merge.duplicate != id)
}

// Lists `id` and all that it has been merged into.
pub fn Model.line(self, id: Str) -> List<Text> {
  merge = @merges.first_where(merge => merge.duplicate == id) else return [id]
  [Text(id)] + @line(merge.into)
}

pub fn Model.owner(self, id: Str) -> Text { @line(id).last() else panic("a line has its start") }

// Lists `id` and all that has been merged into it.
fn Model.family(self, id: Str) -> List<Text> { @ids.filter(other => @line(other).has(id)) }

fn Model.note(edit self, words: Str, take concerned: List<Text>) {
  @events.push(ModelEvent { version: @version, session: @session, words, concerned })
}

fn Model.forwarding(self, id: Str) -> Text {
  if @is_live(id) { "" } else { ", forwarded to {@owner(id)}" }
}

pub fn decimal(cents: Int) -> Text { "{cents / 100}.{cents / 10 % 10}{cents % 10}" }

fn total(pledges: [ModelPledge]) -> Text {
  sum = decimal(pledges.sum(pledge => pledge.cents)).with_commas()
  "{sum} in {pledges.size.with_noun("pledge")}"
}

fn Model.held_by(self, donor: Str) -> List<ModelPledge> {
  @pledges.filter(it => it.holder == donor)
}

// What `list` prints.
pub fn Model.listing(self) -> Text {
  live = @ids.filter(id => @is_live(id)).sorted()
  rows = live.map(id => "  {id} \"{@value(id, :name)}\": {total(@held_by(id))}\n")
  "{live.size.with_noun("donor")}, {total(@pledges)}\n{rows.join("")}"
}

// What `show` prints, if `saved` is the last version that's committed.
pub fn Model.profile(self, id: Str, saved: Int) -> Text {
  donor = @owner(id)
  var text: Text = if donor == id { id } else { "{id} is merged into {donor}, who" }
  if @removed.has(donor) { return text + " was removed\n" }
  text.add(" has {total(@held_by(donor))}\n")
  for field in Field.all {
    if @value(donor, field) != "" { text.add("  {field.name} \"{@value(donor, field)}\"\n") }
  }

  for other in @family(donor).sorted() {
    if other != donor { text.add("  also known as {other}\n") }
  }

  for pledge in @held_by(donor).sorted_by(it => it.under[..]) {
    when = if pledge.version <= saved { "in version {pledge.version}" } else { "not yet committed" }
    title: Text = if pledge.name == "" { "pledge" } else { "pledge {pledge.name}" }
    text.add("  {title} of {decimal(pledge.cents)} under {pledge.under}, {when}\n")
  }

  text
}

pub fn Model.history(self, id: Str) -> Text {
  lines = @events
    .filter(event => event.concerned.has(id))
    .map(event => "version {event.version}, {event.session}: {event.words}\n")
  onward = @line(id)[1..].join(", and then to ")
  lines.join("") + match (onward == "", @removed.has(@owner(id))) {
    (true, false) => "{id} is a live donor\n"
    (true, true) => "{id} was removed\n"
    (false, false) => "{id} forwards to {onward}\n"
    (false, true) => "{id} forwards to {onward}, who was removed\n"
  }
}

fn Model.in_use(self, id: Str, field: Field) -> ModelValue {
  @values.last_where(it => it.holder == id and it.field == field)
    else ModelValue { holder: id, field, value: "", source: id }
}

pub fn Model.value(self, id: Str, field: Field) -> Text { @in_use(id, field).value }

fn Model.write(edit self, take value: ModelValue) {
  @changed[(value.holder, value.field)] = @version
  @values.push(value)
}

fn Model.chose(self, id: Str, field: Field, since: Int) -> Bool {
  @merges.any(merge => merge.into == id and merge.version > since and merge.chosen.has(field))
}

fn Model.has_changed(self, id: Str, field: Field, since: Int) -> Bool {
  (@changed.get((id, field)) else 0) > since
}

fn Model.has_news(self, id: Str, field: Field, since: Int) -> Bool {
  @chose(id, field, since) or @has_changed(id, field, since)
}

pub fn Model.is_taken(self, reference: Str) -> Bool {
  @cards.any(card => card is :pledge_ref(_, _, taken) and taken == reference)
}

// Lists the names that pledges have, or had before they were withdrawn.
pub fn Model.names(self) -> List<Text> {
  @withdrawn + @pledges.map(it => it.name).filter(name => name != "")
}

// A commit gives each pledge that has no name the first free one for its identity.
pub fn Model.name_pledges(edit self) {
  for at in 0..@pledges.size {
    if @pledges[at].name != "" { continue }
    var number = 1
    while @names().has("{@pledges[at].under}@{number}") { number += 1 }
    @pledges[at].name = "{@pledges[at].under}@{number}"
  }
}

// Makes a change for a session that hasn't seen what `others` got after version `began`.
pub fn Model.apply(edit self, change: Change, others: Model, began: Int) {
  match change {
    :add(id) => {
      refuse_if(@ids.has(id))
      @ids.push(id)
      @note("added {id}", [id])
    }
    :pledge(id, amount) => @pledge("", id, amount.units)
    :pledge_ref(id, amount, reference) => if not @cards.has(change) {
      refuse_if(@is_taken(reference))
      @cards.push(change)
      @pledge(reference, id, amount.units)
    }
    :set(Edit { id, field, value }) => {
      refuse_if(@removed.has(@owner(id)))
      for holder in @line(id) {
        refuse_if(others.has_news(holder, field, began))
        @write(ModelValue { holder, field, value, source: id })
      }

      @note("set {id}'s {field.name} to \"{value}\"{@forwarding(id)}", @line(id))
    }
    :merge(merge) => @merge(merge, others, began)
    :undo(duplicate) => @undo(duplicate, others, began)
    :correct(wanted) => @correct(wanted, others, began)
    :remove(id) => {
      refuse_if(not @is_live(id) or not @held_by(id).is_empty())
      refuse_if(others.merges.any(it => it.version > began and @owner(it.duplicate) == id))
      refuse_if(Field.all.any(field => others.has_changed(id, field, began)))
      @removed.push(id)
      @note("removed {id}", @family(id))
    }
  }
}

fn Model.pledge(edit self, name: Str, id: Str, cents: Int) {
  refuse_if(@removed.has(@owner(id)))
  @pledges.push(ModelPledge { name, under: id, holder: @owner(id), cents, version: @version })
  card = if name == "" { "" } else { ", ref {name}" }
  @note("pledged {decimal(cents)} under {id}{card}{@forwarding(id)}", @line(id))
}

fn Model.correct(edit self, wanted: Correction, others: Model, began: Int) {
  name = wanted.name
  refuse_if((others.corrected.get(name) else 0) > began)
  at = @pledges.find_where(it => it.name == name) else fail Refused {}
  was = copy @pledges[at]
  amount = decimal(was.cents)
  @corrected[name] = @version
  match wanted.action {
    :amend(new) => {
      @pledges[at] = ModelPledge { ..was, cents: new.units, version: @version }
      @note(
        "amended pledge {name} under {was.under} from {amount} to {decimal(new.units)}",
        @line(was.under),
      )
    }
    :withdraw => {
      @withdrawn.push(@pledges.remove(at).name)
      @note("withdrew pledge {name} of {amount} under {was.under}", @line(was.under))
    }
    :move(to) => {
      refuse_if(@removed.has(@owner(to)))
      @pledges[at] = ModelPledge { ..was, under: to, holder: @owner(to), version: @version }
      @note(
        "moved pledge {name} of {amount} from {was.under} to {to}{@forwarding(to)}",
        @line(was.under) + @line(to),
      )
    }
  }
}

fn Model.merge(edit self, merge: Merge, others: Model, began: Int) {
  duplicate = merge.duplicate
  into = merge.survivor
  refuse_if(not @is_live(duplicate) or not @is_live(into) or into == duplicate)

  var chosen = List<Field>()
  var words = "merged {duplicate} into {into}"
  for field in Field.all {
    offered = @in_use(duplicate, field)
    held = @value(into, field)
    is_named = merge.taken.has(field) or merge.kept.has(field)
    is_taken = if is_named { merge.taken.has(field) } else { held == "" and offered.value != "" }

    refuse_if(others.has_news(duplicate, field, began) or others.has_changed(into, field, began))
    refuse_if((is_named or is_taken) and others.has_news(into, field, began))
    if is_named or held != offered.value or @chose(duplicate, field, 0) { chosen.push(field) }
    if is_taken { @write(ModelValue { ..offered, holder: into }) }
    if chosen.has(field) {
      how = if is_taken { "taking" } else { "keeping" }
      words.add(", {how} {field.name} \"{@value(into, field)}\"")
    }
  }

  @note(words, @family(duplicate) + [into])
  @merges.push(ModelMerge { duplicate, into, version: @version, chosen })
  for edit pledge in @pledges {
    if pledge.holder == duplicate { pledge.holder = into }
  }
}

fn Model.undo(edit self, duplicate: Str, others: Model, began: Int) {
  refuse_if(@merges.all(merge => merge.duplicate != duplicate))
  refuse_if(others.merges.any(merge => merge.duplicate == duplicate and merge.version > began))

  before = copy self
  leaving = @family(duplicate)
  @merges.retain(merge => merge.duplicate != duplicate)
  for edit pledge in @pledges {
    if leaving.has(pledge.under) { pledge.holder = duplicate }
  }

  @values.retain(it => leaving.has(it.holder) or not leaving.has(it.source))

  // The words name the records that the duplicate leaves, nearest first.
  left = before.line(duplicate)[1..]
  var words = "separated {duplicate} from {left[0]}"
  for id in copy left + @ids.filter(other => not left.has(other)) {
    for field in Field.all {
      if @value(id, field) == before.value(id, field) { continue }
      refuse_if(others.chose(id, field, began))
      @changed[(id, field)] = @version
      words.add(", returning {id}'s {field.name} to \"{@value(id, field)}\"")
    }
  }

  @note(words, leaving + left)
}
