// Puts snapshots, events and refusals into words.
import ./changes { Action, Change, Edit, Event, Field, Merged, Reference, Refusal, Version }
import ./ledger { Pledge }
import ./money { Amount }
import ./outcome { Outcome }
import ./snapshot { Snapshot }
import ./totals { Listing, Row }

// Lists the live donors, and then their total.
pub fn donors(snapshot: Snapshot) -> Text {
  // These are the totals that `totals.of_all` is proved to get right.
  claim if totals.of_all(snapshot) returns listing {
    result
      == "{listing.rows.size.with_noun("donor", "donors")}, {listing.total}\n"
        + listing.rows.flat_map(row => donor_row(snapshot, row).bytes)
  }

  Listing { rows, total } = totals.of_all(snapshot)
  heading = "{rows.size.with_noun("donor", "donors")}, {total}\n"
  var text = copy heading
  for at, row in rows {
    invariant text == heading + rows[..at].flat_map(done => donor_row(snapshot, done).bytes)

    text.add(donor_row(snapshot, row))
  }

  text
}

fn donor_row(snapshot: Snapshot, row: Row) -> Text {
  claim result.starts_with("  {row.donor} ") and result.ends_with(": {row.total}\n")

  "  {row.donor} {quoted(snapshot.detail(row.donor, :name))}: {row.total}\n"
}

// Describes the donor that `id` stands for. Pledges after version `saved` aren't committed.
pub fn donor(snapshot: Snapshot, id: Str, saved: Version) -> Text {
  claim succeeds == snapshot.identities.has(id)
  claim if succeeds {
    spec owner = snapshot.identities.owner(id)
    if snapshot.identities.is_removed(owner) {
      result == "{subject(id, owner)} was removed\n"
    } else {
      result.starts_with("{subject(id, owner)} has {totals.of_donor(snapshot, owner)}\n")
    }
  }

  owner = snapshot.owner(id)
  if snapshot.identities.is_removed(owner) { return "{subject(id, owner)} was removed\n" }

  var text = "{subject(id, owner)} has {totals.of_donor(snapshot, owner)}\n"
  for field in Field.all {
    value = snapshot.detail(owner, field)
    if not value.is_empty() { text.add("  {field.name} {quoted(value)}\n") }
  }

  holdings = snapshot.holdings(owner)
  members = holdings.keys().sorted()
  for member in members {
    if member != owner { text.add("  also known as {member}\n") }
  }

  for member in members {
    for pledge in holdings[member] { text.add(pledge_row(pledge, saved)) }
  }

  text
}

fn pledge_row(pledge: Pledge, saved: Version) -> Text {
  name = if pledge.is_named(saved + 1) { " {pledge.name()}" } else { "" }
  when = if pledge.version() > saved {
    "not yet committed"
  } else {
    "in version {pledge.version()}"
  }

  "  pledge{name} of {pledge.amount()} under {pledge.under()}, {when}\n"
}

fn subject(id: Str, owner: Str) -> Text {
  if owner == id { id } else { "{id} is merged into {owner}, who" }
}

// Whether a reply begins with the outcome's version if it made one, and adds to that line just if
// something was refused.
pub spec fn announces(reply: Text, outcome: Outcome) -> Bool {
  if outcome.saved.is_empty() {
    reply.starts_with("nothing to commit\n")
  } else if outcome.refused_count() > 0 {
    reply.starts_with("committed version {outcome.snapshot.version}, with ")
  } else {
    reply.starts_with("committed version {outcome.snapshot.version}\n")
  }
}

// The reply to a commit that wasn't refused.
pub fn commit(outcome: Outcome) -> Text {
  claim announces(result, outcome)

  refusals = if outcome.refused_count() > 0 {
    ", with {refused_counts(outcome)} refused"
  } else {
    ""
  }

  var text = if outcome.saved.is_empty() {
    "nothing to commit\n"
  } else {
    "committed version {outcome.snapshot.version}{refusals}\n"
  }

  for verdict in outcome.verdicts {
    text.add(match verdict {
      :made(made) => "  {event(made)}\n"
      :repeated(reference) => "  {event(:repeated(reference))}\n"
      :refused_alone(change, reason) => "  refused to {attempt(change.value)}: {refusal(reason)}\n"
    })
  }

  text
}

// What a change that was refused alone would have done.
fn attempt(change: Change) -> Text {
  match change {
    :set(wanted) => setting(wanted)
    :correct(wanted) => "{verb(wanted.action)} pledge {wanted.name}"
    :pledge(id, amount) => "pledge {pledging(id, amount, none)}"
    :pledge_ref(id, amount, reference) => "pledge {pledging(id, amount, reference)}"
    :add(_) | :merge(_) | :undo(_) | :remove(_) => panic("such a change is never refused alone")
  }
}

// A correction counts as an edit.
fn refused_counts(outcome: Outcome) -> Text {
  pledges = outcome.verdicts.count(
    verdict => verdict is :refused_alone(:pledge(_, _) | :pledge_ref(_, _, _), _)
  )
  edits = outcome.refused_count() - pledges
  var counts = List<Text>()
  if pledges > 0 { counts.push(pledges.with_noun("pledge", "pledges")) }
  if edits > 0 { counts.push(edits.with_noun("edit", "edits")) }
  counts.join(" and ")
}

pub fn event(event: Event) -> Text {
  match event {
    :added(id) => "added {id}"
    :removed(id) => "removed {id}"
    :edited(wanted, owner) => setting(wanted) + forwarding(wanted.id, owner)
    :pledged(id, amount, reference, owner) =>
      "pledged {pledging(id, amount, reference)}{forwarding(id, owner)}"
    :repeated(reference) => "already had pledge {reference}"
    :amended(name, under, from, to) => "amended pledge {name} under {under} from {from} to {to}"
    :withdrew(name, under, amount) => "withdrew pledge {name} of {amount} under {under}"
    :moved(name, amount, from, to, owner) =>
      "moved pledge {name} of {amount} from {from} to {to}{forwarding(to, owner)}"
    :merged(merged) => merge(merged)
    :separated(duplicate, from, restored) => {
      var text = "separated {duplicate} from {from}"
      for detail in restored {
        text.add(", returning {detail.id}'s {detail.field.name} to {quoted(detail.value)}")
      }

      text
    }
  }
}

table verb(action: Action) -> Str {
  :amend(_) => "amend"
  :withdraw => "withdraw"
  :move(_)  => "move"
}

fn setting(wanted: Edit) -> Text {
  "set {wanted.id}'s {wanted.field.name} to {quoted(wanted.value)}"
}

fn pledging(id: Str, amount: Amount, reference: Reference?) -> Text {
  if reference is some(card) { "{amount} under {id}, ref {card}" } else { "{amount} under {id}" }
}

fn merge(merged: Merged) -> Text {
  var text =
    "merged {merged.duplicate} into {merged.survivor}{forwarding(merged.survivor, merged.owner)}"
  for choice in merged.choices {
    how = if choice.is_taken { "taking" } else { "keeping" }
    text.add(", {how} {choice.field.name} {quoted(choice.value)}")
  }

  text
}

fn forwarding(id: Str, owner: Str) -> Text {
  if id == owner { "" } else { ", forwarded to {owner}" }
}

pub fn refusal(refusal: Refusal) -> Text {
  match refusal {
    :unknown(id) => "there is no donor {id}"
    :taken(id) => "the id {id} is taken"
    :retired(id, owner) => "{id} is merged into {owner}"
    :same_donor(duplicate, survivor) => "{duplicate} and {survivor} are already one donor"
    :not_merged(id) => "{id} isn't merged into anyone"
    :merged_again(id, version) => "{id} was separated, and merged again in version {version}"
    :chosen(id, field, duplicate, version) =>
      "{id}'s {field.name} was chosen when {duplicate} was merged into it, in version {version}"
    :changed(id, field, version) => "{id}'s {field.name} was changed in version {version}"
    :reference_taken(reference) => "the reference {reference} is taken"
    :no_pledge(name) => "there is no pledge {name}"
    :withdrawn(name) => "pledge {name} was withdrawn"
    :corrected(name, version) => "pledge {name} was corrected in version {version}"
    :removed(id) => "{id} was removed"
    :has_pledges(id) => "{id} still has pledges"
    :merged_meanwhile(id, into, version) => "{id} was merged into {into} in version {version}"
    :spoiled => "one of this session's changes was refused"
  }
}

// Quotes a detail, so that it stays on its line and can't control a terminal.
fn quoted(value: Str) -> Text {
  var text = "\""
  for c in value.chars {
    if c is '"' | '\\' { text.push('\\') }
    if c.is_unsafe_to_print() { text.add("\\u{Int(c).hex(4)}") } else { text.push_char(c) }
  }

  text + "\""
}

expect quoted("Zoë \"Z\" \\\n") == `"Zoë \"Z\" \\\u000a"`
