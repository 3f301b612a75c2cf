// The whole store at one version. A snapshot is a value that's cheap to copy, so each session
// simply keeps its own.
//
// A pledge stays under the identity that it was entered under, unless a correction moves it. Its
// donor is found by following that identity's links, so merges and undos never touch a pledge. What
// they do to details is in snapshot_details.stet.
part snapshot_details

import ./changes {
  Change, Choice, Correction, Edit, Event, Field, Merge, Merged, Reference, Refusal, Version,
}
import ./details { Details, SourcedValue }
import ./identities { Identities }
import ./ledger { Entered, Ledger, Pledge, counted_under }
import ./money { Amount }
import ./shared_map { SharedMap }

pub type Snapshot {
  pub readonly version: Version,
  pub readonly identities: Identities,
  pub readonly ledger: Ledger,
  details: SharedMap<Details>,
}
  claim every pledge in @ledger.all() {
    @identities.has(pledge.under()) and @identities.has(pledge.entered.id)
  }

  // No pledge that's still counted is left with a removed donor.
  claim every pledge in @ledger.all() {
    pledge.is_withdrawn() or @identities.has_live_donor(pledge.under())
  }

// What some changes enter in the ledger, if they're made in this version.
pub spec fn entries_of(changes: [Change], version: Version) -> [Entered] {
  changes.flat_map(change => entry_of(change, version))
}

pub spec fn entry_of(change: Change, version: Version) -> [Entered] {
  match change {
    :pledge(id, amount) => [Entered { id, amount, reference: none, version }]
    :pledge_ref(id, amount, reference) => [Entered { id, amount, reference, version }]
    else => []
  }
}

// Whether one of these pledges was first entered just as `change` would enter it.
pub spec fn repeats(change: Change, pledges: [Pledge]) -> Bool {
  change is :pledge_ref(id, amount, reference) and any pledge in pledges {
    pledge.entered.reference == reference
      and pledge.entered.id == id
      and pledge.entered.amount == amount
  }
}

pub fn Snapshot.new() -> Snapshot {
  claim result.version == 0 and result.ledger.all().is_empty()

  Snapshot {
    version: 0,
    identities: Identities.new(),
    ledger: Ledger.new(),
    details: SharedMap.new(),
  }
}

// Returns a copy to which the next version's changes can be applied.
pub fn Snapshot.next(take self) -> Snapshot { Snapshot { ..self, version: @version + 1 } }

// Whether this has all the identities and pledges that `earlier` had, and all its removals.
pub spec fn Snapshot.keeps(self, earlier: Snapshot) -> Bool {
  @ledger.keeps(earlier.ledger) and every id: Text {
    (if earlier.identities.has(id) { @identities.has(id) })
      and if earlier.identities.is_removed(id) { @identities.is_removed(id) }
  }
}

// Returns the pledges that count under this identity, whoever holds them now.
pub fn Snapshot.pledges_under(self, id: Str) -> List<Pledge> { @ledger.under(id) }

// Returns a live donor's pledges, by the identity that each is under.
pub fn Snapshot.holdings(self, donor: Str) -> Map<Text, List<Pledge>> {
  require @identities.is_live(donor)
  claim every id: Text { result.has(id) == (@identities.end_of(id) == donor) }
  claim every id, pledges in result { pledges == counted_under(@ledger.all(), id) }

  var holdings = Map<Text, List<Pledge>>()
  for id in @identities.members(donor) { holdings[id] = @pledges_under(id) }
  holdings
}

pub spec fn Snapshot.holds_pledge(self, donor: Text) -> Bool {
  any pledge in @ledger.all() {
    not pledge.is_withdrawn() and @identities.end_of(pledge.under()) == donor
  }
}

// Every pledge that isn't withdrawn is among the holdings of one live donor, and of no other.
pub proof fn one_live_donor(snapshot: Snapshot, id: Text, donor: Text) {
  require not counted_under(snapshot.ledger.all(), id).is_empty(),
    snapshot.identities.is_live(donor)
  claim snapshot.identities.is_live(snapshot.identities.owner(id))
  claim if snapshot.holdings(donor) returns held {
    held.has(id) == (donor == snapshot.identities.owner(id))
  }
}

// Undoing a merge straight away gives every pledge back to the donor that had it.
pub proof fn undo_reverses_merge(before: Snapshot, merge: Merge, id: Text) {
  claim if before.after(:merge(merge)) is some(merged)
      and merged.after(:undo(merge.duplicate)) is some(undone) {
    identical(undone.ledger, before.ledger)
      and undone.identities.end_of(id) == before.identities.end_of(id)
  }

  if before.after(:merge(merge)) is some(merged)
      and merged.after(:undo(merge.duplicate)) is some(undone) {
    identities.links_kept(before.identities, undone.identities, id)
  }
}

// Whether this event is an account of that change, when it's made with these identities.
pub spec fn describes(event: Event, change: Change, before: Identities) -> Bool {
  match change {
    :add(id) => event == :added(id)
    :set(wanted) =>
      event is :edited(made, owner) and made == wanted and owner == before.end_of(wanted.id)
    :pledge(id, amount) => event is :pledged(under, given, none, owner)
      and under == id
      and given == amount
      and owner == before.end_of(id)
    :pledge_ref(id, amount, reference) => event == :repeated(reference)
      or (event is :pledged(under, given, named, owner)
        and under == id
        and given == amount
        and named == reference
        and owner == before.end_of(id))
    :merge(merge) => event is :merged(merged)
      and merged.duplicate == merge.duplicate
      and merged.survivor == merge.survivor
      and merged.owner == before.end_of(merge.survivor)
    :undo(duplicate) => event is :separated(id, from, _)
      and id == duplicate
      and before.link(duplicate) is some(link)
      and link.into == from
    :correct(_) => event is :amended(_, _, _, _) | :withdrew(_, _, _) | :moved(_, _, _, _, _)
    :remove(id) => event == :removed(id)
  }
}

// Whether this event is an account of that correction, when it's made to `pledge`.
pub spec fn describes_correction(
  event: Event,
  wanted: Correction,
  pledge: Pledge,
  identities: Identities,
) -> Bool {
  match wanted.action {
    :amend(amount) => event is :amended(name, under, from, to)
      and name == wanted.name
      and under == pledge.under()
      and from == pledge.amount()
      and to == amount
    :withdraw => event is :withdrew(name, under, amount)
      and name == wanted.name
      and under == pledge.under()
      and amount == pledge.amount()
    :move(id) => event is :moved(name, amount, from, to, owner)
      and name == wanted.name
      and amount == pledge.amount()
      and from == pledge.under()
      and to == id
      and owner == identities.end_of(id)
  }
}

// Makes a change, following any merges of the identities that it names.
pub fn Snapshot.apply(edit self, change: Change) -> Event {
  claim if fails { identical(self, old self) }
  claim @version == old @version
  claim if succeeds { describes(result, change, (old self).identities) }

  // A pledge to an identity that exists is refused just if its donor was removed, and is recorded
  // once.
  claim if change is :pledge(id, _) { succeeds == (old self).identities.has_live_donor(id) }
  claim if fails and change is :pledge(id, _) and (old self).identities.has(id) {
    fails Refusal.removed(_)
  }

  claim if succeeds and result is not :repeated(_) {
    @ledger.entries() == (old self).ledger.entries() + entry_of(change, @version)
  }

  // It counts as it was entered, until it's corrected.
  claim if succeeds and result is :pledged(_, _, _, _) {
    @ledger.all().last() is some(added)
      and added.under() == added.entered.id
      and added.amount() == added.entered.amount
      and not added.is_withdrawn()
  }

  // The same goes for an edit.
  claim if change is :set(wanted) { succeeds == (old self).identities.has_live_donor(wanted.id) }

  // A repeat is always accepted, and changes nothing. Any other use of a taken reference is
  // refused.
  claim (succeeds and result is :repeated(_)) == repeats(change, (old self).ledger.all())
  claim if succeeds and result is :repeated(_) { identical(self, old self) }
  claim if change is :pledge_ref(id, _, reference)
      and not repeats(change, (old self).ledger.all()) {
    succeeds
      == ((old self).identities.has_live_donor(id)
        and (old self).ledger.first_entry(reference) is none)
  }

  claim if fails and change is :pledge_ref(id, _, reference) and (old self).identities.has(id) {
    if (old self).ledger.first_entry(reference) is none {
      fails Refusal.removed(_)
    } else {
      fails Refusal.reference_taken(reference)
    }
  }

  // A correction alters just the pledge that it names, which wasn't withdrawn.
  claim if succeeds and change is :correct(wanted) {
    spec before = (old self).ledger.all()
    (old self).ledger.find(wanted.name) is some(at)
      and not before[at].is_withdrawn()
      and @ledger.all() == before.with_item_at(at, @ledger.all()[at])
      and @ledger.all()[at].shows(before[at], wanted.action, @version)
      and describes_correction(result, wanted, before[at], @identities)
  }

  // Nothing else adds, removes or alters a pledge, so nothing else changes the total.
  claim change is :correct(_) or (old self).ledger.all().is_prefix_of(@ledger.all())
  claim if change is :add(_) | :set(_) | :merge(_) | :undo(_) | :remove(_) {
    identical(@ledger, old @ledger)
  }

  claim if change is :pledge(_, _) | :pledge_ref(_, _, _) | :set(_) {
    identical(@identities, old @identities)
  }

  // An undo gives the duplicate back all that it brought, and nothing else changes hands.
  claim if change is :undo(duplicate) {
    succeeds == ((old self).identities.link(duplicate) is not none)
  }

  claim every id: Text {
    if succeeds and change is :undo(duplicate) {
      spec before = (old self).identities
      @identities.end_of(id)
        == if before.leads_to(id, duplicate) { duplicate } else { before.end_of(id) }
    }
  }

  // A live donor can be merged into any other, and the merge records its version and its choices.
  claim if change is :merge(merge) {
    spec before = (old self).identities
    succeeds
      == (before.is_live(merge.duplicate)
        and before.has_live_donor(merge.survivor)
        and before.end_of(merge.survivor) != merge.duplicate)
  }

  claim if succeeds and change is :merge(merge) { @shows_merge(old self, merge) }

  claim if succeeds and change is :undo(duplicate) { @identities.is_live(duplicate) }

  // It moves all that was the duplicate's to the survivor. No other change moves anyone.
  claim every id: Text {
    spec was = (old self).identities.end_of(id)
    if succeeds and change is not :undo(_) {
      @identities.end_of(id)
        == if result is :merged(merged) and was == merged.duplicate { merged.owner } else { was }
    }
  }

  // That record stays as it is until the merge is undone.
  claim every id: Text {
    (change is :merge(merge) and merge.duplicate == id)
      or change == :undo(id)
      or @identities.link(id) == (old self).identities.link(id)
  }

  // A donor can be removed just if it's live and holds no pledge. That's for good, and nobody else
  // is removed with it.
  claim if change is :remove(id) {
    succeeds == ((old self).identities.is_live(id) and not (old self).holds_pledge(id))
  }

  claim every id: Text {
    @identities.is_removed(id)
      == ((old self).identities.is_removed(id) or (succeeds and change == :remove(id)))
  }

  // An id is only given once, even if its donor has been removed.
  claim if change is :add(id) { succeeds == not (old self).identities.has(id) }

  // No identity is ever deleted, and no detail changes unless the event accounts for it.
  claim every id: Text {
    @identities.has(id) == ((old self).identities.has(id) or change == :add(id))
  }

  claim every id: Text, field: Field {
    if succeeds and not @may_write(result, id, field) {
      @detail(id, field) == (old self).detail(id, field)
    }
  }

  // Whatever changes a detail dates it, so that a late session can tell.
  claim @dates_changes(old self, @version - 1)

  match change {
    :add(id) => @add(id)
    :set(change_of_detail) => @set(change_of_detail)
    :pledge(id, amount) => @pledge(id, amount, none)
    :pledge_ref(id, amount, reference) => @pledge(id, amount, reference)
    :merge(merge) => @merge(merge)
    :undo(duplicate) => @undo(duplicate)
    :correct(wanted) => @correct(wanted)
    :remove(id) => @remove(id)
  }
}

// Returns a copy with the change made, or none if it's refused. Claims use this to speak of
// `apply`.
pub fn Snapshot.after(self, change: Change) -> Snapshot? {
  var changed = copy self
  _ = changed.apply(change) catch _ { return none }
  changed
}

// What comes of making these changes in order, or none if one of them is refused.
pub spec fn Snapshot.after_all(self, changes: [Change]) -> Snapshot? {
  last = changes.last() else return self
  (try @after_all(changes[..changes.size - 1])).after(last)
}

// Returns the donor that `id` stands for, who may have been removed.
pub fn Snapshot.owner(self, id: Str) -> Text {
  claim succeeds == @identities.has(id)
  claim if succeeds {
    result == @identities.end_of(id)
      and (@identities.is_live(result) or @identities.is_removed(result))
  }

  if not @identities.has(id) { fail Refusal.unknown(id) }
  @identities.owner(id)
}

// Returns the live donor that a change to `id` reaches.
pub fn Snapshot.live_owner(self, id: Str) -> Text {
  claim succeeds == @identities.has_live_donor(id)
  claim if succeeds {
    result == @identities.end_of(id) and @identities.is_live(result)
  }

  owner = @owner(id)
  if @identities.is_removed(owner) { fail Refusal.removed(owner) }
  owner
}

// Fails unless `id` is a live donor.
pub fn Snapshot.check_live(self, id: Str) {
  claim succeeds == @identities.is_live(id)

  owner = @owner(id)
  if owner != id { fail Refusal.retired(id, owner) }
  if @identities.is_removed(id) { fail Refusal.removed(id) }
}

fn Snapshot.add(edit self, id: Str) -> Event {
  if @identities.has(id) { fail Refusal.taken(id) }
  @identities.add(id)
  :added(id)
}

// A pledge that's still counted needs a live donor, so it has to be moved or withdrawn first.
fn Snapshot.remove(edit self, id: Str) -> Event {
  @check_live(id)
  if @has_pledges(id) { fail Refusal.has_pledges(id) }
  @identities.remove(id)
  :removed(id)
}

fn Snapshot.has_pledges(self, donor: Str) -> Bool {
  require @identities.is_live(donor)
  claim result == @holds_pledge(donor)

  members = @identities.members(donor).keys()
  for at, id in members {
    invariant every pledge in @ledger.all() {
      pledge.is_withdrawn() or not members[..at].has(pledge.under())
    }

    if not @pledges_under(id).is_empty() { return true }
  }

  false
}

fn Snapshot.pledge(edit self, id: Str, amount: Amount, reference: Reference?) -> Event {
  if reference is some(card) and @ledger.first_entry(card) is some(first) {
    if first.id != id or first.amount != amount { fail Refusal.reference_taken(card) }
    return :repeated(card)
  }

  owner = @live_owner(id)
  @ledger.enter(Entered { id, amount, reference, version: @version })
  :pledged(id, amount, reference, owner)
}

// Returns the position of a pledge that can be corrected in this version.
pub fn Snapshot.correctable(self, name: Str) -> Size {
  at = @ledger.find(name) else fail Refusal.no_pledge(name)
  if not @ledger.at(at).is_named(@version) { fail Refusal.no_pledge(name) }
  if @ledger.at(at).is_withdrawn() { fail Refusal.withdrawn(name) }
  at
}

fn Snapshot.correct(edit self, wanted: Correction) -> Event {
  Correction { name, action } = wanted
  at = @correctable(name)
  before = @ledger.at(at)
  event: Event = match action {
    :amend(amount) => :amended(name, before.under(), before.amount(), amount)
    :withdraw => :withdrew(name, before.under(), before.amount())
    :move(to) => :moved(name, before.amount(), before.under(), to, @live_owner(to))
  }

  @ledger.correct(at, action, @version)
  event
}

// No session can commit a merge whose survivor is forwarded, but an older journal may hold one.
fn Snapshot.merge(edit self, merge: Merge) -> Event {
  claim if succeeds { @shows_merge(old self, merge) }
  claim @dates_changes(old self, @version - 1)

  Merge { duplicate, survivor, .. } = merge
  @check_live(duplicate)
  owner = @live_owner(survivor)
  if owner == duplicate { fail Refusal.same_donor(duplicate, survivor) }

  choices = @choices(merge, owner)
  chosen = choices.map(choice => choice.field)
  prove every field: Field { chosen.has(field) == @would_choose(merge, field) }
  @take_details(duplicate, owner, choices)
  prove every field: Field {
    @detail(owner, field) == (old self).merged_detail(merge, field)
  }

  @identities.merge(duplicate, owner, @version, chosen)
  prove @identities.leads_to(survivor, owner)
  :merged(Merged { duplicate, survivor, owner, choices })
}

fn Snapshot.undo(edit self, duplicate: Str) -> Event {
  claim @dates_changes(old self, @version - 1)

  if not @identities.has(duplicate) { fail Refusal.unknown(duplicate) }
  link = @identities.link(duplicate) else fail Refusal.not_merged(duplicate)
  @identities.undo(duplicate)
  :separated(duplicate, link.into, @return_details(duplicate, link.into))
}
