// Every pledge, in the order first entered. A pledge keeps its position for good, even if it's
// moved or withdrawn, and the indexes hold positions.
import ./changes { Action, Reference, Version }
import ./money { Amount }
import ./shared_list { SharedList }
import ./shared_map { SharedMap }

// A pledge as it was first entered, which never changes.
pub data Entered { id: Text, amount: Amount, reference: Reference?, version: Version }

// How a pledge's latest correction left it.
pub data Corrected { under: Text, amount: Amount, is_withdrawn: Bool, version: Version }

// `number` is the N of the name ID@N, or 0 if the pledge has a reference. Most pledges are never
// corrected, so that part is kept apart.
pub data Pledge { entered: Entered, number: Size, corrected: Frozen<Corrected>? = none }

pub fn Pledge.under(self) -> Str {
  if @corrected is some(now) { now.under } else { @entered.id }
}

pub fn Pledge.amount(self) -> Amount { @corrected?.amount else @entered.amount }

pub fn Pledge.is_withdrawn(self) -> Bool { @corrected is some(now) and now.is_withdrawn }

// Returns the version that last entered or corrected it.
pub fn Pledge.version(self) -> Version { @corrected?.version else @entered.version }

pub fn Pledge.is_corrected_after(self, version: Version) -> Bool {
  @corrected is some(now) and now.version > version
}

// Whether this is `before`, with just that correction made to it in that version.
pub spec fn Pledge.shows(self, before: Pledge, action: Action, version: Version) -> Bool {
  @entered == before.entered
    and @number == before.number
    and @corrected is some(now)
    and now.version == version
    and @is_withdrawn() == (action is :withdraw)
    and (if action is :amend(amount) { @amount() == amount } else { @amount() == before.amount() })
    and if action is :move(to) { @under() == to } else { @under() == before.under() }
}

pub fn Pledge.name(self) -> Text { @entered.reference else "{@entered.id}@{@number}" }

// Another session may take a number first, so it's no name until the pledge is committed.
pub fn Pledge.is_named(self, uncommitted: Version) -> Bool {
  @entered.reference is not none or @entered.version < uncommitted
}

type Index = SharedMap<SharedList<Size>>

pub type Ledger {
  pledges: SharedList<Pledge>,
  by_reference: SharedMap<Size>,
  numbered: Index,  // those with no reference, by the identity that they were first entered under
  others: Index,    // any others that are or have been under each identity
}
  // An identity's Nth position is that of the pledge ID@N.
  claim every id: Text {
    every n, at in listed_in(@numbered, id) {
      at < @pledges.size
        and @pledges.items[at].entered.id == id
        and @pledges.items[at].entered.reference is none
        and @pledges.items[at].number == n + 1
    }
  }

  claim every id: Text {
    every at in listed_in(@others, id) { at < @pledges.size }
  }
  claim every reference: Text {
    if @by_reference.get(reference) is some(at) {
      at < @pledges.size and @pledges.items[at].entered.reference == reference
    }
  }

  // Each pledge is the one that its name leads to, so no two have the same name.
  claim every at, pledge in @pledges.items {
    if pledge.entered.reference is some(reference) {
      @by_reference.get(reference) == at
    } else {
      listed_in(@numbered, pledge.entered.id).get(pledge.number - 1) == at
    }
  }

  claim every at, pledge in @pledges.items {
    listed_in(@numbered, pledge.under()).has(at) or listed_in(@others, pledge.under()).has(at)
  }

spec fn listed_in(index: Index, id: Str) -> [Size] {
  if index.get(id) is some(positions) { positions.items } else { [] }
}

fn positions_in(index: Index, id: Str) -> List<Size> {
  claim result == listed_in(index, id)

  if index.get(id) is some(positions) { positions.list() } else { [] }
}

fn add_to(edit index: Index, id: Str, at: Size) {
  claim listed_in(index, id) == listed_in(old index, id) + [at]
  claim every other: Text {
    other == id or listed_in(index, other) == listed_in(old index, other)
  }

  index.update(id, SharedList.new(), positions => positions.push(at))
}

pub spec fn Ledger.all(self) -> [Pledge] { @pledges.items }

pub spec fn Ledger.entries(self) -> [Entered] { @all().map(pledge => pledge.entered) }

// Whether this has each pledge that `earlier` had, with the same name.
pub spec fn Ledger.keeps(self, earlier: Ledger) -> Bool {
  earlier.all().size <= @all().size and every at, pledge in earlier.all() {
    @all()[at].entered == pledge.entered and @all()[at].number == pledge.number
  }
}

pub spec fn counted_under(pledges: [Pledge], id: Text) -> [Pledge] {
  pledges.filter(pledge => pledge.under() == id and not pledge.is_withdrawn())
}

pub fn Ledger.new() -> Ledger {
  claim result.all().is_empty()

  Ledger {
    pledges: SharedList.new(),
    by_reference: SharedMap.new(),
    numbered: SharedMap.new(),
    others: SharedMap.new(),
  }
}

pub fn Ledger.size(self) -> Size { @pledges.size }

pub fn Ledger.at(self, at: Size) -> read Pledge {
  require at < @size()
  claim result == @all()[at]

  @pledges.at(at)
}

// Returns the position of the pledge that has this name, or will have once it's committed.
pub fn Ledger.find(self, name: Str) -> Size? {
  claim if result is some(at) { at < @all().size and @all()[at].name() == name }

  (id, some(digits)) = name.cut_last('@') else return try @by_reference.get(name)
  number = try digits.parse_digits(10)
  positions = try @numbered.get(id)
  if not (1 <= number <= positions.size) { return none }

  // Digits such as 01 give a number too.
  at = positions.at(number - 1)
  if @at(at).name() == name { at } else { none }
}

// Returns the pledges that count under this identity, in the order first entered.
pub fn Ledger.under(self, id: Str) -> List<Pledge> {
  claim result == counted_under(@all(), id)

  var listed = positions_in(@numbered, id) + positions_in(@others, id)
  prove every at, pledge in @all() {
    if pledge.under() == id { listed.has(at) }
  }

  listed.sort()
  listed.dedup()
  prove every at, pledge in @all() {
    if pledge.under() == id { listed.has(at) }
  }

  prove every at in listed { at < @size() }
  positions = listed.filter(at => @at(at).under() == id and not @at(at).is_withdrawn())
  prove every at, pledge in @all() {
    if pledge.under() == id and not pledge.is_withdrawn() { positions.has(at) }
  }

  proof picks_counted(@all(), positions, id)
  positions.map(at => @at(at))
}

// The positions of just the pledges that count under an identity, in order, lead to those pledges.
proof fn picks_counted(pledges: [Pledge], positions: [Size], id: Text) {
  require positions.strictly_sorted((first, second) => first < second)
  require every at in positions { at < pledges.size }
  require every at, pledge in pledges {
    (any listed in positions { listed == at })
      == (pledge.under() == id and not pledge.is_withdrawn())
  }

  claim positions.size == counted_under(pledges, id).size
  claim every n, at in positions { counted_under(pledges, id).get(n) == pledges[at] }

  if not pledges.is_empty() {
    last = pledges.size - 1
    earlier = if positions.last() == last { positions[..positions.size - 1] } else { positions }
    picks_counted(pledges[..last], earlier, id)
  }
}

// Changing a pledge only affects the identities that it's under, before and after.
pub proof fn others_unaffected(pledges: [Pledge], at: Size, now: Pledge, id: Text) {
  require at < pledges.size
  claim if pledges[at].under() != id and now.under() != id {
    counted_under(pledges.with_item_at(at, now), id) == counted_under(pledges, id)
  }
}

// Returns the pledge that has this reference, as it was first entered.
pub fn Ledger.first_entry(self, reference: Str) -> read Entered? {
  claim (result is not none) == any pledge in @all() { pledge.entered.reference == reference }
  claim every pledge in @all() {
    if pledge.entered.reference == reference { result == pledge.entered }
  }

  @pledges.at(try @by_reference.get(reference)).entered
}

pub fn Ledger.enter(edit self, take entered: Entered) {
  proved require if entered.reference is some(reference) { @first_entry(reference) is none }
  claim @all().last() is some(added)
    and @all() == (old self).all() + [added]
    and added.entered == old entered
    and added.corrected is none

  var number = 0
  if entered.reference is some(reference) {
    @by_reference.put(reference, @pledges.size)
    add_to(edit @others, entered.id, @pledges.size)
  } else {
    number = (@numbered.get(entered.id)?.size else 0) + 1
    add_to(edit @numbered, entered.id, @pledges.size)
  }

  @pledges.push(Pledge { entered, number })
}

pub fn Ledger.correct(edit self, at: Size, action: Action, version: Version) {
  proved require at < @size()
  claim @all() == (old self).all().with_item_at(at, @all()[at])
  claim @all()[at].shows((old self).all()[at], action, version)

  before = @pledges.at(at)
  var now = Corrected {
    under: before.under(),
    amount: before.amount(),
    is_withdrawn: false,
    version,
  }

  match action {
    :amend(amount) => now.amount = amount
    :withdraw => now.is_withdrawn = true
    :move(to) => {
      now.under = to
      add_to(edit @others, to, at)
    }
  }

  @pledges.put(at, Pledge { ..before, corrected: Frozen.of(now) })
}

// No ledger has a reference twice, whatever sessions or journals have tried to enter.
pub proof fn counted_once(ledger: Ledger, reference: Text) {
  claim ledger.all().count(pledge => pledge.entered.reference == reference) <= 1
}
