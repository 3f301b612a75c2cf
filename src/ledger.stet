// Every pledge, in the order first entered. A pledge keeps its position for good, and the indexes
// hold positions.
import ./changes { Reference, Version }
import ./money { Amount }
import ./shared_list { SharedList }
import ./shared_map { SharedMap }

// A pledge as it was first entered, which never changes.
pub data Entered { id: Text, amount: Amount, reference: Reference?, version: Version }

// `number` is the N of the name ID@N, or 0 if the pledge has a reference.
pub data Pledge { entered: Entered, number: Size }

pub fn Pledge.under(self) -> Str { @entered.id }

pub fn Pledge.amount(self) -> Amount { @entered.amount }

pub fn Pledge.version(self) -> Version { @entered.version }

pub fn Pledge.name(self) -> Text { @entered.reference else "{@entered.id}@{@number}" }

// Another session may take a number first, so it's no name until the pledge is committed.
pub fn Pledge.is_named(self, uncommitted: Version) -> Bool {
  @entered.reference is not none or @entered.version < uncommitted
}

type Index = SharedMap<SharedList<Size>>

pub type Ledger {
  pledges: SharedList<Pledge>,
  by_reference: SharedMap<Size>,
  numbered: Index,  // those with no reference, by the identity that they were first entered under
  others: Index,    // the rest of each identity's
}
  // An identity's Nth position is that of the pledge ID@N.
  claim every id: Text {
    every n, at in listed_in(@numbered, id) {
      at < @pledges.size
        and @pledges.items[at].entered.id == id
        and @pledges.items[at].entered.reference is none
        and @pledges.items[at].number == n + 1
    }
  }

  claim every id: Text {
    every at in listed_in(@others, id) { at < @pledges.size }
  }
  claim every reference: Text {
    if @by_reference.get(reference) is some(at) {
      at < @pledges.size and @pledges.items[at].entered.reference == reference
    }
  }

  // Each pledge is the one that its name leads to, so no two have the same name.
  claim every at, pledge in @pledges.items {
    if pledge.entered.reference is some(reference) {
      @by_reference.get(reference) == at
    } else {
      listed_in(@numbered, pledge.entered.id).get(pledge.number - 1) == at
    }
  }

  claim every at, pledge in @pledges.items {
    listed_in(@numbered, pledge.under()).has(at) or listed_in(@others, pledge.under()).has(at)
  }

spec fn listed_in(index: Index, id: Str) -> [Size] {
  if index.get(id) is some(positions) { positions.items } else { [] }
}

fn positions_in(index: Index, id: Str) -> List<Size> {
  claim result == listed_in(index, id)

  if index.get(id) is some(positions) { positions.list() } else { [] }
}

fn add_to(edit index: Index, id: Str, at: Size) {
  claim listed_in(index, id) == listed_in(old index, id) + [at]
  claim every other: Text {
    other == id or listed_in(index, other) == listed_in(old index, other)
  }

  index.update(id, SharedList.new(), positions => positions.push(at))
}

pub spec fn Ledger.all(self) -> [Pledge] { @pledges.items }

pub spec fn Ledger.entries(self) -> [Entered] { @all().map(pledge => pledge.entered) }

// Whether this has each pledge that `earlier` had, with the same name.
pub spec fn Ledger.keeps(self, earlier: Ledger) -> Bool {
  earlier.all().size <= @all().size and every at, pledge in earlier.all() {
    @all()[at].entered == pledge.entered and @all()[at].number == pledge.number
  }
}

pub spec fn counted_under(pledges: [Pledge], id: Text) -> [Pledge] {
  pledges.filter(pledge => pledge.under() == id)
}

pub fn Ledger.new() -> Ledger {
  claim result.all().is_empty()

  Ledger {
    pledges: SharedList.new(),
    by_reference: SharedMap.new(),
    numbered: SharedMap.new(),
    others: SharedMap.new(),
  }
}

// Returns the pledges that are under this identity, in the order first entered.
pub fn Ledger.under(self, id: Str) -> List<Pledge> {
  claim result == counted_under(@all(), id)

  var positions = positions_in(@numbered, id) + positions_in(@others, id)
  positions.sort()
  positions.map(at => @pledges.at(at))
}

// Returns the pledge that has this reference, as it was first entered.
pub fn Ledger.first_entry(self, reference: Str) -> read Entered? {
  claim (result is not none) == any pledge in @all() { pledge.entered.reference == reference }
  claim every pledge in @all() {
    if pledge.entered.reference == reference { result == pledge.entered }
  }

  @pledges.at(try @by_reference.get(reference)).entered
}

pub fn Ledger.enter(edit self, take entered: Entered) {
  proved require if entered.reference is some(reference) { @first_entry(reference) is none }
  claim @all().last() is some(added)
    and @all() == (old self).all() + [added]
    and added.entered == old entered

  var number = 0
  if entered.reference is some(reference) {
    @by_reference.put(reference, @pledges.size)
    add_to(edit @others, entered.id, @pledges.size)
  } else {
    number = (@numbered.get(entered.id)?.size else 0) + 1
    add_to(edit @numbered, entered.id, @pledges.size)
  }

  @pledges.push(Pledge { entered, number })
}

// No ledger has a reference twice, whatever sessions or journals have tried to enter.
pub proof fn counted_once(ledger: Ledger, reference: Text) {
  claim ledger.all().count(pledge => pledge.entered.reference == reference) <= 1
}
