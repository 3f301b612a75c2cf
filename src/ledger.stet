// Every pledge, in the order first entered. A pledge keeps its position for good, and the indexes
// hold positions.
import ./changes { Version }
import ./money { Amount }
import ./shared_list { SharedList }
import ./shared_map { SharedMap }

// A pledge as it was first entered, which never changes.
pub data Entered { id: Text, amount: Amount, version: Version }

// `number` is the N of the name ID@N.
pub data Pledge { entered: Entered, number: Size }

pub fn Pledge.under(self) -> Str { @entered.id }

pub fn Pledge.amount(self) -> Amount { @entered.amount }

pub fn Pledge.version(self) -> Version { @entered.version }

pub fn Pledge.name(self) -> Text { "{@entered.id}@{@number}" }

// Another session may take a number first, so it's no name until the pledge is committed.
pub fn Pledge.is_named(self, uncommitted: Version) -> Bool { @entered.version < uncommitted }

type Index = SharedMap<SharedList<Size>>

pub type Ledger {
  pledges: SharedList<Pledge>,
  numbered: Index,  // by the identity that they were first entered under
}
  // An identity's Nth position is that of the pledge ID@N.
  claim every id: Text {
    every n, at in listed_in(@numbered, id) {
      at < @pledges.size
        and @pledges.items[at].entered.id == id
        and @pledges.items[at].number == n + 1
    }
  }

  claim every at, pledge in @pledges.items {
    listed_in(@numbered, pledge.entered.id).get(pledge.number - 1) == at
  }

spec fn listed_in(index: Index, id: Str) -> [Size] {
  if index.get(id) is some(positions) { positions.items } else { [] }
}

fn positions_in(index: Index, id: Str) -> List<Size> {
  claim result == listed_in(index, id)

  if index.get(id) is some(positions) { positions.list() } else { [] }
}

fn add_to(edit index: Index, id: Str, at: Size) {
  claim listed_in(index, id) == listed_in(old index, id) + [at]
  claim every other: Text {
    other == id or listed_in(index, other) == listed_in(old index, other)
  }

  index.update(id, SharedList.new(), positions => positions.push(at))
}

pub spec fn Ledger.all(self) -> [Pledge] { @pledges.items }

pub spec fn Ledger.entries(self) -> [Entered] { @all().map(pledge => pledge.entered) }

// Whether this has each pledge that `earlier` had, with the same name.
pub spec fn Ledger.keeps(self, earlier: Ledger) -> Bool {
  earlier.all().size <= @all().size and every at, pledge in earlier.all() {
    @all()[at].entered == pledge.entered and @all()[at].number == pledge.number
  }
}

pub spec fn counted_under(pledges: [Pledge], id: Text) -> [Pledge] {
  pledges.filter(pledge => pledge.under() == id)
}

pub fn Ledger.new() -> Ledger {
  claim result.all().is_empty()

  Ledger { pledges: SharedList.new(), numbered: SharedMap.new() }
}

// Returns the pledges that are under this identity, in the order first entered.
pub fn Ledger.under(self, id: Str) -> List<Pledge> {
  claim result == counted_under(@all(), id)

  positions_in(@numbered, id).map(at => @pledges.at(at))
}

pub fn Ledger.enter(edit self, take entered: Entered) {
  claim @all().last() is some(added)
    and @all() == (old self).all() + [added]
    and added.entered == old entered

  number = (@numbered.get(entered.id)?.size else 0) + 1
  add_to(edit @numbered, entered.id, @pledges.size)
  @pledges.push(Pledge { entered, number })
}
