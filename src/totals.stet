// Adds up pledges, and proves that the sums are those of the ledger.
import ./changes { Change }
import ./ledger { Pledge, counted_under }
import ./money { Total }
import ./snapshot { Snapshot }

// Whether `total` is the number of these lines, and the sum of their amounts.
pub spec fn adds_up(total: Total, lines: [Pledge]) -> Bool {
  total.count == lines.size and total.cents == lines.sum(line => line.amount().units)
}

// The pledges that aren't withdrawn.
pub spec fn counted(snapshot: Snapshot) -> [Pledge] {
  snapshot.ledger.all().filter(line => not line.is_withdrawn())
}

// Those of them whose identities lead to this donor.
pub spec fn held_by(snapshot: Snapshot, donor: Text) -> [Pledge] {
  snapshot.ledger.all()
    .filter(line => not line.is_withdrawn() and snapshot.identities.end_of(line.under()) == donor)
}

pub fn of_donor(snapshot: Snapshot, donor: Str) -> Total {
  require snapshot.identities.is_live(donor)
  claim adds_up(result, held_by(snapshot, donor))

  members = snapshot.identities.members(donor).keys()
  var total = Total {}
  for at, id in members {
    invariant adds_up(total, under_any(snapshot.ledger.all(), members[..at]))

    proof one_more_identity(snapshot.ledger.all(), members[..at], id)
    total.add_total(of_pledges(snapshot.pledges_under(id)))
  }

  proof filter_same(
    snapshot.ledger.all(),
    line => not line.is_withdrawn() and members.has(line.under()),
    line => not line.is_withdrawn() and snapshot.identities.end_of(line.under()) == donor,
  )
  total
}

fn of_pledges(pledges: [Pledge]) -> Total {
  claim result.count == pledges.size
    and result.cents == pledges.sum(pledge => pledge.amount().units)

  var total = Total {}
  for pledge in pledges { total.add(pledge.amount()) }
  total
}

pub data Row { donor: Text, total: Total }
pub data Listing { rows: List<Row> = [], total: Total = Total {} }

pub fn of_all(snapshot: Snapshot) -> Listing {
  // Each live donor has one row, with just its own pledges.
  claim result.rows.map(row => row.donor) == snapshot.identities.live_donors()
  claim every row in result.rows { adds_up(row.total, held_by(snapshot, row.donor)) }

  // The rows add up to the total, and that's every pledge that isn't withdrawn.
  claim result.total.count == result.rows.sum(row => row.total.count)
  claim result.total.cents == result.rows.sum(row => row.total.cents)
  claim adds_up(result.total, counted(snapshot))

  donors = snapshot.identities.live_donors()
  var rows = List<Row>(), all = Total {}
  for at, donor in donors {
    invariant adds_up(all, held_by_any(snapshot, donors[..at]))

    proof one_more_donor(snapshot, donors[..at], donor)
    total = of_donor(snapshot, donor)
    all.add_total(total)
    rows.push(Row { donor, total })
  }

  prove held_by_any(snapshot, donors) == counted(snapshot)
  Listing { rows, total: all }
}

// No merge, undo, move or removal changes the total, and nor does an add or an edit.
pub proof fn total_is_kept(before: Snapshot, change: Change) {
  require change is :add(_) | :set(_) | :merge(_) | :undo(_) | :remove(_)
    or (change is :correct(wanted) and wanted.action is :move(_))
  claim if before.after(change) is some(after) {
    counted(after).size == counted(before).size
      and cents_in(counted(after)) == cents_in(counted(before))
  }
}

spec fn under_any(ledger: [Pledge], ids: [Text]) -> [Pledge] {
  ledger.filter(line => not line.is_withdrawn() and ids.has(line.under()))
}

spec fn held_by_any(snapshot: Snapshot, donors: [Text]) -> [Pledge] {
  snapshot.ledger.all().filter(
    line => not line.is_withdrawn() and donors.has(snapshot.identities.end_of(line.under()))
  )
}

spec fn cents_in(lines: [Pledge]) -> Int { lines.sum(line => line.amount().units) }

proof fn one_more_identity(ledger: [Pledge], ids: [Text], id: Text) {
  require not ids.has(id)
  claim under_any(ledger, ids + [id]).size
    == under_any(ledger, ids).size + counted_under(ledger, id).size
  claim cents_in(under_any(ledger, ids + [id]))
    == cents_in(under_any(ledger, ids))
      + counted_under(ledger, id).sum(pledge => pledge.amount().units)
}

proof fn one_more_donor(snapshot: Snapshot, donors: [Text], donor: Text) {
  require not donors.has(donor)
  claim joins(
    held_by_any(snapshot, donors),
    held_by(snapshot, donor),
    held_by_any(snapshot, donors + [donor]),
  )

  filters_join(
    snapshot.ledger.all(),
    line => not line.is_withdrawn() and donors.has(snapshot.identities.end_of(line.under())),
    line => not line.is_withdrawn() and snapshot.identities.end_of(line.under()) == donor,
    line => not line.is_withdrawn()
      and (donors + [donor]).has(snapshot.identities.end_of(line.under())),
  )
}

spec fn joins(first: [Pledge], second: [Pledge], both: [Pledge]) -> Bool {
  both.size == first.size + second.size and cents_in(both) == cents_in(first) + cents_in(second)
}

proof fn filters_join(
  lines: [Pledge],
  first: fn(Pledge) -> Bool,
  second: fn(Pledge) -> Bool,
  either: fn(Pledge) -> Bool,
) {
  require every line in lines { Int(either(line)) == Int(first(line)) + Int(second(line)) }
  claim joins(lines.filter(first), lines.filter(second), lines.filter(either))

  if not lines.is_empty() { filters_join(lines[..lines.size - 1], first, second, either) }
}
