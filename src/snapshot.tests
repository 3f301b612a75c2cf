fn merge(duplicate: Str, survivor: Str) -> Change { :merge(Merge { duplicate, survivor }) }

// Makes donors a, b and c, who have pledged 1, 2 and 4, and then makes the changes.
fn after(changes: [Change]) -> Snapshot {
  var snapshot = Snapshot.new()
  for id in ["a", "b", "c"] { _ = snapshot.apply(:add(id)) }
  _ = snapshot.apply(:pledge("a", 1))
  _ = snapshot.apply(:pledge("b", 2))
  _ = snapshot.apply(:pledge("c", 4))
  for change in changes { _ = snapshot.apply(change) }
  snapshot
}

fn Snapshot.totals(self) -> Text {
  @identities.live_donors()
    .map(donor => {
      total = @holdings(donor).values().sum(pledges => pledges.sum(pledge => pledge.amount.units))
      "{donor}={total / 100}"
    })
    .join(" ")
}

expect after([merge("a", "b")]).totals() == "b=3 c=4"
expect after([merge("a", "b"), merge("b", "c"), :undo("b")]).totals() == "b=3 c=4"
expect after([merge("a", "b"), merge("b", "c"), :undo("a")]).totals() == "a=1 c=6"

test "an undo returns forwarded pledges, and leaves those entered under the survivor" {
  snapshot = after([merge("a", "b"), :pledge("a", 10), :pledge("b", 20), :undo("a")])
  expect snapshot.totals() == "a=11 b=22 c=4"
}

test "a merge follows its survivor" {
  var snapshot = after([merge("b", "c")])
  expect snapshot.apply(merge("a", "b")) is :merged(Merged { owner: "c", .. })
}

expect after([:add("a")]) fails Refusal.taken("a")
expect after([:pledge("x", 1)]) fails Refusal.unknown("x")
expect after([:undo("x")]) fails Refusal.unknown("x")
expect after([:undo("a")]) fails Refusal.not_merged("a")
expect after([merge("a", "a")]) fails Refusal.same_donor("a", "a")
expect after([merge("a", "b"), merge("b", "a")]) fails Refusal.same_donor("b", "a")
expect after([merge("a", "b"), merge("a", "c")]) fails Refusal.retired("a", "b")
