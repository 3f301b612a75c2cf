import ./shorthand { email, merge, merge_taking_email }

// Makes donors a, b and c, who have pledged 1, 2 and 4, and then makes the changes.
fn three_donors_with(changes: [Change]) -> Snapshot {
  var snapshot = Snapshot.new()
  for id in ["a", "b", "c"] { _ = snapshot.apply(:add(id)) }
  _ = snapshot.apply(:pledge("a", 1))
  _ = snapshot.apply(:pledge("b", 2))
  _ = snapshot.apply(:pledge("c", 4))
  for change in changes { _ = snapshot.apply(change) }
  snapshot
}

fn Snapshot.totals(self) -> Text {
  @identities.live_donors()
    .map(donor => {
      total = @holdings(donor).values().sum(pledges => pledges.sum(pledge => pledge.amount().units))
      "{donor}={total / 100}"
    })
    .join(" ")
}

expect three_donors_with([merge("a", "b")]).totals() == "b=3 c=4"
expect three_donors_with([merge("a", "b"), merge("b", "c"), :undo("b")]).totals() == "b=3 c=4"
expect three_donors_with([merge("a", "b"), merge("b", "c"), :undo("a")]).totals() == "a=1 c=6"

test "an undo returns forwarded pledges, and leaves those entered under the survivor" {
  snapshot = three_donors_with([merge("a", "b"), :pledge("a", 10), :pledge("b", 20), :undo("a")])
  expect snapshot.totals() == "a=11 b=22 c=4"
}

test "a merge in an older journal follows its survivor" {
  var snapshot = three_donors_with([merge("b", "c")])
  expect snapshot.apply(merge("a", "b")) is :merged(Merged { owner: "c", .. })
}

expect three_donors_with([:add("a")]) fails Refusal.taken("a")
expect three_donors_with([:pledge("x", 1)]) fails Refusal.unknown("x")
expect three_donors_with([:undo("x")]) fails Refusal.unknown("x")
expect three_donors_with([:undo("a")]) fails Refusal.not_merged("a")
expect three_donors_with([merge("a", "a")]) fails Refusal.same_donor("a", "a")
expect three_donors_with([merge("a", "b"), merge("b", "a")]) fails Refusal.same_donor("b", "a")
expect three_donors_with([merge("a", "b"), merge("a", "c")]) fails Refusal.retired("a", "b")

// Gives a, b and c the emails A, B and C, makes the changes, and returns their emails.
fn emails_after(changes: [Change]) -> Text {
  snapshot =
    three_donors_with(copy [email("a", "A"), email("b", "B"), email("c", "C")][..] + changes)
  ["a", "b", "c"].map(id => snapshot.detail(id, :email)).join(",")
}

test "a merge keeps the survivor's detail, unless it's blank or the other is named" {
  expect emails_after([merge("a", "b")]) == "A,B,C"
  expect emails_after([email("b", ""), merge("a", "b")]) == "A,A,C"
  expect emails_after([merge_taking_email("a", "b")]) == "A,A,C"
  expect emails_after([email("a", ""), merge_taking_email("a", "b")]) == ",,C"

  keeping = Merge { duplicate: "a", survivor: "b", kept: [:email] }
  expect emails_after([email("b", ""), :merge(keeping)]) == "A,,C"
}

test "an undo takes back the duplicate's details, however far they went" {
  chain = [merge_taking_email("a", "b"), merge_taking_email("b", "c")]
  expect emails_after([chain[0], chain[1], :undo("a")]) == "A,B,C"
  expect emails_after([chain[0], chain[1], :undo("b")]) == "A,A,C"
}

test "an undo takes back a value that has since been overwritten on its way" {
  chain = [merge_taking_email("a", "b"), merge_taking_email("b", "c"), email("b", "new")]
  expect emails_after(copy chain[..] + [Change.undo("a"), :undo("b")]) == "A,new,C"
}

test "merges into one survivor can be undone in the order they were made" {
  both = [merge_taking_email("a", "c"), merge_taking_email("b", "c")]
  expect emails_after([both[0], both[1], :undo("a")]) == "A,B,B"
  expect emails_after([both[0], both[1], :undo("a"), :undo("b")]) == "A,B,C"
}

test "after an undo, an edit is with the identity that it was entered under" {
  expect emails_after([merge("a", "b"), email("a", "new"), :undo("a")]) == "new,B,C"
  expect emails_after([merge_taking_email("a", "b"), email("b", "new"), :undo("a")]) == "A,new,C"
}

test "a merge chooses only what it had to settle" {
  expect not three_donors_with([email("a", "x"), email("b", "x"), merge("a", "b")])
    .was_chosen("a", :email)
  expect three_donors_with([email("b", "x"), merge("a", "b")]).was_chosen("a", :email)

  inherited =
    three_donors_with([email("a", "x"), email("c", "x"), merge("a", "b"), merge("b", "c")])
  expect inherited.was_chosen("b", :email) and not inherited.was_chosen("b", :phone)
}
