import ./changes { Merge }
import ./shorthand { amend, email, merge, merge_taking_email, move, phone, withdraw }

fn staged(latest: Snapshot, changes: [Change]) -> Session {
  var session = Session.begin("test", latest)
  for change in changes { session.stage(change) }
  session
}

fn committed(latest: Snapshot, changes: [Change]) -> Snapshot {
  staged(latest, changes).commit(latest).snapshot
}

// Version 1 has a, b and c, with different emails and no phones.
fn start() -> Snapshot {
  committed(Snapshot.new(), [
    :add("a"),
    :add("b"),
    :add("c"),
    email("a", "A"),
    email("b", "B"),
    email("c", "C"),
  ])
}

// Two sessions begin together, and commit in this order.
fn race(first: [Change], second: [Change], from: Snapshot = start()) -> Snapshot {
  staged(from, second).commit(committed(from, first)).snapshot
}

test "a late pledge is forwarded, and goes back when the merge is undone" {
  merged = race([merge("a", "b"), merge("b", "c")], [:pledge("a", 5)])
  expect merged.holdings("c")["a"].size == 1
  expect committed(merged, [:undo("a")]).holdings("a")["a"].size == 1
}

test "a late edit of a chosen detail is refused, under either identity" {
  first = each(merge("a", "b"), merge_taking_email("a", "b"))
  expect race([first], [email(each("a", "b"), "late")]) fails Refusal.chosen("b", :email, "a", 2)
}

test "a late edit of a detail that the merge didn't choose is forwarded" {
  expect race([merge("a", "b")], [phone(each("a", "b"), "1")]).detail("b", :phone) == "1"
}

test "a detail can be edited once its merge has been seen, or undone" {
  expect race([], [email("b", "new")], committed(start(), [merge("a", "b")])).version == 4
  expect race([merge("a", "b"), :undo("a")], [email("b", "new")]).detail("b", :email) == "new"
}

test "of two edits of one detail, the first to commit wins" {
  expect race([phone("a", "1")], [phone("a", "2")]) fails Refusal.changed("a", :phone, 2)
  expect race([merge("a", "b"), phone("b", "1")], [phone("a", "2")]) fails Refusal.changed(
    "b",
    :phone,
    2,
  )
  expect race([phone("a", "1")], [email("a", "2")]).detail("a", :phone) == "1"
}

test "a merge goes on as if a refused edit before it had never been entered" {
  merged = race([merge("c", "b")], [email("b", ""), merge("a", "b")])
  expect merged.identities.owner("a") == "b" and merged.detail("b", :email) == "B"
}

test "a merge that clashes refuses the whole commit, for its own reason" {
  late = [email("c", "late"), Change.pledge("c", 5), merge("a", "b"), :add("d")]
  expect race([email("c", "new"), phone("a", "1"), :add("d")], late) fails Refusal.changed(
    "a",
    :phone,
    2,
  )
}

test "merges that would close a loop are refused" {
  expect race([merge("a", "b")], [merge("b", "a")]) fails Refusal.same_donor("b", "a")
  expect race([merge("a", "b"), merge("b", "c")], [merge("c", "a")]) fails Refusal.same_donor(
    "c",
    "a",
  )
}

test "a late merge is refused if its survivor is no longer live, and names the live donor" {
  late = each(merge("a", "b"), merge_taking_email("a", "b"))
  expect race([merge("b", "c")], [late]) fails Refusal.retired("b", "c")
  expect race([merge("b", "c"), :add("d"), merge("c", "d")], [late]) fails Refusal.retired("b", "d")
}

test "a survivor need only be live when its merge is made" {
  expect race([merge("b", "c"), :undo("b")], [merge("a", "b")]).identities.owner("a") == "b"
  expect race([], [merge("a", "b"), merge("b", "c")]).identities.route("a") == ["a", "b", "c"]

  merged = committed(start(), [merge("b", "c")])
  expect race([], [:undo("b"), merge("a", "b")], merged).identities.owner("a") == "b"
}

test "a late merge doesn't overwrite what was chosen for its survivor" {
  naming = each(
    merge_taking_email("a", "b"),
    :merge(Merge { duplicate: "a", survivor: "b", kept: [:email] }),
  )
  expect race([merge("c", "b")], [naming]) fails Refusal.chosen("b", :email, "c", 2)
}

test "a late merge doesn't drop a detail that it never saw" {
  expect race([email("a", "new")], [merge("a", "b")]) fails Refusal.changed("a", :email, 2)
  expect race([merge("c", "a")], [merge("a", "b")]) fails Refusal.chosen("a", :email, "c", 2)
}

test "a late merge is refused however its survivor's detail was changed" {
  merged = committed(start(), [:add("d"), merge_taking_email("d", "b")])
  first = each(email("b", "new"), email("b", ""), merge_taking_email("c", "b"), Change.undo("d"))
  expect race([first], [:add("x"), merge("x", "b")], merged) fails Refusal.changed("b", :email, 3)
}

test "a session's own edit doesn't hide an unseen change to its merge's survivor" {
  late = [phone("b", "2"), merge("a", "b")]
  expect race([phone("b", "1")], late) fails Refusal.changed("b", :phone, 2)
}

test "a refused merge names its survivor's first changed detail, unless it has another clash" {
  edited = committed(start(), [phone("b", "1"), email("b", "1")])
  latest = committed(committed(edited, [email("b", "2")]), [phone("b", "2")])
  expect staged(start(), [merge("a", "b")]).commit(latest) fails Refusal.changed("b", :email, 3)

  naming = Change.merge(Merge { duplicate: "a", survivor: "b", kept: [:phone] })
  expect staged(start(), [naming]).commit(latest) fails Refusal.changed("b", :phone, 4)
}

test "an undo only undoes the merge that its session saw" {
  merged = committed(start(), [merge_taking_email("a", "b")])
  expect race([:undo("a")], [:undo("a")], merged) fails Refusal.not_merged("a")
  expect race([:undo("a"), merge("a", "c")], [:undo("a")], merged) fails Refusal.merged_again(
    "a",
    3,
  )
  expect race([merge_taking_email("b", "c")], [:undo("a")], merged) fails Refusal.chosen(
    "c",
    :email,
    "b",
    3,
  )
}

expect race([:add("d")], [:add("d")]) fails Refusal.taken("d")

test "a session that had a change refused can't commit" {
  latest = committed(start(), [merge("a", "b")])
  var session = staged(latest, [:pledge("b", 1)])
  change = each(Change.pledge("a", 1), email("a", "x"), merge("c", "a"))
  expect session.stage(change) fails Refusal.retired("a", "b")
  expect session.commit(latest) fails Refusal.spoiled
}

test "a reference that's taken meanwhile is a repeat if all matches, and else refuses the commit" {
  card = Change.pledge_ref("a", 5, "r")
  expect race([card, merge("a", "b")], [card, :pledge("c", 1)]).pledges_under("a").size == 1

  other = each(Change.pledge_ref("a", 6, "r"), :pledge_ref("b", 5, "r"))
  expect race([card, merge("a", "b")], [:pledge("c", 1), other]) fails Refusal.reference_taken("r")
}

test "a taken reference is the reason, even if the id is merged or unknown" {
  latest = committed(start(), [:pledge_ref("b", 5, "r"), merge("a", "b")])
  expect staged(latest, [:pledge_ref(each("a", "x"), 5, "r")]) fails Refusal.reference_taken("r")
  expect staged(latest, [:pledge_ref("a", 5, "new")]) fails Refusal.retired("a", "b")
}

test "with only repeats and refused edits, the first such edit refuses the commit" {
  card = Change.pledge_ref("a", 5, "r")
  late = [card, phone("b", "2"), phone("a", "2")]
  expect race([card, phone("a", "1"), phone("b", "1")], late) fails Refusal.changed("b", :phone, 2)
}

// Version 2 has the pledges a@1 of 1 and r of 2, both under a.
fn pledged() -> Snapshot {
  committed(start(), [:pledge("a", 1), :pledge_ref("a", 2, "r")])
}

fn any_correction(name: Str) -> Change { each(amend(name, 2), withdraw(name), move(name, "a")) }

test "a correction clashes with any that it hadn't seen, and names the latest" {
  latest = committed(committed(pledged(), [amend("r", 3)]), [any_correction("r")])
  expect staged(pledged(), [any_correction("r")]).commit(latest) fails Refusal.corrected("r", 4)
}

test "a correction doesn't clash with a merge, an undo, or its own session's corrections" {
  merged = committed(pledged(), [merge("a", "b")])
  late = [amend("r", 3), move("r", "c"), amend("r", 4)]
  next = race([each(Change.undo("a"), merge("b", "c"), merge("c", "b"))], late, merged)
  expect next.pledges_under("c").map(pledge => pledge.amount()) == [4]
}

test "a session whose pledge turns out to be a repeat corrects the one that's there" {
  card = Change.pledge_ref("a", 5, "r")
  expect race([card], [card, amend("r", 6)]).pledges_under("a").map(it => it.amount()) == [6]
  expect race([card, any_correction("r")], [card, amend("r", 6)]) fails Refusal.corrected("r", 2)
}

test "a pledge has no number until it's committed, since another session may take it" {
  expect staged(pledged(), [:pledge("a", 5), withdraw("a@2")]) fails Refusal.no_pledge("a@2")
  next = race([:pledge("a", 6), withdraw("a@1")], [:pledge("a", 5)], pledged())
  expect next.pledges_under("a").map(it => "{it.name()} {it.amount()}")
    == ["r 2.00", "a@2 6.00", "a@3 5.00"]
}

test "a pledge's name has just one spelling" {
  name = each("a@01", "a@+1", "a@0", "a@-1", "a@", "@1", "a", "b@1", "R", "a@99999999999999999999")
  expect staged(pledged(), [withdraw(name)]) fails Refusal.no_pledge(name)
}

test "an id may have an @ of its own" {
  latest = committed(pledged(), [:add("a@1"), :pledge("a@1", 7)])
  next = committed(latest, [withdraw("a@1@1")])
  expect next.pledges_under("a@1").is_empty() and next.pledges_under("a").size == 2
}

test "a move needs its pledge, and then a live donor" {
  latest = committed(pledged(), [merge("b", "c"), withdraw("a@1")])
  expect staged(latest, [move("x", "b")]) fails Refusal.no_pledge("x")
  expect staged(latest, [move("a@1", "b")]) fails Refusal.withdrawn("a@1")
  expect staged(latest, [move("r", "b")]) fails Refusal.retired("b", "c")
  expect staged(latest, [move("r", "x")]) fails Refusal.unknown("x")
}

test "a donor can't be removed while it holds a pledge, under any of its identities" {
  expect staged(pledged(), [:remove("a")]) fails Refusal.has_pledges("a")
  expect staged(pledged(), [withdraw("r"), :remove("a")]) fails Refusal.has_pledges("a")
  expect staged(pledged(), [move("r", "b"), :remove("b")]) fails Refusal.has_pledges("b")
  expect staged(start(), [:pledge("b", 1), :remove("b")]) fails Refusal.has_pledges("b")

  chain = [merge("a", "b"), merge("b", "c"), :remove("c")]
  expect staged(pledged(), chain) fails Refusal.has_pledges("c")
}

test "a donor can be removed once its pledges are withdrawn, moved or separated" {
  emptied = committed(pledged(), [withdraw("a@1"), move("r", "b"), :remove("a")])
  expect emptied.identities.live_donors() == ["b", "c"]

  separated = committed(pledged(), [merge("a", "b"), :undo("a"), :remove("b")])
  expect separated.identities.live_donors() == ["a", "c"]
}

test "a late merge that would reach a removed donor refuses the whole commit" {
  late = each(merge("a", "c"), merge("c", "a"))
  expect race([:remove("a")], [:pledge("c", 1), late]) fails Refusal.removed("a")
}

test "a late pledge to a removed donor is refused alone, each time that it was entered" {
  late = each(Change.pledge("a", 5), :pledge_ref("a", 5, "r"))
  outcome =
    staged(start(), [late, :pledge("c", 1), late]).commit(committed(start(), [:remove("a")]))
  expect outcome.saved == [Change.pledge("c", 1)] and outcome.refused_count() == 2
}

test "if refused pledges and edits leave nothing to save, the first reason refuses the commit" {
  expect race([merge("a", "b"), :remove("b")], [:pledge("a", 5)]) fails Refusal.removed("b")

  card = Change.pledge_ref("c", 5, "r")
  first = [card, phone("b", "1"), :remove("a")]
  expect race(first, [card, :pledge("a", 5), phone("b", "2")]) fails Refusal.removed("a")
  expect race(first, [phone("b", "2"), :pledge("a", 5)]) fails Refusal.changed("b", :phone, 2)
}

test "a taken reference refuses the whole commit, though its donor has been removed" {
  late = [Change.pledge("c", 1), :pledge_ref("a", 5, "r")]
  expect race([:pledge_ref("b", 5, "r"), :remove("a")], late) fails Refusal.reference_taken("r")
}

test "a late repeat is accepted, though its donor has been removed" {
  card = Change.pledge_ref("a", 5, "r")
  next = race([card, move("r", "b"), :remove("a")], [card, :pledge("c", 1)])
  expect next.pledges_under("b").size == 1 and next.pledges_under("c").size == 1
}

test "a late edit or move that would reach a removed donor is refused alone" {
  latest = committed(pledged(), [phone("b", "1"), merge("c", "b"), :remove("b")])
  id = each("b", "c")
  late = staged(pledged(), [each(phone(id, "2"), move("r", id)), :pledge("a", 5)])
  outcome = late.commit(latest)
  expect outcome.verdicts[0].reason() == Refusal.removed("b")
  expect outcome.snapshot.pledges_under("a").size == 3
}

test "a late removal is refused if its donor has got a pledge, by any route" {
  first = each(Change.pledge("b", 5), move("r", "b"), merge("a", "b"))
  expect race([first], [:remove("b")], pledged()) fails Refusal.has_pledges("b")

  // The move clashes, so the pledge is still there.
  emptying = [withdraw("a@1"), move("r", "b"), :remove("a")]
  expect race([amend("r", 3)], emptying, pledged()) fails Refusal.has_pledges("a")
}

test "a late removal takes nobody that its session didn't mean to" {
  expect race([merge("a", "b")], [:remove("a")]) fails Refusal.retired("a", "b")
  expect race([merge("a", "b")], [:remove("b")]) fails Refusal.merged_meanwhile("a", "b", 2)

  blank = committed(start(), [:add("x"), :add("y")])
  late = [merge("y", "c"), :remove("c")]
  expect race([merge("x", "y")], late, blank) fails Refusal.merged_meanwhile("x", "y", 3)
}

test "a late removal is refused if an edit or an undo has changed one of its donor's details" {
  expect race([phone("b", "1")], [:remove("b")]) fails Refusal.changed("b", :phone, 2)

  merged = committed(start(), [merge_taking_email("a", "b")])
  expect race([:undo("a")], [:remove("b")], merged) fails Refusal.changed("b", :email, 3)
}

test "a changed detail is the last of the reasons to refuse a late removal" {
  (edited, late) = (phone("b", "1"), [Change.remove("b")])
  expect race([edited, :pledge("b", 1)], late) fails Refusal.has_pledges("b")
  expect race([edited, :remove("b")], late) fails Refusal.removed("b")
  expect race([merge_taking_email("a", "b")], late) fails Refusal.merged_meanwhile("a", "b", 2)
}

test "a removal doesn't clash with a merge that it saw, or an undo that changes no detail" {
  merged = committed(start(), [merge("a", "b")])
  expect race([:undo("a")], [:remove("b")], merged).identities.live_donors() == ["a", "c"]
  expect race([:remove("b")], [:undo("a")], merged).identities.live_donors() == ["a", "c"]
}
