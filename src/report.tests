import ./changes { Change, Edit }
import ./shorthand { email, merge_taking_email }

// Makes each change in a version of its own.
fn snapshot_of(changes: [Change]) -> Snapshot {
  var snapshot = Snapshot.new()
  for change in changes {
    snapshot = snapshot.next()
    _ = snapshot.apply(change)
  }

  snapshot
}

// Returns the words for the last of these changes.
fn last_event(changes: [Change]) -> Text {
  last = changes.size - 1
  var snapshot = snapshot_of(changes[..last]).next()
  event(snapshot.apply(changes[last]))
}

fn merged() -> List<Change> {
  [
    :add("b"),
    :add("a"),
    :add("c"),
    email("a", "A"),
    :set(Edit { id: "b", field: :name, value: "Bo" }),
    :pledge("b", 1.05),
    merge_taking_email("a", "b"),
  ]
}

test "a donor is shown with all that was merged into it" {
  changes = merged() + [Change.pledge("a", 2)]
  snapshot = snapshot_of(changes)
  expect last_event(changes) == "pledged 2.00 under a, forwarded to b"
  expect donor(snapshot, "a", 7) == """
    a is merged into b, who has 3.05 in 2 pledges
      name "Bo"
      email "A"
      also known as a
      pledge of 2.00 under a, not yet committed
      pledge b@1 of 1.05 under b, in version 6

    """
  expect donors(snapshot) == """
    2 donors, 3.05 in 2 pledges
      b "Bo": 3.05 in 2 pledges
      c "": 0.00 in 0 pledges

    """
}

expect donors(Snapshot.new()) == "0 donors, 0.00 in 0 pledges\n"
expect last_event(merged()) == `merged a into b, keeping name "Bo", taking email "A"`
expect last_event(merged() + [Change.undo("a")]) == `separated a from b, returning b's email to ""`
