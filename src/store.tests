import io
import system { FakeDisk }
import ./changes { Change, Refusal }
import ./examples { email, merge }
import ./journal { Trouble }
import ./records

with Fs, Disk, FileInfo, FileControl = FakeDisk.new()

fn Store.staged(edit self, changes: [Change]) -> Session {
  var session = @begin("ann")
  for change in changes { session.stage(change) }
  session
}

fn Store.save(edit self, changes: [Change]) {
  session = @staged(changes)
  _ = @commit(session)
}

fn saved(until: Version? = none) -> Snapshot {
  read("store", until, (_, _, _) => {})
}

test "a commit follows a merge that another run made, and outlasts a power cut" {
  var staff = Store.open("store"), volunteers = Store.open("store")
  staff.save([:add("a"), :add("b")])
  pledging = volunteers.staged([:pledge("a", 5)])
  staff.save([merge("a", "b")])
  expect volunteers.commit(pledging).events == [Event.pledged("a", 5, "b")]

  _ = take staff
  _ = take volunteers
  Disk.restart(each(0..10))
  expect saved().holdings("b")["a"].size == 1
  expect saved(1).identities.live_donors() == ["a", "b"]
}

test "a refused commit saves nothing, and the store carries on" {
  var store = Store.open("store")
  store.save([:add("a"), :add("b"), email("a", "A")])
  late = store.staged([:pledge("a", 5), email("a", "late")])
  store.save([merge("a", "b")])
  expect store.commit(late) fails Refusal.chosen("b", :email, "a", 2)

  store.save([:add("c")])
  expect saved().version == 3 and saved().pledges_under("a").is_empty()
}

test "a saved commit that makes no sense is damage" {
  io.make_folders("store")
  commit = Commit { version: 1, session: "ann", changes: [:pledge("nobody", 5)] }
  io.save("store/donors.journal", records.encode(commit))
  expect saved() fails Trouble.damaged(1)
}
