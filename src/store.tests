import io
import random
import system { FakeDisk }
import ./appeals { Mix, committed_in, staged_in }
import ./changes { Change, Field, Refusal }
import ./history
import ./journal { Trouble }
import ./model { Model }
import ./outcome { Verdict }
import ./records
import ./shorthand { email, merge }

with Fs, Disk, FileInfo, FileControl = FakeDisk.new()

fn Store.staged(edit self, changes: [Change]) -> Session {
  var session = @begin("ann")
  for change in changes { session.stage(change) }
  session
}

fn Store.save(edit self, changes: [Change]) {
  session = @staged(changes)
  _ = @commit(session)
}

fn saved(until: Version? = none) -> Snapshot {
  read("store", until, (_, _, _) => {})
}

test "a commit follows a merge that another run made, and outlasts a power cut" {
  var staff = Store.open("store"), volunteers = Store.open("store")
  staff.save([:add("a"), :add("b")])
  pledging = volunteers.staged([:pledge("a", 5)])
  staff.save([merge("a", "b")])
  expect volunteers.commit(pledging).verdicts == [Verdict.made(:pledged("a", 5, none, "b"))]

  _ = take staff
  _ = take volunteers
  Disk.restart(each(0..10))
  expect saved().holdings("b")["a"].size == 1
  expect saved(1).identities.live_donors() == ["a", "b"]
}

test "a refused commit saves nothing, and the store carries on" {
  var store = Store.open("store")
  store.save([:add("a"), :add("b"), email("a", "A")])
  late = store.staged([:pledge("a", 5), email("a", "late"), :add("d")])
  store.save([merge("a", "b"), :add("d")])
  expect store.commit(late) fails Refusal.taken("d")

  store.save([:add("c")])
  expect saved().version == 3 and saved().pledges_under("a").is_empty()
}

test "a refused edit isn't saved, even at the stops before its clash, and blocks nobody" {
  var store = Store.open("store")
  store.save([:add("a"), :add("b"), email("a", "A")])
  late = store.staged([:pledge("a", 5), email("a", "late")])
  store.save([merge("a", "b")])
  next = store.staged([email("b", "next")])
  expect store.commit(late).verdicts[1] is :refused_alone(_, :chosen("b", :email, "a", 2))
  expect saved().pledges_under("a").size == 1
  expect saved().detail("a", :email) == "A" and saved().detail("b", :email) == "A"
  expect store.commit(next).snapshot.detail("b", :email) == "next"
}

test "a saved commit that makes no sense is damage" {
  io.make_folders("store")
  commit = Commit { version: 1, session: "ann", changes: [:pledge("nobody", 5)] }
  io.save("store/donors.journal", records.encode(commit))
  expect saved() fails Trouble.damaged(1)
}

test "a saved commit that makes no sense is damage, even to a reader of an earlier version" {
  var store = Store.open("store")
  store.save([:add("a")])
  commit = Commit { version: 2, session: "ann", changes: [:pledge("nobody", 5)] }
  io.append_lines("store/donors.journal", records.encode(commit))
  expect saved(each(0..4)) fails Trouble.damaged(2)
}

fn expect_same(snapshot: Snapshot, model: Model) {
  live = model.ids.filter(id => model.is_live(id)).sorted()
  expect snapshot.identities.live_donors() == live
  for id in model.ids {
    expect snapshot.identities.route(id) == model.line(id)
    for field in Field.all { expect snapshot.detail(id, field) == model.value(id, field) }
  }

  var held = List<(Text, Text, Int)>()
  for donor in live {
    for under, pledges in snapshot.holdings(donor) {
      for pledge in pledges { held.push((donor, under, pledge.amount().units)) }
    }
  }

  expect held.sorted() == model.pledges.map(it => (it.holder, it.under, it.cents)).sorted()
}

// Interleaves four sessions in two runs, and returns the model of each version.
fn play(seed: u64, step_count: Int) -> List<Model> {
  var rng = random.new(seed), runs = [Store.open("store"), Store.open("store")]
  var versions: List<Model> = [Model {}], open = Map<Int, (Session, Model, Model)>()
  for _ in 0..step_count {
    who = rng.below(4)
    edit run = runs[who % 2]
    latest = versions[versions.size - 1]
    if not open.has(who) {
      open[who] = (run.begin("s{who}"), latest, Model { ..latest, version: latest.version + 1 })
    }

    var (session, base, view) = open.swap_remove(who) else panic("it has begun")
    expect_same(session.view, view)
    if session.changes.is_empty() or rng.below(2) == 0 {
      change = Mix.steady.random_change(edit rng, view)
      if staged_in(view, change) is some(next) {
        session.stage(change)
        view = next
      } else {
        var spoiled = copy session
        expect spoiled.stage(change) fails _
        expect_same(spoiled.view, view)
      }

      open[who] = (session, base, view)
    } else if committed_in(latest, session.name, session.began, session.changes) is some(done) {
      outcome = run.commit(session)
      expect_same(outcome.snapshot, done.next)
      expect outcome.refused_count() == done.refused_count()

      // Whatever the rules above say, an edit only ever replaces the value that its author saw.
      if outcome.saved is [:set(wanted), ..] {
        expect latest.value(latest.owner(wanted.id), wanted.field)
          == base.value(wanted.id, wanted.field)
      }

      expect outcome.saved.is_empty() == (done.next.version == latest.version)
      if not outcome.saved.is_empty() { versions.push(done.next) }
    } else {
      expect run.commit(session) fails Refusal(_)
    }
  }

  versions
}

test "sessions, commits, saved versions and histories all match the model" (seed: u64) {
  versions = play(seed, 480)
  for version in [versions.size / 2, versions.size - 1] {
    expect_same(saved(version), versions[version])
  }

  latest = versions[versions.size - 1]
  for id in latest.ids { expect history.of("store", id) == latest.history(id) }
}
