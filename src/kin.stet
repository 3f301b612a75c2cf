// Who is linked to one identity, kept up to date as events pass. A history asks that at every
// event, and walking a long chain of merges each time would be slow.
import ./changes { Change, Event }
import ./identities { Identities, routes_joined, routes_kept }
import ./snapshot { Snapshot }

// `onward` is those that `id` forwards to, and `behind` those that forward to it. Both have `id`.
pub type Kin {
  pub readonly id: Text,
  pub readonly onward: Set<Text>,
  pub readonly behind: Set<Text>,
}

pub spec fn Kin.is_true_of(self, identities: Identities) -> Bool {
  every other: Text {
    @onward.has(other) == identities.leads_to(@id, other)
      and @behind.has(other) == identities.leads_to(other, @id)
  }
}

// Returns an identity's kin before any merge.
pub fn Kin.new(id: Str) -> Kin {
  claim result.id == id and result.is_true_of(Identities.new())

  var alone = Set<Text>()
  alone.add(id)
  Kin { id, onward: alone, behind: alone }
}

// `after` is how the event left things. This is inline so that `keeps_up` can see into it.
pub inline fn Kin.follow(edit self, event: Event, after: Identities) {
  if event is :merged(merged) {
    if @onward.has(merged.duplicate) { @onward.add(merged.owner) }
    if @behind.has(merged.owner) { @behind.add_all(after.members(merged.duplicate)) }
  } else if event is :separated(duplicate, from, _) {
    if @onward.has(duplicate) { drop_each(edit @onward, after.route(from)) }
    if @behind.has(from) { drop_each(edit @behind, after.members(duplicate).keys()) }
  }
}

fn drop_each(edit kept: Set<Text>, leaving: [Text]) {
  claim every id: Text { kept.has(id) == ((old kept).has(id) and not leaving.has(id)) }

  for id in leaving { kept.swap_remove(id) }
}

// Kin that are right before a change are right again once they've followed its event.
pub fn keeps_up(before: Snapshot, change: Change, kin: Kin) -> ProofOnly<Bool> {
  proved require kin.is_true_of(before.identities)
  claim result

  var after = copy before, followed = copy kin
  event = after.apply(change) catch _ { return proof_only(true) }
  followed.follow(event, after.identities)

  spec was = before.identities
  spec now = after.identities
  proof if event is :merged(merged) {
    prove every id: Text, stop: Text {
      now.leads_to(id, stop)
        == (was.leads_to(id, stop) or (was.leads_to(id, merged.duplicate) and stop == merged.owner))
    } by {
      routes_joined(was, now, merged.duplicate, merged.owner, id, stop)
    }
  } else if event is :separated(duplicate, from, _) {
    prove every id: Text, stop: Text {
      was.leads_to(id, stop)
        == (now.leads_to(id, stop) or (now.leads_to(id, duplicate) and now.leads_to(from, stop)))
    } by {
      routes_joined(now, was, duplicate, from, id, stop)
    }

    // The two sides now have different donors, so no route is left between them.
    was.along_route(from, duplicate)
    prove now.end_of(from) != now.end_of(duplicate)
    prove every id: Text, stop: Text {
      if now.leads_to(id, stop) { now.end_of(id) == now.end_of(stop) }
    } by {
      now.along_route(id, stop)
    }
  } else {
    prove every id: Text, stop: Text { now.leads_to(id, stop) == was.leads_to(id, stop) } by {
      routes_kept(was, now, id, stop)
    }
  }

  proof_only(followed.id == kin.id and followed.is_true_of(now))
}
