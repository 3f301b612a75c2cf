// Which identities exist, and which of them forward to another. An identity is never deleted: a
// merge retires it by linking it to the survivor, and an undo removes that link. One that has no
// link is a donor, who is live unless they've been removed.
import ./changes { Field, Version }
import ./shared_map { SharedMap }

// A merge that still stands. `order` counts the merges that were made before it, and `chosen` is
// the details that it settled.
pub data Link { into: Text, order: Size, version: Version, chosen: List<Field> }

type Identity {
  link: Link? = none,
  absorbed: Set<Text> = Set(),
  last_merge: Version = 0,
  is_removed: Bool = false,
}

pub type Identities { by_id: SharedMap<Identity>, merge_count: Size }
  // A link leads to an identity that exists, and any link onward from there is a later one. So no
  // chain of links comes back to where it began.
  claim every id: Text {
    if link_in(@by_id, id) is some(link) {
      @by_id.get(link.into) is not none
        and link.order < @merge_count
        and if link_in(@by_id, link.into) is some(onward) { link.order < onward.order }
    }
  }

  // `absorbed` is the links, read backward.
  claim every id: Text, other: Text {
    absorbed_in(@by_id, id).has(other) == (link_in(@by_id, other) is some(link) and link.into == id)
  }

  // No merge into an identity is later than its `last_merge`.
  claim every id: Text {
    if link_in(@by_id, id) is some(link) { link.version <= last_merge_in(@by_id, link.into) }
  }

  // A removed donor is merged into nobody.
  claim every id: Text { not removed_in(@by_id, id) or link_in(@by_id, id) is none }

fn removed_in(by_id: SharedMap<Identity>, id: Str) -> Bool {
  by_id.get(id) is some(identity) and identity.is_removed
}

fn last_merge_in(by_id: SharedMap<Identity>, id: Str) -> Version {
  by_id.get(id)?.last_merge else 0
}

fn link_in(by_id: SharedMap<Identity>, id: Str) -> Link? { (try by_id.get(id)).link }

const nobody: Set<Text> = Set()

fn absorbed_in(by_id: SharedMap<Identity>, id: Str) -> read Set<Text> {
  if by_id.get(id) is some(identity) { identity.absorbed } else { nobody }
}

pub fn Identities.new() -> Identities {
  claim every id: Text { not result.has(id) }

  Identities { by_id: SharedMap.new(), merge_count: 0 }
}

pub fn Identities.has(self, id: Str) -> Bool { @by_id.get(id) is not none }

pub fn Identities.link(self, id: Str) -> Link? { link_in(@by_id, id) }

pub fn Identities.is_removed(self, id: Str) -> Bool { removed_in(@by_id, id) }

pub fn Identities.is_live(self, id: Str) -> Bool {
  claim result == (@has(id) and @link(id) is none and not @is_removed(id))

  @by_id.get(id) is some(identity) and identity.link is none and not identity.is_removed
}

// Returns the identities that were merged straight into this one.
pub fn Identities.absorbed(self, id: Str) -> read Set<Text> {
  claim every other: Text {
    result.has(other) == (@link(other) is some(link) and link.into == id)
  }

  absorbed_in(@by_id, id)
}

// Returns the last version in which anything was merged straight into this one, or else 0.
pub fn Identities.last_merge(self, id: Str) -> Version { last_merge_in(@by_id, id) }

pub fn Identities.live_donors(self) -> List<Text> {
  claim every id: Text { result.has(id) == @is_live(id) }
  claim result.all_distinct(id => id)

  @by_id.keys().filter(id => @is_live(id))
}

// No chain of links from `id` is longer than this.
pub spec fn Identities.hops_left(self, id: Str) -> Int {
  if @link(id) is some(link) { @merge_count - link.order } else { 0 }
}

// The donor at the end of the links from `id`.
pub spec fn Identities.end_of(self, id: Text) -> Text {
  decreases @hops_left(id)
  claim result.size <= Size.max_items() and @link(result) is none
  claim if @has(id) { @has(result) }
  claim @leads_to(id, result)

  if @link(id) is some(link) { @end_of(link.into) } else { id }
}

// Whether `id` exists, and the donor at the end of its links hasn't been removed.
pub spec fn Identities.has_live_donor(self, id: Text) -> Bool {
  @has(id) and not @is_removed(@end_of(id))
}

// Whether the links from `id` reach `stop`, or it's `stop` itself.
pub spec fn Identities.leads_to(self, id: Text, stop: Text) -> Bool {
  decreases @hops_left(id)

  id == stop or (@link(id) is some(link) and @leads_to(link.into, stop))
}

// Returns the donor that `id` stands for.
pub fn Identities.owner(self, id: Str) -> Text {
  claim terminates
  claim result == @end_of(id)
  claim if @has(id) { @is_live(result) or @is_removed(result) }

  var at: Text = id
  while @link(at) is some(link) {
    invariant @end_of(at) == @end_of(id)
    decreases @hops_left(at)

    at = link.into
  }

  at
}

// Returns `id` and then each identity that it forwards through, ending with its donor.
pub fn Identities.route(self, id: Str) -> List<Text> {
  claim every stop: Text { result.has(stop) == @leads_to(id, stop) }

  var at: Text = id, stops = List<Text>()
  while @link(at) is some(link) {
    invariant every stop: Text {
      @leads_to(id, stop) == (stops.has(stop) or @leads_to(at, stop))
    }

    stops.push(at)
    at = link.into
  }

  stops.push(at)
  stops
}

pub fn Identities.add(edit self, id: Str) {
  proved require not @has(id)
  claim every other: Text { @has(other) == (other == id or (old self).has(other)) }
  claim every other: Text { @link(other) == (old self).link(other) }
  claim every other: Text { @is_removed(other) == (old self).is_removed(other) }
  claim every other: Text { @end_of(other) == (old self).end_of(other) } by {
    links_kept(old self, self, other)
  }

  @by_id.put(id, Identity {})
}

pub fn Identities.merge(
  edit self,
  duplicate: Str,
  survivor: Str,
  version: Version,
  take chosen: List<Field>,
) {
  proved require @is_live(duplicate), @is_live(survivor), duplicate != survivor
  claim @link(duplicate) is some(link)
    and link.into == survivor
    and link.version == version
    and link.chosen == old chosen

  // All that belonged to the duplicate now belongs to the survivor, and nothing else moves.
  claim every id: Text {
    @end_of(id) == if (old self).end_of(id) == duplicate { survivor } else { (old self).end_of(id) }
  } by {
    link_added(old self, self, duplicate, survivor, id)
  }

  claim every id: Text { id == duplicate or @link(id) == (old self).link(id) }
  claim every id: Text { @has(id) == (old self).has(id) }
  claim every id: Text { @is_removed(id) == (old self).is_removed(id) }

  link = Link { into: survivor, order: @merge_count, version, chosen }
  @by_id.update(duplicate, Identity {}, retired => retired.link = link)
  @by_id.update(survivor, Identity {}, kept => {
    kept.absorbed.add(duplicate)
    kept.last_merge = max(kept.last_merge, version)
  })

  @merge_count += 1
}

pub fn Identities.undo(edit self, duplicate: Str) {
  proved require @link(duplicate) is not none
  claim @is_live(duplicate)

  // All that was forwarded through the duplicate stops there again, and nothing else moves.
  claim every id: Text {
    @end_of(id)
      == if (old self).leads_to(id, duplicate) { duplicate } else { (old self).end_of(id) }
  } by {
    link_removed(old self, self, duplicate, id)
  }

  claim every id: Text { id == duplicate or @link(id) == (old self).link(id) }
  claim every id: Text { @has(id) == (old self).has(id) }
  claim every id: Text { @is_removed(id) == (old self).is_removed(id) }

  link = @link(duplicate) else panic("the duplicate is merged")
  @by_id.update(duplicate, Identity {}, restored => restored.link = none)
  @by_id.update(link.into, Identity {}, kept => kept.absorbed.swap_remove(duplicate))
}

// The identity stays, so that its id is never free again and merges into it can still be undone.
pub fn Identities.remove(edit self, id: Str) {
  proved require @is_live(id)
  claim every other: Text {
    @is_removed(other) == (other == id or (old self).is_removed(other))
  }

  claim every other: Text { @has(other) == (old self).has(other) }
  claim every other: Text { @link(other) == (old self).link(other) }
  claim every other: Text { @end_of(other) == (old self).end_of(other) } by {
    links_kept(old self, self, other)
  }

  @by_id.update(id, Identity {}, removed => removed.is_removed = true)
}

// Returns an identity, and every one that forwards to it or through it.
pub fn Identities.members(self, head: Str) -> Set<Text> {
  claim every id: Text { result.has(id) == @leads_to(id, head) }
  claim every id: Text {
    if @link(head) is none { result.has(id) == (@end_of(id) == head) }
  } by {
    @along_route(id, head)
  }

  var found = Set<Text>(), waiting: List<Text> = [head]
  while not waiting.is_empty() {
    invariant every id in waiting { @leads_to(id, head) }
    invariant every id in found { @leads_to(id, head) }
    invariant found.has(head) or waiting.has(head)
    invariant every id: Text {
      if @link(id) is some(link) and found.has(link.into) { found.has(id) or waiting.has(id) }
    }

    next = waiting.remove(waiting.size - 1)
    _ = found.add(next)
    waiting.append(@absorbed(next).keys())
  }

  prove every id: Text { found.has(id) or not @leads_to(id, head) } by {
    @reaches_all(found, id, head)
  }

  found
}

// A set that holds whatever links into it holds every identity that leads to one that it holds.
proof fn Identities.reaches_all(self, found: Set<Text>, id: Text, stop: Text) {
  require every other: Text {
    if @link(other) is some(link) and found.has(link.into) { found.has(other) }
  }

  decreases @hops_left(id)
  claim if found.has(stop) and @leads_to(id, stop) { found.has(id) }

  if @link(id) is some(link) { @reaches_all(found, link.into, stop) }
}

// Identities on one route have the same donor, and the route never turns back.
pub proof fn Identities.along_route(self, id: Text, stop: Text) {
  decreases @hops_left(id)
  claim if @leads_to(id, stop) {
    @end_of(stop) == @end_of(id) and @hops_left(stop) <= @hops_left(id)
  }

  if @link(id) is some(link) { @along_route(link.into, stop) }
}

// While links are only added, an identity's route still passes through its earlier donor.
pub proof fn Identities.passes_earlier_donor(self, before: Identities, id: Text) {
  require every other: Text {
    before.link(other) is none or @link(other) == before.link(other)
  }

  decreases before.hops_left(id)
  claim @leads_to(id, before.end_of(id))

  if before.link(id) is some(link) { @passes_earlier_donor(before, link.into) }
}

// The same links lead to the same donors.
pub proof fn links_kept(before: Identities, after: Identities, id: Text) {
  require every other: Text { after.link(other) == before.link(other) }
  decreases before.hops_left(id)
  claim after.end_of(id) == before.end_of(id)

  if before.link(id) is some(link) { links_kept(before, after, link.into) }
}

// They lead through the same stops, too.
pub proof fn routes_kept(before: Identities, after: Identities, id: Text, stop: Text) {
  require every other: Text { after.link(other) == before.link(other) }
  decreases before.hops_left(id)
  claim after.leads_to(id, stop) == before.leads_to(id, stop)

  if before.link(id) is some(link) { routes_kept(before, after, link.into, stop) }
}

// One more link joins the routes that end at `from` to the one that starts at `to`.
pub proof fn routes_joined(
  apart: Identities,
  joined: Identities,
  from: Text,
  to: Text,
  id: Text,
  stop: Text,
) {
  require apart.link(from) is none
  require joined.link(from) is some(added) and added.into == to
  require every other: Text { other == from or joined.link(other) == apart.link(other) }
  decreases joined.hops_left(id)
  claim joined.leads_to(id, stop)
    == (apart.leads_to(id, stop) or (apart.leads_to(id, from) and apart.leads_to(to, stop)))

  if joined.link(id) is some(link) { routes_joined(apart, joined, from, to, link.into, stop) }
}

proof fn link_added(before: Identities, after: Identities, from: Text, to: Text, id: Text) {
  require before.link(from) is none, after.link(to) is none
  require after.link(from) is some(added) and added.into == to
  require every other: Text { other == from or after.link(other) == before.link(other) }
  decreases before.hops_left(id)
  claim after.end_of(id) == if before.end_of(id) == from { to } else { before.end_of(id) }

  if before.link(id) is some(link) { link_added(before, after, from, to, link.into) }
}

proof fn link_removed(before: Identities, after: Identities, from: Text, id: Text) {
  require after.link(from) is none
  require every other: Text { other == from or after.link(other) == before.link(other) }
  decreases before.hops_left(id)
  claim after.end_of(id) == if before.leads_to(id, from) { from } else { before.end_of(id) }

  if before.link(id) is some(link) { link_removed(before, after, from, link.into) }
}
