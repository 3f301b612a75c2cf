// Makes up appeals at random, and works out from the model what should come of them.
import random
import ./changes { Change, Edit, Field, Merge }
import ./shorthand { amend, move, phone, withdraw }
import ./model { Model, decimal }
import ./money { Amount, Money }

// There are few ids, fields and values, so that sessions often clash.
const ids: List<Text> = ["a", "b", "c", "d", "e"]

// Most uses of a card are for the same donor and amount, and new cards come up as versions pass.
fn random_card(edit rng: random.Rng, view: Model) -> Change {
  card = rng.below(2)
    + if rng.below(4) == 0 { rng.below(view.version) / 3 } else { view.version / 3 }
  id = ids[(card + Int(rng.below(8) == 0)) % ids.size]
  :pledge_ref(id, Amount(Money.units(100 + card + Int(rng.below(8) == 0))), "r{card}")
}

// It's mostly the newest pledge, so that sessions often correct the same one.
fn random_name(edit rng: random.Rng, view: Model) -> Text {
  if rng.below(8) == 0 { return "{ids[rng.below(ids.size)]}@{rng.below(9)}" }
  names = view.names()
  rng.choice(if rng.below(4) == 0 { names[..] } else { names.last_items(1) }) else "r0"
}

// A steady appeal works on the same few donors throughout. A removal is for good, so an appeal with
// turnover keeps adding donors, and works on the newest.
pub type Mix = steady | turnover

// How often each kind of change is drawn, in each mix.
table Draw      | steady: Size | turnover: Size {
  add_known     | 1            | 3
  add_new       | 0            | 8
  remove        | 0            | 16
  pledge        | 2            | 6
  card          | 2            | 6
  set           | 2            | 6
  set_agreed    | 1            | 3
  merge         | 1            | 19
  merge_taking  | 1            | 3
  merge_keeping | 1            | 3
  undo          | 2            | 6
  amend         | 1            | 3
  withdraw      | 1            | 3
  move          | 1            | 3
  move_any      | 0            | 8
}

fn Mix.weight(self, draw: Draw) -> Size {
  match self {
    :steady => draw.steady
    :turnover => draw.turnover
  }
}

fn Mix.draw(self, edit rng: random.Rng) -> Draw {
  var left = rng.below(Draw.all.sum(draw => @weight(draw)))
  for draw in Draw.all {
    if left < @weight(draw) { return draw }
    left -= @weight(draw)
  }

  panic("the number is below the sum of the weights")
}

pub fn Mix.random_change(self, edit rng: random.Rng, view: Model) -> Change {
  among = match self {
    :steady => ids[..]
    :turnover => view.ids.last_items(3)
  }

  id = among[rng.below(among.size)]
  survivor = among[rng.below(among.size)]
  field = Field.all[rng.below(2)]
  match @draw(edit rng) {
    :add_known => :add(id)
    :add_new => :add("n{view.ids.size}")
    :remove => :remove(id)
    :pledge => :pledge(id, Amount(Money.units(1 + rng.below(999))))
    :card => random_card(edit rng, view)
    :set => :set(Edit { id, field, value: ["", "x", "y"][rng.below(3)] })
    :set_agreed => phone(id, "x")  // Records agree, so it can be forwarded.
    :merge => :merge(Merge { duplicate: id, survivor })
    :merge_taking => :merge(Merge { duplicate: id, survivor, taken: [field] })
    :merge_keeping => :merge(Merge { duplicate: id, survivor, kept: [field] })
    :undo => :undo(id)
    :amend => amend(random_name(edit rng, view), Amount(Money.units(100 + rng.below(3))))
    :withdraw => withdraw(random_name(edit rng, view))
    :move => move(random_name(edit rng, view), id)
    :move_any => move(rng.choice(view.names()) else "r0", id)
  }
}

// Returns what the model's session sees after a change, or none if it can't make that change.
pub fn staged_in(take view: Model, change: Change) -> Model? {
  is_aimed_well = match change {
    :pledge(id, _) => view.is_live(id)
    :pledge_ref(id, _, _) => view.is_live(id) or view.cards.has(change)
    :set(wanted) => view.is_live(wanted.id)
    :correct(wanted) =>
      wanted.action is not :move(_) or (wanted.action is :move(to) and view.is_live(to))
    else => true
  }

  if not is_aimed_well { return none }
  view.apply(change, Model {}, 0) catch _ { return none }
  view
}

// The version that a commit makes, and its reply's line for each change, apart from any reason.
// With only repeats, `next` is the version that was there before.
pub data Committed {
  next: Model,
  lines: List<Text> = [],
  refused_pledges: Int = 0,
  refused_edits: Int = 0,
}

pub fn Committed.refused_count(self) -> Int { @refused_pledges + @refused_edits }

// How the reply's first line ends.
fn Committed.ending(self) -> Text {
  pledges = @refused_pledges.with_noun("pledge")
  edits = @refused_edits.with_noun("edit")
  match (@refused_pledges, @refused_edits) {
    (0, 0) => "\n"
    (_, 0) => ", with {pledges} refused\n"
    (0, _) => ", with {edits} refused\n"
    else => ", with {pledges} and {edits} refused\n"
  }
}

// Returns none if the whole commit is refused.
pub fn committed_in(latest: Model, session: Str, began: Int, changes: [Change]) -> Committed? {
  var done = Committed { next: Model { ..latest, version: latest.version + 1, session } }
  for change in changes {
    if change is :pledge_ref(_, _, reference) and done.next.cards.has(change) {
      done.lines.push("already had pledge {reference}")
      continue
    }

    var tried = copy done.next
    tried.apply(change, latest, began) catch _ {
      done.lines.push(match change {
        :set(Edit { id, field, value }) => "refused to set {id}'s {field.name} to \"{value}\""
        :correct(wanted) => "refused to {command_for(change).cut(' ').0} pledge {wanted.name}"
        :pledge(id, amount) => "refused to pledge {decimal(amount.units)} under {id}"
        :pledge_ref(id, amount, reference) if not done.next.is_taken(reference) =>
          "refused to pledge {decimal(amount.units)} under {id}, ref {reference}"
        else => return none
      })

      if change is :set(_) | :correct(_) {
        done.refused_edits += 1
      } else {
        done.refused_pledges += 1
      }

      continue
    }

    done.lines.push(tried.events[tried.events.size - 1].words)
    done.next = tried
  }

  done.next.name_pledges()
  if done.next.events.size > latest.events.size { return done }
  if done.refused_count() > 0 { none } else { Committed { ..done, next: latest } }
}

// A script, what it should print apart from the reasons for refusals, and each version's model.
pub data Appeal {
  script: Text = "",
  output: Text = "",
  has_refusal: Bool = false,
  versions: List<Model> = [Model {}],
}

data Sitting {
  name: Text,
  began: Int,
  view: Model,
  changes: List<Change> = [],
  is_spoiled: Bool = false,
}

// Adds some donors, and then interleaves four short sessions, which all commit in the end.
pub fn Appeal.random(seed: u64, step_count: Int, mix: Mix) -> Appeal {
  var rng = random.new(seed), appeal = Appeal {}, open = Map<Text, Sitting>()
  var setup = appeal.begin("setup")
  for id in ids[1..] { appeal.stage(edit setup, :add(id)) }
  appeal.commit(setup)

  for _ in 0..step_count {
    name = "s{rng.below(4)}"
    var sitting = open.swap_remove(name) else appeal.begin(name)
    if rng.below(3) < sitting.changes.size or (sitting.is_spoiled and rng.below(2) == 0) {
      appeal.commit(sitting)
      continue
    }

    // Most changes that would be refused give way to a look, so that most sessions can commit.
    change = mix.random_change(edit rng, sitting.view)
    if staged_in(sitting.view, change) is not none or rng.below(20) == 0 {
      appeal.stage(edit sitting, change)
    } else if rng.below(4) == 0 {
      appeal.look(sitting, edit rng)
    }

    open[name] = sitting
  }

  for _, sitting in open { appeal.commit(sitting) }
  appeal
}

// Short sessions seldom pledge to a donor just as it's removed. So in each of these rounds, a
// volunteer enters a batch for some new donors while staff clear them up.
pub fn Appeal.of_batches(seed: u64, round_count: Int) -> Appeal {
  var rng = random.new(seed), appeal = Appeal {}
  for round in 0..round_count {
    donors = ids[..3].map(id => "{id}{round}")
    var setup = appeal.begin("setup")
    for id in donors { appeal.stage(edit setup, :add(id)) }
    appeal.commit(setup)

    var staff = appeal.begin("staff"), volunteer = appeal.begin("volunteer")
    for _ in 0..=rng.below(8) {
      id = donors[rng.below(3)]
      card = "r{round}-{rng.below(2)}"
      appeal.stage_if_valid(edit volunteer, volunteer_change(edit rng, donors[rng.below(3)], card))
      appeal.stage_if_valid(edit staff, match rng.below(4) {
        0 => :merge(Merge { duplicate: id, survivor: donors[rng.below(3)] })
        1 => volunteer_change(edit rng, id, card)
        else => :remove(id)
      })
    }

    for sitting in if rng.below(4) == 0 { [volunteer, staff] } else { [staff, volunteer] } {
      appeal.commit(sitting)
    }
  }

  appeal
}

fn volunteer_change(edit rng: random.Rng, id: Str, card: Str) -> Change {
  match rng.below(8) {
    0 => :pledge(id, 7)
    1 => :set(Edit { id, field: Field.all[rng.below(4)], value: "x" })
    2 => amend(card, 6)
    3 => move(card, id)
    4 => withdraw(card)
    else => :pledge_ref(id, 5, card)
  }
}

pub fn Appeal.latest(self) -> Model { @versions[@versions.size - 1] }

fn Appeal.begin(edit self, name: Str) -> Sitting {
  latest = @latest()
  @script.add("{name} begin\n")
  @output.add("{name}: began at version {latest.version}\n")
  Sitting { name, began: latest.version, view: Model { ..latest, version: latest.version + 1 } }
}

fn Appeal.look(edit self, sitting: Sitting, edit rng: random.Rng) {
  @script.add("{sitting.name} list\n")
  @output.add("{sitting.name}: {sitting.view.listing()}")
  id = rng.choice(sitting.view.ids) else return
  @script.add("{sitting.name} show {id}\n")
  @output.add("{sitting.name}: {sitting.view.profile(id, sitting.began)}")
}

fn Appeal.stage(edit self, edit sitting: Sitting, change: Change) {
  @script.add("{sitting.name} {command_for(change)}\n")
  if staged_in(sitting.view, change) is some(view) {
    sitting.view = view
    sitting.changes.push(change)
  } else {
    sitting.is_spoiled = true
    @has_refusal = true
    @output.add("{sitting.name}: line {@script.count("\n")} refused\n")
  }
}

fn Appeal.stage_if_valid(edit self, edit sitting: Sitting, change: Change) {
  if staged_in(sitting.view, change) is not none { @stage(edit sitting, change) }
}

fn Appeal.commit(edit self, sitting: Sitting) {
  Sitting { name, began, changes, is_spoiled, .. } = sitting
  @script.add("{name} commit\n")
  if changes.is_empty() and not is_spoiled {
    @output.add("{name}: nothing to commit\n")
  } else if not is_spoiled and committed_in(@latest(), name, began, changes) is some(done) {
    is_new = done.next.version > @latest().version
    @output.add(
      if is_new {
        "{name}: committed version {done.next.version}"
      } else {
        "{name}: nothing to commit"
      }
    )
    @output.add(done.ending())
    for line in done.lines { @output.add("  {line}\n") }
    if done.refused_count() > 0 { @has_refusal = true }
    if is_new { @versions.push(done.next) }
  } else {
    @has_refusal = true
    @output.add("{name}: commit refused\n")
  }
}

fn command_for(change: Change) -> Text {
  match change {
    :add(id) => "add {id}"
    :set(wanted) => "set {wanted.id} {wanted.field.name}={wanted.value}"
    :pledge(id, amount) => "pledge {id} {decimal(amount.units)}"
    :pledge_ref(id, amount, reference) => "pledge {id} {decimal(amount.units)} ref {reference}"
    :merge(merge) => "merge {merge.duplicate} into {merge.survivor}"
      + merge.taken.map(field => " take {field.name}").join("")
      + merge.kept.map(field => " keep {field.name}").join("")
    :undo(id) => "undo {id}"
    :remove(id) => "remove {id}"
    :correct(wanted) => match wanted.action {
      :amend(amount) => "amend {wanted.name} {decimal(amount.units)}"
      :withdraw => "withdraw {wanted.name}"
      :move(to) => "move {wanted.name} to {to}"
    }
  }
}

// A comparison with the model would still pass if its appeals never reached the hard cases.
test "random appeals have late pledges, late edits, clashes, undos and corrections" {
  output = [1, 2, 3].map(seed => Appeal.random(u64(seed), 800, :steady).output).join("")
  forwarded = output.lines().filter(line => line.contains("forwarded to"))
  for verb in ["pledged", "set", "moved"] {
    expect forwarded.any(line => line.starts_with("  {verb} "))
  }

  for words in [
    "commit refused",
    "edit refused",
    "taking",
    "keeping",
    "returning",
    "not yet committed",
    "nothing to commit\n  already had",
    ", ref r9",
    "amended",
    "refused to amend",
    "refused to withdraw",
    "refused to move",
  ] {
    expect output.contains(words)
  }
}

test "random appeals with turnover have removed donors, and duplicates that went with them" {
  output = [1, 2, 3].map(seed => Appeal.random(u64(seed), 800, :turnover).output).join("")
  for words in ["  removed ", ", who was removed", "refused to set", "refused to move"] {
    expect output.contains(words)
  }
}

test "random batches have pledges that are refused alone, and corrections of those" {
  output = [1, 2, 3].map(seed => Appeal.of_batches(u64(seed), 30).output).join("")
  for words in [
    "refused to pledge 5.00",
    "refused to pledge 7.00",
    "refused to amend",
    "refused to withdraw",
    "2 pledges refused",
    "1 pledge and 1 edit refused",
    "volunteer: commit refused",
  ] {
    expect output.contains(words)
  }
}
