// Reads the lines of a script. Each has a session's name and then a command, in words that are
// quoted as in a shell.
import shlex
import ./changes { Action, Change, Correction, Edit, Field, Merge, Reference }
import ./money

pub data Statement { session: Text, command: Command }

pub type Command = begin | commit | rollback | stage(List<Change>) | show(id: Text) | list

// A line that can't be run at all.
pub data Mistake { message: Text }

table Verb | operands: Str {
  begin    | ""
  add      | " ID [FIELD=VALUE]..."
  set      | " ID FIELD=VALUE..."
  pledge   | " ID AMOUNT [ref REF]"
  amend    | " NAME AMOUNT"
  withdraw | " NAME"
  move     | " NAME to ID"
  merge    | " ID into ID [take FIELD | keep FIELD]..."
  undo     | " ID"
  remove   | " ID"
  show     | " ID"
  list     | ""
  commit   | ""
  rollback | ""
}

// Returns none for a blank line or a comment.
pub fn parse(line: [u8]) -> Statement? {
  if has_text_after_return(line) {
    fail Mistake { message: "the line goes on after a carriage return" }
  }

  text = line.utf8() else fail Mistake { message: "the line isn't UTF-8" }
  words = shlex.split(text, skip_comments: true)
    else fail Mistake { message: "a quote or an escape isn't finished" }
  if words.is_empty() { return none }

  verb = Verb.from_name(words.get(1) else "") else {
    verbs = Verb.all.map(known => known.name).join(", ")
    fail Mistake { message: "expected a session's name, and then one of: {verbs}" }
  }

  Statement { session: parse_id(words[0]), command: parse_command(verb, words[2..]) }
}

// Such text looks like a line of its own, but a comment or a quote would swallow it.
fn has_text_after_return(line: [u8]) -> Bool {
  line.cut('\r') is (_, some(rest)) and not rest.utf8_lossy().char_list().all(c => c.is_space())
}

fn parse_command(verb: Verb, words: [Text]) -> Command {
  match (verb, words) {
    (:begin, []) => :begin
    (:commit, []) => :commit
    (:rollback, []) => :rollback
    (:list, []) => :list
    (:show, [id]) => :show(parse_id(id))
    (:add, [id, ..]) => :stage([Change.add(parse_id(id))] + parse_edits(id, words[1..]))
    (:set, [id, _, ..]) => :stage(parse_edits(parse_id(id), words[1..]))
    (:pledge, [id, amount]) => :stage([:pledge(parse_id(id), parse_amount(amount))])
    (:pledge, [id, amount, "ref", reference]) =>
      :stage([:pledge_ref(parse_id(id), parse_amount(amount), parse_reference(reference))])
    (:amend, [name, amount]) => correction(name, :amend(parse_amount(amount)))
    (:withdraw, [name]) => correction(name, :withdraw)
    (:move, [name, "to", id]) => correction(name, :move(parse_id(id)))
    (:merge, [from, "into", to, ..]) => :stage([:merge(parse_merge(from, to, words[3..]))])
    (:undo, [id]) => :stage([:undo(parse_id(id))])
    (:remove, [id]) => :stage([:remove(parse_id(id))])
    else => fail usage(verb)
  }
}

fn correction(name: Str, action: Action) -> Command {
  if not is_bare_word(name) {
    fail Mistake { message: "\"{name}\" can't be a pledge's name, which is one word with no =" }
  }

  :stage([:correct(Correction { name, action })])
}

fn usage(verb: Verb) -> Mistake {
  Mistake { message: "expected SESSION {verb.name}{verb.operands}" }
}

// Ids and names are printed bare, so each has to be one visible word.
fn is_bare_word(word: Str) -> Bool {
  not word.is_empty()
    and not word.char_list().any(c => c.is_space() or c.is_unsafe_to_print() or c == '=')
}

fn parse_id(word: Str) -> Text {
  if not is_bare_word(word) {
    fail Mistake {
      message: "\"{word}\" can't be an id or a session's name, which is one word with no =",
    }
  }

  word
}

fn parse_reference(word: Str) -> Reference {
  if not is_bare_word(word) or word.has('@') {
    fail Mistake { message: "\"{word}\" can't be a reference, which is one word with no = or @" }
  }

  word
}

fn parse_amount(word: Str) -> money.Amount {
  money.parse_amount(word)
    else fail Mistake { message: "\"{word}\" isn't an amount above zero, such as 25 or 12.50" }
}

fn parse_field(word: Str) -> Field {
  Field.from_name(word) else {
    fields = Field.all.map(field => field.name).join(", ")
    fail Mistake { message: "\"{word}\" isn't one of the fields: {fields}" }
  }
}

fn parse_edits(id: Str, words: [Text]) -> List<Change> {
  words.map(word => {
    (field, some(value)) = word.cut('=')
      else fail Mistake { message: "expected FIELD=VALUE, but found \"{word}\"" }
    Change.set(Edit { id, field: parse_field(field), value })
  })
}

fn parse_merge(duplicate: Str, survivor: Str, words: [Text]) -> Merge {
  var merge = Merge { duplicate: parse_id(duplicate), survivor: parse_id(survivor) }
  for pair in words.chunks(2) {
    [how, word] = pair else fail usage(:merge)
    field = parse_field(word)
    if merge.taken.has(field) or merge.kept.has(field) {
      fail Mistake { message: "{field.name} is chosen twice" }
    }

    match how {
      "take" => merge.taken.push(field)
      "keep" => merge.kept.push(field)
      else => fail usage(:merge)
    }
  }

  merge
}
