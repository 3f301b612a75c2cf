// What a session can ask for, what comes of it, and why it may be refused.
import ./money { Amount }

// The number of commits so far. An empty store is at version 0.
pub type Version = Size

pub type Field = name | email | phone | address

// The number on a pledge's card. It can't be mistaken for a name such as ada@1.
pub type Reference = Text where not it.has('@')

pub type Change =
  | add(id: Text)
  | set(Edit)
  | pledge(id: Text, amount: Amount)
  | pledge_ref(id: Text, amount: Amount, reference: Reference)
  | merge(Merge)
  | undo(duplicate: Text)
  | correct(Correction)
  | remove(id: Text)

// An empty `value` makes the detail blank.
pub data Edit { id: Text, field: Field, value: Text }

// `taken` names the details to use from the duplicate, and `kept` those to use from the survivor.
pub data Merge { duplicate: Text, survivor: Text, taken: List<Field> = [], kept: List<Field> = [] }

// `name` is a pledge's reference, or its ID@N.
pub data Correction { name: Text, action: Action }

pub type Action = amend(Amount) | withdraw | move(to: Text)

// What a change did. `owner` is the live donor that it reached, after any forwarding.
pub type Event =
  | added(id: Text)
  | edited(Edit, owner: Text)
  | pledged(id: Text, amount: Amount, reference: Reference?, owner: Text)
  | repeated(Reference)  // which changes nothing
  | merged(Merged)
  | separated(duplicate: Text, from: Text, restored: List<Edit>)
  | amended(name: Text, under: Text, from: Amount, to: Amount)
  | withdrew(name: Text, under: Text, amount: Amount)
  | moved(name: Text, amount: Amount, from: Text, to: Text, owner: Text)
  | removed(id: Text)

pub data Merged { duplicate: Text, survivor: Text, owner: Text, choices: List<Choice> }

// A detail that a merge settled, and whether it's the duplicate's value that was taken.
pub data Choice { field: Field, value: Text, is_taken: Bool }

pub type Refusal =
  | unknown(id: Text)
  | taken(id: Text)
  | retired(id: Text, owner: Text)
  | same_donor(duplicate: Text, survivor: Text)
  | not_merged(id: Text)
  | merged_again(id: Text, version: Version)
  | chosen(id: Text, field: Field, duplicate: Text, version: Version)
  | changed(id: Text, field: Field, version: Version)
  | reference_taken(Reference)
  | no_pledge(name: Text)
  | withdrawn(name: Text)
  | corrected(name: Text, version: Version)
  | removed(id: Text)
  | has_pledges(id: Text)
  | merged_meanwhile(id: Text, into: Text, version: Version)
  | spoiled
