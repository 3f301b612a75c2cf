// What a session can ask for, what comes of it, and why it may be refused.
import ./money { Amount }

// The number of commits so far. An empty store is at version 0.
pub type Version = Size

pub type Change =
  | add(id: Text)
  | pledge(id: Text, amount: Amount)
  | merge(Merge)
  | undo(duplicate: Text)

pub data Merge { duplicate: Text, survivor: Text }

// What a change did. `owner` is the live donor that it reached, after any forwarding.
pub type Event =
  | added(id: Text)
  | pledged(id: Text, amount: Amount, owner: Text)
  | merged(Merged)
  | separated(duplicate: Text, from: Text)

pub data Merged { duplicate: Text, survivor: Text, owner: Text }

pub type Refusal =
  | unknown(id: Text)
  | taken(id: Text)
  | retired(id: Text, owner: Text)
  | same_donor(duplicate: Text, survivor: Text)
  | not_merged(id: Text)
