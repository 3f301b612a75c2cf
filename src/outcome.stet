// What comes of a commit that isn't refused whole.
import ./changes { Change, Event, Reference, Refusal }
import ./snapshot { Snapshot }

// What came of one change at its commit. A refused change is kept behind a pointer, so that the
// other verdicts of a large commit stay small.
pub type Verdict = made(Event) | repeated(Reference) | refused_alone(Frozen<Change>, Refusal)

pub fn Verdict.reason(self) -> Refusal? {
  if self is :refused_alone(_, reason) { reason } else { none }
}

// The version that a commit would make, the changes that make it, and a verdict on each change that
// was entered. If nothing is saved, no version is made.
pub data Outcome { snapshot: Snapshot, saved: List<Change>, verdicts: List<Verdict> }

pub fn Outcome.refused_count(self) -> Int {
  @verdicts.count(verdict => verdict.reason() is not none)
}
