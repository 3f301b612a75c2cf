# Notes

## Rules that must always hold
1. Every pledge that isn't withdrawn belongs to exactly one live donor, at its present amount, in
   every snapshot. No merge, undo, move or removal changes the total.
2. Merges never make a forwarding loop, however they overlap.
3. Undoing a merge returns each earlier pledge to the identity that it was entered under, even if it
   was forwarded. A moved pledge counts as entered under the identity that it was last moved to.
4. Unless its commit is refused whole, a pledge is never refused or lost because its donor was
   merged meanwhile, or because another change in its session clashed. An unseen removal never costs
   a session of pledges and edits its pledges to other donors.
5. A detail that was chosen in a merge is never overwritten by someone who hadn't seen that merge.
6. No correction overwrites one that its session hadn't seen.
7. No merge or removal commits if another session has changed a detail of a donor that it names,
   since its own session began.
8. A session sees the donors as they were when it began, and its own changes, and nothing else.
9. A refused pledge, edit or correction changes nothing, and all that a commit reports as saved is
   saved together.
10. A reference is counted at most once, however many sessions or runs enter it.
11. A pledge's name never changes. Neither that nor a donor's id is ever given to another, even
    after a withdrawal or a removal.
12. A removal erases nothing from the past: every earlier version, and every event in a history,
    reads as it did.
13. Once a commit is reported or shown, a crash doesn't lose it.
14. Within the limit that README.md gives, no command succeeds on a store that has lost a reported
    commit. No kill, power cut or other run, by itself, makes a store seem to have lost one.

## Other rules
### Scripts and sessions
- An id, a session's name or a reference is one word with no `=`, and a reference has no `@`.
- An amount is above zero, and has at most two decimal places.
- A line that can't be parsed, or that uses a session that hasn't begun or begins one twice, stops
  the script. Earlier commits stay, and open sessions are dropped.
- A session can only write to a donor that it sees as live. The refusal names the survivor, or says
  `ID was removed`. `show` and `history` accept any identity.
- Once a change has been refused as it was entered, its session's commit is refused whole, since
  later lines may have counted on that change. The script itself goes on.
- A session that's left open after entering anything is reported as never committed.
- A commit with no changes, or only repeats, says `nothing to commit` and makes no version.

### Pledges and corrections
- A pledge with no reference has no name until it's committed, so its own session can't correct it.
  `a@01` isn't `a@1`.
- `show` lists each identity's pledges in the order first entered, even those that were moved there.
- A repeat is accepted, on entry or at commit, even if its id is merged or removed, or the first
  pledge was corrected or withdrawn. It's in no version or history, and its session's corrections go
  to the first pledge.
- Any other use of a taken reference is refused for that reason, even if its id is merged, removed
  or unknown.
- A correction works whoever holds the pledge, and is recorded even if it changes nothing.
- A correction is refused on entry if the session sees no such pledge, or sees it withdrawn, so a
  withdrawal is final. After that, a move is refused unless its id is live. If that id is merged
  meanwhile, the move is forwarded.
- A correction is in the history of the identity that the pledge is under, before and after it, and
  of each one that those then forward to.

### Merges and undos
- A merge chooses each detail that it names, each one on which the two records differ (a blank
  differs from a value), and each one that was chosen in an earlier merge into the duplicate. It
  protects those until it's undone. A late edit of any other detail is forwarded.
- Merges can be undone in any order, and an undo leaves the merges beneath it standing. If `a` was
  merged into `b` and then `b` into `c`, undoing the second gives `b` its own pledges and `a`'s.
- In an undo, a value that was taken or forwarded from the duplicate leaves each record that it
  reached, and that record's earlier value comes back. So if `b` took `a`'s email, and `c` then took
  it from `b`, undoing `a` gives `c` its own earlier email, even a blank, and not `b`'s.

### Removals
- Pledges under identities that are merged into a donor stop its removal, as its own do. The reason
  is `ID still has pledges`. The same session can move or withdraw them first.
- `show` prints just `ID was removed`, which isn't a failure, and ID's history ends with that line.
- A duplicate stays merged into its removed survivor, until `undo` brings it back. Its history has
  the removal, and both that and `show` end with `who was removed`.

### What counts as unseen
- Only another session's change to a detail counts as unseen. A session's own earlier change may
  come out differently at commit, and the reply shows that. Its undo may bring back another value
  than it saw, or its edit may be refused, and its later merge or removal still goes through.
- A detail is changed by an edit, or a merge that takes it, even if the value stays the same, and by
  an undo that alters it. A merge that keeps a detail doesn't change it.

### Clashes at commit
A change clashes for the first of its reasons below. "Since" means by another session, after this
one began. Details are looked at in the order name, email, phone and address. A reason gives the
latest change or correction, and names a donor as the session's earlier changes would have left it.
- **An add:** its id was taken since.
- **A new pledge:** its reference was taken since, or the donor that it would reach was removed.
- **An edit:** the donor that it would reach was removed, or that detail was chosen or changed
  since, in any record that the edit passes through.
- **A correction:** its pledge was corrected since, that pledge was itself refused (`there is no
  pledge REF`), or it's a move that would reach a removed donor.
- **A merge:** its duplicate is no longer live, the two are already one donor, or its survivor is no
  longer live. Next, any of the duplicate's details was chosen or changed since, or one of the
  survivor's that the merge takes or names. Last, any of the survivor's was changed since.
- **An undo:** that merge was undone since, even if it was then made again, or the undo would change
  a detail that was chosen since.
- **A removal,** which is never forwarded: its donor is no longer live, would still have a pledge,
  would take with it an identity that was merged since, or has had a detail changed since.

What a clash costs:
- A change that's refused alone is treated as if it had never been entered. It's in no version or
  history, and uses up no name or reference, so a pledge that was entered twice is refused twice.
  The reply gives it a line in its place, with the id as it was entered. In the reply's counts, each
  `FIELD=VALUE` and each correction is one edit.
- A commit that's refused whole gives the reason of the first change that can't be refused alone.
  If there's none, but refusals leave nothing to save, it's refused with the first one's reason.

### The journal
- `list`, `show` and `history` give the store as it was when they started, and hold up commits only
  while they copy the journal.
- `run` makes a missing store, in a folder that only its user can read. The other commands don't.
- An incomplete last line, after the last reported commit, is taken for one that a crash cut short.
  `run` moves it to the file `discarded`, and the other commands ignore it. Both warn.
- A bad line anywhere else, even from a torn write whose garbage has a newline, makes every command
  fail and leaves the journal as it is. The message names the line, or says that commits are missing
  if the last reported one is lost too.
- A run that's already open stops at its next `begin`, or its next commit of changes, if reported
  commits have gone missing.
- Only a commit records its version as reported. One that was saved by a killed run, and has only
  been shown or repeated since, is protected from the next commit on.
- Surviving a failing disk is for backups. For example, if a line's sync fails and the line isn't
  taken back, because its run was killed or the disk failed again, a later power cut can lose it and
  the commits in the next 4 KB.
- A commit whose run was killed, or failed with exit code 3, may have been saved without being
  reported. Look before repeating it, or pledges with no reference could be entered twice.
- A journal holds changes as they were asked for, so the way that a merge settles details can't
  change without changing what old journals mean.
- An older journal may hold a merge that was forwarded, because its survivor had just been merged.
  Its duplicate went into the new survivor, and stays there even if the other merge is undone.
