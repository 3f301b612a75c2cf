# Notes

## Open questions about the spec
- **Should a merge or a removal be refused if its session's own earlier change comes out differently
  at commit?** Today only another session's change to a detail stops it. Say `b` (Bob) took the name
  Ada from `x`, and then Zed from `a`. A session undoes `a`, sees Ada, and merges another Ada into
  `b`. Meanwhile `x` is undone, which changes none of `b`'s details. At commit, the session's own
  undo brings back Bob, and the merge goes through. Only the reply's lines show that. A merge also
  goes on after its session's edit of the survivor was refused because another merge kept that
  detail.

## Rules that must always hold
1. Every pledge that isn't withdrawn belongs to exactly one live donor, at its present amount, in
   every snapshot. No merge, undo, move or removal changes the total.
2. Merges never make a forwarding loop, however they overlap.
3. Undoing a merge returns each earlier pledge to the identity that it was entered under. A moved
   pledge counts as entered under the identity that it was last moved to.
4. A pledge is never refused or lost because its donor was merged while it was being entered, or
   because an edit or a correction in its session clashed. The one exception is a commit that's
   refused whole.
5. A detail that was chosen in a merge is never overwritten by someone who hadn't seen that merge.
6. A session sees the donors as they were when it began, and its own changes, and nothing else.
7. A refused pledge, edit or correction changes nothing, and all that a commit reports as saved is
   saved together.
8. Once a commit is reported or shown, a crash doesn't lose it.
9. Within the limit that README.md gives, no command succeeds on a store that has lost a reported
   commit. No kill, power cut or other run, by itself, makes a store seem to have lost one.
10. A reference is counted at most once, however many sessions or runs enter it.
11. No correction overwrites one that its session hadn't seen.
12. A pledge's name never changes, and is never given to another.
13. A removal erases nothing from the past: every earlier version, and every event in a history,
    reads as it did.
14. A removed donor's id is never given to another donor.
15. No merge or removal commits if a donor that it names has had a detail changed that its session
    hadn't seen.
16. An unseen removal never costs a session of pledges and edits its pledges to other donors.

## Other rules
Sessions
- A session can't write to an identity that was already merged when it began. The refusal names the
  survivor. `show` and `history` accept any identity.
- Once a change has been refused as it was entered, its session's commit is refused whole, since
  later lines may have counted on that change. The script itself goes on.
- A line that can't be parsed, or that uses a session that hasn't begun or begins one twice, stops
  the script. Earlier commits stay, and open sessions are dropped.
- A commit with no changes makes no version.
- An id or a session's name is one word with no `=`, and case matters. An id is never reused.
- A pledge is above zero and has at most two decimal places, even when it's amended.

Names and repeats
- A reference is a word like an id, with no `@`. One that has an `@` stops the script.
- A pledge with no reference is `ID@N` once it's committed: the Nth such pledge first entered under
  ID. Until then it has no name, so its own session can't correct it. `a@01` isn't `a@1`.
- `show` lists each identity's pledges in the order first entered, even those that were moved there.
- A pledge is a repeat if its reference, id and amount match one as it was first entered, on entry
  or at commit. It's accepted even if its id is merged, or that pledge was corrected or withdrawn.
- A repeat is in no version and no history. Its line in the reply is `already had pledge REF`, and
  with only repeats, those lines follow `nothing to commit`.
- Any other use of a taken reference is refused for that reason, even if its id is merged or
  unknown.
- A session that's left open is reported as never committed, even if it has only repeats.

Corrections
- A correction works whoever holds the pledge, and is recorded even if it changes nothing.
- It's refused on entry if the session sees no such pledge, or sees it withdrawn. After that, a move
  is refused unless its id is live. If that id is merged meanwhile, the move is forwarded.
- A withdrawal is final, and the pledge keeps its name.
- A correction is in the history of the identity that the pledge is under, before and after it, and
  of each one that those then forward to.

Merging
- A merge chooses each detail that it names, each one on which the two records differ (a blank
  differs from a value), and each one that was chosen in an earlier merge into the duplicate. A late
  edit of any other detail is forwarded.

Removing
- A removal is final. It's refused unless its id is live, and the donor has no pledges but withdrawn
  ones, counting those under identities that are merged into it. The reason for that is
  `ID still has pledges`. The same session can move or withdraw them first.
- Duplicates go with their removed survivor, and `undo` still brings each one back.
- A session that sees ID as removed can't edit it, enter a new pledge under it, move one to it,
  merge it either way or remove it again. The reason is `ID was removed`. A repeat is accepted.
- `show` prints just `ID was removed`, which isn't a failure, and ID's history ends with that line.
- An identity that's merged into a removed donor stays merged. Its history has the removal, and both
  that and `show` end with `who was removed`.

Clashes at commit
- An edit that clashes is refused alone, and each `FIELD=VALUE` is one edit. The rest commits as one
  version, as if that edit had never been entered, so it's in no version and no history. The reply
  counts the refused edits, and gives each a line in its place, with the id as it was entered.
- A correction clashes if another session has corrected that pledge since this one began, and then
  counts as a refused edit. The reason gives the latest such version. A move also clashes if the
  donor that it would reach has been removed.
- A new pledge that would reach a removed donor is refused alone, unless its reference is taken. Its
  line has the id as entered, and names the removed donor. It's in no version or history, and uses
  up no name or reference, so if its session entered it twice, it's refused twice.
- That session's corrections of it are refused edits, with `there is no pledge REF`.
- An edit clashes if the donor that it would reach has been removed, and that reason comes first.
- If a session's pledge turns out to be a repeat, its corrections go to the pledge that was there.
- If there are refused pledges or edits, and nothing else but repeats, the commit is refused with
  the first one's reason.
- An add, a merge, an undo or a removal that clashes, or a reference that was taken meanwhile,
  refuses the whole commit, with the reason for the first of those.
- A removal is never forwarded. It clashes if its donor is no longer live, would still have a
  pledge, or would take with it an identity that another session has merged since.
- Of two sessions that edit one detail, or add one id, the first to commit wins. A forwarded edit
  clashes with a change to that detail in any record that it passes through.
- A merge is refused if its duplicate or its survivor is no longer live, or the two are already one
  donor. The reason names the live donor, as the session's earlier changes would have left it.
- A merge is refused if any of the duplicate's details has been changed or chosen since, or one of
  the survivor's that the merge takes or names.
- Failing those reasons, a merge is refused if any of the survivor's details has been changed since,
  and a removal if any of its donor's has. The reason gives the first such of name, email, phone and
  address, with its latest change.
- A detail is changed by an edit, or a merge that takes it, even if the value stays the same, and by
  an undo that alters it. A merge that keeps a detail doesn't change it.
- An undo is refused if that merge has been undone since, even if it was then made again, or if it
  would change a detail that has been chosen since.

Undoing
- An undo leaves the merges beneath it standing. If `a` was merged into `b` and then `b` into `c`,
  undoing the second merge gives `b` back its own pledges and `a`'s, and undoing the first one too
  returns `a`'s to `a`. Merges can be undone in any order.
- An undo doesn't settle later merges again. If `b` took `a`'s email, and `c` then took it from `b`,
  undoing `a` gives `c` its own earlier email, even a blank, and not `b`'s.
- A pledge that was forwarded goes back with the duplicate. One that was entered under the survivor
  stays there.
- Details do the same: a value that was taken or forwarded from the duplicate leaves each record
  that it reached, and that record's earlier value comes back.
- A merge that has been undone no longer protects the details that it chose.

The journal
- `list`, `show` and `history` give the store as it was when they started, and hold up commits only
  while they copy the journal.
- `run` makes a missing store, in a folder that only its user can read. The other commands don't.
- An incomplete last line, after the last reported commit, is taken for one that a crash cut short.
  `run` moves it to the file `discarded`, and the other commands ignore it. Both warn.
- A bad line anywhere else makes every command fail, and the journal is left as it is. The message
  names the line, or says that commits are missing if the last reported one is lost too.
- So garbage with a newline in a torn write stops the store, until someone cuts the journal at the
  line that's named.
- A run that's already open stops at its next `begin`, or its next commit of changes, if reported
  commits have gone missing. What it had printed by then stays.
- Only a commit records its version as reported. One that was saved by a killed run, and has only
  been shown or repeated since, is protected from the next commit on.
- Surviving a failing disk is for backups. For example, if a line's sync fails and the line isn't
  taken back, because its run was killed or the disk failed again, a later power cut can lose it and
  the commits in the next 4 KB.
- A commit whose run was killed, or failed with exit code 3, may have been saved without being
  reported. Look before repeating it, or pledges with no reference could be entered twice.
- A journal holds changes as they were asked for, so the way that a merge settles details can't
  change without changing what old journals mean.
- An older journal may hold a merge that was forwarded, because its survivor had just been merged.
  Its duplicate went into the new survivor, and stays there even if the other merge is undone.
