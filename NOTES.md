# Notes

## Open questions about the spec
None.

## Rules that must always hold
1. Every pledge belongs to exactly one live donor, in every snapshot.
2. Merges never make a forwarding loop, however they overlap.
3. Undoing a merge returns each earlier pledge to the identity that it was entered under, and the
   total pledged doesn't change.
4. A pledge is never refused or lost because its donor was merged while it was being entered, or
   because an edit in its session clashed. The one exception is a commit that's refused whole.
5. A detail that was chosen in a merge is never overwritten by someone who hadn't seen that merge.
6. A session sees the donors as they were when it began, and its own changes, and nothing else.
7. A refused edit changes nothing, and all that a commit reports as saved is saved together.
8. Once a commit is reported or shown, a crash doesn't lose it.
9. Within the limit that README.md gives, no command succeeds on a store that has lost a reported
   commit. No kill, power cut or other run, by itself, makes a store seem to have lost one.

## Other rules
Sessions
- A session can't write to an identity that was already merged when it began. The refusal names the
  survivor. `show` and `history` accept any identity.
- Once a change has been refused as it was entered, its session's commit is refused whole, since
  later lines may have counted on that change. The script itself goes on.
- A line that can't be parsed, or that uses a session that hasn't begun or begins one twice, stops
  the script. Earlier commits stay, and open sessions are dropped.
- A commit with no changes makes no version.
- An id or a session's name is one word with no `=`, and case matters. An id is never reused.
- A pledge is above zero, has at most two decimal places, and can't be changed or withdrawn.

Merging
- A merge chooses each detail that it names, each one on which the two records differ (a blank
  differs from a value), and each one that was chosen in an earlier merge into the duplicate. A late
  edit of any other detail is forwarded.

Clashes at commit
- An edit that clashes is refused alone, and each `FIELD=VALUE` is one edit. The rest commits as one
  version, as if that edit had never been entered, so it's in no version and no history. The reply
  counts the refused edits, and gives each a line in its place, with the id as it was entered.
- If every change is a refused edit, the commit is refused with the first one's reason.
- An add, a merge or an undo that clashes refuses the whole commit, with the reason for the first of
  those.
- Of two sessions that edit one detail, or add one id, the first to commit wins. A forwarded edit
  clashes with a change to that detail in any record that it passes through.
- A merge is refused if its duplicate or its survivor is no longer live, or the two are already one
  donor. The reason names the live donor, as the session's earlier changes would have left it.
- A merge is refused if any of the duplicate's details has been changed or chosen since, or one of
  the survivor's that the merge takes or names.
- An undo is refused if that merge has been undone since, even if it was then made again, or if it
  would change a detail that has been chosen since.

Undoing
- An undo leaves the merges beneath it standing. If `a` was merged into `b` and then `b` into `c`,
  undoing the second merge gives `b` back its own pledges and `a`'s, and undoing the first one too
  returns `a`'s to `a`. Merges can be undone in any order.
- An undo doesn't settle later merges again. If `b` took `a`'s email, and `c` then took it from `b`,
  undoing `a` gives `c` its own earlier email, even a blank, and not `b`'s.
- A pledge that was forwarded goes back with the duplicate. One that was entered under the survivor
  stays there.
- Details do the same: a value that was taken or forwarded from the duplicate leaves each record
  that it reached, and that record's earlier value comes back.
- A merge that has been undone no longer protects the details that it chose.

The journal
- `list`, `show` and `history` give the store as it was when they started, and hold up commits only
  while they copy the journal.
- `run` makes a missing store, in a folder that only its user can read. The other commands don't.
- An incomplete last line, after the last reported commit, is taken for one that a crash cut short.
  `run` moves it to the file `discarded`, and the other commands ignore it. Both warn.
- A bad line anywhere else makes every command fail, and the journal is left as it is. The message
  names the line, or says that commits are missing if the last reported one is lost too.
- So garbage with a newline in a torn write stops the store, until someone cuts the journal at the
  line that's named.
- A run that's already open stops at its next `begin`, or its next commit of changes, if reported
  commits have gone missing. What it had printed by then stays.
- Only a commit records its version as reported. One that was saved by a killed run, and has only
  been shown since, is protected from the next commit on.
- Surviving a failing disk is for backups. For example, if a line's sync fails and the line isn't
  taken back, because its run was killed or the disk failed again, a later power cut can lose it and
  the commits in the next 4 KB.
- A commit whose run was killed, or failed with exit code 3, may have been saved without being
  reported. Look before repeating it, or its pledges could be entered twice.
- A journal holds changes as they were asked for, so the way that a merge settles details can't
  change without changing what old journals mean.
- An older journal may hold a merge that was forwarded, because its survivor had just been merged.
  Its duplicate went into the new survivor, and stays there even if the other merge is undone.
