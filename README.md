# donors

This program keeps a charity's donors and their pledges, in a folder that's called a store. During
an appeal, staff can merge duplicate donors, and separate them again, while volunteers are still
entering pledges against the old records.

Each person works in a session, which sees the store as it was when the session began. When it
commits, its pledges are forwarded through any merges made since, and an edit that would overwrite a
detail chosen in one of those merges is refused. Each commit makes a new version, and you can still
read the earlier ones.

## Try it
Run `stet build`, which writes the program to `tmp/main`. Its main job is to run a script, in which
each line begins with the name of a session. Here is one with three people:

```console
$ cat examples/appeal.txt
# Ada has been entered twice.
sam begin
sam add ada name="Ada Lovelace" email=ada@old.example
sam add ada2 name="A. Lovelace" email=ada@new.example
sam pledge ada 40
sam commit

# Two volunteers start work, and Sam merges the records under them.
vic begin
wes begin
sam begin
sam merge ada2 into ada take email
sam commit

# Vic's pledge and phone number are forwarded.
vic pledge ada2 25
vic set ada2 phone=555-0100
vic commit

# Wes would overwrite the email that Sam chose.
wes set ada2 email=ada@typo.example
wes commit

# They were two people after all.
sam begin
sam undo ada2
sam commit
```

Run it on a folder that doesn't exist yet, and the program makes a store there:

```console
$ tmp/main --store tmp/appeal run examples/appeal.txt
sam: began at version 0
sam: committed version 1
  added ada
  set ada's name to "Ada Lovelace"
  set ada's email to "ada@old.example"
  added ada2
  set ada2's name to "A. Lovelace"
  set ada2's email to "ada@new.example"
  pledged 40.00 under ada
vic: began at version 1
wes: began at version 1
sam: began at version 1
sam: committed version 2
  merged ada2 into ada, keeping name "Ada Lovelace", taking email "ada@new.example"
vic: committed version 3
  pledged 25.00 under ada2, forwarded to ada
  set ada2's phone to "555-0100", forwarded to ada
wes: commit refused, nothing saved: ada's email was chosen when ada2 was merged into it, in version 2
sam: began at version 3
sam: committed version 4
  separated ada2 from ada, returning ada's email to "ada@old.example", returning ada's phone to ""
```

That run exits with 1, because Wes was refused. Three other commands read the store, and `list` and
`show` take `--at VERSION` to look at the past:

```console
$ tmp/main --store tmp/appeal list
version 4: 2 donors, 65.00 in 2 pledges
  ada "Ada Lovelace": 40.00 in 1 pledge
  ada2 "A. Lovelace": 25.00 in 1 pledge
$ tmp/main --store tmp/appeal show ada2 --at 3
version 3: ada2 is merged into ada, who has 65.00 in 2 pledges
  name "Ada Lovelace"
  email "ada@new.example"
  phone "555-0100"
  also known as ada2
  pledge ada@1 of 40.00 under ada, in version 1
  pledge ada2@1 of 25.00 under ada2, in version 3
$ tmp/main --store tmp/appeal history ada2
version 1, sam: added ada2
version 1, sam: set ada2's name to "A. Lovelace"
version 1, sam: set ada2's email to "ada@new.example"
version 2, sam: merged ada2 into ada, keeping name "Ada Lovelace", taking email "ada@new.example"
version 3, vic: pledged 25.00 under ada2, forwarded to ada
version 3, vic: set ada2's phone to "555-0100", forwarded to ada
version 4, sam: separated ada2 from ada, returning ada's email to "ada@old.example", returning ada's phone to ""
ada2 is a live donor
```

With no file, `run` reads standard input and answers each line as it comes. Several runs can use one
store at once.

The exit code is 1 if something was refused, wasn't found or was left uncommitted. It's 2 for a
mistake in the command line or the script, and 3 for trouble with the store or the output.

## Scripts
Each line is a session's name and then one of these. Words are quoted as in a shell, and `#` begins
a comment. A donor's details are the fields `name`, `email`, `phone` and `address`.

A line ends with LF or CRLF. A carriage return with anything but white space after it, before the
next line feed, makes that line unreadable, even in a comment or in quotes. The script stops there,
with exit code 2.

| Command | What it does |
|-|-|
| `begin` | Starts a session, which sees the store as it is now, and its own changes |
| `add ID [FIELD=VALUE]...` | Adds a donor, under an id that you choose |
| `set ID FIELD=VALUE...` | Edits details. `FIELD=` makes one blank |
| `pledge ID AMOUNT [ref REF]` | Enters a pledge, such as `25` or `12.50`. REF is its card's number |
| `amend NAME AMOUNT` | Changes a pledge's amount |
| `withdraw NAME` | Takes a pledge out of `show` and every total |
| `move NAME to ID` | Has a pledge count as entered under ID from now on |
| `merge ID into ID [take FIELD \| keep FIELD]...` | Merges a duplicate into a survivor. `take` uses the duplicate's detail, and `keep` the survivor's. Otherwise the survivor's stays, unless it's blank |
| `undo ID` | Undoes the merge in which ID was the duplicate |
| `remove ID` | Takes a donor out of `list` for good. Its pledges have to be moved or withdrawn first. Its history and earlier versions stay, and its id is never free again |
| `show ID`, `list` | Prints what the session sees |
| `commit` | Saves the session's changes as one version |
| `rollback` | Drops the session's changes |

A pledge's NAME is its reference. One with none is `ID@N` once it's committed, as the Nth such
pledge first entered under ID. `show` gives the names. Entering a reference again, with the id and
the amount that it first had, changes nothing, and the reply says `already had pledge REF`. So a
script of pledges that all have references is safe to run twice.

## When sessions clash
Amending, withdrawing or moving a pledge is called a correction. An edit or a correction that
clashes with what another session has committed is refused alone. So is a pledge, an edit or a move
whose donor was removed meanwhile. The reply counts them and lists them, and the rest is saved.

Any other clash refuses the whole commit. For example, a merge or a removal does so if another
session has changed a detail of a donor that it names, as in `b's name was changed in version 2`.
Look again before you repeat it. [NOTES.md](NOTES.md) has the finer rules.

## Limits
- Ids and references are compared exactly, so `007` isn't `7`, and `r1` isn't `R1`.
- A detail with an apostrophe, a space or `#` is safest in double quotes, as in `name="Pat O'Brien"`
  or `address="Flat #4"`.
- Fix an amount by `amend`. Two sessions that each withdraw a pledge and enter it afresh count it
  twice.
- Commit an undo before merging into, or removing, the donor that it changes. If another session has
  undone an earlier merge meanwhile, yours may bring back a different detail than you saw. The reply
  shows that, but your merge or removal still goes through.
- Older stores open as they are, but an older release can't read a journal that has a reference, a
  correction or a removal.

### Speed
Every command reads the whole store into memory. With 100,000 donors and 1,000,000 pledges, that
took 2 seconds and 370 MB.

Many commits on a large store are slow. With 100,000 donors, 1,000 commits of 1,000 pledges with
references take over a minute. One commit of them all takes about 4 seconds.

Some odd jobs take time that grows with the square of their size:
- Undoing 20,000 merges that all took a detail for one survivor takes 1 second, and so does every
  later command.
- Forwarding a late pledge from each donor in a chain of 5,000 merges takes half a second, and so
  does every later command.
- Committing 10,000 edits past as many unseen merges into one survivor, none of which chose that
  detail, takes 4 seconds.
- Merging 20,000 donors into one survivor, with a commit for each, takes 8 seconds.
- The history of a survivor that gains and loses 20,000 identities 500 times takes 5 seconds.

## If commits are missing
A store keeps its commits in its journal, the file `donors.journal`. Each commit also notes its
version in the file `reported`, before it's reported. If the journal no longer reaches that version,
every command fails with exit code 3 and leaves the journal as it is:

    donors: commits are missing, as the journal is damaged, cut short or gone: it reaches version 145, but version 201 was reported

A kill or a power cut alone never causes this. A store that has no `reported` yet opens as before,
and is protected from its next commit on.

**Before you cut anything,** rule out two cases in which nothing has been lost:
- A journal whose line endings were turned to CRLF, as by a copy in text mode, is said to have lost
  every commit. Taking out the CRs mends it.
- An older release says of a newer journal that it's damaged, or that commits are missing. Use this
  release instead.

**To go on,** stop any runs and copy the store's folder somewhere safe. Then either put back a
`donors.journal` that reaches the reported version, or accept the loss:

1. Remove the file `reported` from the store's folder.
2. Run `tmp/main --store DIR run < /dev/null`. It moves a damaged last line to the file `discarded`,
   and starts an empty journal if there's none.
3. If that says that the journal is damaged at a line, cut off that line and all that follow it.
4. Enter the lost commits again. Their version numbers will be used afresh.

**The limit.** `reported` isn't synced, so a power cut can leave it behind, torn or gone. If the
disk also loses the journal's end, and no commit comes between the two, that loss may be missed. So
may one that takes `reported` with it, as restoring the whole folder from a backup does. A damaged
`reported` brings a warning. It holds only a version, so it doesn't notice a different journal that
has as many commits. A run that's already open only reads the journal again if its size or times
have changed.

## What's proved
`stet prove` proves these rules about the engine, for every input. A snapshot is the store at one
version, or as one session sees it. The proofs don't rule out a panic or running out of memory, and
the next section lists what else they leave to tests.

### Pledges and totals
- In every snapshot, each pledge that isn't withdrawn belongs to exactly one live donor.
- A commit keeps every earlier pledge's name and first entry, and adds just its session's pledges
  that aren't repeats or refused, each with the identity, the amount and the reference that it was
  entered with. No merge, undo, edit or removal adds, drops or alters one, and no move changes the
  total.
- `list` has one row for each live donor. The total in that row, and the one that `show` prints,
  count just that donor's pledges, at their present amounts. The rows add up to `list`'s total,
  which is every pledge that isn't withdrawn.

### References and corrections
- No snapshot has a reference twice.
- A pledge is a repeat exactly when its reference, id and amount match one as it was first entered.
  A repeat is accepted on entry, and changes nothing. Any other use of a taken reference is refused.
- A correction alters just one pledge, which has the name that it gives and wasn't withdrawn, and
  only as it asks.
- No commit alters a pledge that was corrected after its session began.

### Merges and undos
- Merges never make a forwarding loop, and following them always ends at a donor, who is live or was
  removed.
- A commit merges a duplicate only into the survivor that its session named, and never into a donor
  that the survivor has gone into since.
- A merge is only saved if no other session has changed a detail of its duplicate or its survivor
  since its own began.
- An undo gives the duplicate all the pledges that are under it, or under an identity that's still
  merged into it. No other pledge changes hands.
- A merge leaves the survivor with the details that the table under "Scripts" gives. Until it's
  undone, it keeps a record of its version and of which details it chose, by the rule in NOTES.md.
- While a merge stands, a session that began before it can't undo it, or change a detail that it
  chose for the survivor. If it chose any, that session can't merge away or remove the survivor.

### Removals
- A donor is only removed if it's live, and any pledges that it holds are withdrawn.
- A removal is only saved if no other session has changed a detail of its donor since its own began.
- A commit removes only donors that its session named, but their merged duplicates go with them.
- A removal alters no pledge, detail or merge. The donor stays removed, and its id can't be added
  again.
- No edit, new pledge or merge reaches a removed donor, and `show` says just that it was removed.

### Sessions
- A session sees the version at which it began, its own changes, and nothing else.
- A pledge is accepted on entry if the session sees its donor as live, and any reference as free.
- If a session has only pledges and edits of details, and none was refused on entry, its commit
  saves each new pledge whose donor hasn't been removed, whatever was merged, edited or removed
  meanwhile. It can only be stopped by trouble with the store, or, if it has references, with the
  reason that one is taken.
- A commit saves all of its session's changes together, apart from repeats and refused pledges,
  edits and corrections, and it changes nothing else.

### The journal
- Only a commit adds to the journal, and it keeps the journal locked from its check for clashes to
  its write. It writes one line, with just the changes that it saves. A commit that's refused, or
  has only repeats, writes no line.
- That line passes its checksum and reads back as the same commit, and replaying it on the version
  before gives the version that was reported.
- A commit is only reported once its line has been synced.
- `list`, `show` and `history` unlock the journal before they replay it, so commits needn't wait.
- A commit's version is written to `reported` after its line has been synced and before it's
  reported, in a form that reads back. Reading the journal, or adding to it, fails if it stops short
  of the version that was read from `reported`.

### Histories
- A history picks every change that added the identity, gave it another donor, removed its donor, or
  altered its details or the pledges that it holds.

## What's only tested
Most of the proved rules say what can't happen. That a valid change is accepted and saved is proved
only for pledges, as far as "Sessions" says. `stet test --scripts` tests the rest, and also these:

- **Scripts.** Tests cover parsing and line endings, passing each line to its session, and picking
  the version that `begin`, `list` and `show` use.
- **Output.** They cover writing totals as digits, `show`'s lines for single pledges, the lines and
  counts in a commit's reply, the reasons for refusals and their order, and exit codes.
- **Pledges.** They check that every name finds its pledge, that `ID@N` is the Nth, and that a
  reference really is taken when a commit says so.
- **Details.** They check the value that an edit leaves, and which details an undo restores.
- **Removals.** They check that earlier versions and histories read as they did, and that a removal
  is refused if its session hadn't seen a merge into its donor. That refusal is proved only if the
  merge chose one of the donor's details.
- **Histories.** They check that a history is given each change in order, leaves out unrelated ones,
  and prints the ones that it picks.
- **Reading the journal.** They cover finding its lines, replaying each once and in order, and
  syncing what `list`, `show` and `history` read. They check that an older journal keeps its
  meaning, with merges and removals that would now be refused.
- **Lost commits.** Every command is tried on a journal whose end is cut, zeroed or garbled, or
  whose file is gone. Tests cover reading `reported` and leaving a short journal untouched, and
  check that kills, power cuts and other runs raise no false alarm.
- **Crashes and sharing.** Kills, power cuts, disk errors and runs that share a store are simulated,
  and the sharing is also tried with real processes. NOTES.md's rules for the journal name the
  faults that can still lose a reported commit, or keep the store from opening. The long search of
  `stet test --for`, which combines faults, can reach the one about a failed sync.
- **Speed.** Scripts run a million pledges or references, 100,000 of each kind of change to one
  donor, 100,000 removals, and chains of 20,000 merges that are undone.

Random interleaved sessions are also compared with a plain model, through the engine and through the
whole command. That covers which commits, pledges, edits and corrections are refused, every detail
and name, `list` and `show` in sessions and at past versions, and every identity's history. Those
with removals only go through the whole command.

## What's checked at run time
Whenever the program reads the journal, it checks each line's checksum, that each commit fits those
before it, and that the last reported one is there. At each write, it checks that the commit's
version is the next one in the journal.

## How it works
A pledge stays under the identity that it was entered under, unless it's moved. The ledger keeps
each one as it was first entered, with its latest correction (src/ledger.stet). A merge links the
duplicate to the survivor, an undo removes the link, and a removal marks the identity
(src/identities.stet, src/snapshot.stet). Each detail remembers which identity it came from, so that
an undo can return it (src/snapshot_details.stet).

A session works on a cheap copy of the store, and commits by making its changes again on the latest
version (src/session.stet). src/clashes.stet says why each kind of change can be refused then, and
src/commit_terms.stet defines the terms that the claims about commits use. Each commit is one
checksummed line of the journal (src/journal.stet, src/reported.stet).

A module's tests are beside it. Those in src/main.tests and src/scenes/ run the whole command on a
simulated machine, and the scripts in test/ run the built program.
