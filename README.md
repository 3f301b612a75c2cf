# donors

A versioned store of a charity's donors and pledges. Staff can merge duplicate donors, and separate
them again, while volunteers' sessions still use the old records. When such a session commits, its
pledges are forwarded, and an edit that would overwrite a detail chosen in the merge is refused. The
rest of the session is still saved. A pledge can be amended, withdrawn or moved, and one that has a
reference is counted once, however often it's entered. A donor who was added by mistake can be
removed.

## Try it
Build it with `stet build`, and then:

    tmp/main --store tmp/appeal run examples/appeal.txt
    tmp/main --store tmp/appeal history ada2
    tmp/main --store tmp/appeal list
    tmp/main --store tmp/appeal show ada2 --at 3

The [script](examples/appeal.txt) has a merge, two late sessions and an undo. Its output ends:

    sam: committed version 2
      merged ada2 into ada, keeping name "Ada Lovelace", taking email "ada@new.example"
    vic: committed version 3
      pledged 25.00 under ada2, forwarded to ada
      set ada2's phone to "555-0100", forwarded to ada
    wes: commit refused, nothing saved: ada's email was chosen when ada2 was merged into it, in version 2
    sam: began at version 3
    sam: committed version 4
      separated ada2 from ada, returning ada's email to "ada@old.example", returning ada's phone to ""

With no file, `run` reads standard input and answers each line as it comes. Several runs can use one
store at once. `list` and `show` take `--at VERSION`, to look at the past.

The exit code is 1 if something was refused (as in the example), wasn't found or was left
uncommitted, 2 for a mistake in the command line or the script, and 3 for trouble with the store or
the output.

## Scripts
Each line is a session's name and then one of these. Words are quoted as in a shell, and `#` begins
a comment. The fields are `name`, `email`, `phone` and `address`.

A line ends with LF or CRLF. A carriage return with anything but white space after it, before the
next line feed, makes that line unreadable, even in a comment or in quotes. The script stops there,
with exit code 2.

| Command | What it does |
|-|-|
| `begin` | Starts a session, which sees the store as it is now, and its own changes |
| `add ID [FIELD=VALUE]...` | Adds a donor, under an id that you choose |
| `set ID FIELD=VALUE...` | Edits details. `FIELD=` makes one blank |
| `pledge ID AMOUNT [ref REF]` | Enters a pledge, such as `25` or `12.50`. REF is its card's number |
| `amend NAME AMOUNT` | Changes a pledge's amount |
| `withdraw NAME` | Takes a pledge out of `show` and every total |
| `move NAME to ID` | Has a pledge count as entered under ID from now on |
| `merge ID into ID [take FIELD \| keep FIELD]...` | Merges a duplicate into a survivor. `take` uses the duplicate's detail, and `keep` the survivor's. Otherwise the survivor's stays, unless it's blank |
| `undo ID` | Undoes the merge in which ID was the duplicate |
| `remove ID` | Takes a donor out of `list` for good. Its pledges have to be moved or withdrawn first. Its history and earlier versions stay, and its id is never free again |
| `show ID`, `list` | Prints what the session sees |
| `commit` | Saves the session's changes as one version. An edit or a correction that clashes is refused alone, as is a pledge to a removed donor. Any other clash refuses them all |
| `rollback` | Drops the session's changes |

A pledge's NAME is its reference. One with none is `ID@N` once it's committed, as the Nth such
pledge first entered under ID. `show` gives the names. Entering a reference again, with the id and
the amount that it first had, changes nothing, and the reply says `already had pledge REF`. So a
script of pledges that all have references is safe to run twice.

If a donor is removed while another session is open, that session's pledges to the donor, edits of
it and moves to it are refused alone. The reply counts them and lists them, and the rest is saved.

A merge or a removal refuses its whole commit if another session has meanwhile changed a detail of a
donor that it names, as in `b's name was changed in version 2`. Look again before you repeat it.

[NOTES.md](NOTES.md) has the finer rules. Older stores open as they are, but an older release can't
read a journal that has a reference, a correction or a removal. It says that the journal is damaged,
or that commits are missing. Nothing is lost then: use this release, and not the steps below.

## If commits are missing
Each commit notes its version in the file `reported`, beside the journal, before it's reported. If
the journal no longer reaches that version, every command fails with exit code 3 and leaves the
journal as it is:

    donors: commits are missing, as the journal is damaged, cut short or gone: it reaches version 145, but version 201 was reported

A kill or a power cut alone never causes this. A store that has no `reported` yet opens as before,
and is protected from its next commit on.

**The limit.** `reported` isn't synced, so a power cut can leave it behind, torn or gone. If the
disk also loses the journal's end, and no commit comes between the two, that loss may be missed. So
may one that takes `reported` with it, as restoring the whole folder from a backup does. A damaged
`reported` brings a warning. It holds only a version, so it doesn't notice a different journal that
has as many commits. A run that's already open only reads the journal again if its size or times
have changed.

**To go on,** stop any runs and copy the store's folder somewhere safe. Then either put back a
`donors.journal` that reaches the reported version, or accept the loss:

1. Remove the file `reported` from the store's folder.
2. Run `tmp/main --store DIR run < /dev/null`. It moves a damaged last line to the file `discarded`,
   and starts an empty journal if there's none.
3. If that says that the journal is damaged at a line, cut off that line and all that follow it.
4. Enter the lost commits again. Their version numbers will be used afresh.

## How it works
A pledge stays under the identity that it was entered under, unless it's moved. The ledger keeps
each one as it was first entered, with its latest correction (src/ledger.stet). A merge only links
the duplicate to the survivor, and an undo removes the link (src/identities.stet,
src/snapshot.stet). A removal only marks the identity. A session works on a cheap copy of the store,
and commits by making its changes again on the latest version (src/session.stet). Each commit is one
checksummed line of `donors.journal` in the store's folder (src/journal.stet), and the file
`reported` says how far that has to reach (src/reported.stet).

Every command reads the whole journal into memory. With 100,000 donors and 1,000,000 pledges, that
took 2 seconds and 370 MB. Undoing a chain of 20,000 merges takes a fraction of a second, and so
does each later command. Some odd shapes take time that grows with the square of their size:
- Undoing merges that all took a detail for one survivor (1 second for 20,000, in every later
  command too).
- Forwarding a late pledge from each donor in a chain of merges (half a second for 5,000, in every
  later command too).
- Committing edits past unseen merges into one survivor that didn't choose that detail (4 seconds
  for 10,000 of each).
- Merging into one survivor with a commit for each merge (8 seconds for 20,000).
- The history of a survivor that gains and loses a large family again and again (5 seconds for
  20,000 identities, 500 times).

## What's proved
A snapshot is the store at one version, or as one session sees it. These gaps apply to every rule:
- The proofs don't rule out a panic, or running out of memory.
- Reading a script, passing each line to its session, and picking the version that `begin`, `list`
  and `show` use (the latest, or the one after `--at`), are only tested.
- Most rules say what can't happen. That a valid change is accepted, and then saved, is only proved
  for pledges, as far as "Sessions" says. Otherwise it's only tested.

Pledges and totals
- In every snapshot, each pledge that isn't withdrawn belongs to exactly one live donor.
- A commit keeps every earlier pledge's name and first entry, and adds just its session's pledges
  that aren't repeats or refused, each with the identity, the amount and the reference that it was
  entered with. No merge, undo, edit or removal adds, drops or alters one, and no move changes the
  total.
- `list` has one row for each live donor. The total in that row, and the one that `show` prints,
  count just that donor's pledges, at their present amounts. The rows add up to `list`'s total,
  which is every pledge that isn't withdrawn. Writing a total as digits, and `show`'s lines for
  single pledges, are only tested.

References and corrections
- No snapshot has a reference twice.
- A pledge is a repeat exactly when its reference, id and amount match one as it was first entered.
  A repeat is accepted on entry, and changes nothing. Any other use of a taken reference is refused.
- A correction alters just one pledge, which has the name that it gives and wasn't withdrawn, and
  only as it asks. That every name finds its pledge, and that `ID@N` is the Nth, are only tested.
- No commit alters a pledge that was corrected after its session began.

Merges and undos
- Merges never make a forwarding loop, and following them always ends at a donor, who is live or was
  removed.
- A commit merges a duplicate only into the survivor that its session named, and never into a donor
  that the survivor has gone into since.
- A merge is only saved if no other session has changed a detail of its duplicate or its survivor
  since its own began.
- An undo gives the duplicate all the pledges that are under it, or under an identity that's still
  merged into it. No other pledge changes hands. Which details it restores is only tested.
- A merge leaves the survivor with the details that the table under "Scripts" gives. Until it's
  undone, it keeps a record of its version and of which details it chose, by the rule in NOTES.md.
- While a merge stands, a session that began before it can't undo it, or change a detail that it
  chose for the survivor. If it chose any, that session can't merge away or remove the survivor.

Removals
- A donor is only removed if it's live, and any pledges that it holds are withdrawn.
- A removal is only saved if no other session has changed a detail of its donor since its own began.
- A commit removes only donors that its session named, but their merged duplicates go with them.
  That it's refused if the session hadn't seen one of those merges is only tested, unless that merge
  chose one of the donor's details.
- A removal alters no pledge, detail or merge. The donor stays removed, and its id can't be added
  again. That earlier versions and histories then read as they did is only tested.
- No edit, new pledge or merge reaches a removed donor, and `show` says just that it was removed.

Sessions
- A session sees the version at which it began, its own changes, and nothing else. The value that an
  edit leaves is only tested.
- A pledge is accepted on entry if the session sees its donor as live, and any reference as free.
- If a session has only pledges and edits of details, and none was refused on entry, its commit
  saves each new pledge whose donor hasn't been removed, whatever was merged, edited or removed
  meanwhile. Only a taken reference or trouble with the store can stop it. This is proved when none
  of its pledges has a reference, and only tested when one has.
- A commit saves all of its session's changes together, apart from repeats and refused pledges,
  edits and corrections, and it changes nothing else. The reply's lines, and its counts of what was
  refused, are only tested.

The journal
- Only a commit adds to the journal, and it keeps the journal locked from its check for clashes to
  its write. It writes one line, with just the changes that it saves. A commit that's refused, or
  has only repeats, writes no line.
- That line passes its checksum and reads back as the same commit, and replaying it on the version
  before gives the version that was reported. Finding the lines in the file, and replaying each one
  once and in order, are only tested.
- A commit is only reported once its line has been synced. That this outlasts a crash is only
  tested, and so is syncing what `list`, `show` and `history` read.
- Those three commands unlock the journal before they replay it, so that commits needn't wait.
- A commit's version is written to `reported` after its line has been synced and before it's
  reported, in a form that reads back. Reading the journal, or adding to it, fails if it stops short
  of the version that was read from `reported`. Reading that file, leaving a short journal
  untouched, and that kills, power cuts and other runs raise no false alarm, are only tested.

Histories
- A history picks every change that added the identity, gave it another donor, removed its donor, or
  altered its details or the pledges that it holds. That it's given each change in order, that it
  leaves out unrelated ones, and printing the ones that it picks, are only tested.

## What's only tested
Besides what's named above:
- Random interleaved sessions are compared with a plain model, through the engine and through the
  whole command. That covers which commits, pledges, edits and corrections are refused, every detail
  and name, `list` and `show` in sessions and at past versions, and every identity's history. Those
  with removals only go through the whole command.
- Parsing scripts and their line endings, the reasons given for refusals, and exit codes.
- Surviving kills, power cuts and disk errors, and sharing a store between runs. These are
  simulated, and the sharing is also tried with real processes. NOTES.md's rules for the journal
  name the faults that can still lose a reported commit, or keep the store from opening. The long
  search of `stet test --for`, which combines faults, can reach the one about a failed sync.
- A journal whose end is cut, zeroed or garbled, or whose file is gone, against every command.
- That an older journal keeps its meaning, with merges and removals that would now be refused.
- Speed, with a million pledges or references, 100,000 of each kind of change to one donor, 100,000
  removals, and chains of 20,000 merges that are undone.

## What's checked at run time
- Whenever the journal is read: each line's checksum, that each commit fits those before it, and
  that the last reported one is there.
- At each write: that the commit's version is the next one in the journal.
