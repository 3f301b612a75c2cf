# donors

A versioned store of a charity's donors and pledges. Staff can merge duplicate donors, and separate
them again, while volunteers' sessions still use the old records. When such a session commits, its
pledges are forwarded, and an edit that would overwrite a detail chosen in the merge is refused.

## Try it
Build it with `stet build`, and then:

    tmp/main --store tmp/appeal run examples/appeal.txt
    tmp/main --store tmp/appeal history ada2
    tmp/main --store tmp/appeal list
    tmp/main --store tmp/appeal show ada2 --at 3

The [script](examples/appeal.txt) has a merge, two late sessions and an undo. Its output ends:

    sam: committed version 2
      merged ada2 into ada, keeping name "Ada Lovelace", taking email "ada@new.example"
    vic: committed version 3
      pledged 25.00 under ada2, forwarded to ada
      set ada2's phone to "555-0100", forwarded to ada
    wes: commit refused, nothing saved: ada's email was chosen when ada2 was merged into it, in version 2
    sam: began at version 3
    sam: committed version 4
      separated ada2 from ada, returning ada's email to "ada@old.example", returning ada's phone to ""

With no file, `run` reads standard input and answers each line as it comes. Several runs can use one
store at once. `list` and `show` take `--at VERSION`, to look at the past.

The exit code is 1 if something was refused (as in the example), wasn't found or was left
uncommitted, 2 for a mistake in the command line or the script, and 3 for trouble with the store or
the output.

## Scripts
Each line is a session's name and then one of these. Words are quoted as in a shell, and `#` begins
a comment. The fields are `name`, `email`, `phone` and `address`.

| Command | What it does |
|-|-|
| `begin` | Starts a session, which sees the store as it is now, and its own changes |
| `add ID [FIELD=VALUE]...` | Adds a donor, under an id that you choose |
| `set ID FIELD=VALUE...` | Edits details. `FIELD=` makes one blank |
| `pledge ID AMOUNT` | Enters a pledge, such as `25` or `12.50` |
| `merge ID into ID [take FIELD \| keep FIELD]...` | Merges a duplicate into a survivor. `take` uses the duplicate's detail, and `keep` the survivor's. Otherwise the survivor's stays, unless it's blank |
| `undo ID` | Undoes the merge in which ID was the duplicate |
| `show ID`, `list` | Prints what the session sees |
| `commit`, `rollback` | Saves all of the session's changes, or none |

[NOTES.md](NOTES.md) has the finer rules.

## How it works
A pledge stays under the identity that it was entered under. A merge only links the duplicate to the
survivor, and an undo removes the link (src/identities.stet, src/snapshot.stet). A session works on
a cheap copy of the store, and commits by making its changes again on the latest version
(src/session.stet). Each commit is one checksummed line of `donors.journal` in the store's folder
(src/journal.stet).

Every command reads the whole journal into memory. With 100,000 donors and 1,000,000 pledges, that
took 2 seconds and 290 MB.

## What's proved
- In every snapshot, each pledge belongs to exactly one live donor.
- Merges never make a forwarding loop, and following them always ends at a live donor.
- An undo gives the duplicate all the pledges that were entered under it, or under an identity
  that's still merged into it. No other pledge changes hands.
- No merge, undo or edit adds, removes or alters a pledge, so none changes what's been pledged.
- No merge or undo can get a commit refused that only has pledges to existing identities. A commit
  keeps every earlier pledge, and adds one for each that its session entered.
- No commit changes a survivor's detail that's recorded as chosen by a standing merge made after the
  session began. That a merge records the right details and version is only tested.
- A commit is only written once it has passed those checks, and only succeeds once the journal has
  been synced.

## What's only tested
- What a session sees, which details a merge picks and an undo restores, and which other commits are
  accepted or refused. Random interleaved sessions are compared with a plain model.
- Reading the journal back, surviving kills, power cuts and disk errors, and sharing a store between
  runs. These are simulated, and the sharing is also tried with real processes.
- Parsing scripts, and all that's printed, including lists, totals and histories.

Checksums, and that each saved commit fits those before it, are checked whenever the journal is read.
