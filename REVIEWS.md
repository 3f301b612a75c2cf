# Reviews

## 2027-01-07, second review, at 29974e6
One more minor bug, again about speed. I looked where the review below didn't, and saw no wrong
total, panic or lost commit outside the documented limits. The code hasn't changed since that
review, so its bug and its questions stand. Scripts are for a new store, with `;` between lines.

### Bug: undoing a chain of merges slows every later command, for good
**Input.** A bulk script merges each of 20,000 records into the next, as "keep the newest" would if
it wrongly matched every blank email. Staff then undo it all. Only a script would reach this size.

    { echo s begin; seq 0 20000 | sed 's/.*/s add d&/'
      seq 0 19999 | awk '{ print "s merge d" $1 " into d" $1 + 1 }'; echo s commit
    } | tmp/main --store tmp/chain run > /dev/null
    { echo s begin; seq 0 19999 | sed 's/.*/s undo d&/'; echo s commit; } > tmp/undo.txt
    time tmp/main --store tmp/chain run tmp/undo.txt > /dev/null
    time tmp/main --store tmp/chain list > /dev/null

**Right answer.** Under a second for each. The merges take 0.05 seconds, and `list` 0.02 before the
undos. If the same records were all merged into one survivor, the same undos take 0.05 seconds, and
`list` 0.03 afterwards. This isn't one of README.md's three slow shapes: it names only the *history*
of a chain, and undos of merges that took a detail. These records have no details.

**What it did.** The undos took 66 seconds, and 75 in another run. From then on, `list`, `show`
(even with `--at 1`) and a `run` of an empty script each took 29 seconds, though no merge was left.
A `list` that started during the commit took 61 seconds, and its message about the lock said to `end
the run that has it`. Undoing from the other end took 34 seconds, and 17 for a later `list`. A chain
of 5,000 took 3 seconds, and 1.5 afterwards. `list` gave the right number of donors.

### For the owner to decide
I saw each of these. They follow README.md or NOTES.md, or neither rules them out, but they could
hurt someone. The worst is first.

1. **A late merge can give pledges to a stranger, after an undo.** `s begin; s add b name=Bob;
   s add a name=Ada; s add c name=Ada; s pledge c 5; s merge a into b take name; s commit; v begin;
   v merge c into b; s begin; s undo a; s commit; v commit`. `v` saw two donors called Ada, but the
   commit says `keeping name "Bob"`, and Bob gets her pledge, with exit code 0. Should a merge be
   refused if someone has been separated from its survivor meanwhile? The earlier review's case 5
   is a milder form of this.
2. **Two people who fix one pledge by entering it afresh count it twice.** `a@1` is 1000. Two open
   sessions each do `withdraw a@1` and `pledge a 100`. The second withdrawal is refused alone, with
   exit code 1, but its new pledge is saved, so the total is 200. `amend` is safe.
3. **One slip costs all that's uncommitted.** `v pledge aa 6`, for an unknown or already merged id,
   dooms `v`'s commit, but `v`'s later lines are still accepted with no word of that. An amount such
   as `1,000` ends the run and drops every session in it, even if the lines come on standard input.
4. **An undo can blank a detail that a remaining duplicate also had.** `s begin; s add b;
   s add x email=e; s add y email=e; s merge x into b; s merge y into b; s undo x; s commit` leaves
   `b` with no email, and `show y` gives none either. The reply does say that it was blanked.
5. **A comment swallows the lines after it, if they end with a bare CR.** With such endings, as in
   an old Mac export, examples/appeal.txt prints nothing, saves nothing and exits with 0. One CR
   after a comment, in an ordinary script, drops the pledge on the next line without a word.
6. **A journal whose line endings were turned to CRLF is said to have lost every commit.** A copy in
   text mode could do that. README.md's steps to accept the loss then lead to cutting it at line 1,
   though taking out the CRs brings everything back.
7. **Text that means the same to a person counts as different.** A survivor's email of one space
   isn't blank, so a merge keeps it over the duplicate's real one. The references `r1` and `R1`, or
   `007` and `7`, are two cards, so a spreadsheet that drops the zeros makes a second entry count
   again.

### What I tried
- 3,860 injected faults: an I/O error, a full disk, an interruption or a kill, at each open, stat,
  lock, read, write, sync, cut and close. They ran against new, sound, torn and emptied stores. No
  reported commit was lost, none was half saved, and one that was saved but not reported always came
  with a message, unless its run was killed.
- 1,500 random appeals about details, with 67,000 commits and 13,000 undos. No donor kept a value
  from someone who had been separated from it, and `show` agreed with the replies. Undoing every
  merge, in a random order, gave each record its own last value.
- 500 random stores written by five earlier releases, back to the first, with 29 forwarded merges
  among them. `list`, `show`, `--at` and `history` read as they had, apart from pledges' new names.
- Six runs making one store at once, 60 times. Readers and writers beside a bulk run, with each of
  its syncs slowed by 10 ms: none took a second. Five million references in one commit.
- Odd forms of `--store`, `--at` and amounts, a script from a pipe, and closed input or error
  output.
- Not tried: a real power cut, though I read the order of syncs in a trace. Nor a store that's
  shared between users or over a network. I didn't check README.md's "What's proved" again.

## 2027-01-07, at 33262e0
One minor bug, about speed. I saw no wrong total, panic or lost commit outside the limits that
README.md and NOTES.md give. Scripts below are for a new store, with `;` between their lines.

### Bug: many merges into one donor take minutes, if each has its own commit
**Input.** 100,000 donors, and then one session for each merge, as when a sheet of anonymous gifts
is folded into one record. Only a bulk script would reach this size.

    { echo s begin; seq 0 99999 | sed 's/.*/s add d&/'; echo s commit
      seq 1 99999 | sed 's/.*/s begin\ns merge d& into d0\ns commit/'; } > tmp/crowd.txt
    time tmp/main --store tmp/crowd run tmp/crowd.txt > /dev/null

**Right answer.** About 11 seconds, which is what as many commits take when each merge has a
different survivor. In one commit, the same merges take 0.6 seconds. README.md gives 100,000 changes
to one donor as a tested size, and this isn't one of the three shapes that it calls slow.

**What it did.** It took 223 seconds, and 234 in a second run, nearly all of it processor time.
20,000 took 8 seconds, and 50,000 took 36. The result is right, and later commands are quick.

### For the owner to decide
I saw each of these. They follow README.md or NOTES.md, or neither rules them out, but they could
hurt someone. The worst is first.

1. **One removal can cost a volunteer a whole batch.** `s begin; s add a; s add b; s commit;
   v begin; v pledge b 100; v pledge a 5; s begin; s remove a; s commit; v commit` saves neither
   pledge, and the reply doesn't list them. If `a` was instead merged into `t`, who was then
   removed, the reason is `t was removed`, an id that the volunteer never typed. Should that pledge
   be refused alone? This is already a question in NOTES.md.
2. **So can one card that's entered under both of a donor's ids.** `v` enters `pledge a 5 ref R`
   among others. Meanwhile `a` is merged into `b`, and someone commits `pledge b 5 ref R`. All of
   `v`'s pledges are refused with `the reference R is taken`, though donor, card and amount agree.
3. **A removal goes through after someone has filled the record in.** `s begin; s add a; s commit;
   s begin; s remove a; v begin; v set a name=Real email=r@x; v commit; s commit` removes `a` for
   good, with no warning to either. A merge of `a` would have been refused for that unseen edit.
4. **Taking back your own entry can withdraw someone else's.** `v` enters `pledge a 5 ref R` and
   then `withdraw R`. Meanwhile `s` commits the same card. `v`'s commit withdraws `s`'s pledge,
   which `v` never saw. Entering the card again says `already had pledge R` with exit code 0, and
   not that it's withdrawn and counts for nothing. That reference can never be counted again.
5. **A merge can commit with a different detail than its session saw.** `a` has the email `new`, and
   `b` has none. After `s merge a into b`, `s show b` gives `new`. Another session sets `b`'s email
   to `other`, and `s` then commits, `keeping email "other"`. NOTES.md refuses a merge if a detail
   "that the merge takes" has changed. Does that mean as it was entered, or at its commit?
6. **Shell quoting can alter an ordinary detail, with exit code 0.** `set a address=Flat #4` saves
   `Flat`, and `add a name=O'Brien address=O'Connell` saves the name `OBrien address=OConnell`. The
   reply does show what was saved.
7. **References that look the same can be counted twice,** such as `R1` and `R1` followed by a
   zero-width space. Two ids can look the same too, such as the two ways to encode `é`.
8. **An older release calls a sound store damaged.** After a removal, the release before it says
   `commits are missing`, and README.md's steps for that message would cut off good commits.
   README.md warns of this, but the message doesn't.
9. **Two losses go unnoticed, as README.md's limit says.** With the journal's last line gone and
   `reported` empty, `list` gives the version before, with exit code 0. It also accepts another
   store's journal that has as many commits.

### What I tried
- 900 random appeals of four sessions in two processes, with about 21,000 commits and 2,000
  removals. I checked `list` and `show` against a ledger rebuilt from the replies, and that chosen
  details, unseen corrections, past versions and histories stayed as they were.
- By hand: removals racing pledges, edits, merges, undos and each other, and repeats with
  corrections.
- Odd text: CRLF, a byte-order mark, NUL, escapes, a 50 MB detail, ids such as `a@1`, `-x` and
  `into`, and the smallest and largest amounts.
- The journal cut at every byte, doubled, torn, unable to grow, and replaced or deleted during a
  run. README.md's steps after a loss. A store from the release before, one behind a link, and one
  inside another. A journal that's a link out of its folder is refused, with a message.
- Piping the program into itself, a full or closed output, and 160 kills among four racing runs.
- 100,000 donors with a million references, two runs taking turns at that store, 20,000 open
  sessions, and 20,000 removals with a commit each.
- Not tried: power cuts and failed syncs, so not the loss after a failed sync that NOTES.md names.
