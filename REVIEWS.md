# Reviews

## 2027-01-07, at 33262e0
One minor bug, about speed. I saw no wrong total, panic or lost commit outside the limits that
README.md and NOTES.md give. Scripts below are for a new store, with `;` between their lines.

### Bug: many merges into one donor take minutes, if each has its own commit
**Input.** 100,000 donors, and then one session for each merge, as when a sheet of anonymous gifts
is folded into one record. Only a bulk script would reach this size.

    { echo s begin; seq 0 99999 | sed 's/.*/s add d&/'; echo s commit
      seq 1 99999 | sed 's/.*/s begin\ns merge d& into d0\ns commit/'; } > tmp/crowd.txt
    time tmp/main --store tmp/crowd run tmp/crowd.txt > /dev/null

**Right answer.** About 11 seconds, which is what as many commits take when each merge has a
different survivor. In one commit, the same merges take 0.6 seconds. README.md gives 100,000 changes
to one donor as a tested size, and this isn't one of the three shapes that it calls slow.

**What it did.** It took 223 seconds, and 234 in a second run, nearly all of it processor time.
20,000 took 8 seconds, and 50,000 took 36. The result is right, and later commands are quick.

### For the owner to decide
I saw each of these. They follow README.md or NOTES.md, or neither rules them out, but they could
hurt someone. The worst is first.

1. **One removal can cost a volunteer a whole batch.** `s begin; s add a; s add b; s commit;
   v begin; v pledge b 100; v pledge a 5; s begin; s remove a; s commit; v commit` saves neither
   pledge, and the reply doesn't list them. If `a` was instead merged into `t`, who was then
   removed, the reason is `t was removed`, an id that the volunteer never typed. Should that pledge
   be refused alone? This is already a question in NOTES.md.
2. **So can one card that's entered under both of a donor's ids.** `v` enters `pledge a 5 ref R`
   among others. Meanwhile `a` is merged into `b`, and someone commits `pledge b 5 ref R`. All of
   `v`'s pledges are refused with `the reference R is taken`, though donor, card and amount agree.
3. **A removal goes through after someone has filled the record in.** `s begin; s add a; s commit;
   s begin; s remove a; v begin; v set a name=Real email=r@x; v commit; s commit` removes `a` for
   good, with no warning to either. A merge of `a` would have been refused for that unseen edit.
4. **Taking back your own entry can withdraw someone else's.** `v` enters `pledge a 5 ref R` and
   then `withdraw R`. Meanwhile `s` commits the same card. `v`'s commit withdraws `s`'s pledge,
   which `v` never saw. Entering the card again says `already had pledge R` with exit code 0, and
   not that it's withdrawn and counts for nothing. That reference can never be counted again.
5. **A merge can commit with a different detail than its session saw.** `a` has the email `new`, and
   `b` has none. After `s merge a into b`, `s show b` gives `new`. Another session sets `b`'s email
   to `other`, and `s` then commits, `keeping email "other"`. NOTES.md refuses a merge if a detail
   "that the merge takes" has changed. Does that mean as it was entered, or at its commit?
6. **Shell quoting can alter an ordinary detail, with exit code 0.** `set a address=Flat #4` saves
   `Flat`, and `add a name=O'Brien address=O'Connell` saves the name `OBrien address=OConnell`. The
   reply does show what was saved.
7. **References that look the same can be counted twice,** such as `R1` and `R1` followed by a
   zero-width space. Two ids can look the same too, such as the two ways to encode `é`.
8. **An older release calls a sound store damaged.** After a removal, the release before it says
   `commits are missing`, and README.md's steps for that message would cut off good commits.
   README.md warns of this, but the message doesn't.
9. **Two losses go unnoticed, as README.md's limit says.** With the journal's last line gone and
   `reported` empty, `list` gives the version before, with exit code 0. It also accepts another
   store's journal that has as many commits.

### What I tried
- 900 random appeals of four sessions in two processes, with about 21,000 commits and 2,000
  removals. I checked `list` and `show` against a ledger rebuilt from the replies, and that chosen
  details, unseen corrections, past versions and histories stayed as they were.
- By hand: removals racing pledges, edits, merges, undos and each other, and repeats with
  corrections.
- Odd text: CRLF, a byte-order mark, NUL, escapes, a 50 MB detail, ids such as `a@1`, `-x` and
  `into`, and the smallest and largest amounts.
- The journal cut at every byte, doubled, torn, unable to grow, and replaced or deleted during a
  run. README.md's steps after a loss. A store from the release before, one behind a link, and one
  inside another. A journal that's a link out of its folder is refused, with a message.
- Piping the program into itself, a full or closed output, and 160 kills among four racing runs.
- 100,000 donors with a million references, two runs taking turns at that store, 20,000 open
  sessions, and 20,000 removals with a commit each.
- Not tried: power cuts and failed syncs, so not the loss after a failed sync that NOTES.md names.
