# Notes

## Open questions about the spec
- **Does undoing one merge undo the merges beneath it?** Here it doesn't. If `a` was merged into
  `b` and then `b` into `c`, undoing the second merge gives `b` back its own pledges and `a`'s,
  since `a` is still merged into `b`. Undoing the first one too returns `a`'s to `a`. Merges can be
  undone in any order.
- **Which details does a merge "choose"?** Here, each one that it names, each one on which the two
  records differ (a blank differs from a value), and each one that was chosen in an earlier merge
  into the duplicate. A late edit of any other detail is forwarded.
- **Does a refused edit take the session's pledges with it?** Here it does: a commit is all or
  nothing, and says that nothing was saved.

## Rules that must always hold
1. Every pledge belongs to exactly one live donor, in every snapshot.
2. Merges never make a forwarding loop, however they overlap.
3. Undoing a merge returns each earlier pledge to the identity that it was entered under, and the
   total pledged doesn't change.
4. A pledge is never refused or lost because its donor was merged while it was being entered.
5. A detail that was chosen in a merge is never overwritten by someone who hadn't seen that merge.
6. A session sees the donors as they were when it began, and its own changes, and nothing else.
7. A commit is saved whole or not at all, and once it's reported, a crash doesn't lose it.
