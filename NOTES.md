# Notes
## Open questions about the spec
- **What if the pairs can't be obeyed?** Items may be tied together and also marked apart, or be too
  large for one bin when they're added up. We report all of the tied items as unplaceable, with the
  reason, and pack the rest. The other choices were to break a pair, or to refuse the whole problem.
- **When does a search give up?** The spec allows for one that doesn't finish, but gives no limit.
  The caller sets a number of steps, and not a time, so that a problem always gets the same answer.
- **Is a tested search enough to call a packing minimal?** The spec says that a finished search is
  enough, so `is_minimal()` is true for one, though nothing checks at run time that it missed
  nothing. The other choices are to count only `:meets_bound`, or to prove the search.

## Rules that must always hold
1. Each of my items is in exactly one bin, or is reported once as unplaceable.
2. No bin is over any capacity, and the spare room that I'm told of is really there.
3. Items that I marked apart never share a bin, and items that I marked together are never split.
4. An item is only called unplaceable if no packing that obeys my pairs could hold it.
5. No packing of the placeable items has fewer bins than the lower bound.
6. A packing is only called minimal if it meets the lower bound or the search finished, and then no
   packing has fewer bins.

## Other rules
- The lower bound and the verdict are about the placeable items, so a packing can be minimal even
  though some items are unplaceable.
- The lower bound is the one from before the search. A search that finishes doesn't raise it.
- "Largest" means the greatest sum of an item's shares of each capacity. A group counts as one item.
- An item whose sizes are all 0 still needs a bin. No items need no bins, which is minimal.
- A pair may be repeated, or be in either order. An item that's together with itself is harmless.
- If an item has several reasons to be unplaceable, it gets the first of these: it's too large
  itself, its group is too large, its group is marked apart. The first such measure or pair is named.
- A bin's items and the unplaceable items are in ascending order. The bins are in no set order.
- The bin-by-bin search gets a third of `max_steps` or more, once that's over a few thousand. The
  rest goes on refilling bins, which can tighten a packing but can't rule out a tighter one.
- The search may run past `max_steps`, by about 10,000 steps and the work of filling one bin.
- A negative `max_steps` is the caller's bug, and not a `ProblemError`.
