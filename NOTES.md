# Notes
## Rules that must always hold
For a repacking, "no packing" in 5 and 6 means none that keeps my pins, however many moves it would
take.
1. Each of my items is in exactly one bin, or is reported once as unplaceable.
2. No bin is over any capacity, and the spare room that I'm told of is really there.
3. Items that I marked apart never share a bin, and items that I marked together are never split.
4. An item is only called unplaceable if no packing that obeys my pairs could hold it.
5. No packing of the placeable items has fewer bins than the lower bound.
6. A packing is only called minimal if it meets the lower bound or the search finished, and then no
   packing has fewer bins.
7. A pinned item never moves.
8. No answer has an item in a retired bin.
9. The moves listed are exactly the differences between my present bins, retired or not, and the
   answer. Each has the number of the bin that its item leaves.
10. I never get more moves than my limit, unless every move is out of a broken bin, and no group
    whose items all left their bins would fit back in one of those, beside the groups that stayed.
    A present bin is broken if its items, with everything tied to them, exceed a capacity, include
    an apart pair, or are now in several bins. A retired bin with items is broken too, and nothing
    fits back in it.
11. If every broken bin is broken only because two sets of its items are apart, each from each, none
    of which is pinned or tied to another item, and the smaller sets together are within my limit,
    I get no more moves than my limit.
12. When I have present bins, leaving out the limit never gives me more bins, or more moves for as
    many bins, than a limit of 0 gives with a tenth of the steps.

## Other rules
### Input
- A pair may be repeated, or be in either order, and an item may be together with itself. A pin may
  be repeated, and so may an item's present bin if it's the same bin.
- A mistake in the problem is reported before one in the present bins, retired bins or pins.
- A negative `max_steps` or `max_moves` is the caller's bug, and not a `ProblemError`.

### Answers
- A group that's too large for a bin, or is also marked apart, is reported whole as unplaceable. The
  rest is packed, and can still be minimal.
- If an item has several reasons to be unplaceable, it gets the first of these: it's too large
  itself, its group is too large, its group is marked apart. The first such measure or pair is
  named.
- An item whose sizes are all 0 still needs a bin. No items need no bins, which is minimal.
- "Largest" means the greatest sum of an item's shares of each capacity. A group counts as one item.
- The lower bound is the one from before the search. A search that finishes doesn't raise it.
- `pack`'s bins are in no set order.

### Moves
- When repairs alone exceed the limit, few moves come before few bins.
- No move is needless: no group could go to the present bin of one of its items, all else unchanged,
  and so lower the moves without adding to the bins in use, using a retired bin, or breaking a
  capacity, pair or pin.
- A bin that has only unplaceable items is still a present bin.
- A limit that lets every placeable item leave its present bin gives the same answer as no limit.
- Bins that can't be emptied are told apart from the rest by how many groups they have, their
  largest group and their apart pairs. So eight or more that are like the rest in all three, and
  look easier to empty, may stop the rest from being saved.

### Steps
- In `pack`, the bin-by-bin search gets a third of `max_steps` or more, once that's over a few
  thousand. The rest goes on refilling bins, which can tighten a packing but can't rule out a
  tighter one.
- That search may run past `max_steps`, by about 10,000 steps and the work of filling one bin.
  `repack`'s searches all share `max_steps`, and may pass it by a sweep over the items.
- `repack`'s searches stop sooner when they seem to be stuck, so even endless steps don't promise
  the fewest bins within a limit. With no limit, they do.
