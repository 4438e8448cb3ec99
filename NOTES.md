# Notes
## Open questions about the spec
None.

## Rules that must always hold
These are about packing and repacking alike. For a repacking, "no packing" in 5 and 6 means none
that keeps my pins, however many moves it would take.
1. Each of my items is in exactly one bin, or is reported once as unplaceable.
2. No bin is over any capacity, and the spare room that I'm told of is really there.
3. Items that I marked apart never share a bin, and items that I marked together are never split.
4. An item is only called unplaceable if no packing that obeys my pairs could hold it.
5. No packing of the placeable items has fewer bins than the lower bound.
6. A packing is only called minimal if it meets the lower bound or the search finished, and then no
   packing has fewer bins.
7. A pinned item never moves.
8. I never get more moves than my limit, unless every move is out of a broken bin, and no group
   whose items all left their bins would fit back in one of those, beside the groups that stayed.
   A present bin is broken if its items, with everything tied to them, exceed a capacity, include
   an apart pair, or are now in several bins. A retired bin with items is broken too, and nothing
   fits back in it.
9. The moves listed are exactly the differences between my present bins and the answer.
10. No answer has an item in a retired bin.
11. Every move out of a retired bin is listed, with that bin's number.
12. If every broken bin is broken only because two sets of its items are apart, each from each, none
    of which is pinned or tied to another item, and the smaller sets together are within my limit,
    I get no more moves than my limit.
13. When I have present bins, leaving out the limit never gives me more bins, or more moves for as
    many bins, than a limit of 0 gives with a tenth of the steps.

## Other rules
- A group that's too large for a bin, or is also marked apart, is reported whole as unplaceable,
  and the rest is packed.
- The search's limit is in steps, and not in time, so a call always gets the same answer.
- A finished search counts as minimal, though nothing checks at run time that it missed nothing.
- The lower bound and the verdict are about the placeable items, so a packing can be minimal even
  though some items are unplaceable.
- The lower bound is the one from before the search. A search that finishes doesn't raise it.
- "Largest" means the greatest sum of an item's shares of each capacity. A group counts as one item.
- An item whose sizes are all 0 still needs a bin. No items need no bins, which is minimal.
- A pair may be repeated, or be in either order. An item that's together with itself is harmless.
- If an item has several reasons to be unplaceable, it gets the first of these: it's too large
  itself, its group is too large, its group is marked apart. The first such measure or pair is named.
- A bin's items and the unplaceable items are in ascending order. `pack`'s bins are in no set order.
- In `pack`, the bin-by-bin search gets a third of `max_steps` or more, once that's over a few
  thousand. The rest goes on refilling bins, which can tighten a packing but can't rule out a
  tighter one.
- The search may run past `max_steps`, by about 10,000 steps and the work of filling one bin.
- A negative `max_steps` or `max_moves` is the caller's bug, and not a `ProblemError`.

### Repacking
- It aims for the fewest bins within the limit, and then for few moves. Repairs count as moves.
  When they alone exceed the limit, few moves come before few bins.
- Bins that can't be emptied don't stop others from being saved. They're told apart from the rest by
  how many groups they have, their largest group and their apart pairs, so eight or more that are
  like the rest in all three, and look easier to empty, still may.
- A limit that lets every item move gives the same answer as no limit.
- An answer that the limit holds back has a verdict of its own, `:held_by_limit`.
- Bins are listed by number, and moves by item. New and unplaceable items aren't moves.
- A pin holds the item's whole group in the item's present bin.
- Emptied bins aren't listed. Bins are added only if every present bin that isn't retired stays in
  use, and take the lowest numbers that are neither present nor retired. A bin that has only
  unplaceable items is still a present bin.
- No move is needless: no group could go to the present bin of one of its items, all else unchanged,
  and so lower the moves without adding to the bins in use, using a retired bin, or breaking a
  capacity, pair or pin.
- With no broken bin and no new item, nothing moves unless that saves a bin.
- The lower bound is at least `pack`'s, and at least the number of bins with pins.
- With no present bins, the number of bins, the bound and the verdict are `pack`'s.
- All of its searches share `max_steps`, which they may pass by a sweep over the items. They stop
  sooner when they seem to be stuck, so even endless steps don't promise the fewest bins within a
  limit. With no limit, they do.
- A pin may be repeated, and so may an item's present bin if it's the same bin.
- A mistake in the problem is reported before one in the present bins, retired bins or pins. When
  pins can't be kept, the item that's named is a pinned one whose group is part of the trouble.
