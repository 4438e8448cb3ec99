# Reviews
## 2027-01-06, of 69aff5b (after "Retire some bins")
One bug. No answer broke a rule that must always hold, and nothing panicked.

### Bug: with no limit on moves, `repack` adds a bin that a limit of 0 does without
Forty full bins hold three items each, and two of the bins are retired:
```python
from stet_fewest_bins import Present, Problem, repack

count, items = 40, []
for b in range(count):
    x, y = 380 + 37 * b % 100, 250 + 11 * b % 50
    items += [[x], [y], [1000 - x - y]]
present = Present(placed=[(i, i // 3) for i in range(3 * count)], retired=[0, 1])
for limit in [0, 119, 120, None]:
    r = repack(Problem(capacity=[1000], items=items), present, max_moves=limit)
    print(limit, len(r.bins), len(r.moves), r.verdict)
```
**The right answer** is 40 bins and 6 moves, which is minimal: each retired bin's items go into one
added bin. README.md says that `repack` aims for the fewest bins that the limit allows, and that
with no limit "it will move many items to save one bin". This bin takes no extra move to save, and
limits of 0, 6 and 119 save it in under 10 ms. Replacing two machines shouldn't take three.

**What it did,** with no limit, which is the default, or with a limit of 120: 41 bins, 6 moves and
`:out_of_steps`. Sizes 380, 250, 370 and 417, 261, 322 end as [380, 417], [370, 261, 322] and [250].
- A hundred times the default steps took 64 seconds, and still gave 41 bins. With `count = 200` and
  the largest `max_steps`, I stopped it after 4 minutes, where a limit of 0 took under 10 ms.
- With `count = 20` it finds the 20 bins, but makes 32 moves, where a limit of 0 makes 6.
- Giving the six items as new, with nothing retired, also ends with 41 bins against 40.
- With three of 20 drawn full bins retired (five items each, two measures), 15 of 20 draws got a
  needless bin. On 40 of `pack`'s own packings of drawn items none did, but 9 got more moves than a
  limit of 0 gives for as many bins, at worst 63 against 14.

### Gaps for the owner to decide
README.md or NOTES.md allows each of these, but it could hurt a user.
1. **The limit can be far exceeded when it could have been kept.** The capacity is 10,000, and bin 0
   has 7 items of size 1 and then 1,000 of size 2. Each of the 7 is apart from each of the 1,000,
   and the limit is 7. Moving the 7 repairs the bin, but `repack` moves the 1,000, even with the
   largest `max_steps`. Pinning item 7 gets the 7 moves. Rule 8 permits this, since no moved item
   would fit back by itself. Should it?
2. **An unplaceable item's room is given away, with no move to take it out.** The capacity is 10,
   and sizes 12, 3, 3, 3 are in bins 0, 0, 0, 1. The only move is item 3 into bin 0, which is said
   to have 1 spare. A caller who only carries out `moves` has 21 there. Likewise, as the ticket
   asks, no move takes such an item out of a retired bin.
3. **There may be no safe order for the moves.** The capacity is 10, and sizes 6, 5, 5, 4 are in
   bins 0, 0, 1, 1. The answer is a swap, and either move overfills a bin if it's made first.
4. **A retired number is used again once it's left off the list.** The capacity is 10, a 6 is in
   bin 1 and another 6 is new. It goes in bin 0, whether or not an earlier call retired that.

### What I tried
All of it went through the Python build.
- The ticket's eight cases, with 7 and 8 also a hundred times as large. A pin in a retired bin, the
  most negative retired number, a million retired numbers, and no items.
- About 800,000 drawn calls of 2 to 200 items, against my own reading of the rules on capacities,
  pairs, pins, refused pins, retired bins, listed and needless moves, added numbers and the bound.
  They had ties, sizes of 0, and capacities, bin numbers and limits up to the largest Int. About
  210,000 answers on up to 10 items had "minimal" and `:held_by_limit` checked by brute force.
- Retiring from known packings of up to 10,000 items, changing only the limit or the steps.
- Twelve shapes of 100,000 items, including few distinct sizes, huge bins, split groups and nearly a
  million pairs. Calls took up to 8 seconds, or 25 with sizes drawn in all of 20 measures. With such
  sizes drawn up to the capacity, `pack` with 0 steps took 12 to 16 seconds beside other runs, where
  README.md says about 5.
