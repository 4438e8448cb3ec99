# Reviews
## 2027-01-06, of 69aff5b (after "Retire some bins")
One bug. No answer broke a rule that must always hold, and nothing panicked.

### Bug: with no limit on moves, `repack` adds a bin that a limit of 0 does without
Forty full bins hold three items each, and two of the bins are retired:
```python
from stet_fewest_bins import Present, Problem, repack

count, items = 40, []
for b in range(count):
    x, y = 380 + 37 * b % 100, 250 + 11 * b % 50
    items += [[x], [y], [1000 - x - y]]
present = Present(placed=[(i, i // 3) for i in range(3 * count)], retired=[0, 1])
for limit in [0, 119, 120, None]:
    r = repack(Problem(capacity=[1000], items=items), present, max_moves=limit)
    print(limit, len(r.bins), len(r.moves), r.verdict)
```
**The right answer** is 40 bins and 6 moves, which is minimal: each retired bin's items go into one
added bin. README.md says that `repack` aims for the fewest bins that the limit allows, and that
with no limit "it will move many items to save one bin". This bin takes no extra move to save, and
limits of 0, 6 and 119 save it in under 10 ms. Replacing two machines shouldn't take three.

**What it did,** with no limit, which is the default, or with a limit of 120: 41 bins, 6 moves and
`:out_of_steps`. Sizes 380, 250, 370 and 417, 261, 322 end as [380, 417], [370, 261, 322] and [250].
- A hundred times the default steps took 64 seconds, and still gave 41 bins. With `count = 200` and
  the largest `max_steps`, I stopped it after 4 minutes, where a limit of 0 took under 10 ms.
- With `count = 20` it finds the 20 bins, but makes 32 moves, where a limit of 0 makes 6.
- Giving the six items as new, with nothing retired, also ends with 41 bins against 40.
- With three of 20 drawn full bins retired (five items each, two measures), 15 of 20 draws got a
  needless bin. On 40 of `pack`'s own packings of drawn items none did, but 9 got more moves than a
  limit of 0 gives for as many bins, at worst 63 against 14.

### Gaps for the owner to decide
README.md or NOTES.md allows each of these, but it could hurt a user.
1. **The limit can be far exceeded when it could have been kept.** The capacity is 10,000, and bin 0
   has 7 items of size 1 and then 1,000 of size 2. Each of the 7 is apart from each of the 1,000,
   and the limit is 7. Moving the 7 repairs the bin, but `repack` moves the 1,000, even with the
   largest `max_steps`. Pinning item 7 gets the 7 moves. Rule 8 permits this, since no moved item
   would fit back by itself. Should it?
2. **An unplaceable item's room is given away, with no move to take it out.** The capacity is 10,
   and sizes 12, 3, 3, 3 are in bins 0, 0, 0, 1. The only move is item 3 into bin 0, which is said
   to have 1 spare. A caller who only carries out `moves` has 21 there. Likewise, as the ticket
   asks, no move takes such an item out of a retired bin.
3. **There may be no safe order for the moves.** The capacity is 10, and sizes 6, 5, 5, 4 are in
   bins 0, 0, 1, 1. The answer is a swap, and either move overfills a bin if it's made first.
4. **A retired number is used again once it's left off the list.** The capacity is 10, a 6 is in
   bin 1 and another 6 is new. It goes in bin 0, whether or not an earlier call retired that.

### What I tried
All of it went through the Python build.
- The ticket's eight cases, with 7 and 8 also a hundred times as large. A pin in a retired bin, the
  most negative retired number, a million retired numbers, and no items.
- About 800,000 drawn calls of 2 to 200 items, against my own reading of the rules on capacities,
  pairs, pins, refused pins, retired bins, listed and needless moves, added numbers and the bound.
  They had ties, sizes of 0, and capacities, bin numbers and limits up to the largest Int. About
  210,000 answers on up to 10 items had "minimal" and `:held_by_limit` checked by brute force.
- Retiring from known packings of up to 10,000 items, changing only the limit or the steps.
- Twelve shapes of 100,000 items, including few distinct sizes, huge bins, split groups and nearly a
  million pairs. Calls took up to 8 seconds, or 25 with sizes drawn in all of 20 measures. With such
  sizes drawn up to the capacity, `pack` with 0 steps took 12 to 16 seconds beside other runs, where
  README.md says about 5.

## 2027-01-06, of b117649 (a second look at the same code)
One more bug. Nothing panicked, and I found no wrong "minimal". The bug and gaps above still stand.

### Bug: under a limit, eight bins with one large item each stop `repack` from saving other bins
A hundred machines have ten small jobs each. Half are out of cores, and half are out of memory. A
few more machines are each filled by one job:
```python
from stet_fewest_bins import Present, Problem, repack

for full, pinned in [(0, []), (7, []), (8, []), (8, [1000])]:
    items = [[8, 2] if i // 10 % 2 else [2, 8] for i in range(1000)] + [[80, 80]] * full
    placed = [(i, i // 10) for i in range(1000)] + [(1000 + j, 100 + j) for j in range(full)]
    present = Present(placed=placed, pinned=pinned)
    r = repack(Problem(capacity=[80, 80], items=items), present, max_moves=400)
    print(full, pinned, len(r.bins), len(r.moves), r.verdict)
```
**The right answer** with eight full machines has at most 78 bins. README.md says that `repack` aims
for the fewest bins that the limit allows. A full machine can take nothing, so it has no bearing on
the other hundred, and with none or seven of them `repack` saves 30 bins in 400 moves. It also finds
the 78 if one of the eight jobs is pinned, and that answer is just as valid without the pin.

**What it did,** with eight and no pin: 108 bins, no moves at all, and `:held_by_limit`. The user
keeps 30 needless machines, and the verdict blames a limit of which nothing was spent. NOTES.md
doesn't promise the very fewest bins under a limit, but here the whole saving is lost.
- The largest `max_steps` gives the same answer, in 2 seconds. So do limits of 14, 200 and 493,
  though 14 moves can save a bin. A limit of 494, or none, gives the minimal 71.
- With 1,000 machines of small jobs and a limit of 4,000, it saves 300 bins beside seven full
  machines, and none beside eight or twenty.
- The large jobs needn't fill their bins. Eight of [79, 10] or [72, 72] also give 108 bins, and
  eight of [60, 60] give 106, where seven of any of those give 77.
- It happens with drawn sizes too. I put 1,000 items in two measures into bins in turn, with those
  that are larger in the same measure side by side, and set a limit of 300. In all 40 draws, the
  eighth full bin cut the saving by about half or more: from 21–27 bins to 8–14.

### More gaps for the owner to decide
5. **Simple apart pairs can cost extra bins, even when room is no object.** The capacity is a
   million, item i of 1,000 has size `1 + 37 * i % 100`, and each is apart from the next. Odd and
   even items make two bins, but `pack` gives three and `:out_of_steps`, even with a hundred times
   the steps (80 seconds). A drawn tree of pairs on 10,000 items got five bins where two would do.
6. **From plain JavaScript, a misspelled optional field is ignored.** With `retire: [3]` for
   `retired: [3]`, the ticket's case 1 gets no error, and item 4 is moved into bin 3. That's how
   Stet's generated bindings behave, and it isn't this package's code.

### What I tried
- Other callers: README.md's three Stet examples from a new project by `stet add`, the demo,
  JavaScript with odd numbers and 100,000 items, and Go with 32 calls at once, which all agreed.
  The Rust and C libraries build, but I didn't call them.
- `:search_finished` on problems too large for brute force. About 4,400 such answers on 18 to 60
  items were solved again in another order, with sizes scaled and nudged, an idle measure, present
  bins or pins. None was beaten, and no two answers that were called minimal differed in bins.
- About 100,000 rounds of feeding an answer back in after sizes, pairs and retired bins changed,
  with 0 to 300,000 steps. Added bins took the right numbers, shuffling or repeating `placed` and
  `retired` changed nothing, and an unchanged problem got no moves that didn't save a bin.
- About 1,300 drawn problems of 20 to 1,000 items, changing only the limit. With none, `repack` had
  at most two bins more than `pack`. No limit was exceeded that another of those calls had kept.
- Known packings that defeat largest-first, with up to 100,000 items, and up to 10,000 in a bin.
- Time, on about 1,200 drawn calls of up to 100,000 items, with hubs, cliques and replicas as pairs,
  and on hourly loads in 24 measures. The slowest took 12 seconds. But 1,000 items in 200 measures
  took 15 to 20 seconds with nothing else running, where README.md says ten.
