# fewest_bins
This package packs items into as few identical bins as it can, such as jobs onto machines or parcels
into crates. A bin can have several capacities, and pairs of items can be kept together or apart.
- `pack` starts from nothing, and tells you whether it's certain that no fewer bins would do.
- `repack` starts from where your items are now, and saves bins with few moves. It also places new
  items, and takes bins out of service.

Add it to a Stet project with `stet add PATH_TO_THIS_FOLDER local/fewest_bins`. You can also call it
from [other languages](#other-languages).

## Packing
Give `pack` the capacity of a bin and the size of each item, with one number for each *measure*,
such as cores or memory. Sizes and capacities can be any Int from 0 up.

```stet
import local/fewest_bins { Problem, pack }

fn main() {
  packing = pack(Problem {
    capacity: [8, 32],  // Each machine has 8 cores and 32 GB.
    items: [[4, 8], [2, 24], [4, 8], [1, 64], [1, 2]],
    together: [(1, 4)],  // An item is known by its position, counting from 0.
    apart: [(0, 2)],
  })

  for bin in packing.bins { Console.print("{bin.items} with {bin.spare} spare") }
  for entry in packing.unplaceable { Console.print("{entry.item} fits nowhere") }
  Console.print("lower bound: {packing.lower_bound}, minimal: {packing.is_minimal()}")
}
```
```text
[1, 4] with [5, 6] spare
[0] with [4, 24] spare
[2] with [4, 24] spare
3 fits nowhere
lower bound: 3, minimal: true
```

`pack` starts with a largest-first packing and works out a lower bound. It then searches for a
tighter packing until it meets the bound, rules out anything better, or runs out of steps. It
returns a `Packing`.

| Field | What it holds |
|-|-|
| `bins` | Each bin has its `items`, and its `spare` room in each measure. |
| `unplaceable` | Each `item` that fits nowhere has a `reason`, which is `:too_large(measure)`, `:group_too_large(measure)` or `:group_marked_apart(first, second)`. An item's *group* is itself and all that `together` ties it to. |
| `lower_bound` | No packing of the other items has fewer bins than this. |
| `verdict` | It's `:meets_bound` or `:search_finished` when `is_minimal()` is true, and otherwise `:out_of_steps`. |

demo/main.stet is a longer example, with named jobs. To build it, run
`stet build demo/main.stet -o tmp/demo`.

## Repacking
Give `repack` the same problem, the bin that each item is in now, and the most moves that you'll
make. It aims for the fewest bins that this limit allows, and then for few moves.

```stet
import local/fewest_bins { Present, Problem, repack }

fn main() {
  problem = Problem { capacity: [10], items: [[4], [4], [5], [4], [2], [1]] }
  present = Present {
    placed: [(0, 3), (1, 3), (2, 7), (3, 7), (4, 9)],  // Each is (item, bin). Item 5 is new.
    pinned: [2],  // This has to stay in bin 7. A pin holds the item's whole group.
  }

  repacking = repack(problem, present, max_moves: 5)
  for bin in repacking.bins { Console.print("bin {bin.number}: {bin.items}") }
  for move in repacking.moves { Console.print("move {move.item} from {move.from} to {move.to}") }
}
```
```text
bin 3: [0, 1, 4]
bin 7: [2, 3, 5]
move 4 from 9 to 3
```

It returns a `Repacking`.

| Field | What it holds |
|-|-|
| `bins` | Each bin has its `number`, `items` and `spare` room. They're in order of number, and emptied bins aren't listed. Bins are added only if every present bin that isn't retired stays in use, and they take the lowest numbers that are neither present nor retired. |
| `moves` | Each `item` that ends in another bin is listed with `from` and `to`, in item order. New and unplaceable items aren't moves. |
| `unplaceable` | This is the same as in a `Packing`. |
| `lower_bound` | No packing that keeps the pins has fewer bins than this, whatever the limit. |
| `verdict` | This is the same as in a `Packing`, or it's `:held_by_limit` if fewer bins would do but no way to reach them was found within the limit. `is_minimal()` is then false. |

Know these three things before you carry out the moves:
- **Only the end state keeps the capacities and pairs.** The moves aren't a safe order to work in.
  Two items may have to change places, and a bin may be over its capacity until both have moved.
- **An unplaceable item is in no bin of the answer,** even if it's in one now. No move is listed for
  it, and its room may go to other items, so the capacities only hold once you've taken it out.
- **You may get more moves than the limit,** if a bin already breaks a capacity or a pair, or is
  retired. See [Repairs](#repairs).

### Choosing a limit
If you leave out `max_moves`, there's no limit, and `repack` will move many items to save one bin.
**On large problems, it pays to set a limit.** In one trial, 110,000 items were packed, with two
sizes from 50 to 400 and capacities of 1,000. A tenth were then removed, and the rest were repacked.
In 15 draws, no limit took about 58,000 moves. A limit of a tenth of the items took about 6,000, and
ended within 0.2% of the same number of bins, sometimes with fewer.

Leaving out the limit never gives more bins, or more moves for as many bins, than a limit of 0 gives
with a tenth of the [steps](#how-long-it-takes). A limit as large as the number of items is the same
as none.

### Retiring bins
To take bins out of service, leave their items in `placed`, and list their numbers in `retired`.

```stet
import local/fewest_bins { Present, Problem, repack }

fn main() {
  problem = Problem { capacity: [10], items: [[4], [4], [5], [4], [2]] }
  present = Present { placed: [(0, 3), (1, 3), (2, 7), (3, 7), (4, 9)], retired: [3] }

  repacking = repack(problem, present, max_moves: 0)
  for move in repacking.moves { Console.print("move {move.item} from {move.from} to {move.to}") }
}
```
```text
move 0 from 3 to 9
move 1 from 3 to 9
```
- Nothing goes into a retired bin, and each item in one is listed as a move out of it. An
  unplaceable item is reported as usual, and isn't a move.
- Emptying a retired bin is a repair, so it counts towards `max_moves` and is made even beyond it.
- A number may be repeated, or be that of a bin with no items. **Keep listing a bin for as long as
  it's out of service,** or a later call may give its number to an added bin.

## Other languages
For Python, `stet build --lib python -o dist/python` writes a wheel to install. A move's `from` is
called `from_` there.

```python
from stet_fewest_bins import Present, Problem, pack, repack

problem = Problem(capacity=[10], items=[[4], [4], [3], [3], [3], [3]], apart=[(2, 3)])
packing = pack(problem)
print([bin.items for bin in packing.bins], packing.is_minimal())

present = Present(placed=[(0, 3), (1, 7), (2, 7)], pinned=[1], retired=[3])
repacking = repack(problem, present, max_moves=5)
print([(move.item, move.from_, move.to) for move in repacking.moves])
```
```text
[[0, 2, 4], [1, 3, 5]] True
[(0, 3, 0)]
```

For JavaScript, `stet build --lib js -o dist/js` writes a module. **From plain JavaScript, a
misspelled optional field is ignored.** If you write `retire: [3]` for `retired: [3]`, you get no
error, and items may be moved into bin 3.

## The fine print
### What's refused
Both functions fail with a `ProblemError` if there are no measures, a number is negative, an item
has the wrong number of sizes, a pair names an item that doesn't exist, or an item is marked apart
from itself.

`repack` also fails with a `PresentError` in these cases. The error names an item, except in the
last.
- An item's present bin has a negative number, or an item has two present bins.
- A present bin or a pin is for an item that doesn't exist, or a pin is on a new item.
- The pins can't be kept, because a group is pinned in two bins, or a bin's pinned groups exceed a
  capacity or include an apart pair.
- A pinned item is in a retired bin, which is `:pinned_in_retired_bin(item)`. Unpin the item to let
  it move.
- A retired number is negative, which is `:negative_retired_bin(number)`.

### Apart pairs
If the sizes alone would fit in one bin, and the pairs allow two bins, as a chain or a tree of apart
pairs does, then `pack` uses two at most, unless `max_steps` is 0. **Other patterns of pairs may
cost extra bins,** such as those that need three, even when there's room to spare.

### Repairs
A present bin is *broken* if its items, with everything tied to them, exceed a capacity, include an
apart pair, or are now in several bins. A retired bin with items is broken too, and nothing fits
back in it.

A broken bin is always repaired. **Repairs count towards `max_moves`, but are made even if they
exceed it.** Then every move is out of a broken bin, and no group whose items all left their bins
would fit back in one of those, beside the groups that stayed there. The fewest moves aren't
promised, but NOTES.md says which needless ones are ruled out.

If a bin is broken only because two sets of its items are apart, each from each, and none of those
is pinned or tied to another item, then its repair takes no more moves than the smaller set has
items, even with 0 steps. So if every broken bin is like that, a limit that covers the smaller sets
is kept. **The promise ends there.** If a bin is also over a capacity or has part of a split group,
if its pairs have any other pattern, or if the sets have pins or ties, its repair may take far more
moves than it needs, and exceed a limit that could have been kept.

## How long it takes
The search is limited in *steps*, and not in time, so the same call always gives the same answer. A
step is about the work of trying one item in one bin, and takes longer with more measures.
`pack(problem, max_steps: 1_000_000)` sets the limit, and 0 skips the search. The default is 100
million steps.

The search stops sooner once the packing is known to be minimal, which for 60 items is usually
within milliseconds. On the generated problems in bench/, 1,000 items end within about 3% of the
bound. The search's memory levels off, at about 100 MB more than the first packing needs.

These times are for capacities of 1,000, and sizes drawn from 1 up to a largest size, which was
varied from 100 to 1,000. They were measured on one machine, whose own speed varied about twofold.

| Items | Measures | Seconds with 0 steps | Seconds with the default steps |
|-|-|-|-|
| 1,000 | up to 5 | under 1 | up to 3 |
| 1,000 | 20 | under 1 | up to 7 |
| 1,000 | 50 | under 1 | up to 15 |
| 1,000 | 200 | under 1 | up to 50, and 20 to 50 if the largest size is 500 |
| 10,000 | 200 | 1 to 80 | not measured |
| 100,000 | 2 | up to 1 | 2 to 9 |
| 100,000 | 5 | 1 to 3 | 10 to 20 |
| 100,000 | 20 | 3 to 90, and 10 to 25 if the largest size is 1,000 | 10 to 100 |
| 1,000,000 | 5 | 15 to 35 | not measured |

The first packing and the bound aren't counted in the steps, so **`max_steps` can't limit the time
that they take.** With many measures, that grows much faster than the items do. It's worst when
most items can only just share a bin with another, as with sizes up to 750 in 20 measures, or up to
600 in 200. Two million pairs take about 2 seconds.

`repack` takes the same `max_steps`, and about as long as `pack`. With 0 steps it makes the repairs
and places the new items, and takes the largest-first packing instead if that saves a bin within the
limit. The work that isn't counted in the steps takes up to about twice as long as `pack`'s. With no
limit, a tenth of the steps go on the answer for a limit of 0, and plain packing's search gets half
of the rest, so a hard problem may end with slightly more bins than `pack` finds. bench/repack.stet
shows the bins and moves after several kinds of change.

## What's proved, checked and tested
What's *proved* holds for every input. What's *checked* is tested as each call runs, which panics
instead of returning an answer that breaks the rule. What's *only tested* has held on the problems
that were tried. The claims are at the top of `pack` and `repack`, in fewest_bins.stet, and they say
nothing about a call that panics or never ends.

### `pack`
**These are proved** for every call that returns:
- A problem is refused exactly when it has one of the mistakes under "What's refused", and the
  `ProblemError` names one that it really has.
- Each item is listed exactly once, in a bin or as unplaceable. A bin's items and the unplaceable
  items are in ascending order.
- A bin's spare room is exactly its capacity less its items.
- An item is only called unplaceable if no bin that keeps the capacities and pairs could hold it.
  Its reason is true, and is the first in the order that NOTES.md gives.
- No packing of the placeable items has fewer bins than the bound from their sizes. `lower_bound` is
  the higher of that and a second bound, which is checked as described below.
- A packing is only called minimal if it meets the lower bound, or a search for one bin fewer
  reported that there's no such packing. That the report is right is only tested.

**These are checked on every call,** by code that's proved to let no breach through. A breach would
be a bug in this package, and `pack` would panic:
- Every item was given a place, and no bin is empty or over any capacity.
- Items marked apart never share a bin, and items marked together are never split.
- The second bound counts groups of which no two can share a bin. Whenever it's the higher of the
  two, those groups are checked. So no packing beats the `lower_bound` that's returned, and one with
  the verdict `:meets_bound` has the fewest bins possible.
- The lower bound isn't more than the number of bins.

**These are only tested:**
- A search that finishes has missed nothing, so `:search_finished` means the fewest bins possible.
  That's compared with exact answers on up to 20 items, mostly with little room to spare. It's also
  tried on problems made from a known packing, with up to 12 bins, 81 items in a bin or 6 measures.
- Items that would fit in one bin take two at most, if their pairs allow it. That's tried on drawn
  pairs among up to 300 items, and on a tree of 10,000.
- Only tests show how good the packing and the bound are otherwise. The proofs would allow a poor
  packing or a bound of 0, with the verdict `:out_of_steps`.
- The search spends about `max_steps` before it gives up, and the same call gives the same answer.
- Its time and memory stay within limits on drawn problems with up to 100,000 items or two million
  pairs. Most of the latter are in slow/many_pairs.stet, which is run by hand.
- `pack` ends without a panic.

### `repack`
What's proved or checked above about items, spare room, capacities, pairs, the bound and "minimal"
holds for `repack` too, with the bound and "minimal" being about the packings that keep the pins.

**These are proved** for every call that returns:
- A call with one of the mistakes under "What's refused" gets no answer, and the error names a
  mistake that it really has. But if the error says that the sizes or pairs rule out a pin, it's
  only proved that the item named is pinned.
- The moves are exactly the differences between the present bins and the answer, in item order.

**These are checked on every call,** in the same way as above:
- The bins are in order of number, and no number is used twice.
- Each pinned item ends in its present bin.
- No bin in the answer is retired. From that, it's proved that each item in a retired bin is listed
  as a move from that bin's number, unless it's unplaceable.
- There are no more moves than the limit, unless they're only repairs, as described under
  "Repairs". That doesn't mean that the limit is kept whenever it could be.

**These are only tested,** mostly against a plain reading of the rules on drawn problems of up to 60
items, with and without retired bins:
- Pins are only refused if they can't be kept, and the item that's named is at fault.
- A bin with two sets that are apart is repaired in no more moves than the smaller has items, and a
  limit that covers those is kept. That's tried on drawn bins, and on 1,000 bins at once.
- Added bins take the lowest free numbers, and no move is needless. With no broken bin and no new
  item, nothing moves unless that saves a bin.
- The bound is at least `pack`'s, and at least the number of bins with pins. With no present bins,
  the number of bins, the bound and the verdict are `pack`'s. `:held_by_limit` is only given when
  fewer bins would do.
- Leaving out the limit does as well as a limit of 0 with a tenth of the steps.
- Bins that can't be emptied don't cost the saving in the others. That's tried with large jobs, pins
  and apart pairs as the cause, and with up to 99,000 such bins. They do use up some of the steps.
- On up to seven items, the bins and moves match the best of every possible answer. On larger
  problems they may not, and apart from the rule above, a higher limit, or none, can give a worse
  answer. The proofs would allow any number of needless bins in an answer that isn't called minimal.
- A finished search missed nothing, the same call gives the same answer, and `repack` ends without a
  panic. Its time is tested on 100,000 items, and with many measures by slow/many_pins.stet, which
  is run by hand.

## Working on the package
AGENTS.md says where the code and the tests are, and NOTES.md has the rules that must always hold.
