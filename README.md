# fewest_bins
Packs items into as few identical bins as it can: jobs onto machines, or parcels into crates. A bin
can have several capacities, and pairs of items can be kept together or apart. It starts with a
largest-first packing, works out a lower bound, and searches for a tighter packing until it meets
the bound, rules out anything better, or runs out of steps. It can also repack items that are
already in bins, with few moves, and take bins out of service.

## Using it
Add it to a Stet project with `stet add PATH_TO_THIS_FOLDER local/fewest_bins`.

```stet
import local/fewest_bins { Problem, pack }

fn main() {
  packing = pack(Problem {
    capacity: [8, 32],  // Each machine has 8 cores and 32 GB.
    items: [[4, 8], [2, 24], [4, 8], [1, 64], [1, 2]],
    together: [(1, 4)],  // An item is known by its position, counting from 0.
    apart: [(0, 2)],
  })

  for bin in packing.bins { Console.print("{bin.items} with {bin.spare} spare") }
  for entry in packing.unplaceable { Console.print("{entry.item} fits nowhere") }
  Console.print("lower bound: {packing.lower_bound}, minimal: {packing.is_minimal()}")
}
```
```text
[1, 4] with [5, 6] spare
[0] with [4, 24] spare
[2] with [4, 24] spare
3 fits nowhere
lower bound: 3, minimal: true
```
demo/main.stet is a longer example, with named jobs. `stet build demo/main.stet -o tmp/demo` builds it.

| A `Packing` has | Which is |
|-|-|
| `bins` | Each bin's `items`, and its `spare` room in each measure |
| `unplaceable` | Each `item` that fits nowhere, with a `reason`: `:too_large(measure)`, `:group_too_large(measure)` or `:group_marked_apart(first, second)`. An item's group is itself and all that `together` ties it to |
| `lower_bound` | A number of bins that no packing of the other items can beat |
| `verdict` | `:meets_bound` or `:search_finished`, for which `is_minimal()` is true, or `:out_of_steps` |

Sizes and capacities can be any Int from 0 up. `pack` fails with a `ProblemError` if there are no
measures, a number is negative, an item has the wrong number of sizes, a pair names an item that
doesn't exist, or an item is marked apart from itself.

If the sizes alone would fit in one bin, and the pairs allow two bins, as a chain or a tree of apart
pairs does, then `pack` uses two at most, unless `max_steps` is 0. **Other patterns of pairs may
cost extra bins,** such as those that need three, even when there's room to spare.

For Python, `stet build --lib python -o dist/python` writes a wheel:
```python
from stet_fewest_bins import Problem, pack

packing = pack(Problem(capacity=[10], items=[[4], [4], [3], [3], [3], [3]], apart=[(2, 3)]))
print([bin.items for bin in packing.bins], packing.is_minimal())
```

## Repacking
`repack` starts from where the items are now. It aims for the fewest bins that the limit on moves
allows, and then for few moves. So with no limit, it will move many items to save one bin.
Leaving out the limit never gives more bins, or more moves for as many bins, than a limit of 0 gives
with a tenth of the steps. A limit as large as the number of items is the same as none.

```stet
import local/fewest_bins { Present, Problem, repack }

fn main() {
  problem = Problem { capacity: [10], items: [[4], [4], [5], [4], [2], [1]] }
  present = Present {
    placed: [(0, 3), (1, 3), (2, 7), (3, 7), (4, 9)],  // Each is (item, bin). Item 5 is new.
    pinned: [2],  // This has to stay in bin 7. A pin holds the item's whole group.
  }

  repacking = repack(problem, present, max_moves: 5)
  for bin in repacking.bins { Console.print("bin {bin.number}: {bin.items}") }
  for move in repacking.moves { Console.print("move {move.item} from {move.from} to {move.to}") }
}
```
```text
bin 3: [0, 1, 4]
bin 7: [2, 3, 5]
move 4 from 9 to 3
```
**Only the end state keeps the capacities and pairs.** The moves aren't a safe order to work in: two
items may have to change places, and a bin may be over its capacity until both have moved.

| A `Repacking` has | Which is |
|-|-|
| `bins` | Each bin's `number`, `items` and `spare` room, in order of number. Emptied bins aren't listed. Bins are added only if every present bin that isn't retired stays in use, and take the lowest numbers that are neither present nor retired |
| `moves` | Each `item` that ends in another bin, with `from` and `to`, in item order. New and unplaceable items aren't moves |
| `unplaceable` | As in a `Packing` |
| `lower_bound` | A number of bins that no packing that keeps the pins can beat, whatever the limit |
| `verdict` | As in a `Packing`, or `:held_by_limit` if fewer bins would do but no way to reach them was found within the limit. `is_minimal()` is then false |

A present bin is *broken* if its items, with everything tied to them, exceed a capacity, include an
apart pair, or are now in several bins. It's always repaired. **Repairs count towards `max_moves`,
but are made even if they exceed it.** Then every move is out of a broken bin, and no group whose
items all left their bins would fit back in one of those, beside the groups that stayed there. The
fewest moves aren't promised, but NOTES.md says which needless ones are ruled out.

If a bin is broken only because two sets of its items are apart, each from each, and none of those
is pinned or tied to another item, then its repair takes no more moves than the smaller set has
items, even with 0 steps. So if every broken bin is like that, a limit that covers the smaller sets
is kept. **The promise ends there.** If a bin is also over a capacity or has part of a split group,
if its pairs have any other pattern, or if the sets have pins or ties, its repair may take far more
moves than it needs, and exceed a limit that could have been kept.

`repack` fails with a `ProblemError` as `pack` does. It fails with a `PresentError`, which names an
item, for a negative bin number, two present bins for one item, a present bin or pin for an item
that doesn't exist, a pin on a new item, or pins that can't be kept. That means a group pinned in
two bins, a bin whose pinned groups exceed a capacity or include an apart pair, or a pinned item in
a retired bin. A negative retired number is a `PresentError` too, which names the number.

In Python it's `repack(problem, Present(placed=[(0, 3), (1, 3)], pinned=[0]), max_moves=5)`, and a
move's `from` is `from_`.

### Retiring bins
To take bins out of service, leave their items in `placed`, and list their numbers in `retired`.

```stet
import local/fewest_bins { Present, Problem, repack }

fn main() {
  problem = Problem { capacity: [10], items: [[4], [4], [5], [4], [2]] }
  present = Present { placed: [(0, 3), (1, 3), (2, 7), (3, 7), (4, 9)], retired: [3] }

  repacking = repack(problem, present, max_moves: 0)
  for move in repacking.moves { Console.print("move {move.item} from {move.from} to {move.to}") }
}
```
```text
move 0 from 3 to 9
move 1 from 3 to 9
```
- Nothing goes into a retired bin, and each item in one is listed as a move out of it. An
  unplaceable item is reported as usual, and isn't a move.
- A retired bin with items is broken, and nothing fits back in it. So emptying it is a repair, which
  counts towards `max_moves` and is made even beyond it.
- A number may be repeated, or be that of a bin with no items. Keep listing a bin for as long as
  it's out of service, or a later call may give its number to an added bin.
- A negative number is refused with `:negative_retired_bin(number)`, and a pinned item in a retired
  bin with `:pinned_in_retired_bin(item)`. Unpin the item to let it move.

In Python it's `Present(placed=[(0, 3), (1, 3)], retired=[3])`.

## How long it takes
`pack(problem, max_steps: 1_000_000)` limits the search, and 0 skips it. The default is 100 million
steps, and a step takes longer with more measures. It stops sooner once the packing is known to be
minimal, which for 60 items is usually within milliseconds. On the generated problems in bench/,
1,000 items end within about 3% of the bound. The search's memory levels off, at about 100 MB more
than the first packing needs.

These times are for capacities of 1,000, and sizes drawn from 1 up to a largest size, which was
varied from 100 to 1,000. They were measured on one machine, whose own speed varied about twofold.

| Items | Measures | Seconds with 0 steps | Seconds with the default steps |
|-|-|-|-|
| 1,000 | up to 5 | under 1 | up to 3 |
| 1,000 | 20 | under 1 | up to 7 |
| 1,000 | 50 | under 1 | up to 15 |
| 1,000 | 200 | under 1 | up to 50, and 20 to 50 if the largest size is 500 |
| 10,000 | 200 | 1 to 80 | not measured |
| 100,000 | 2 | up to 1 | 2 to 9 |
| 100,000 | 5 | 1 to 3 | 10 to 20 |
| 100,000 | 20 | 3 to 90, and 10 to 25 if the largest size is 1,000 | 10 to 100 |
| 1,000,000 | 5 | 15 to 35 | not measured |

The first packing and the bound aren't counted in the steps, so **`max_steps` can't limit the time
that they take.** With many measures, that grows much faster than the items do. It's worst when
most items can only just share a bin with another, as with sizes up to 750 in 20 measures, or up to
600 in 200. Two million pairs take about 2 seconds.

`repack` takes the same `max_steps`, and about as long as `pack`. With 0 steps it makes the repairs
and places the new items, and takes the largest-first packing instead if that saves a bin within the
limit. The work that isn't counted in the steps takes up to about twice as long as `pack`'s. With no
limit, a tenth of the steps go on the answer for a limit of 0, and plain packing's search gets half
of the rest, so a hard problem may end with slightly more bins than `pack` finds. bench/repack.stet
shows the bins and moves after several kinds of change.

## What's proved, checked and tested
The claims are at the top of `pack` and `repack`, in fewest_bins.stet. They say nothing about a call
that panics or never ends.

### `pack`
**Proved,** for every call that returns:
- A problem is refused exactly when it has one of the mistakes under "Using it", and the
  `ProblemError` names one that it really has.
- Each item is listed exactly once, in a bin or as unplaceable. A bin's items and the unplaceable
  items are in ascending order.
- A bin's spare room is exactly its capacity less its items.
- An item is only called unplaceable if no bin that keeps the capacities and pairs could hold it.
  Its reason is true, and is the first in the order that NOTES.md gives.
- No packing of the placeable items has fewer bins than the bound from their sizes. `lower_bound` is
  the higher of that and a second bound, which is checked as described below.
- A packing is only called minimal if it meets the lower bound, or a search for one bin fewer
  reported that there's no such packing. That the report is right is only tested.

**Checked on every call,** by steps that are proved to let no breach through. A breach would be a
bug in this package, and `pack` would panic:
- Every item was given a place, and no bin is empty or over any capacity.
- Items marked apart never share a bin, and items marked together are never split.
- The second bound counts groups of which no two can share a bin. Whenever it's the higher of the
  two, those groups are checked. So no packing beats the `lower_bound` that's returned, and one with
  the verdict `:meets_bound` has the fewest bins possible.
- The lower bound isn't more than the number of bins.

**Only tested:**
- A search that finishes has missed nothing, so `:search_finished` means the fewest bins possible.
  That's compared with exact answers on up to 20 items, mostly with little room to spare. It's also
  tried on problems made from a known packing, with up to 12 bins, 81 items in a bin or 6 measures.
- Items that would fit in one bin take two at most, if their pairs allow it. That's tried on drawn
  pairs among up to 300 items, and on a tree of 10,000.
- How good the packing and the bound are otherwise. The proofs would allow a poor packing or a bound
  of 0, with the verdict `:out_of_steps`.
- The search spends about `max_steps` before it gives up, and the same call gives the same answer.
- Its time and memory, on drawn problems with up to 100,000 items or two million pairs. Most of the
  latter are in slow/many_pairs.stet, which is run by hand.
- `pack` ends without a panic.

### `repack`
What's proved or checked above about items, spare room, capacities, pairs, the bound and "minimal"
holds for `repack` too, with the bound and "minimal" being about the packings that keep the pins.

In an answer, an unplaceable item is in no bin, even if it has a present one. No move is listed for
it, and its room may go to other items, so the capacities only hold once you've taken it out.

**Proved,** for every call that returns:
- A call with one of the mistakes under "Repacking" gets no answer, and the error names a mistake
  that it really has. But if the error says that the sizes or pairs rule out a pin, it's only proved
  that the item named is pinned.
- The moves are exactly the differences between the present bins and the answer, in item order.

**Checked on every call,** in the same way as above:
- The bins are in order of number, and no number is used twice.
- Each pinned item ends in its present bin.
- No bin in the answer is retired. From that, it's proved that each item in a retired bin is listed
  as a move from that bin's number, unless it's unplaceable.
- There are no more moves than the limit, unless they're only repairs, as described under
  "Repacking". That doesn't mean that the limit is kept whenever it could be.

**Only tested,** mostly against a plain reading of the rules on drawn problems of up to 60 items,
with and without retired bins:
- Pins are only refused if they can't be kept, and the item that's named is at fault.
- A bin with two sets that are apart is repaired in no more moves than the smaller has items, and a
  limit that covers those is kept. That's tried on drawn bins, and on 1,000 bins at once.
- Which numbers the added bins take, that no move is needless, and that with no broken bin and no
  new item, nothing moves unless that saves a bin.
- The bound is at least `pack`'s, and at least the number of bins with pins. With no present bins,
  the number of bins, the bound and the verdict are `pack`'s. `:held_by_limit` is only given when
  fewer bins would do.
- Leaving out the limit does as well as a limit of 0 with a tenth of the steps.
- Bins that can't be emptied don't cost the saving in the others. That's tried with large jobs, pins
  and apart pairs as the cause, and with up to 99,000 such bins. They do use up some of the steps.
- How few the bins and moves are. On up to seven items, they match the best of every possible
  answer. On larger problems they may not, and apart from the rule above, a higher limit, or none,
  can give a worse answer. The proofs would allow any number of needless bins in an answer that
  isn't called minimal.
- A finished search missed nothing, the same call gives the same answer, and `repack` ends without a
  panic. Its time is tested on 100,000 items, and with many measures by slow/many_pins.stet, which
  is run by hand.
