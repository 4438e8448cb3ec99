# fewest_bins
Packs items into as few identical bins as it can: jobs onto machines, or parcels into crates. A bin
can have several capacities, and pairs of items can be kept together or apart. It starts with a
largest-first packing, works out a lower bound, and searches for a tighter packing until it meets
the bound, rules out anything better, or runs out of steps.

## Using it
Add it to a Stet project with `stet add PATH_TO_THIS_FOLDER local/fewest_bins`.

```stet
import local/fewest_bins { Problem, pack }

fn main() {
  packing = pack(Problem {
    capacity: [8, 32],  // Each machine has 8 cores and 32 GB.
    items: [[4, 8], [2, 24], [4, 8], [1, 64], [1, 2]],
    together: [(1, 4)],  // An item is known by its position, counting from 0.
    apart: [(0, 2)],
  })

  for bin in packing.bins { Console.print("{bin.items} with {bin.spare} spare") }
  for entry in packing.unplaceable { Console.print("{entry.item} fits nowhere") }
  Console.print("lower bound: {packing.lower_bound}, minimal: {packing.is_minimal()}")
}
```
```text
[1, 4] with [5, 6] spare
[0] with [4, 24] spare
[2] with [4, 24] spare
3 fits nowhere
lower bound: 3, minimal: true
```
demo/main.stet is a longer example, with named jobs. `stet build demo/main.stet -o tmp/demo` builds it.

| A `Packing` has | Which is |
|-|-|
| `bins` | Each bin's `items`, and its `spare` room in each measure |
| `unplaceable` | Each `item` that fits nowhere, with a `reason`: `:too_large(measure)`, `:group_too_large(measure)` or `:group_marked_apart(first, second)`. An item's group is itself and all that `together` ties it to |
| `lower_bound` | A number of bins that no packing of the other items can beat |
| `verdict` | `:meets_bound` or `:search_finished`, for which `is_minimal()` is true, or `:out_of_steps` |

Sizes and capacities can be any Int from 0 up. `pack` fails with a `ProblemError` if there are no
measures, a number is negative, an item has the wrong number of sizes, a pair names an item that
doesn't exist, or an item is marked apart from itself.

For Python, `stet build --lib python -o dist/python` writes a wheel:
```python
from stet_fewest_bins import Problem, pack

packing = pack(Problem(capacity=[10], items=[[4], [4], [3], [3], [3], [3]], apart=[(2, 3)]))
print([bin.items for bin in packing.bins], packing.is_minimal())
```

## How long it takes
`pack(problem, max_steps: 1_000_000)` limits the search, and 0 skips it. The default of 100 million
steps takes about a second on a thousand items, several on 100,000 or with dozens of measures, and
ten with 200 measures. It stops sooner once the packing is known to be minimal, which for 60 items
is usually within milliseconds. On the generated problems in bench/, 1,000 items end within about 3%
of the bound. The search's memory levels off, at about 100 MB more than the first packing needs.

The first packing and the bound aren't counted in the steps. They take up to about 2 seconds for
100,000 items in five measures, or for two million pairs. With many measures that all run short,
they grow faster than the items do: 100,000 items in 20 measures take about 5 seconds, and a million
in five take about 15.

## What's proved, checked and tested
The claims are at the top of `pack`, in fewest_bins.stet. They say nothing about a call that panics
or never ends.

**Proved,** for every call that returns:
- A problem is refused exactly when it has one of the mistakes above, and the `ProblemError` names
  one that it really has.
- Each item is listed exactly once, in a bin or as unplaceable. A bin's items and the unplaceable
  items are in ascending order.
- A bin's spare room is exactly its capacity less its items.
- An item is only called unplaceable if no bin that keeps the capacities and pairs could hold it.
  Its reason is true, and is the first in the order that NOTES.md gives.
- No packing of the placeable items has fewer bins than the bound from their sizes.
- A packing is only called minimal if it meets the lower bound, or a search for one bin fewer
  reported that there's no such packing. That the report is right is only tested.

**Checked on every call,** by steps that are proved to let no breach through. A breach would be a
bug in this package, and `pack` would panic:
- Every item was given a place, and no bin is empty or over any capacity.
- Items marked apart never share a bin, and items marked together are never split.
- The other bound counts groups of which no two can share a bin. Whenever it's the higher of the
  two, those groups are checked. So no packing beats the `lower_bound` that's returned, and one with
  the verdict `:meets_bound` has the fewest bins possible.
- The lower bound isn't more than the number of bins.

**Only tested:**
- A search that finishes has missed nothing, so `:search_finished` means the fewest bins possible.
  That's compared with exact answers on up to 20 items, mostly with little room to spare. It's also
  tried on problems made from a known packing, with up to 12 bins, 81 items in a bin or 6 measures.
- How good the packing and the bound are. The proofs would allow a poor packing or a bound of 0,
  with the verdict `:out_of_steps`.
- The search spends about `max_steps` before it gives up, and the same call gives the same answer.
- Its time and memory, on drawn problems with up to 100,000 items or two million pairs. Most of the
  latter are in slow/many_pairs.stet, which is run by hand.
- `pack` ends without a panic.
