// How any packing that keeps the pins is also a packing of the problem that `with_pins` makes.

part of pinned

// The item's size in the extra measure.
spec fn mark_of(tied: Problem, item: Int) -> Int { size_of(tied, item, tied.capacity.size - 1) }

spec fn are_pinned_together(present: Present, one: Int, other: Int) -> Bool {
  present.pinned.has(one) and present.pinned.has(other) and every bin: Int {
    present.placed.has((one, bin)) == present.placed.has((other, bin))
  }
}

// `tied` is the problem with pairs for the pins that share a bin, and a mark on at most one in
// each.
spec fn ties_pins(tied: Problem, problem: Problem, present: Present) -> Bool {
  tied.capacity == problem.capacity + [1]
    and tied.items.size == problem.items.size
    and (every item, sizes in tied.items {
      sizes == problem.items[item] + [0]
        or (sizes == problem.items[item] + [1] and present.pinned.has(item))
    })
    and (every one in 0..tied.items.size {
      every other in 0..tied.items.size {
        every bin: Int {
          if mark_of(tied, one) == 1
              and mark_of(tied, other) == 1
              and present.placed.has((one, bin))
              and present.placed.has((other, bin)) {
            one == other
          }
        }
      }
    })
    and tied.apart == problem.apart
    and every pair in tied.together {
      problem.together.has(pair) or are_pinned_together(present, pair.0, pair.1)
    }
}

// The same bin, with its spare room in the extra measure.
spec fn widened(tied: Problem, bin: NumberedBin) -> Bin {
  extra = if bin.items.any(item => mark_of(tied, item) == 1) { 0 } else { 1 }
  Bin {
    items: bin.items,
    spare: range_list(0, tied.capacity.size).map(at => bin.spare.get(at) else extra),
  }
}

proof fn packing_packs_the_tied(
  tied: Problem,
  problem: Problem,
  present: Present,
  bins: [NumberedBin],
  left_out: [Unplaceable],
) {
  require problem.is_well_formed(), ties_pins(tied, problem, present)
  require is_pinned_packing(bins, problem, present, left_out)
  claim is_packing(bins.map(bin => widened(tied, bin)), tied, left_out)

  prove every at, bin in bins { widened(tied, bin).is_allowed(tied) } by {
    prove unnumbered(bins)[at].is_allowed(problem)
    widened_bin_is_allowed(tied, problem, present, bin)
  }
}

proof fn widened_bin_is_allowed(
  tied: Problem,
  problem: Problem,
  present: Present,
  bin: NumberedBin,
) {
  require problem.is_well_formed(), ties_pins(tied, problem, present)
  require Bin { items: bin.items, spare: bin.spare }.is_allowed(problem), bin.has_its_pins(present)
  claim widened(tied, bin).is_allowed(tied)

  marks_add_up(tied, bin.items)
  prove every measure in 0..problem.capacity.size {
    bin.items.sum(item => size_of(tied, item, measure))
      == bin.items.sum(item => size_of(problem, item, measure))
  }
}

proof fn marks_add_up(tied: Problem, items: [Int]) {
  require items.all_distinct(item => item), every item in items { 0 <= mark_of(tied, item) <= 1 }
  require every one in items {
    every other in items {
      if mark_of(tied, one) == 1 and mark_of(tied, other) == 1 { one == other }
    }
  }

  claim items.sum(item => size_of(tied, item, tied.capacity.size - 1))
    == Int(items.any(item => mark_of(tied, item) == 1))

  if items.size > 0 { marks_add_up(tied, items[..items.size - 1]) }
}
