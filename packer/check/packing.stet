// What the caller gets back, and the only code that builds it.
//
// The rest of the package just proposes a place for each item. This module lists the bins, and
// refuses a proposal that breaks a capacity or a pair, so its claims hold whatever is proposed.

import ../common/problem { Problem }

pub data Packing {
  bins: List<Bin>,
  // The items that are in no bin, in ascending order.
  unplaceable: List<Unplaceable>,
  // No packing of the placeable items has fewer bins than this.
  lower_bound: Int,
  verdict: Verdict,
}

// What's known about whether fewer bins would do.
pub type Verdict =
  // The packing has as many bins as the lower bound, so it's minimal.
  | meets_bound
  // The packing is over the lower bound, but the search ruled out all with fewer bins.
  | search_finished
  // The search was cut short, so the packing may or may not be minimal.
  | out_of_steps

// Whether it's certain that no packing has fewer bins.
export fn Packing.is_minimal(self) -> Bool { @verdict != :out_of_steps }

pub data Bin {
  // The items in this bin, in ascending order.
  items: List<Int>,
  // The room that's left in each measure.
  spare: List<Int>,
}

pub data Unplaceable { item: Int, reason: Reason }

// Why an item fits nowhere. Its group is itself and all that `together` pairs tie it to.
pub type Reason =
  // The item alone is over this measure's capacity.
  | too_large(measure: Int)
  // Its group adds up to more than this measure's capacity.
  | group_too_large(measure: Int)
  // Its group has both of these items, which are marked apart.
  | group_marked_apart(first: Int, second: Int)

pub type Place = bin(Int) | nowhere(Reason)
pub type BrokenRule = capacity | apart | together | empty_bin | lower_bound

// Each item is listed exactly once, in a bin or as unplaceable, and nothing else is listed.
pub spec fn Packing.lists_each_item_once(self, problem: Problem) -> Bool {
  every item: Int {
    @bins.sum(bin => bin.items.count_of(item)) + @unplaceable.count(entry => entry.item == item)
      == Int(problem.has_item(item))
  }
}

pub spec fn Packing.lists_items_in_order(self) -> Bool {
  (every bin in @bins { bin.items.is_sorted() })
    and every at in 1..@unplaceable.size { @unplaceable[at - 1].item < @unplaceable[at].item }
}

pub spec fn Packing.has_no_empty_bin(self) -> Bool {
  every bin in @bins { bin.items.size > 0 }
}

// In each measure, the bin's items and its spare room add up to the capacity, and it isn't over.
pub spec fn Bin.is_within_capacity(self, problem: Problem) -> Bool {
  @spare.size == problem.capacity.size and every measure, room in @spare {
    room >= 0
      and @items.sum(item => size_of(problem, item, measure)) + room == problem.capacity[measure]
  }
}

pub spec fn size_of(problem: Problem, item: Int, measure: Int) -> Int {
  if problem.has_item(item) { problem.items[item].get(measure) else 0 } else { 0 }
}

// The bin never has both of a pair that's apart, or just one of a pair that's together.
pub spec fn Bin.obeys_pairs(self, problem: Problem) -> Bool {
  (every pair in problem.apart { not (@items.has(pair.0) and @items.has(pair.1)) })
    and every pair in problem.together { @items.has(pair.0) == @items.has(pair.1) }
}

pub spec fn Bin.is_allowed(self, problem: Problem) -> Bool {
  @is_within_capacity(problem) and @obeys_pairs(problem)
}

// No bin that keeps the capacities and the pairs could hold this item, whoever packed it.
pub spec fn fits_nowhere(problem: Problem, item: Int) -> Bool {
  every bin: Bin {
    if bin.is_allowed(problem) { not bin.items.has(item) }
  }
}

// Whether these bins keep every capacity and pair, and hold each item that isn't left out.
pub spec fn is_packing(bins: [Bin], problem: Problem, left_out: [Unplaceable]) -> Bool {
  (every bin in bins { bin.is_allowed(problem) }) and every item in 0..problem.items.size {
    (any bin in bins { bin.items.has(item) }) or any entry in left_out { entry.item == item }
  }
}

// Builds the packing that puts each item in its place.
pub fn assemble(
  problem: Problem,
  places: [Place],
  bin_count: Size,
  lower_bound: Int,
  search_finished: Bool = false,
) -> Packing fails BrokenRule {
  require places.size == problem.items.size
  proved require problem.is_well_formed()

  claim if succeeds {
    result.bins.size == bin_count and result.lists_each_item_once(problem)
  }

  claim if succeeds {
    every bin in result.bins { bin.is_within_capacity(problem) }
  }

  claim if succeeds {
    every bin in result.bins { bin.obeys_pairs(problem) }
  }

  claim if succeeds {
    every entry in result.unplaceable { places.get(entry.item) == :nowhere(entry.reason) }
  }

  claim if succeeds {
    every number, bin in result.bins {
      every item: Int { bin.items.has(item) == (places.get(item) == :bin(number)) }
    }
  }

  claim if succeeds {
    every bin in result.bins { bin.items.all_distinct(item => item) }
  }

  claim if succeeds { result.lists_items_in_order() }
  claim if succeeds { result.has_no_empty_bin() }
  claim if succeeds { is_packing(result.bins, problem, result.unplaceable) }
  claim if succeeds { result.lower_bound == lower_bound <= bin_count }
  claim if succeeds {
    (result.verdict == :meets_bound) == (bin_count == lower_bound)
  }

  claim if succeeds {
    result.is_minimal() == (bin_count == lower_bound or search_finished)
  }

  if bin_count < lower_bound { fail :lower_bound }
  if problem.apart.any(pair => places[pair.0] is :bin(_) and places[pair.0] == places[pair.1]) {
    fail :apart
  }

  if problem.together.any(pair => is_split(places[pair.0], places[pair.1])) { fail :together }

  var bins = List.filled(bin_count, Bin { items: [], spare: problem.capacity })
  var unplaceable = List<Unplaceable>()
  for item, place in places {
    invariant every bin in bins { bin.is_within_capacity(problem) }
    invariant every bin in bins { bin.items.is_sorted() }
    invariant every entry in unplaceable { entry.item < item }
    invariant every at in 1..unplaceable.size { unplaceable[at - 1].item < unplaceable[at].item }
    invariant every number, bin in bins {
      every other: Int {
        bin.items.has(other) == (0 <= other < item and places[other] == :bin(number))
      }
    }

    invariant every other: Int {
      bins.sum(bin => bin.items.count_of(other)) + unplaceable.count(entry => entry.item == other)
        == Int(0 <= other < item)
    }

    match place {
      :bin(number) => bins[number].add(problem, item)
      :nowhere(reason) => unplaceable.push(Unplaceable { item, reason })
    }
  }

  if bins.any(bin => bin.items.is_empty()) { fail :empty_bin }

  verdict = verdict_for(bin_count == lower_bound, search_finished)
  Packing { bins, unplaceable, lower_bound, verdict }
}

table verdict_for(meets_bound: Bool, search_finished: Bool) -> Verdict {
  true  | _     => :meets_bound
  false | true  => :search_finished
  false | false => :out_of_steps
}

fn is_split(a: Place, b: Place) -> Bool { (a is :bin(_) or b is :bin(_)) and a != b }

fn Bin.add(edit self, problem: Problem, item: Int) fails BrokenRule {
  proved require problem.is_well_formed() and problem.has_item(item)
  proved require @is_within_capacity(problem)

  claim if succeeds {
    @items == old @items + [item] and @is_within_capacity(problem)
  }

  sizes = problem.items[item]
  for measure, size in sizes {
    if size > @spare[measure] { fail :capacity }
    @spare[measure] -= size
  }

  @items.push(item)
}
