// What a caller who repacks gets back, and the only code that builds it.
//
// As with a packing, the rest of the package just proposes a place for each item. This module lists
// the moves, and refuses a proposal that breaks a pin or the limit or uses a retired bin, so its
// claims always hold.

import ../common/present { Present, PresentError }
import ../common/problem { Problem }
import ../rules/limit_rule { is_only_repair, only_broken_bins_lose_groups }
import ./limit_check { are_only_repairs }
import ./packing { Bin, BrokenRule, Packing, Place, Unplaceable, Verdict, assemble, is_packing }

pub data Repacking {
  // In ascending order of their numbers.
  bins: List<NumberedBin>,
  // The items that end in another bin than their present one, in ascending order. Only the end
  // state keeps the capacities and pairs, so this isn't an order in which it's safe to move them.
  moves: List<Move>,
  // The items that are in no bin, in ascending order.
  unplaceable: List<Unplaceable>,
  // No packing of the placeable items that keeps the pins has fewer bins than this.
  lower_bound: Int,
  verdict: RepackVerdict,
}

pub data NumberedBin {
  number: Int,
  // The items in this bin, in ascending order.
  items: List<Int>,
  // The room that's left in each measure.
  spare: List<Int>,
}

pub data Move { item: Int, from: Int, to: Int }

// What's known about whether fewer bins would keep the pins, however many moves that took. The
// first three mean what they do for a packing.
pub type RepackVerdict =
  | meets_bound
  | search_finished
  | out_of_steps
  // Fewer bins would do, but no way to reach them was found within the limit on moves.
  | held_by_limit

// Whether it's certain that no packing that keeps the pins has fewer bins.
export fn Repacking.is_minimal(self) -> Bool { @verdict is :meets_bound | :search_finished }

// The bins and the unplaceable items, in the form that the rules about packings are written for.
pub spec fn Repacking.packing(self) -> Packing {
  Packing {
    bins: unnumbered(@bins),
    unplaceable: @unplaceable,
    lower_bound: @lower_bound,
    verdict: :out_of_steps,
  }
}

pub spec fn unnumbered(bins: [NumberedBin]) -> List<Bin> {
  bins.map(bin => Bin { items: bin.items, spare: bin.spare })
}

pub spec fn Repacking.puts(self, item: Int, number: Int) -> Bool {
  any bin in @bins { bin.number == number and bin.items.has(item) }
}

// Each item's bin.
spec fn Repacking.ends(self, item_count: Int) -> List<Int?> {
  range_list(0, item_count).map(item => @end_of(item))
}

spec fn Repacking.end_of(self, item: Int) -> Int? {
  claim if result is some(number) {
    @puts(item, number)
  } else {
    every bin in @bins { not bin.items.has(item) }
  }

  at = try @bins.find_where(bin => bin.items.has(item))
  @bins[at].number
}

// There are no more moves than the limit, unless they're only repairs.
pub spec fn Repacking.keeps_limit(
  self,
  problem: Problem,
  present: Present,
  max_moves: Int?,
) -> Bool {
  limit = max_moves else return true
  @moves.size <= limit
    or is_only_repair(
      problem,
      present.starts(problem.items.size),
      @ends(problem.items.size),
      present.retired,
    )
}

// No bin's number and no item's move is listed twice.
pub spec fn Repacking.is_in_order(self) -> Bool {
  (every at in 1..@bins.size { @bins[at - 1].number < @bins[at].number })
    and every at in 1..@moves.size { @moves[at - 1].item < @moves[at].item }
}

// The moves are exactly the differences between the present bins and these.
pub spec fn Repacking.lists_each_move(self, present: Present) -> Bool {
  every move: Move {
    @moves.has(move)
      == (move.from != move.to
        and present.placed.has((move.item, move.from))
        and @puts(move.item, move.to))
  }
}

// Each pinned item ends in its present bin, and in no other.
pub spec fn Repacking.keeps_pins(self, present: Present) -> Bool {
  every item in present.pinned {
    every number: Int { @puts(item, number) == present.placed.has((item, number)) }
  }
}

pub spec fn Repacking.uses_no_retired_bin(self, present: Present) -> Bool {
  every bin in @bins { not present.retired.has(bin.number) }
}

// Each item that's now in a retired bin is listed as moving from it, unless it's unplaceable.
pub spec fn Repacking.lists_moves_from_retired_bins(self, present: Present) -> Bool {
  every (item, number) in present.placed {
    if present.retired.has(number) {
      (any move in @moves { move.item == item and move.from == number })
        or any entry in @unplaceable { entry.item == item }
    }
  }
}

// Whether these bins are a packing that keeps the pins, however many moves it would take.
pub spec fn is_pinned_packing(
  bins: [NumberedBin],
  problem: Problem,
  present: Present,
  left_out: [Unplaceable],
) -> Bool {
  is_packing(unnumbered(bins), problem, left_out)
    and every bin in bins { bin.has_its_pins(present) }
}

// The bin lists no item twice, and has just the pinned items that have its number.
pub spec fn NumberedBin.has_its_pins(self, present: Present) -> Bool {
  @items.all_distinct(item => item)
    and every item in present.pinned { @items.has(item) == present.placed.has((item, @number)) }
}

pub data Proposal {
  // Each item's place. A bin is known here by its position in `numbers`.
  places: List<Place>,
  numbers: List<Int>,
  // Whether a search ruled out fewer bins.
  search_finished: Bool = false,
  // Whether fewer bins were found, but took too many moves.
  is_held_by_limit: Bool = false,
}

pub type BrokenPromise = bin_order | retired_bin | pin | move_limit

// Builds the repacking that puts each item in its place.
pub fn assemble_repacking(
  problem: Problem,
  present: Present,
  proposal: Proposal,
  lower_bound: Int,
  max_moves: Int? = none,
) -> Repacking fails BrokenRule | BrokenPromise | PresentError {
  require proposal.places.size == problem.items.size
  proved require problem.is_well_formed()

  claim if succeeds { result.packing().lists_each_item_once(problem) }
  claim if succeeds {
    result.packing().lists_items_in_order() and result.packing().has_no_empty_bin()
  }

  claim if succeeds {
    is_pinned_packing(result.bins, problem, present, result.unplaceable)
  }

  claim if succeeds {
    every entry in result.unplaceable { proposal.places.get(entry.item) == :nowhere(entry.reason) }
  }

  claim if succeeds { result.is_in_order() }
  claim if succeeds { result.lists_each_move(present) }
  claim if succeeds { result.keeps_pins(present) }
  claim if succeeds { result.uses_no_retired_bin(present) }
  claim if succeeds { result.keeps_limit(problem, present, max_moves) }
  claim if succeeds {
    result.lower_bound == lower_bound <= result.bins.size == proposal.numbers.size
  }

  claim if succeeds {
    (result.verdict == :meets_bound) == (result.bins.size == lower_bound)
  }

  claim if succeeds {
    result.is_minimal() == (result.bins.size == lower_bound or proposal.search_finished)
  }

  (places, numbers) = (proposal.places, proposal.numbers)
  packing = assemble(problem, places, numbers.size, lower_bound, proposal.search_finished)
  for at in 1..numbers.size {
    invariant every later in 0..min(at, numbers.size) {
      every earlier in 0..later { numbers[earlier] < numbers[later] }
    }

    if numbers[at - 1] >= numbers[at] { fail BrokenPromise.bin_order }
  }

  retired = Set.of(present.retired)
  if numbers.any(number => retired.has(number)) { fail BrokenPromise.retired_bin }

  starts = present.bins_by_item(problem.items.size)
  ends = places.map(place => end_of(place, numbers))
  if present.pinned.any(item => ends[item] != starts[item]) { fail BrokenPromise.pin }

  moves = differences(starts, ends)
  if max_moves is some(limit) and moves.size > limit {
    if not are_only_repairs(problem, starts, ends, present.retired) {
      fail BrokenPromise.move_limit
    }

    proof only_broken_bins_lose_groups(problem, starts, ends, present.retired)
  }

  bins = List.filled_by(numbers.size, at => {
    NumberedBin {
      number: numbers[at],
      items: packing.bins[at].items,
      spare: packing.bins[at].spare,
    }
  })

  prove unnumbered(bins) == packing.bins
  repacking = Repacking {
    bins,
    moves,
    unplaceable: packing.unplaceable,
    lower_bound,
    verdict: verdict_for(packing.verdict, proposal.is_held_by_limit),
  }

  prove repacking.ends(problem.items.size) == ends
  repacking
}

fn end_of(place: Place, numbers: [Int]) -> Int? {
  if place is :bin(at) { numbers[at] } else { none }
}

fn differences(starts: [Int?], ends: [Int?]) -> List<Move> {
  require ends.size == starts.size

  claim every at in 1..result.size { result[at - 1].item < result[at].item }
  claim every move: Move {
    result.has(move)
      == (0 <= move.item < starts.size
        and move.from != move.to
        and starts[move.item] == move.from
        and ends[move.item] == move.to)
  }

  var moves = List<Move>()
  for item, start in starts {
    if start is some(from) and ends[item] is some(to) and from != to {
      moves.push(Move { item, from, to })
    }
  }

  moves
}

table verdict_for(verdict: Verdict, is_held_by_limit: Bool) -> RepackVerdict {
  :meets_bound     | _     => :meets_bound
  :search_finished | _     => :search_finished
  :out_of_steps    | false => :out_of_steps
  :out_of_steps    | true  => :held_by_limit
}

// A placeable item ends in some bin, which isn't retired, so that's a difference and is listed.
pub proof fn retired_items_are_listed(repacking: Repacking, problem: Problem, present: Present) {
  require present.is_well_formed(problem.items.size)
  require is_pinned_packing(repacking.bins, problem, present, repacking.unplaceable)
  require repacking.lists_each_move(present), repacking.uses_no_retired_bin(present)
  claim repacking.lists_moves_from_retired_bins(present)

  prove every (item, from) in present.placed {
    if repacking.end_of(item) is some(to) {
      not present.retired.has(from) or repacking.moves.has(Move { item, from, to })
    } else {
      any entry in repacking.unplaceable { entry.item == item }
    }
  }
}
