// A slow, plain reading of the rules for repacking. It calls none of the package's code.

import fewest_bins { Bin, Move, NumberedBin, Packing, Present, Problem, Repacking }
import ./model { can_share_a_bin, companions, expect_valid, is_placeable, placeable_groups }

fn start_of(present: Present, item: Int) -> Int? {
  present.placed.first_where(pair => pair.0 == item).map(pair => pair.1)
}

fn starts_of(present: Present, items: [Int]) -> List<Int> {
  items.filter_map(item => start_of(present, item))
}

fn present_bins(present: Present) -> List<Int> { Set.of(present.placed.map(pair => pair.1)).keys() }

fn with_companions(problem: Problem, items: [Int]) -> List<Int> {
  Set.of(items.flat_map(item => companions(problem, item))).keys()
}

fn is_broken(problem: Problem, present: Present, number: Int) -> Bool {
  own = present.placed.filter(pair => pair.1 == number).map(pair => pair.0)
  items = with_companions(problem, own)
  (present.retired.has(number) and not own.is_empty())
    or not can_share_a_bin(problem, items)
    or starts_of(present, items).any(start => start != number)
}

// Whether this item is pinned, and its group is part of the reason that the pins can't be kept.
pub fn is_pin_at_fault(problem: Problem, present: Present, item: Int) -> Bool {
  group = companions(problem, item)
  (here, elsewhere) = (
    present.pinned.filter(other => start_of(present, other) == start_of(present, item)),
    present.pinned.filter(other => start_of(present, other) != start_of(present, item)),
  )

  held = with_companions(problem, here)
  is_over = List.filled_by(problem.capacity.size, measure => {
    held.sum(other => i128(problem.items[other][measure])) > problem.capacity[measure]
      and group.any(other => problem.items[other][measure] > 0)
  })

  present.pinned.has(item)
    and (elsewhere.any(other => group.has(other))
      or present.retired.any(number => start_of(present, item) == number)
      or is_over.has(true)
      or problem.apart.any(
        ((a, b)) => held.has(a) and held.has(b) and (group.has(a) or group.has(b))
      ))
}

fn items_in(repacking: Repacking, number: Int) -> List<Int> {
  repacking.bins.filter(bin => bin.number == number).flat_map(bin => bin.items)
}

fn end_of(repacking: Repacking, item: Int) -> Int? {
  repacking.bins.first_where(bin => bin.items.has(item)).map(bin => bin.number)
}

fn moves_to(present: Present, group: [Int], number: Int?) -> Int {
  starts_of(present, group).count(start => start != number)
}

// Checks all that's promised of a repacking, except for its bound and verdict.
pub fn expect_rules(problem: Problem, present: Present, max_moves: Int?, repacking: Repacking) {
  bins = repacking.bins.map(bin => Bin { items: bin.items, spare: bin.spare })
  unplaceable = repacking.unplaceable
  expect_valid(problem, Packing { bins, unplaceable, lower_bound: 0, verdict: :out_of_steps })
  expect present.pinned.all(item => end_of(repacking, item) == start_of(present, item))
  expect present.retired.all(number => items_in(repacking, number).is_empty())

  var moves = List<Move>()
  for item in 0..problem.items.size {
    if start_of(present, item) is some(from)
        and end_of(repacking, item) is some(to)
        and from != to {
      moves.push(Move { item, from, to })
    }
  }

  expect repacking.moves == moves
  expect_numbering(present, repacking.bins)
  expect_no_needless_move(problem, present, repacking)
  if max_moves is some(limit) and moves.size > limit {
    expect is_only_repair(problem, present, repacking)
  }

  has_new_item = List.filled_by(problem.items.size, item => start_of(present, item)).has(none)
  if not has_new_item and not present_bins(present).any(bin => is_broken(problem, present, bin)) {
    expect moves.is_empty() or bins.size < present_bins(present).size
  }
}

fn expect_numbering(present: Present, bins: [NumberedBin]) {
  (numbers, before) = (bins.map(bin => bin.number), present_bins(present))
  expect numbers == Set.of(numbers).keys().sorted()

  added = numbers.filter(number => not before.has(number))
  taken = before + present.retired
  free = List.filled_by(taken.size + added.size, at => at).filter(number => not taken.has(number))
  expect added == free.first_items(added.size)
  expect added.is_empty()
    or before.all(number => numbers.has(number) or present.retired.has(number))
}

fn expect_no_needless_move(problem: Problem, present: Present, repacking: Repacking) {
  for group in placeable_groups(problem) {
    end = end_of(repacking, group[0]) else panic("a placeable group is in a bin")
    if present.pinned.any(item => group.has(item)) { continue }
    for start in starts_of(present, group) {
      adds_a_bin = items_in(repacking, start).is_empty() and items_in(repacking, end) != group
      expect moves_to(present, group, start) >= moves_to(present, group, end)
        or adds_a_bin
        or present.retired.has(start)
        or not can_share_a_bin(problem, items_in(repacking, start) + group)
    }
  }
}

// Whether the repacking is one that may exceed the limit.
pub fn is_only_repair(problem: Problem, present: Present, repacking: Repacking) -> Bool {
  groups = placeable_groups(problem)
  stayed = groups.filter(
    group => starts_of(present, group).any(start => end_of(repacking, group[0]) == start)
  )
  for group in groups.filter(each => not stayed.has(each)) {
    for start in starts_of(present, group) {
      beside = stayed.filter(other => end_of(repacking, other[0]) == start).flatten()
      if not present.retired.has(start) and can_share_a_bin(problem, beside + group) {
        return false
      }
    }
  }

  repacking.moves.all(move => is_broken(problem, present, move.from))
}

// Returns the bins in use and the moves of every answer that keeps the pins, without repeats.
pub fn every_outcome(problem: Problem, present: Present) -> List<(Int, Int)> {
  if not present.pinned.all(item => is_placeable(problem, item)) { return [] }

  usable = present_bins(present).filter(number => not present.retired.has(number))
  var bins = usable.map(number => Trial { number, items: [] })
  var found = Set<(Int, Int)>()
  try_groups(problem, present, placeable_groups(problem), edit bins, 0, edit found)
  found.keys()
}

// An added bin has no number.
data Trial { number: Int?, items: List<Int> }

fn try_groups(
  problem: Problem,
  present: Present,
  groups: [List<Int>],
  edit bins: List<Trial>,
  moves: Int,
  edit found: Set<(Int, Int)>,
) {
  group = groups.first() else {
    found.add((bins.count(bin => not bin.items.is_empty()), moves))
    return
  }

  pins = starts_of(present, group.filter(item => present.pinned.has(item)))
  before = copy bins
  for at, bin in before + [Trial { number: none, items: [] }] {
    if pins.any(pin => pin != bin.number) or not can_share_a_bin(problem, bin.items + group) {
      continue
    }

    if at == bins.size { bins.push(bin) }
    bins[at].items.extend(group)
    more = moves_to(present, group, bin.number)
    try_groups(problem, present, groups[1..], edit bins, moves + more, edit found)
    bins = before
  }
}
