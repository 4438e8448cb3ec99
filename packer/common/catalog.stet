// Sorts groups into kinds, largest first. Groups of one kind are interchangeable, so the rest of
// the package only counts them, and never tries two packings that differ by a swap of such groups.

import ./groups { Group }

pub data Kind {
  sizes: List<Int>,
  weight: F64,
  // The kinds that it can't share a bin with, in ascending order. If it's among them, no two of its
  // own groups can share one.
  conflicts: List<Int>,
  // The numbers of its groups.
  groups: List<Int>,
}

// A kind that's as large as another in every measure, and larger in one, comes before it.
pub data Catalog { capacity: List<Int>, kinds: List<Kind> }

// What's in one bin: a kind's number for each group.
pub type Load = List<Int>

pub fn Catalog.new(capacity: [Int], groups: [Group]) -> Catalog {
  catalog_from(capacity, groups, interchangeable_sets(groups))
}

// Makes each group a kind of its own, for work in which it matters where a group came from.
pub fn Catalog.with_one_group_each(capacity: [Int], groups: [Group]) -> Catalog {
  catalog_from(capacity, groups, List.filled_by(groups.size, number => List.filled(1, number)))
}

fn catalog_from(capacity: [Int], groups: [Group], sets: [List<Int>]) -> Catalog {
  var kinds = sets.map(numbers => {
    sizes = groups[numbers[0]].sizes
    Kind { sizes, weight: weight_of(sizes, capacity), conflicts: [], groups: numbers }
  })

  // Rounding can give different sizes the same weight, so the sizes break ties.
  kinds.sort_with((a, b) => if a.weight == b.weight {
    a.sizes > b.sizes
  } else {
    a.weight > b.weight
  })

  var kind_of = List.filled(groups.size, 0)
  for number, kind in kinds {
    for group in kind.groups { kind_of[group] = number }
  }

  for edit kind in kinds {
    kind.conflicts = groups[kind.groups[0]].conflicts.map(group => kind_of[group]).sorted()
    kind.conflicts.dedup()
  }

  Catalog { capacity, kinds }
}

pub fn Catalog.are_apart(self, first: Int, second: Int) -> Bool {
  conflicts = @kinds[first].conflicts
  conflicts.get(conflicts.partition_point(kind => kind < second)) == second
}

// Adds up the share of a bin that's taken in each measure. It's rounded, so it never decides that
// something fits. But rounding keeps order, so what weighs more than some room can't fit in it.
pub fn weight_of(sizes: [Int], capacity: [Int]) -> F64 {
  var weight = 0.0
  for measure, limit in capacity {
    if limit > 0 { weight += F64(sizes[measure]) / F64(limit) }
  }

  weight
}

// What a group is worth to a bin that chooses among several. Even one of no size has to be worth a
// place.
pub fn base_value(kind: Kind) -> F64 { kind.weight + 0.01 }

pub fn Catalog.mean_value(self) -> F64 { @kinds.sum(base_value) / F64(@kinds.size) }

// Groups are interchangeable if they have the same sizes and conflict with the same other groups.
// They may all conflict with each other too, as a service's replicas do.
fn interchangeable_sets(groups: [Group]) -> List<List<Int>> {
  var replicas = Map<(List<Int>, List<Int>), List<Int>>()
  var others = Map<(List<Int>, List<Int>), List<Int>>()
  for number, group in groups {
    if group.conflicts.is_empty() {
      others.get_or_insert((copy group.sizes, []), []).push(number)
    } else {
      circle = (group.conflicts + [number]).sorted()
      replicas.get_or_insert((copy group.sizes, circle), []).push(number)
    }
  }

  var sets = List<List<Int>>()
  for _, numbers in replicas {
    if numbers is [number] {
      group = groups[number]
      others.get_or_insert((copy group.sizes, copy group.conflicts), []).push(number)
    } else {
      sets.push(numbers)
    }
  }

  sets + others.values()
}
