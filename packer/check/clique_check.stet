// Checks that some groups are a clique, without the catalog or the index that found them.
//
// A clique may have most of the groups, which is too many to try pair by pair. So the members are
// halved again and again, and each half only keeps the rivals that might fit beside one of its own.

import ../common/groups { Group }
import ../common/halving { halving_measures }
import ../common/open_bin { fits }

// With many measures, halving so few members seldom rules out enough rivals to pay for itself.
const most_to_try_in_pairs = 16

// Whether the two groups can't share a bin, since they're marked apart or too large.
pub spec fn clash(capacity: [Int], groups: [Group], one: Int, other: Int) -> Bool {
  groups[one].conflicts.has(other) or any measure, limit in capacity {
    groups[one].sizes[measure] + groups[other].sizes[measure] > limit
  }
}

pub spec fn have_sizes_for(groups: [Group], capacity: [Int]) -> Bool {
  every group in groups { group.sizes.size == capacity.size }
}

// Whether these are the numbers of different groups, of which no two can share a bin.
pub fn is_clique(capacity: [Int], groups: [Group], members: [Int]) -> Bool {
  proved require have_sizes_for(groups, capacity)

  claim if result { members.all_distinct(member => member) }
  claim if result {
    every member in members { 0 <= member < groups.size }
  }

  claim if result { clash_with(capacity, groups, members, members) }

  var is_listed = List.filled(groups.size, false)
  for at, member in members {
    invariant members[..at].all_distinct(each => each)

    if not 0 <= member < groups.size or is_listed[member] { return false }
    is_listed[member] = true
  }

  measures = halving_measures(capacity, members.map(member => groups[member].sizes[..]))
  all_clash(capacity, groups, members, members, measures)
}

// Each member clashes with each rival that has a higher number.
pub spec fn clash_with(capacity: [Int], groups: [Group], members: [Int], rivals: [Int]) -> Bool {
  every member in members {
    every rival in rivals { rival <= member or clash(capacity, groups, member, rival) }
  }
}

// `measures` has the measure to halve by at this depth, and at each deeper one.
fn all_clash(
  capacity: [Int],
  groups: [Group],
  members: [Int],
  rivals: [Int],
  measures: [Int],
) -> Bool {
  proved require have_sizes_for(groups, capacity)
  proved require every member in members { 0 <= member < groups.size }
  proved require every rival in rivals { 0 <= rival < groups.size }
  decreases members.size

  claim if result { clash_with(capacity, groups, members, rivals) }

  if members.is_empty() { return true }
  room = most_room(capacity, groups, members)
  near = rivals.filter(rival => fits(groups[rival].sizes, room))
  if near.is_empty() { return true }
  if members.size <= most_to_try_in_pairs {
    return members.all(member => clashes_with_later(capacity, groups, member, near))
  }

  var sorted = copy members
  sorted.sort_by_int(member => groups[member].sizes[measures[0]])
  half = sorted.size / 2
  all_clash(capacity, groups, sorted[..half], near, measures[1..])
    and all_clash(capacity, groups, sorted[half..], near, measures[1..])
}

fn clashes_with_later(capacity: [Int], groups: [Group], member: Int, rivals: [Int]) -> Bool {
  proved require have_sizes_for(groups, capacity) and 0 <= member < groups.size
  proved require every rival in rivals { 0 <= rival < groups.size }

  claim if result { clash_with(capacity, groups, [member], rivals) }

  room = most_room(capacity, groups, [member])
  rivals.all(rival => {
    rival <= member or not fits(groups[rival].sizes, room) or groups[member].is_apart_from(rival)
  })
}

// Returns the most room that any of the members leaves, in each measure.
fn most_room(capacity: [Int], groups: [Group], members: [Int]) -> List<Int> {
  proved require have_sizes_for(groups, capacity)
  proved require every member in members { 0 <= member < groups.size }

  claim result.size == capacity.size
  claim every member in members {
    every measure, limit in capacity { limit - groups[member].sizes[measure] <= result[measure] }
  }

  List.filled_by(capacity.size, measure => {
    var room = 0
    for member in members {
      room = max(room, capacity[measure] - groups[member].sizes[measure])
    }

    room
  })
}
