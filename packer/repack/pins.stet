// Turns pins into sizes, so that plain packing's bounds and search keep them too.
//
// Bins are alike but for their numbers, so pins only say which groups share a bin and which don't.
// The groups that are pinned in one bin are joined. Marking the others apart could take a conflict
// for every two bins, so instead there's one more measure, which each joined group fills.

part pins_proofs

import ../check/clique_check { have_sizes_for }
import ../common/groups { Group }
import ../rules/assignment { Assignment, size_at }

// Both of these have the extra measure.
pub data Joined { capacity: List<Int>, groups: List<Group> }

// `pins` has the bin that each group is pinned in, if any, and they have to be pins that can be
// kept. The groups stay in order, with a joined one in the place of its first member.
pub fn join_pins(capacity: [Int], groups: [Group], pins: [Int?]) -> Joined {
  require pins.size == groups.size

  claim have_sizes_for(result.groups, result.capacity)

  // Joining loses no way to keep the pins.
  claim every assignment: Assignment {
    if assignment.is_valid(capacity, groups) and assignment.keeps_pins(pins) {
      any other: Assignment {
        other.is_valid(result.capacity, result.groups) and other.bin_count == assignment.bin_count
      }
    }
  }

  teams = teams_by_pin(pins)
  var joined = List<Group>()
  for number in 0..teams.members.size {
    invariant joined.size == number
    invariant every at, group in joined { is_joined_team(group, capacity, groups, pins, teams, at) }

    joined.push(join_team(capacity, groups, pins, teams, number))
  }

  prove every assignment: Assignment {
    if assignment.is_valid(capacity, groups) and assignment.keeps_pins(pins) {
      by_teams(assignment, teams).is_valid(capacity + [1], joined)
    }
  } by {
    joining_keeps_it_valid(assignment, capacity, groups, pins, teams, joined)
  }

  Joined { capacity: capacity + [1], groups: joined }
}

// A team is the groups that are pinned in one bin, or one group that has no pin.
data Teams { members: List<List<Int>>, team_of: List<Int> }

fn teams_by_pin(pins: [Int?]) -> Teams {
  claim are_teams(result, pins)

  var team_of = List<Int>(), team_count = 0, team_in = Map<Int, Int>()
  for group, pin in pins {
    invariant number_the_teams(team_of, team_count, pins[..group])
    invariant every earlier in 0..group {
      if pins[earlier] is some(bin) { team_in.get(bin) == team_of[earlier] }
    }

    invariant every bin, team in team_in {
      any earlier in 0..group { pins[earlier] == bin and team_of[earlier] == team }
    }

    team = if pin is some(bin) { team_in.get_or_insert(bin, team_count) } else { team_count }
    if team == team_count { team_count += 1 }
    team_of.push(team)
  }

  var members = List.filled(team_count, List<Int>())
  for group, team in team_of {
    invariant every each, listed in members { listed == members_of(team_of, each, group) }

    members[team].push(group)
  }

  Teams { members, team_of }
}

fn join_team(capacity: [Int], groups: [Group], pins: [Int?], teams: Teams, team: Int) -> Group {
  proved require pins.size == groups.size and are_teams(teams, pins)
  proved require 0 <= team < teams.members.size
  claim is_joined_team(result, capacity, groups, pins, teams, team)

  members = teams.members[team]
  sizes = List.filled_by(capacity.size + 1, measure => if measure < capacity.size {
    members.sum(member => groups[member].sizes[measure])
  } else {
    Int(pins[members[0]] is not none)
  })

  var items = List<Int>(), conflicts = List<Int>()
  for member in members {
    invariant every other in conflicts { are_in_conflict(groups, teams, team, other) }

    items.extend(groups[member].items)
    conflicts.extend(groups[member].conflicts.map(other => teams.team_of[other]))
  }

  conflicts.sort()
  conflicts.dedup()
  Group { items, sizes, conflicts }
}
