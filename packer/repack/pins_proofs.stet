// How any valid assignment that keeps the pins is also one of the joined groups.

part of pins

spec fn are_teams(teams: Teams, pins: [Int?]) -> Bool {
  number_the_teams(teams.team_of, teams.members.size, pins)
    and every team, members in teams.members {
      members.size > 0 and members == members_of(teams.team_of, team, pins.size)
    }
}

// Each team has a group, and two groups are only in the same team if they have the same pin.
spec fn number_the_teams(team_of: [Int], team_count: Int, pins: [Int?]) -> Bool {
  team_of.size == pins.size
    and (every team in team_of { 0 <= team < team_count })
    and (every team in 0..team_count { team_of.has(team) })
    and every one, pin in pins {
      every other in 0..pins.size {
        (team_of[one] == team_of[other])
          == (one == other or (pin is not none and pin == pins[other]))
      }
    }
}

// The groups before `end` that are in this team.
spec fn members_of(team_of: [Int], team: Int, end: Int) -> List<Int> {
  range_list(0, end).filter(group => team_of.get(group) == team)
}

// Whether a member of one team has a conflict with a member of the other.
spec fn are_in_conflict(groups: [Group], teams: Teams, one: Int, other: Int) -> Bool {
  any member, group in groups {
    teams.team_of.get(member) == one
      and any rival in group.conflicts { teams.team_of.get(rival) == other }
  }
}

spec fn is_joined_team(
  joined: Group,
  capacity: [Int],
  groups: [Group],
  pins: [Int?],
  teams: Teams,
  team: Int,
) -> Bool {
  members = teams.members[team]
  joined.sizes.size == capacity.size + 1
    and (every measure in 0..capacity.size {
      joined.sizes[measure] == members.sum(member => size_at(groups, member, measure))
    })
    and joined.sizes[capacity.size] == Int(pins[members[0]] is not none)
    and every other in joined.conflicts { are_in_conflict(groups, teams, team, other) }
}

// Puts each team where its first member is.
spec fn by_teams(assignment: Assignment, teams: Teams) -> Assignment {
  Assignment {
    bin_of: teams.members.map(members => assignment.bin_of.get(members.first() else -1) else -1),
    bin_count: assignment.bin_count,
  }
}

proof fn joining_keeps_it_valid(
  assignment: Assignment,
  capacity: [Int],
  groups: [Group],
  pins: [Int?],
  teams: Teams,
  joined: [Group],
) {
  require pins.size == groups.size, are_teams(teams, pins), joined.size == teams.members.size
  require every team, group in joined { is_joined_team(group, capacity, groups, pins, teams, team) }
  require assignment.is_valid(capacity, groups), assignment.keeps_pins(pins)
  claim by_teams(assignment, teams).is_valid(capacity + [1], joined)

  together = by_teams(assignment, teams)
  prove every team, members in teams.members {
    0 <= members[0] < groups.size and teams.team_of[members[0]] == team
  }

  prove every group, team in teams.team_of { together.bin_of[team] == assignment.bin_of[group] }
  prove every group in joined {
    every size in group.sizes { size >= 0 }
  }

  prove every bin in 0..assignment.bin_count {
    every measure in 0..capacity.size {
      together.load(joined, bin, measure) == assignment.load(groups, bin, measure)
    }
  } by {
    prove every team in 0..joined.size {
      size_at(joined, team, measure) == share_of(groups, teams, team, measure)
    }

    loads_are_the_same(assignment, together, groups, teams, joined, bin, measure)
  }

  prove every bin in 0..assignment.bin_count { together.load(joined, bin, capacity.size) <= 1 } by {
    one_pin_fills_a_bin(together, joined, bin, capacity.size, joined.size)
  }
}

spec fn share_of(groups: [Group], teams: Teams, team: Int, measure: Int) -> Int {
  range_list(0, groups.size).sum(group => {
    if teams.team_of.get(group) == team { size_at(groups, group, measure) } else { 0 }
  })
}

// Adding up a bin team by team gives the same load as adding it up group by group.
proof fn loads_are_the_same(
  assignment: Assignment,
  together: Assignment,
  groups: [Group],
  teams: Teams,
  joined: [Group],
  bin: Int,
  measure: Int,
) {
  require teams.team_of.size == groups.size
  require every group, team in teams.team_of {
    0 <= team < joined.size and together.bin_of.get(team) == assignment.bin_of.get(group)
  }

  require every team in 0..joined.size {
    size_at(joined, team, measure) == share_of(groups, teams, team, measure)
  }

  claim together.load(joined, bin, measure) == assignment.load(groups, bin, measure)

  (rows, columns) = (range_list(0, joined.size), range_list(0, groups.size))
  prove every group in columns {
    rows.sum(team => cell(together, groups, teams, bin, measure, team, group))
      == if assignment.bin_of.get(group) == bin { size_at(groups, group, measure) } else { 0 }
  } by {
    sum_differs_at(
      rows,
      teams.team_of[group],
      team => cell(together, groups, teams, bin, measure, team, group),
      _ => 0,
    )
  }

  sum_by_rows_or_columns(
    rows,
    columns,
    (team, group) => cell(together, groups, teams, bin, measure, team, group),
    team => if together.bin_of.get(team) == bin { size_at(joined, team, measure) } else { 0 },
    group => if assignment.bin_of.get(group) == bin { size_at(groups, group, measure) } else { 0 },
  )
}

// What the group adds to the bin's load by being in this team.
spec fn cell(
  together: Assignment,
  groups: [Group],
  teams: Teams,
  bin: Int,
  measure: Int,
  team: Int,
  group: Int,
) -> Int {
  is_counted = teams.team_of.get(group) == team and together.bin_of.get(team) == bin
  if is_counted { size_at(groups, group, measure) } else { 0 }
}

// `extra` is the extra measure. This covers the first `count` of the groups.
proof fn one_pin_fills_a_bin(
  together: Assignment,
  joined: [Group],
  bin: Int,
  extra: Int,
  count: Int,
) {
  require 0 <= count <= joined.size == together.bin_of.size
  require every team in 0..joined.size { 0 <= size_at(joined, team, extra) <= 1 }
  require every one in 0..joined.size {
    every other in 0..one {
      if size_at(joined, one, extra) == 1 and size_at(joined, other, extra) == 1 {
        together.bin_of[one] != together.bin_of[other]
      }
    }
  }

  decreases count
  claim range_list(0, count).sum(team => {
    if together.bin_of.get(team) == bin { size_at(joined, team, extra) } else { 0 }
  })
    == Int(any team in 0..count {
      together.bin_of[team] == bin and size_at(joined, team, extra) == 1
    })

  if count > 0 { one_pin_fills_a_bin(together, joined, bin, extra, count - 1) }
}
