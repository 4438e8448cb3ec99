// The groups and the bins that they're in now, which is all that stays fixed during a repacking.
//
// From here on, groups are numbered largest first, and present bins from 0 with no gaps. A group's
// homes are the present bins of its items, so a new group has none, and a split one has several.
// A retired bin is left out of those, so nothing can be put in it, and its items always move.

import ../common/catalog { Catalog }
import ../common/groups { Group }
import ../common/open_bin { fits }
import ../common/present { Present, PresentError }
import ../common/problem { Problem }

pub data Site {
  // Has a kind for each group, whose number is the group's.
  catalog: Catalog,
  // Each item's group, unless it's unplaceable.
  group_of: List<Int?>,
  origins: List<Origin>,
  // The caller's number for each present bin that isn't retired, in ascending order.
  numbers: List<Int>,
  // The caller's numbers for the retired bins.
  retired: Set<Int>,
}

// Where a group is now.
pub data Origin {
  // In ascending order of their bins.
  homes: List<Home>,
  // How many of its items have a present bin, even a retired one.
  placed: Int,
  // The bin that it has to stay in.
  pin: Int? = none,
}

// The most of its items that any one bin has.
pub fn Origin.most_at_home(self) -> Int { @homes.map(home => home.items).max() else 0 }

// `items` is how many of a group's items are in the bin.
pub data Home { bin: Int, items: Int }

// `starts` has each item's present bin. It fails if the sizes or pairs rule out a pin.
pub fn Site.new(problem: Problem, groups: [Group], present: Present, starts: [Int?]) -> Site
    fails PresentError {
  proved require present.is_well_formed(problem.items.size)
  claim if fails PresentError(error) { present.has_mistake(problem.items.size, error) }

  retired = Set.of(present.retired)
  in_service =
    starts.map(start => if start is some(number) and retired.has(number) { none } else { start })
  var numbers = in_service.filter_map(start => start).sorted()
  numbers.dedup()
  bins =
    in_service.map(start => start.map(number => numbers.partition_point(each => each < number)))

  catalog = Catalog.with_one_group_each(problem.capacity, groups)
  var group_of = List<Int?>.filled(problem.items.size, none), origins = List<Origin>()
  for group, kind in catalog.kinds {
    items = groups[kind.groups[0]].items
    for item in items { group_of[item] = group }
    homes = homes_from(items.filter_map(item => bins[item]))
    origins.push(Origin { homes, placed: items.count(item => starts[item] is not none) })
  }

  var site = Site { catalog, group_of, origins, numbers, retired }
  site.add_pins(present.pinned, bins)
  site
}

// Counts how often each bin is listed.
pub fn homes_from(bins: [Int]) -> List<Home> {
  bins.sorted().chunks_by(bin => bin).map(run => Home { bin: run[0], items: run.size })
}

fn Site.add_pins(edit self, pinned: [Int], bins: [Int?]) fails PresentError {
  var spare = List.filled(@numbers.size, @catalog.capacity)
  for item in pinned {
    bin = bins[item] else panic("a pinned item has a present bin that isn't retired")
    group = @group_of[item] else fail :unplaceable_item_pinned(item)
    if @origins[group].pin is some(pin) {
      if pin != bin { fail :group_pinned_in_two_bins(item) }
      continue
    }

    kind = @catalog.kinds[group]
    if not fits(kind.sizes, spare[bin]) { fail :pins_over_capacity(item) }
    if kind.conflicts.any(other => @origins[other].pin == bin) { fail :pins_marked_apart(item) }
    for measure, size in kind.sizes { spare[bin][measure] -= size }
    @origins[group].pin = bin
  }
}

// Returns the groups in the site's order, with the site's numbers for their conflicts.
pub fn Site.groups(self) -> List<Group> {
  var groups =
    @catalog.kinds.map(kind => Group { items: [], sizes: kind.sizes, conflicts: kind.conflicts })
  for item, found in @group_of {
    if found is some(group) { groups[group].items.push(item) }
  }

  groups
}

// How many of the group's items are in this bin now, and so needn't move if it ends there.
pub fn Site.items_at_home(self, group: Int, bin: Int) -> Int {
  homes = @origins[group].homes
  at = homes.partition_point(home => home.bin < bin)
  if homes.get(at) is some(home) and home.bin == bin { home.items } else { 0 }
}

// For each present bin, returns the groups that have an item in it and no pin, largest first.
pub fn Site.movable_groups_by_home(self) -> List<List<Int>> {
  var groups = List.filled(@numbers.size, List<Int>())
  for group, origin in @origins {
    if origin.pin is none {
      for home in origin.homes { groups[home.bin].push(group) }
    }
  }

  groups
}
