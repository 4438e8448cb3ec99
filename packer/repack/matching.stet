// Converts between layouts and the search's packings, which only count groups of each kind.
//
// Such a packing doesn't say which bin each load is, or which of a kind's groups it has. Both are
// chosen here to keep the pins, and greedily to keep many other groups at home.

import ../common/catalog { Load }
import ./layout { Layout }
import ./plain_problem { PlainProblem }
import ./site { Home, Origin, Site, homes_from }

// A common kind is in most bins, so a load is only compared with this many for each of its kinds.
const most_bins_to_compare = 64

// Returns what's in each of the layout's bins that's in use, as the search would count it.
pub fn loads_of(site: Site, plain: PlainProblem, layout: Layout) -> List<Load> {
  var loads = List<Load>.filled(layout.loads.size, [])
  for number, kind in plain.catalog.kinds {
    for group in kind.groups {
      bin = layout.bin_of[plain.site_group(site, group)] else panic("every group is in a bin")
      loads[bin].push(number)
    }
  }

  loads.filter(load => not load.is_empty())
}

// Returns a layout that has these loads.
pub fn layout_of(site: Site, plain: PlainProblem, loads: [Load]) -> Layout {
  kinds = plain.catalog.kinds.map(kind => kind.groups.map(group => plain.site_group(site, group)))
  var layout = Layout(site), vacancies = Map<(Int, Int), Int>()
  for at, found in match_bins(site, kinds, loads) {
    bin = found else layout.add_bin(site)
    for kind in loads[at] { vacancies.increment((kind, bin)) }
  }

  // The pinned groups are in place already.
  var strays = List.filled(kinds.size, List<Int>())
  for kind, groups in kinds {
    for group in groups {
      if main_home(site.origins[group]) is some(bin) and (vacancies.get((kind, bin)) else 0) > 0 {
        vacancies[(kind, bin)] -= 1
        layout.put(site, group, bin)
      } else {
        strays[kind].push(group)
      }
    }
  }

  for (kind, bin), count in vacancies {
    for _ in 0..count {
      layout.put(site, strays[kind].pop() else panic("there's a group for each vacancy"), bin)
    }
  }

  layout
}

fn main_home(origin: Origin) -> Int? {
  origin.pin else origin.homes.max_by(home => home.items).map(home => home.bin)
}

// Returns a present bin for each load, until they run out. `kinds` has each kind's groups.
fn match_bins(site: Site, kinds: [List<Int>], loads: [Load]) -> List<Int?> {
  var matcher = Matcher(site, kinds), bins = List<Int?>.filled(loads.size, none)
  for at, load in loads {
    kind = load.first_where(each => site.origins[kinds[each][0]].pin is not none) else continue
    shared = matcher.shared_with(load)
    home = matcher.free_homes(kind).max_by(home => shared[home.bin]) else {
      panic("there's a bin for each load with pins")
    }

    bins[at] = matcher.claim_bin(home.bin)
  }

  // Close matches go first, so that a poor one doesn't take their bins.
  for least_share in [0.75, 0.5, 0.25, 0.0] {
    for at, load in loads {
      if bins[at] is not none { continue }
      best = matcher.shared_with(load).entry_list().max_by(entry => entry.value) else continue
      if F64(best.value) > least_share * F64(load.size) { bins[at] = matcher.claim_bin(best.key) }
    }
  }

  var free = List.filled_by(site.numbers.size, bin => bin).filter(bin => not matcher.is_taken[bin])
  bins.map(bin => bin else free.pop())
}

// For each kind, `homes` has the bins that its groups are in now, and how many are in each.
type Matcher { homes: List<List<Home>>, is_taken: List<Bool> }

fn Matcher.new(site: Site, kinds: [List<Int>]) -> Matcher {
  Matcher {
    homes: kinds.map(
      groups => homes_from(groups.filter_map(group => main_home(site.origins[group])))
    ),
    is_taken: List.filled(site.numbers.size, false),
  }
}

fn Matcher.claim_bin(edit self, bin: Int) -> Int {
  @is_taken[bin] = true
  bin
}

// Returns some of the kind's homes that aren't taken, and forgets those that it meets that are.
fn Matcher.free_homes(edit self, kind: Int) -> List<Home> {
  var free = List<Home>()
  while free.size < most_bins_to_compare and @homes[kind].pop() is some(home) {
    if not @is_taken[home.bin] { free.push(home) }
  }

  @homes[kind].extend(free.reversed())
  free
}

// For some bins that aren't taken, returns how many of the load's groups could stay there.
fn Matcher.shared_with(edit self, load: Load) -> Map<Int, Int> {
  var shared = Map<Int, Int>()
  for run in load.sorted().chunks_by(kind => kind) {
    for home in @free_homes(run[0]) {
      shared.get_or_insert(home.bin, 0) += min(run.size, home.items)
    }
  }

  shared
}
