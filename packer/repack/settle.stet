// Sends groups home until no move is needless, and no bin is added while a present one is empty.

import ../common/catalog { weight_of }
import ./layout { Layout }
import ./site { Site }

// Never adds to the moves. It doesn't add to the bins in use either, unless `may_reopen` lets any
// group go to a home that's empty.
pub fn settle(site: Site, edit layout: Layout, may_reopen: Bool = false) {
  // For each present bin, the groups that might go back to it, with the lightest last.
  var waiting = site.movable_groups_by_home()
  var added = List.filled_by(layout.loads.size - waiting.size, at => waiting.size + at)
  var agenda = Agenda(waiting.size)
  while agenda.next() is some(bin) {
    // What weighs more than the room can't fit, and stopping there keeps a long list cheap.
    var refused = List<Int>()
    while waiting[bin].last() is some(group)
        and site.catalog.kinds[group].weight
          <= weight_of(layout.spare[bin], site.catalog.capacity) {
      _ = waiting[bin].pop()
      if not layout.gains_by_going(site, group, bin) { continue }

      from = layout.bin_of[group]
      is_alone = from is some(other) and layout.loads[other].size == 1
      reopens = layout.loads[bin].is_empty()
      if not layout.accepts(site, group, bin) or (reopens and not (may_reopen or is_alone)) {
        refused.push(group)
        continue
      }

      layout.put(site, group, bin)
      if reopens { agenda.add(bin) }
      if from is some(other) { agenda.add_after_leaving(site, layout, other) }
    }

    waiting[bin].extend(refused.reversed())
    while layout.loads[bin].is_empty() and added.pop() is some(other) {
      for group in copy layout.loads[other] { layout.put(site, group, bin) }
      agenda.add(bin)
    }
  }
}

// The present bins that may be able to take a group back, in the order that they were noted.
type Agenda { bins: Deque<Int>, is_listed: List<Bool> }

fn Agenda.new(bin_count: Size) -> Agenda {
  var agenda = Agenda { bins: Deque(), is_listed: List.filled(bin_count, false) }
  for bin in 0..bin_count { agenda.add(bin) }
  agenda
}

fn Agenda.add(edit self, bin: Int) {
  if not replace(edit @is_listed[bin], true) { @bins.push_back(bin) }
}

// The bin has more room now. And if one group is left in it, that may go to a home that's empty.
fn Agenda.add_after_leaving(edit self, site: Site, layout: Layout, bin: Int) {
  if bin < site.numbers.size { @add(bin) }
  if layout.loads[bin] is [last] {
    for home in site.origins[last].homes { @add(home.bin) }
  }
}

fn Agenda.next(edit self) -> Int? {
  bin = try @bins.pop_front()
  @is_listed[bin] = false
  bin
}
