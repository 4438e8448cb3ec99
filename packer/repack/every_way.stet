// Tries every way to place the groups, when only a few of them can move. Small changes usually find
// the best answer to such a problem too, but not always.

import ./layout { Layout }
import ./settle { settle }
import ./site { Site }

// The ways multiply with each group, so more groups or steps than these would seldom help.
const most_groups = 16
const most_steps = 20_000_000

// Moves over the limit come first, and then bins, and then moves. Less is better.
type Score = (Int, Int, Int)

type Trial {
  layout: Layout,
  max_moves: Int,
  least_bins: Int,
  // The groups that have no pin, largest first.
  groups: List<Int>,
  // For each bin, the last of those groups that has it as a home, or -1.
  last_native: List<Int>,
  best_score: Score,
  // A bin for each of the groups, once there's a way that beats the first score.
  best_bins: List<Int?> = [],
  steps_left: Int,
}

// Replaces the layout with the best one that it finds. None that's as good has under `least_bins`.
pub fn try_every_way(
  site: Site,
  edit layout: Layout,
  least_bins: Int,
  max_moves: Int,
  max_steps: Int,
) {
  groups = List
    .filled_by(site.origins.size, group => group)
    .filter(group => site.origins[group].pin is none)
  if groups.size > most_groups { return }

  var start = Layout(site)
  for _ in groups { _ = start.add_bin(site) }
  var last_native = site.movable_groups_by_home().map(natives => natives.last() else -1)
  last_native.grow_to(start.loads.size, -1)

  var trial = Trial {
    layout: start,
    max_moves,
    least_bins,
    groups,
    last_native,
    best_score: (max(layout.moves, max_moves), layout.bins_in_use, layout.moves),
    steps_left: min(max_steps, most_steps),
  }

  trial.extend(site, groups, groups.sum(group => site.origins[group].most_at_home()))
  if trial.best_bins.is_empty() { return }

  layout = trial.layout
  for at, bin in trial.best_bins {
    layout.put(site, groups[at], bin else panic("the best way has a bin for each group"))
  }

  settle(site, edit layout)
}

// Tries each way to place the groups that are left, of whose items at most `could_stay` can stay.
fn Trial.extend(edit self, site: Site, left: [Int], could_stay: Int) {
  decreases left.size

  moves = @layout.moves - could_stay
  score = (max(moves, @max_moves), max(@layout.bins_in_use, @least_bins), moves)
  if score >= @best_score { return }

  group = left.first() else {
    @best_score = score
    @best_bins = @groups.map(each => @layout.bin_of[each])
    return
  }

  // Empty bins that are home to none of the groups that are left are all alike.
  var has_tried_blank = false
  later_could_stay = could_stay - site.origins[group].most_at_home()
  for bin in 0..@layout.loads.size {
    if @steps_left <= 0 { return }

    @steps_left -= 1
    is_blank = @layout.loads[bin].is_empty() and @last_native[bin] < group
    if (is_blank and has_tried_blank) or not @layout.accepts(site, group, bin) { continue }
    if is_blank { has_tried_blank = true }

    @layout.put(site, group, bin)

    // allow(deep-input): each level takes a later group, and there are at most 16.
    @extend(site, left[1..], later_could_stay)
    @layout.lift(site, group)
  }
}
