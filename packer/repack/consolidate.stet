// Improves a layout by small changes, which either close a bin or take moves back.

import random
import ../common/catalog { base_value }
import ./layout { Layout }
import ./patience { Patience, Shape }
import ./settle { settle }
import ./shuffle { Shuffle }
import ./site { Site }

// These were chosen by running bench/repack.stet. They only affect how good an answer is found.
const first_visits_to_close = 16
const most_visits_per_group = 100
const visits_to_trim = 24
const most_guests_to_lift = 4
const most_groups_to_recall = 3
const closing_choices = 8
const fruitless_sweeps = 30

// Closes bins within the limit on moves, until there are only `goal`, it seems to be stuck, or the
// steps run out. Returns the steps that it spent.
pub fn close_bins(
  site: Site,
  edit layout: Layout,
  goal: Int,
  max_moves: Int,
  max_steps: Int,
) -> Int {
  if layout.bins_in_use <= goal or max_steps <= 0 { return 0 }

  // The first sweep tries every bin, but displaces nothing. Later ones try harder on a few.
  var shuffle = Shuffle(site, layout), patience = Patience(), visits = 0, own_steps = 0
  while shuffle.layout.bins_in_use > goal and own_steps + shuffle.steps() < max_steps {
    own_steps += sweep_steps(site, layout)
    patience.start_sweep()
    bins = easiest_first(site, shuffle.layout, is_room_tight: visits > 0)
    is_held = bins.any(bin => not limit_allows_closing(site, shuffle.layout, bin, max_moves))
    var is_stuck = true
    for bin in bins {
      steps_left = max_steps - own_steps - shuffle.steps()
      if shuffle.layout.bins_in_use <= goal or steps_left <= 0 { break }
      if shuffle.layout.loads[bin].is_empty() { continue }
      if not limit_allows_closing(site, shuffle.layout, bin, max_moves) { continue }

      shape = Shape(site, shuffle.layout, bin)
      if not patience.allows(shape) { continue }

      // If the limit only leaves overrated bins, the steps are better spent on taking moves back.
      if not (is_held and patience.is_overrated(shape)) { is_stuck = false }
      shuffle.close(site, bin)
      if shuffle.finish(site, max_moves, visits, steps_left) {
        patience.note_success(shape)
      } else if visits > 0 {
        patience.note_failure(shape)
      }
    }

    if is_stuck or visits > most_visits_per_group * site.origins.size { break }
    visits = max(first_visits_to_close, visits + visits / 2)
  }

  layout = copy shuffle.layout
  settle(site, edit layout)
  own_steps + shuffle.steps()
}

// Takes moves back without adding to the bins, until there are only `goal`, it seems to be stuck,
// or the steps run out. Returns the steps that it spent.
pub fn trim_moves(site: Site, edit layout: Layout, goal: Int, max_steps: Int) -> Int {
  if layout.moves <= goal or max_steps <= 0 { return 0 }

  natives = site.movable_groups_by_home()
  var shuffle = Shuffle(site, layout), rng = random.new(0), fruitless = 0, own_steps = 0
  while fruitless < fruitless_sweeps
      and own_steps + shuffle.steps() < max_steps
      and shuffle.layout.moves > goal {
    own_steps += sweep_steps(site, layout)
    fruitless += 1
    closable = closing_candidates(site, shuffle.layout)
    for bin, groups in natives {
      (moves, steps_left) = (shuffle.layout.moves, max_steps - own_steps - shuffle.steps())
      if moves <= goal or steps_left <= 0 { break }

      away = groups.filter(group => shuffle.layout.gains_by_going(site, group, bin))
      if away.is_empty() { continue }
      if shuffle.layout.loads[bin].is_empty() {
        other = rng.choice(closable) else continue
        if shuffle.layout.loads[other].is_empty() { continue }
        for group in away { shuffle.lift(site, group) }
        shuffle.close(site, other)
      } else {
        guests = shuffle.layout.loads[bin].filter(group => site.items_at_home(group, bin) == 0)
        lifted = a_few(guests, most_guests_to_lift, edit rng)
          + a_few(away, most_groups_to_recall, edit rng)
        for group in lifted { shuffle.lift(site, group) }
      }

      // A change that saves nothing is kept too, since it may open the way for one that does.
      shuffle.offer(bin)
      _ = shuffle.finish(site, moves, visits_to_trim, steps_left)
      if shuffle.layout.moves < moves { fruitless = 0 }
    }
  }

  layout = copy shuffle.layout
  settle(site, edit layout)
  own_steps + shuffle.steps()
}

fn a_few(groups: [Int], most: Int, edit rng: random.Rng) -> List<Int> {
  rng.sample(groups, min(groups.size, 1 + rng.below(most)))
}

// A sweep looks at each group a few times, and sorts the bins.
fn sweep_steps(site: Site, layout: Layout) -> Int {
  2 * site.origins.sum(origin => 1 + origin.homes.size) + 10 * layout.loads.size
}

// Returns a few of the bins that look easiest to close. Those may be impossible, so it adds the
// easiest of each other shape.
fn closing_candidates(site: Site, layout: Layout) -> List<Int> {
  var bins = List<Int>(), shapes = List<Shape>()
  for bin in easiest_first(site, layout, is_room_tight: true) {
    shape = Shape(site, layout, bin)
    if bins.size < closing_choices or not shapes.any(other => other.resembles(shape)) {
      bins.push(bin)
      shapes.push(shape)
    }
  }

  bins
}

// Lists the bins that are in use and have no pins, with those that take the fewest moves to close
// first. When room is tight, a heavy load counts too, since it has to displace other groups.
fn easiest_first(site: Site, layout: Layout, is_room_tight: Bool) -> List<Int> {
  moves_per_value = (if is_room_tight { 1.0 } else { 0.001 }) / site.catalog.mean_value()
  var bins = List<(F64, Int)>()
  for bin, load in layout.loads {
    if load.is_empty() or load.any(group => site.origins[group].pin is not none) { continue }
    value = load.sum(group => base_value(site.catalog.kinds[group]))
    bins.push((F64(moves_to_close(site, layout, bin)) + moves_per_value * value, bin))
  }

  bins.sorted().map(((_, bin)) => bin)
}

fn limit_allows_closing(site: Site, layout: Layout, bin: Int, max_moves: Int) -> Bool {
  moves_to_close(site, layout, bin) <= max_moves - layout.moves
}

// A split group might go to another of its homes, so it isn't counted.
fn moves_to_close(site: Site, layout: Layout, bin: Int) -> Int {
  whole = layout.loads[bin].filter(group => site.origins[group].homes.size == 1)
  whole.sum(group => site.items_at_home(group, bin))
}
