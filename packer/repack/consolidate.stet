// Improves a layout by small changes, which either close a bin or take moves back.

import random
import ./bin_choice { BinChoice, closing_candidates }
import ./layout { Layout }
import ./settle { settle }
import ./shuffle { Shuffle }
import ./site { Site }

// These were chosen by running bench/repack.stet. They only affect how good an answer is found.
const visits_to_trim = 24
const most_guests_to_lift = 4
const most_groups_to_recall = 3
const fruitless_sweeps = 30

// Closes bins within the limit on moves, until there are only `goal`, it seems to be stuck, or the
// steps run out. Returns the steps that it spent.
pub fn close_bins(
  site: Site,
  edit layout: Layout,
  goal: Int,
  max_moves: Int,
  max_steps: Int,
) -> Int {
  if layout.bins_in_use <= goal or max_steps <= 0 { return 0 }

  var shuffle = Shuffle(site, layout), choice = BinChoice(max_moves), own_steps = 0
  while shuffle.layout.bins_in_use > goal and own_steps + shuffle.steps() < max_steps {
    own_steps += sweep_steps(site, layout)
    for bin in choice.start_sweep(site, shuffle.layout) {
      steps_left = max_steps - own_steps - shuffle.steps()
      if shuffle.layout.bins_in_use <= goal or steps_left <= 0 { break }

      shape = choice.shape_to_try(site, shuffle.layout, bin) else continue
      shuffle.close(site, bin)
      was_closed = shuffle.finish(site, max_moves, choice.effort.visits(), steps_left)
      choice.note_try(shape, was_closed)
    }

    if not choice.is_worth_another_sweep(site) { break }
    choice.try_harder()
  }

  layout = copy shuffle.layout
  settle(site, edit layout)
  own_steps + shuffle.steps()
}

// Takes moves back without adding to the bins, until there are only `goal`, it seems to be stuck,
// or the steps run out. Returns the steps that it spent.
pub fn trim_moves(site: Site, edit layout: Layout, goal: Int, max_steps: Int) -> Int {
  if layout.moves <= goal or max_steps <= 0 { return 0 }

  natives = site.movable_groups_by_home()
  var shuffle = Shuffle(site, layout), rng = random.new(0), fruitless = 0, own_steps = 0
  while fruitless < fruitless_sweeps
      and own_steps + shuffle.steps() < max_steps
      and shuffle.layout.moves > goal {
    own_steps += sweep_steps(site, layout)
    fruitless += 1
    closable = closing_candidates(site, shuffle.layout)
    for bin, groups in natives {
      (moves, steps_left) = (shuffle.layout.moves, max_steps - own_steps - shuffle.steps())
      if moves <= goal or steps_left <= 0 { break }

      away = groups.filter(group => shuffle.layout.gains_by_going(site, group, bin))
      if away.is_empty() { continue }
      if shuffle.layout.loads[bin].is_empty() {
        other = rng.choice(closable) else continue
        if shuffle.layout.loads[other].is_empty() { continue }
        for group in away { shuffle.lift(site, group) }
        shuffle.close(site, other)
      } else {
        guests = shuffle.layout.loads[bin].filter(group => site.items_at_home(group, bin) == 0)
        lifted = a_few(guests, most_guests_to_lift, edit rng)
          + a_few(away, most_groups_to_recall, edit rng)
        for group in lifted { shuffle.lift(site, group) }
      }

      // A change that saves nothing is kept too, since it may open the way for one that does.
      shuffle.offer(bin)
      _ = shuffle.finish(site, moves, visits_to_trim, steps_left)
      if shuffle.layout.moves < moves { fruitless = 0 }
    }
  }

  layout = copy shuffle.layout
  settle(site, edit layout)
  own_steps + shuffle.steps()
}

fn a_few(groups: [Int], most: Int, edit rng: random.Rng) -> List<Int> {
  rng.sample(groups, min(groups.size, 1 + rng.below(most)))
}

// A sweep looks at each group a few times, and sorts the bins.
fn sweep_steps(site: Site, layout: Layout) -> Int {
  2 * site.origins.sum(origin => 1 + origin.homes.size) + 10 * layout.loads.size
}
