// Looks for better choices of what leaves each broken bin.
//
// Keeping the lightest groups can be far from the best: one of them may be marked apart from all
// the rest, or be the only one that's large in the measure that ran out.

import random
import ../common/draw { draw }
import ../common/knapsack { Choice, Knapsack, steps_per_choice }
import ./layout { Layout }
import ./site { Site }

// A bin that has no more groups than these is settled by one try.
const most_lifted = 8
const most_recalled = 6

// Fills each bin again, starting with the groups that are apart from the fewest of its items, and
// keeps that if it saves moves. So of two sets that are apart, each from each, the larger stays,
// which no change of a few groups would find. The layout has to have only groups that are at home.
pub fn evict_most_opposed(site: Site, edit layout: Layout) {
  kinds = site.catalog.kinds
  for bin, natives in site.movable_groups_by_home() {
    whole = natives.filter(group => site.origins[group].homes.size == 1)
    away = whole.filter(group => layout.bin_of[group] is none)
    if away.all(group => kinds[group].conflicts.is_empty()) { continue }

    (home, moves) = (whole.filter(group => layout.bin_of[group] == bin), layout.moves)
    for group in home { layout.lift(site, group) }

    // The lightest comes first in a tie.
    ranked = whole.map(group => {
      (kinds[group].conflicts.sum(other => site.items_at_home(other, bin)), -group)
    })

    for group in ranked.sorted().map(rank => -rank.1) {
      if layout.accepts(site, group, bin) { layout.put(site, group, bin) }
    }

    if layout.moves >= moves {
      for group in away { layout.lift(site, group) }
      for group in home { layout.put(site, group, bin) }
    }
  }
}

// Changes which groups are at home, in a layout that has no others, and never adds to its moves.
// Returns the steps that it spent.
pub fn evict_fewer(site: Site, edit layout: Layout, max_steps: Int) -> Int {
  kinds = site.catalog.kinds
  var knapsack = Knapsack(site.catalog), values = List.filled(kinds.size, 0.0)
  var rng = random.new(0), own_steps = 0

  // A light group is easier to place elsewhere. That breaks ties, but never outweighs a move.
  worth_of_weight = 0.5 / F64(site.catalog.capacity.size)
  for bin, natives in site.movable_groups_by_home() {
    var away = natives.filter(group => layout.gains_by_going(site, group, bin))
    var home = natives.filter(group => layout.bin_of[group] == bin)
    is_small = home.size <= most_lifted and away.size <= most_recalled
    for _ in 0..if is_small { 1 } else { natives.size } {
      if away.is_empty() or own_steps + knapsack.steps() >= max_steps { break }

      (lifted, recalled) =
        (draw(edit home, most_lifted, edit rng), draw(edit away, most_recalled, edit rng))
      for group in lifted + recalled {
        elsewhere = if lifted.has(group) { 0 } else { layout.items_staying(site, group) }
        values[group] =
          F64(site.items_at_home(group, bin) - elsewhere) + worth_of_weight * kinds[group].weight
      }

      own_steps += steps_per_choice
      kept = layout.loads[bin].filter(group => not lifted.has(group))
      to_beat = lifted.sum(group => values[group])
      choice = knapsack.choose(site.catalog, kept, lifted + recalled, values, to_beat)
        else Choice { taken: lifted, left: recalled }
      for group in choice.left {
        if layout.bin_of[group] == bin { layout.lift(site, group) }
      }

      for group in choice.taken { layout.put(site, group, bin) }
      home.extend(choice.taken)
      away.extend(choice.left)
    }
  }

  own_steps + knapsack.steps()
}
