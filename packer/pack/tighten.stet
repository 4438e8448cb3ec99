// Spends a budget of steps on looking for packings with fewer bins.

import ../common/catalog { Catalog, Load }
import ./refill { Refill }
import ./search { Search }
import ./two_sides { pack_in_two }

// Turns start short and double in length, so that even a small budget is shared.
const first_turn_steps = 100
const default_turn_steps = 100_000

pub data Best {
  loads: List<Load>,
  // The steps that were spent.
  steps: Int = 0,
  // Whether a search ruled out every packing with fewer bins.
  search_finished: Bool = false,
}

// Refilling is usually quicker to find a packing, but only the search can show that there's none,
// so they take turns. It stops at the lower bound, when a search finishes, or when the steps run
// out.
pub fn tighten(
  catalog: Catalog,
  take first: List<Load>,
  lower_bound: Int,
  max_steps: Int,
  turn_steps: Int = default_turn_steps,
) -> Best {
  require turn_steps > 0

  // What the search ruled out is exactly one bin fewer than the packing that's returned.
  claim if result.search_finished {
    any Search.run(finished, _, _) returned outcome {
      outcome is :impossible and finished.bin_limit == result.loads.size - 1
    }
  }

  if first.size <= lower_bound { return Best { loads: first } }
  if max_steps > 0 and lower_bound == 2 and pack_in_two(catalog) is some(loads) {
    return Best { loads }
  }

  var search = Search(catalog, first.size - 1), refill = Refill(catalog, first)
  loop {
    // Refilling stops at about twice the search's steps, even if a find cut that turn short.
    turn = min(first_turn_steps + 2 * search.steps() - refill.steps(), turn_steps)
    refill.run(catalog, lower_bound, min(turn, max_steps - refill.steps() - search.steps()))
    steps = refill.steps() + search.steps()
    if refill.bin_count() <= lower_bound or steps >= max_steps {
      return Best { loads: refill.best(), steps }
    }

    // A turn can run far over, so the search only gets the steps that it's behind by.
    search.lower_limit(catalog, refill.bin_count() - 1)
    match search.run(catalog, min(refill.steps() - search.steps(), max_steps - steps)) {
      :found(tighter) => refill.start_from(tighter)
      :impossible => return Best {
        loads: refill.best(),
        steps: refill.steps() + search.steps(),
        search_finished: true,
      }
      :paused => {}
    }
  }
}
