// Spends a budget of steps on looking for packings with fewer bins.

import ./catalog { Catalog, Load }
import ./search { Search }

pub data Best {
  loads: List<Load>,
  // Whether a search ruled out every packing with fewer bins.
  search_finished: Bool = false,
}

// Stops at the lower bound, when a search finishes, or when the steps run out.
pub fn tighten(catalog: Catalog, take first: List<Load>, lower_bound: Int, max_steps: Int) -> Best {
  claim if result.search_finished { Search.run returned :impossible }

  var loads = first, steps_left = max_steps
  while loads.size > lower_bound and steps_left > 0 {
    var search = Search(catalog, loads.size - 1)
    match search.run(catalog, steps_left) {
      :found(tighter) => loads = tighter
      :impossible => return Best { loads, search_finished: true }
      :paused => {}
    }

    steps_left -= search.steps()
  }

  Best { loads }
}
