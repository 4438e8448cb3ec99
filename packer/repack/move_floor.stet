// The fewest moves that a number of bins could take, which tells the search when to stop trying.

import ./site { Site }

// The nth of `totals` is for closing n present bins. There's none for more than could be closed.
pub type MoveFloor { present_bins: Int, totals: List<Int> }

// A split group has to leave all but one of its homes, and the others have to leave a closed bin.
// An item in a retired bin moves in any case.
pub fn MoveFloor.new(site: Site) -> MoveFloor {
  var costs = List<Int?>.filled(site.numbers.size, 0), total = 0
  for origin in site.origins {
    if origin.pin is some(bin) { costs[bin] = none }
    total += origin.placed - origin.most_at_home()
    if origin.homes is [home] {
      costs[home.bin] = costs[home.bin].map(cost => cost + home.items)
    }
  }

  var totals: List<Int> = [total]
  for cost in costs.filter_map(cost => cost).sorted() {
    total += cost
    totals.push(total)
  }

  MoveFloor { present_bins: site.numbers.size, totals }
}

// No layout with this many bins has fewer moves. There has to be a bin for each that has pins.
pub fn MoveFloor.moves_for(self, bins: Int) -> Int { @totals[max(@present_bins - bins, 0)] }

// No layout with this many moves has fewer bins. There has to be one that has no more moves.
pub fn MoveFloor.bins_for(self, moves: Int) -> Int {
  @present_bins - (@totals.partition_point(total => total <= moves) - 1)
}
