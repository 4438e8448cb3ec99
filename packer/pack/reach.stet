// Limits how much more a bin could take from the later kinds, so that the search can drop a partial
// bin without listing its completions.

import ../common/catalog { Catalog }

// For each kind there's a row that sums up, by measure, the stock of that kind and all later ones.
pub type Reach { rows: List<Summary>, measures: Int }

// The total stops at the capacity, since no bin could take more.
data Summary { total: Int, smallest: Int, largest: Int }

pub fn Reach.new(catalog: Catalog) -> Reach {
  measures = catalog.capacity.size
  nothing = Summary { total: 0, smallest: Int.max_value(), largest: 0 }
  Reach { rows: List.filled((catalog.kinds.size + 1) * measures, nothing), measures }
}

// Brings the rows from this kind on up to date with the stock's counts.
pub fn Reach.update(edit self, catalog: Catalog, counts: [Int], from: Int) {
  for kind in reverse from..counts.size {
    for measure, size in catalog.kinds[kind].sizes {
      later = @rows[(kind + 1) * @measures + measure]
      @rows[kind * @measures + measure] = if counts[kind] == 0 {
        later
      } else {
        Summary {
          total: Int(min(i128(size) * counts[kind] + later.total, i128(catalog.capacity[measure]))),
          smallest: min(size, later.smallest),
          largest: max(size, later.largest),
        }
      }
    }
  }
}

// Sets `least` to room that's sure to stay spare, whatever is added from this kind and later ones.
pub fn Reach.least_spare(self, spare: [Int], kind: Int, edit least: [Int]) {
  row = @rows[kind * @measures..(kind + 1) * @measures]
  var most_groups = Int.max_value()
  for measure, summary in row {
    if summary.smallest > 0 {
      most_groups = min(most_groups, spare[measure] / summary.smallest)
    }
  }

  for measure, summary in row {
    most_added = Int(min(i128(most_groups) * summary.largest, i128(summary.total)))
    least[measure] = max(spare[measure] - most_added, 0)
  }
}
