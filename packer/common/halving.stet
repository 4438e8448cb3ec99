// Plans how to halve some groups again and again, so that each part has sizes that are alike.

// This many halvings bring any list down to one group.
const most_halvings = 64

// Returns the measure to sort by at each depth. A measure's share of the depths grows with the
// squares of its sizes, since one in which the groups are small seldom decides what fits.
pub fn halving_measures(capacity: [Int], groups: [[Int]]) -> List<Int> {
  var importance = List.filled(capacity.size, 0.0)
  for sizes in groups {
    for measure, size in sizes {
      if size > 0 {
        importance[measure] += (F64(size) / F64(capacity[measure])).powi(2)
      }
    }
  }

  var turns = List.filled(capacity.size, 0.5)
  List.filled_by(most_halvings, _ => {
    var next = 0
    for measure in 1..capacity.size {
      if importance[measure] / turns[measure] > importance[next] / turns[next] { next = measure }
    }

    turns[next] += 1.0
    next
  })
}
