// A lower bound from the sizes in one measure.
//
// The plainest bound divides the total size by the capacity. A stronger one first gives each size a
// score, in such a way that whatever fits in a bin never scores more than a full bin does. (Papers
// call that a dual feasible function.) A quick sweep proposes the best scoring that it can find,
// and a plain function that's proved sound works out the bound.

part size_bound_proofs

// More parts only help when many items share a bin, and then they seldom gain a whole bin.
const most_parts = 20

type Positive = Int where it > 0

type Rounding =
  // A size scores the whole units that it has.
  | units(Positive)
  // With a bin cut into one more than this many parts, a size scores the parts that it exceeds.
  | parts(Positive)

// Before it's rounded, a size under the threshold counts as nothing, and a size that leaves less
// room than the threshold counts as a full bin.
data Scoring { capacity: Positive, rounding: Rounding, threshold: Int }
  where 0 <= threshold <= capacity / 2

// The sizes in each bin. As a spec type it has no limits, so it covers lists that a proof builds.
pub spec data Split { bins: List<List<Int>> }

// Whether these bins hold exactly these sizes, with none over the capacity.
pub spec fn is_packing_of(bins: [List<Int>], sizes: [Int], capacity: Int) -> Bool {
  is_permutation(bins.flat_map(bin => bin), sizes) and every bin in bins { fits_in(bin, capacity) }
}

pub spec fn fits_in(bin: [Int], capacity: Int) -> Bool {
  (every size in bin { size >= 0 }) and bin.sum() <= capacity
}

// Returns a number of bins that no packing of these sizes can beat.
pub fn size_bound(sizes: [Int], capacity: Int) -> Int {
  require every size in sizes { 0 <= size <= capacity }

  claim every split: Split {
    if is_packing_of(split.bins, sizes, capacity) { result <= split.bins.size }
  }

  if capacity <= 0 { return 0 }
  bins_needed(sizes, best_scoring(sizes.sorted(), capacity))
}

fn bins_needed(sizes: [Int], scoring: Scoring) -> Int {
  require every size in sizes { size >= 0 }

  claim every split: Split {
    if is_packing_of(split.bins, sizes, scoring.capacity) { result <= split.bins.size }
  }

  var total = i128(0)
  for at, size in sizes {
    invariant total == sizes[..at].sum(each => score(each, scoring))

    total += rounded(stretched(size, scoring), scoring.rounding, scoring.capacity)
  }

  full = rounded(scoring.capacity, scoring.rounding, scoring.capacity)
  if full == 0 { return 0 }

  prove every split: Split {
    if is_packing_of(split.bins, sizes, scoring.capacity) { total <= split.bins.size * full }
  } by {
    packing_score_is_limited(split.bins, sizes, scoring)
  }

  Int((total + full - 1) / full)
}

fn stretched(size: Int, scoring: Scoring) -> Int {
  if size < scoring.threshold { return 0 }
  if size > scoring.capacity - scoring.threshold { scoring.capacity } else { size }
}

fn rounded(size: Int, rounding: Rounding, capacity: Positive) -> i128 {
  match rounding {
    :units(unit) => i128(size / unit)
    :parts(parts) => if size <= 0 { 0 } else { ((i128(parts) + 1) * size - 1) / capacity }
  }
}

// Tries each rounding with each threshold that makes a difference.
fn best_scoring(sorted: [Int], capacity: Positive) -> Scoring {
  claim result.capacity == capacity

  var best = Scoring { capacity, rounding: :units(1), threshold: 0 }, best_bound = i128(0)
  for rounding in roundings(sorted, capacity) {
    full = rounded(capacity, rounding, capacity)
    scores = sorted.map(size => rounded(size, rounding, capacity))

    // The sizes before `low` count as nothing, and those from `high` on count as full bins.
    var total = scores.sum(), low = 0, high = sorted.size, threshold = 0
    loop {
      if total > best_bound * full {
        best = Scoring { capacity, rounding, threshold }
        best_bound = (total + full - 1) / full
      }

      while low < high and sorted[low] <= threshold {
        total -= scores[low]
        low += 1
      }

      if low == high or sorted[low] > capacity / 2 { break }
      threshold = sorted[low]
      while sorted[high - 1] > capacity - threshold {
        high -= 1
        total += full - scores[high]
      }
    }
  }

  best
}

fn roundings(sorted: [Int], capacity: Positive) -> List<Rounding> {
  var found: List<Rounding> = [:units(1)]
  if sorted.first_where(size => size > 0) is some(smallest) {
    var divisor = smallest
    for size in sorted { divisor = divisor.gcd(size) }
    found.push_unique(:units(divisor))
    found.push_unique(:units(smallest))
    found.push_unique(:parts(capacity / smallest))
  }

  for parts in 1..=most_parts { found.push_unique(:parts(parts)) }
  found
}
