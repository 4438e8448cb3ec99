// Why no packing can beat the bound that a scoring gives.

part of size_bound

spec fn exact_rounded(size: Int, rounding: Rounding, capacity: Positive) -> Int {
  match rounding {
    :units(unit) => size / unit
    :parts(parts) => if size <= 0 { 0 } else { ((parts + 1) * size - 1) / capacity }
  }
}

spec fn exact_stretched(size: Int, scoring: Scoring) -> Int {
  if size < scoring.threshold { return 0 }
  if size > scoring.capacity - scoring.threshold { scoring.capacity } else { size }
}

spec fn score(size: Int, scoring: Scoring) -> Int {
  exact_rounded(exact_stretched(size, scoring), scoring.rounding, scoring.capacity)
}

// Two sizes that fit in a bin score no more apart than they do as one.
proof fn scores_add_up(a: Int, b: Int, scoring: Scoring) {
  require a >= 0, b >= 0, a + b <= scoring.capacity
  claim score(a, scoring) + score(b, scoring) <= score(a + b, scoring)

  rounding_adds_up(
    exact_stretched(a, scoring),
    exact_stretched(b, scoring),
    exact_stretched(a + b, scoring),
    scoring.rounding,
    scoring.capacity,
  )
}

proof fn rounding_adds_up(a: Int, b: Int, both: Int, rounding: Rounding, capacity: Positive) {
  require a >= 0, b >= 0, a + b <= both
  claim exact_rounded(a, rounding, capacity) + exact_rounded(b, rounding, capacity)
    <= exact_rounded(both, rounding, capacity)
}

proof fn bin_score_is_limited(bin: [Int], room: Int, scoring: Scoring) {
  require fits_in(bin, room), room <= scoring.capacity
  claim bin.sum(size => score(size, scoring)) <= score(room, scoring)

  if bin.last() is some(last) {
    bin_score_is_limited(bin[..bin.size - 1], room - last, scoring)
    scores_add_up(room - last, last, scoring)
  }
}

proof fn bins_score_is_limited(bins: [List<Int>], scoring: Scoring) {
  require every bin in bins { fits_in(bin, scoring.capacity) }
  claim bins.flat_map(bin => bin).sum(size => score(size, scoring))
    <= bins.size * score(scoring.capacity, scoring)

  if bins.last() is some(last) {
    bins_score_is_limited(bins[..bins.size - 1], scoring)
    bin_score_is_limited(last, scoring.capacity, scoring)
  }
}

proof fn packing_score_is_limited(bins: [List<Int>], sizes: [Int], scoring: Scoring) {
  claim if is_packing_of(bins, sizes, scoring.capacity) {
    sizes.sum(size => score(size, scoring)) <= bins.size * score(scoring.capacity, scoring)
  }

  if is_packing_of(bins, sizes, scoring.capacity) { bins_score_is_limited(bins, scoring) }
}
