// Bins that can't be emptied mustn't cost the saving in the others.

import fewest_bins { Present, Problem, repack }
import ../packer/samples { in_bins }

// Half of the small jobs' bins are out of one measure, and half are out of the other. So one can
// only be emptied if its ten jobs displace some others. Each large job has a bin to itself.
fn bins_beside(small_bins: Int, large_jobs: List<List<Int>>, max_moves: Int) -> Int {
  var problem = Problem { capacity: [80, 80], items: [] }
  for bin in 0..small_bins {
    problem.items.grow_by(10, if bin % 2 == 0 { [2, 8] } else { [8, 2] })
  }

  problem.items.extend(large_jobs)
  bins = List.filled_by(10 * small_bins, item => item / 10)
    + List.filled_by(large_jobs.size, at => small_bins + at)

  repacking = repack(problem, in_bins(bins), max_moves)
  expect repacking.moves.size <= max_moves
  repacking.bins.size
}

test "full bins don't stop the others from being merged" {
  set_time_limit(120s)
  (full, max_moves, most_bins) = each((8, 400, 78), (8, 14, 107), (200, 400, 270))
  expect bins_beside(100, List<List<Int>>.filled(full, [80, 80]), max_moves) <= most_bins
}

test "nor do large jobs that leave some room" {
  set_time_limit(120s)
  (first, second) = each((72, 72), (79, 10), (60, 60))
  expect bins_beside(100, List<List<Int>>.filled(8, [first, second]), 400) <= 78
}

test "twenty full bins don't stop a thousand from being merged" {
  set_time_limit(120s)
  expect bins_beside(1000, List<List<Int>>.filled(20, [80, 80]), 4000) <= 720
}
