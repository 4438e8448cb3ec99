// Bins that can't be emptied mustn't cost the saving in the others.

import fewest_bins { repack }
import random
import ./helpers/problems { small_jobs }

// Each large job has a bin to itself.
fn bins_beside(small_bins: Int, large_jobs: List<List<Int>>, max_moves: Int) -> Int {
  var (problem, present) = small_jobs(small_bins)
  for at, sizes in large_jobs {
    present.placed.push((problem.items.size, small_bins + at))
    problem.items.push(sizes)
  }

  repacking = repack(problem, present, max_moves)
  expect repacking.moves.size <= max_moves
  repacking.bins.size
}

test "full bins don't stop the others from being merged" {
  set_time_limit(120s)
  (full, max_moves, most_bins) = each((8, 400, 78), (8, 14, 107), (200, 400, 270))
  expect bins_beside(100, List<List<Int>>.filled(full, [80, 80]), max_moves) <= most_bins
}

test "nor do large jobs that leave some room" {
  set_time_limit(120s)
  (first, second) = each((72, 72), (79, 10), (60, 60))
  expect bins_beside(100, List<List<Int>>.filled(8, [first, second]), 400) <= 78
}

test "twenty full bins don't stop a thousand from being merged" {
  set_time_limit(120s)
  expect bins_beside(1000, List<List<Int>>.filled(20, [80, 80]), 4000) <= 720
}

test "moves that are taken back from bins that are hard to empty are spent on the others" {
  set_time_limit(120s)
  var (problem, present) = small_jobs(100)
  for at in 0..600 { present.placed.push((1000 + at, 100 + at / 3)) }
  problem.items.grow_by(600, [26, 26])
  expect repack(problem, present, max_moves: 400).bins.size <= 272
}

// Why a bin can't be emptied. Its first job leaves no room for another, or is apart from all that's
// in other bins.
type Obstacle = full | lopsided | pinned | apart_alone | apart_in_a_crowd

fn jobs_with(obstacle: Obstacle, edit rng: random.Rng) -> List<List<Int>> {
  match obstacle {
    :full => [[80, 80]]
    :lopsided | :pinned => [[rng.between(79, 80), rng.between(2, 80)]]
    :apart_alone => [[rng.between(1, 8), rng.between(1, 8)]]
    :apart_in_a_crowd => List<List<Int>>.filled(10, [2, 7])
  }
}

// The seeds are fixed, since any one search may miss a saving that needs every move that's allowed.
const seeds: List<Int> = List.filled_by(24, seed => seed) + [5_599_482]

test "every 14 moves save a bin, however many others can't be emptied" {
  set_time_limit(120s)
  var rng = random.new(each(seeds))
  var (problem, present) = small_jobs(20)
  var bins = 20, loners = List<(Int, Int)>()
  for obstacle in Obstacle.all {
    is_apart = obstacle is :apart_alone | :apart_in_a_crowd
    for _ in 0..[0, 0, 1, 8, if is_apart { 12 } else { 300 }][rng.below(5)] {
      if is_apart { loners.push((problem.items.size, bins)) }
      if obstacle is :pinned { present.pinned.push(problem.items.size) }
      for sizes in jobs_with(obstacle, edit rng) {
        present.placed.push((problem.items.size, bins))
        problem.items.push(sizes)
      }

      bins += 1
    }
  }

  for (loner, home) in loners {
    for (item, bin) in present.placed {
      if bin != home { problem.apart.push((loner, item)) }
    }
  }

  saving = rng.between(1, 3)
  expect repack(problem, present, 14 * saving).bins.size <= bins - saving
}
