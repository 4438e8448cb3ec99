import fewest_bins { Present, repack }
import ../common/present { PresentError }
import /tests/helpers/samples { in_bins, random_present, random_problem, site_of, tens }
import ./repair { repair }

test "new items that largest-first packs badly are packed well, and nothing moves" {
  site = site_of(tens([2, 4, 4, 3, 3, 3, 3, 8]), in_bins([5]))
  var layout = repair(site).layout
  expect layout.bins_in_use == 4
  _ = pack_around_stayers(site, edit layout, goal: 1, max_steps: 10_000)
  expect (layout.bins_in_use, layout.moves) == (3, 0)
}

test "it finds as few bins as there would be if all that stays were pinned" (seed: u32) {
  problem = random_problem(seed, 12)
  present = random_present(problem, seed, retires: each(false, true))
  site = site_of(problem, present) catch PresentError(_) { return }
  first = repair(site).layout
  stayers = present.placed.filter(((item, number)) => {
    site.group_of[item] is some(group)
      and first.bin_of[group] is some(bin)
      and site.numbers.get(bin) == number
  })

  var layout = copy first
  _ = pack_around_stayers(site, edit layout, goal: 1, max_steps: Int.max_value())
  expect layout.moves == first.moves
  expect layout.bins_in_use
    == repack(problem, Present { ..present, pinned: stayers.map(pair => pair.0) }).bins.size
}
