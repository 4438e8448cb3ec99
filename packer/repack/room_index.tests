import ../common/present { PresentError }
import /tests/helpers/samples { random_present, random_problem, site_of }
import ./repair { repair }

test "it finds the first of its bins that accepts a group, as bins come and go" (seed: u32) {
  problem = random_problem(seed, 40)
  site = site_of(problem, random_present(problem, seed)) catch PresentError(_) { return }
  var layout = repair(site).layout
  var index = RoomIndex(site, layout)
  for group in 0..site.origins.size {
    from = layout.bin_of[group] else panic("every group is in a bin")
    layout.lift(site, group)
    if group % 3 == 0 { index.remove(from) } else { index.put(layout, from) }

    first =
      index.bin_at.first_where(bin => index.bins.has(bin) and layout.accepts(site, group, bin))
    expect index.first_fit(site, layout, group) == first
  }
}
