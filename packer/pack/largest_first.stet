// The first packing, which is known as first-fit decreasing.

import ../common/catalog { Catalog, Load }
import ../common/open_bin { OpenBin, fits }
import ../common/size_index { SizeIndex }

// Fills one bin at a time, always with the largest group that it will still accept. The bins that
// are already started come first, and each keeps its load at the front.
pub fn pack_largest_first(catalog: Catalog, started: [Load] = []) -> List<Load> {
  var left = SizeIndex(catalog), bin = OpenBin(catalog), loads = List<Load>()
  for load in started {
    for kind in load { left.remove(kind, 1) }
  }

  while loads.size < started.size or not left.is_empty() {
    if started.get(loads.size) is some(load) { bin.add_all(catalog, load) }
    left.start_pass()
    while left.next_fit(bin.spare) is some(kind) {
      sizes = catalog.kinds[kind].sizes
      while left.counts[kind] > 0 and not bin.conflicts_with(kind) and fits(sizes, bin.spare) {
        bin.add(catalog, kind)
        left.remove(kind, 1)
      }
    }

    loads.push(bin.load)
    bin.clear(catalog)
  }

  loads
}
