// The first packing, which is known as first-fit decreasing.

import ./catalog { Catalog, Load }
import ./open_bin { OpenBin }
import ./stock { Stock }

// Fills one bin at a time, always with the largest group that it will still accept.
pub fn pack_largest_first(catalog: Catalog) -> List<Load> {
  var stock = Stock(catalog), bin = OpenBin(catalog), loads = List<Load>()
  for largest in 0..catalog.kinds.size {
    while stock.counts[largest] > 0 {
      stock.fill(catalog, edit bin, largest)
      loads.push(bin.load)
      stock.remove(catalog, bin.load)
      bin.clear(catalog)
    }
  }

  loads
}
