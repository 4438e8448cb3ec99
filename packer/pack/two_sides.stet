// Packs into two bins by following the apart pairs, since placing one group then decides the bin of
// all that's linked to it. A search that goes by size may only meet its mistake much later.

import ../common/catalog { Catalog, Load }
import ../common/open_bin { OpenBin, fits }

// It always finds a packing if the pairs allow two bins, and the sizes alone would fit in one.
pub fn pack_in_two(catalog: Catalog) -> List<Load>? {
  var first = OpenBin(catalog), second = OpenBin(catalog)
  var is_reached = List.filled(catalog.kinds.size, false)
  for start, kind in catalog.kinds {
    if is_reached[start] { continue }

    // Groups that have no conflicts aren't linked, even to others of their kind.
    pieces: List<(Load, Load)> = if kind.conflicts.is_empty() {
      List<(Load, Load)>.filled(kind.groups.size, ([start], []))
    } else {
      [linked_sides(catalog, start, edit is_reached)]
    }

    for (near, far) in pieces {
      if add_sides(catalog, edit first, near, edit second, far) { continue }
      if not add_sides(catalog, edit first, far, edit second, near) { return none }
    }
  }

  [first.load, second.load].filter(load => not load.is_empty())
}

// Divides all that's linked to this kind by whether it's an even or an odd number of pairs away.
fn linked_sides(catalog: Catalog, start: Int, edit is_reached: [Bool]) -> (Load, Load) {
  var sides = List<Load>.filled(2, [])
  var pending: List<(Int, Int)> = [(start, 0)]
  is_reached[start] = true
  while pending.pop() is some((kind, side)) {
    alternates = catalog.are_apart(kind, kind)
    for at in 0..catalog.kinds[kind].groups.size {
      sides[if alternates { (side + at) % 2 } else { side }].push(kind)
    }

    for other in catalog.kinds[kind].conflicts {
      if not replace(edit is_reached[other], true) { pending.push((other, 1 - side)) }
    }
  }

  (sides[0], sides[1])
}

// Adds each side to its bin. If that would break a capacity or a pair, it adds nothing to either.
fn add_sides(
  catalog: Catalog,
  edit first: OpenBin,
  near: Load,
  edit second: OpenBin,
  far: Load,
) -> Bool {
  (first_size, second_size) = (first.load.size, second.load.size)
  if add_each(catalog, edit first, near) and add_each(catalog, edit second, far) { return true }

  while first.load.size > first_size { _ = first.remove_last(catalog) }
  while second.load.size > second_size { _ = second.remove_last(catalog) }
  false
}

// Stops at the first group that the bin doesn't accept, and returns whether it added them all.
fn add_each(catalog: Catalog, edit bin: OpenBin, side: Load) -> Bool {
  for kind in side {
    if bin.conflicts_with(kind) or not fits(catalog.kinds[kind].sizes, bin.spare) { return false }
    bin.add(catalog, kind)
  }

  true
}
