// A lower bound from a clique: a set of groups of which no two can share a bin, whether they're
// marked apart or just too large. Cliques are grown greedily, so there may be a larger one.

import ../common/catalog { Catalog }
import ../common/size_index { SizeIndex }

// Growing one seed may look up every conflict, so a large problem has no time to try them all.
const base_lookups = 10_000_000
const lookups_per_conflict = 10

// Returns the numbers of a clique's groups.
pub fn find_clique(catalog: Catalog) -> List<Int> {
  by_size = grow_clique(catalog, [])
  marked = largest_marked_clique(catalog)
  if marked.is_empty() { return by_size }

  by_pairs = grow_clique(catalog, marked)
  if by_pairs.size > by_size.size { by_pairs } else { by_size }
}

// Grows a clique from the favorite kinds and then from the largest.
fn grow_clique(catalog: Catalog, favorites: [Int]) -> List<Int> {
  var candidates = SizeIndex(catalog), clique = List<Int>()
  for member in favorites + List.filled_by(catalog.kinds.size, kind => kind) {
    if candidates.counts[member] == 0 { continue }

    sizes = catalog.kinds[member].sizes
    room = List.filled_by(sizes.size, measure => catalog.capacity[measure] - sizes[measure])
    candidates.start_pass()
    while candidates.next_fit(room) is some(kind) {
      if not catalog.are_apart(member, kind) { candidates.remove_kind(kind) }
    }

    // If the member's own kind wasn't ruled out, then each of its groups needs a bin.
    clique.extend(catalog.kinds[member].groups[..max(1, candidates.counts[member])])
    candidates.remove_kind(member)
  }

  clique
}

// Returns kinds that are all marked apart from each other. Growing by size would miss small ones.
fn largest_marked_clique(catalog: Catalog) -> List<Int> {
  degrees = catalog.kinds.map(kind => kind.conflicts.sum(other => catalog.kinds[other].groups.size))
  seeds = List.filled_by(degrees.size, kind => kind).filter(kind => degrees[kind] > 0)

  var best = List<Int>(), best_size = 0, was_tried = List.filled(degrees.size, false)
  var lookups_left =
    base_lookups + lookups_per_conflict * catalog.kinds.sum(kind => kind.conflicts.size)
  for seed in seeds.sorted_by(kind => -degrees[kind]) {
    if lookups_left <= 0 { break }
    if was_tried[seed] or degrees[seed] < best_size { continue }

    var candidates = catalog.kinds[seed].conflicts.sorted_by(kind => degrees[kind])
    candidates.push(seed)
    var members = List<Int>(), size = 0
    while candidates.pop() is some(member) {
      members.push(member)
      was_tried[member] = true
      size += if catalog.are_apart(member, member) { catalog.kinds[member].groups.size } else { 1 }
      lookups_left -= candidates.size
      candidates.retain(kind => kind != member and catalog.are_apart(member, kind))
    }

    if size > best_size { (best, best_size) = (members, size) }
  }

  best
}
