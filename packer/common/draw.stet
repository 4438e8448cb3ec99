// Picks a few groups at random, for the methods that try one small change after another.

import random

// Removes and returns this many groups at random, or all of them if there aren't more.
pub fn draw(edit groups: List<Int>, count: Int, edit rng: random.Rng) -> List<Int> {
  if groups.size <= count { return groups.take() }
  List.filled_by(count, _ => groups.swap_remove(rng.below(groups.size)))
}
