// Tries a change to a layout: some groups are lifted into a pool, and have to find places again.
//
// As in refilling, a group that fits nowhere grows in value until it displaces others that are
// easier to place. But here a group is worth more at home, and the moves are limited.

import random
import ../common/catalog { base_value, weight_of }
import ../common/draw { draw }
import ../common/knapsack { Choice, Knapsack, steps_per_choice }
import ./layout { Layout }
import ./room_index { RoomIndex }
import ./site { Site }

// These were chosen by running bench/repack.stet. They only affect how good an answer is found.
const most_lifted = 6
const most_from_pool = 6
const draws_to_visit = 4
const revisit_chance = 0.2  // Of visiting a bin that the change has touched, and may have a gap in.
const peer_chance = 0.75    // Of passing over a bin that has none of a pooled group's peers.
const most_raises = 256     // In one change. So a longer try looks further before each raise.
const growth = 0.1          // The largest raise, as a share of a group's base value.
const home_share = 0.05     // What an item at home adds, as a share of the mean base value.

pub type Shuffle {
  pub readonly layout: Layout,
  // The bins that the pool may go to. Between changes, they're the ones in use.
  open: RoomIndex,
  pool: List<Int> = [],
  // These undo the change that's under way: where each group was, and the bins that it has touched.
  originals: Map<Int, Int> = Map(),
  touched: Set<Int> = Set(),
  // Groups that differ only in their homes share a raise, so they don't displace each other.
  first_alike: List<Int>,
  raises: List<F64>,
  home_value: F64,
  // Scratch space for what each group is worth to the bin that's being visited.
  values: List<F64>,
  knapsack: Knapsack,
  rng: random.Rng,
  own_steps: Int = 0,
}

// The layout has to have some groups, each of which is in a bin.
pub fn Shuffle.new(site: Site, take layout: Layout) -> Shuffle {
  kinds = site.catalog.kinds
  var first_alike = List.filled_by(kinds.size, group => group)
  for group in 1..kinds.size {
    (kind, before) = (kinds[group], kinds[group - 1])
    if kind.sizes == before.sizes and kind.conflicts == before.conflicts {
      first_alike[group] = first_alike[group - 1]
    }
  }

  Shuffle {
    open: RoomIndex(site, layout),
    layout,
    first_alike,
    raises: List.filled(kinds.size, 0.0),
    home_value: home_share * site.catalog.mean_value(),
    values: List.filled(kinds.size, 0.0),
    knapsack: Knapsack(site.catalog),
    rng: random.new(0),
  }
}

pub fn Shuffle.steps(self) -> Int { @own_steps + @open.steps + @knapsack.steps() }

// Puts a group into the pool, unless it's there already. It mustn't be pinned.
pub fn Shuffle.lift(edit self, site: Site, group: Int) {
  bin = @layout.bin_of[group] else return
  _ = @originals.get_or_insert(group, bin)
  @layout.lift(site, group)
  @pool.push(group)
  @offer(bin)
}

// Lifts all that's in the bin, and lets nothing back in.
pub fn Shuffle.close(edit self, site: Site, bin: Int) {
  for group in copy @layout.loads[bin] { @lift(site, group) }
  @open.remove(bin)
}

// Lets the pool use whatever room this bin has.
pub fn Shuffle.offer(edit self, bin: Int) {
  @touched.add(bin)
  @open.put(@layout, bin)
}

// Tries to place the pool within the limit on moves, and gives up after this many visits to bins or
// about this many steps. If it gives up, it puts back all that was lifted, and returns false.
pub fn Shuffle.finish(edit self, site: Site, max_moves: Int, visits: Int, steps: Int) -> Bool {
  start = @steps()
  @place_what_fits(site, @pool.take(), steps)
  for visit in 0..visits {
    steps_left = steps - (@steps() - start)
    if @pool.is_empty() or @layout.moves > max_moves or steps_left <= 0 { break }

    bin = @bin_to_visit(site) else break
    if @better_load(site, bin, max_moves) is some(choice) {
      @place_what_fits(site, @refill(site, bin, choice), steps_left)
    } else if visit % visits.ceil_div(most_raises) == 0 {
      @raise_pool_values(site)
    }
  }

  is_done = @pool.is_empty() and @layout.moves <= max_moves
  if not is_done {
    @pool.clear()
    for group, _ in @originals { @layout.lift(site, group) }
    for group, bin in @originals { @layout.put(site, group, bin) }
  }

  for group, _ in replace(edit @originals, Map()) { @raises[@first_alike[group]] = 0.0 }
  for bin in replace(edit @touched, Set()) {
    if @layout.loads[bin].is_empty() { @open.remove(bin) } else { @open.put(@layout, bin) }
  }

  is_done
}

// Sends each group home if it can, and then puts the rest, largest first, in the first bin that
// accepts them. What's left over, or isn't reached in this many steps, joins the pool.
fn Shuffle.place_what_fits(edit self, site: Site, take groups: List<Int>, steps: Int) {
  start = @steps()
  groups.sort()
  for group in groups {
    @own_steps += 1 + site.origins[group].homes.size + site.catalog.kinds[group].conflicts.size
    homes = site.origins[group].homes.filter(home => {
      @open.bins.has(home.bin) and @layout.accepts(site, group, home.bin)
    })

    if homes.max_by(home => home.items) is some(home) { @put(site, group, home.bin) }
  }

  for group in groups {
    if @layout.bin_of[group] is not none { continue }
    if @steps() - start < steps and @open.first_fit(site, @layout, group) is some(bin) {
      @put(site, group, bin)
    } else {
      @pool.push(group)
    }
  }
}

fn Shuffle.put(edit self, site: Site, group: Int, bin: Int) {
  @layout.put(site, group, bin)
  @offer(bin)
}

fn Shuffle.raise_pool_values(edit self, site: Site) {
  @own_steps += @pool.size
  for group in @pool {
    @raises[@first_alike[group]] += growth * @rng.float() * base_value(site.catalog.kinds[group])
  }
}

fn Shuffle.bin_to_visit(edit self, site: Site) -> Int? {
  if @open.bins.is_empty() { return none }
  recent = @touched.key_at(@rng.below(@touched.size))
  if @rng.chance(revisit_chance) and @open.bins.has(recent) { return recent }

  drawn = List.filled_by(draws_to_visit, _ => @open.bins.key_at(@rng.below(@open.bins.size)))
  bin = try @roomiest(site, drawn)

  // Most bins may have nothing that the pool could change places with. Drawing groups finds the
  // ones that do, however few they are.
  (first, end) = peers_of(site, @pool[@rng.below(@pool.size)])
  if @layout.loads[bin].any(group => first <= group < end) or not @rng.chance(peer_chance) {
    return bin
  }

  peers = List.filled_by(draws_to_visit, _ => first + @rng.below(end - first))
  @roomiest(site, peers.filter_map(peer => @layout.bin_of[peer])) else bin
}

fn Shuffle.roomiest(self, site: Site, bins: [Int]) -> Int? {
  bins.max_by(bin => weight_of(@layout.spare[bin], site.catalog.capacity))
}

// Returns the start and end of the run of groups that are from twice to half as large as this one.
fn peers_of(site: Site, group: Int) -> (Int, Int) {
  kinds = site.catalog.kinds
  value = base_value(kinds[group])
  first = kinds.partition_point(kind => base_value(kind) > 2.0 * value)
  (first, kinds.partition_point(kind => base_value(kind) >= value / 2.0))
}

// Offers the bin some of its own groups and some of the pool's. Returns the most valuable choice,
// if that's a gain and keeps to the limit on moves.
fn Shuffle.better_load(edit self, site: Site, bin: Int, max_moves: Int) -> Choice? {
  drawn = draw(edit @pool, most_from_pool, edit @rng)
  @pool.extend(drawn)

  // A group with a conflict for every other bin may have nowhere to go. So it isn't displaced by
  // groups that have far fewer.
  kinds = site.catalog.kinds
  drawn_conflicts = drawn.map(group => kinds[group].conflicts.size).max() else 0
  most_conflicts = max(@open.bins.size - 2, 2 * drawn_conflicts)

  // `moves` is what there would be if the bin took all that's drawn, and nothing that's lifted.
  var kept = copy @layout.loads[bin], lifted = List<Int>()
  var moves = @layout.moves - drawn.sum(group => site.items_at_home(group, bin))
  for at in reverse 0..kept.size {
    if lifted.size == most_lifted { break }
    kept.swap(at, @rng.below(at + 1))
    more = site.items_at_home(kept[at], bin)
    may_leave =
      site.origins[kept[at]].pin is none and kinds[kept[at]].conflicts.size <= most_conflicts
    if may_leave and moves + more <= max_moves {
      moves += more
      lifted.push(kept.swap_remove(at))
    }
  }

  offered = lifted + drawn
  @own_steps += steps_per_choice + kept.size + offered.size
  for group in offered {
    @values[group] = base_value(kinds[group])
      + @raises[@first_alike[group]]
      + @home_value * F64(site.items_at_home(group, bin))
  }

  to_beat = lifted.sum(group => @values[group])
  choice = try @knapsack.choose(site.catalog, kept, offered, @values, to_beat)
  staying_before = lifted.sum(group => site.items_at_home(group, bin))
  staying_after = choice.taken.sum(group => site.items_at_home(group, bin))
  if @layout.moves + staying_before - staying_after <= max_moves { choice } else { none }
}

// Gives the bin its new load, and returns the groups that were displaced.
fn Shuffle.refill(edit self, site: Site, bin: Int, choice: Choice) -> List<Int> {
  @own_steps += @pool.size
  @pool.retain(group => not choice.taken.has(group))
  waiting = @pool.size
  for group in choice.left { @lift(site, group) }
  for group in choice.taken { @put(site, group, bin) }
  @pool.split_off(waiting)
}
