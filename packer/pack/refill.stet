// A quick way to find tighter packings, which can never show that there are none.
//
// It empties one bin into a pool, and visits the others, refilling each with the most valuable
// choice from its own groups and the pool's. A group that lingers in the pool grows in value until
// it displaces others that are easier to place. Once the pool is empty, there's one bin less.

import random
import ../common/catalog { Catalog, Load, base_value }
import ../common/draw { draw }
import ../common/knapsack { Knapsack }

// These were chosen by running bench/. They only affect how soon a packing is found.
const most_lifted = 6
const most_from_pool = 6
const draws_to_empty = 64
const draws_to_visit = 4
const visits_per_raise = 50  // Of the pool's values.
const growth = 0.1           // The largest raise, as a share of a kind's base value.

pub type Refill {
  loads: List<Load>,
  pool: List<Int> = [],
  // These undo the attempt that's under way: the bin that it emptied, and the others as they were.
  emptied: Load = [],
  originals: Map<Int, Load> = Map(),
  // What each kind is worth to a bin.
  values: List<F64>,
  visits: Int = 0,
  knapsack: Knapsack,
  rng: random.Rng,
  own_steps: Int = 0,
}

pub fn Refill.new(catalog: Catalog, take loads: List<Load>) -> Refill {
  values = catalog.kinds.map(base_value)
  Refill { loads, values, knapsack: Knapsack(catalog), rng: random.new(0) }
}

pub fn Refill.steps(self) -> Int { @own_steps + @knapsack.steps() }

// How many bins the best packing so far has.
pub fn Refill.bin_count(self) -> Int { @loads.size + Int(not @pool.is_empty()) }

pub fn Refill.best(self) -> List<Load> {
  var loads = copy @loads
  for number, load in @originals { loads[number] = load }
  if not @pool.is_empty() { loads.push(@emptied) }
  loads
}

// Carries on from a packing that was found some other way.
pub fn Refill.start_from(edit self, take loads: List<Load>) {
  @loads = loads
  @pool.clear()
  @originals.clear()
}

// Works for about this many more steps, or until the packing has only `goal` bins.
pub fn Refill.run(edit self, catalog: Catalog, goal: Int, steps: Int) {
  require goal > 0

  start = @steps()
  while @bin_count() > goal and @steps() - start < steps {
    if @pool.is_empty() {
      @emptied = @loads.swap_remove(@lightest_of(catalog, draws_to_empty))
      @pool = @emptied
    }

    @visit(catalog, @lightest_of(catalog, draws_to_visit))
    if @pool.is_empty() { @originals.clear() }

    @visits += 1
    if @visits % min(@loads.size, visits_per_raise) == 0 { @raise_pool_values(catalog) }
  }
}

fn Refill.raise_pool_values(edit self, catalog: Catalog) {
  @own_steps += @pool.size
  for kind in @pool {
    @values[kind] += growth * @rng.float() * base_value(catalog.kinds[kind])
  }
}

// Draws some bins at random, and returns the number of the lightest.
fn Refill.lightest_of(edit self, catalog: Catalog, draws: Int) -> Int {
  var lightest = 0, least = F64.infinity()
  for _ in 0..draws {
    number = @rng.below(@loads.size)
    weight = @loads[number].sum(kind => catalog.kinds[kind].weight)
    @own_steps += @loads[number].size
    if weight < least { (lightest, least) = (number, weight) }
  }

  lightest
}

fn Refill.visit(edit self, catalog: Catalog, number: Int) {
  var load = copy @loads[number]
  var offered = draw(edit load, most_lifted, edit @rng)
  lifted_value = offered.sum(kind => @values[kind])
  drawn = draw(edit @pool, most_from_pool, edit @rng)
  offered.extend(drawn)
  @own_steps += offered.size

  choice = @knapsack.choose(catalog, load, offered, @values, lifted_value) else {
    @pool.extend(drawn)
    return
  }

  load.extend(choice.taken)
  _ = @originals.get_or_insert(number, replace(edit @loads[number], load))
  @pool.extend(choice.left)
}
