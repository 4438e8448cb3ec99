// The exhaustive search for a packing in a given number of bins, which is known as bin completion.
//
// The largest group that's left has to go somewhere, so it opens the next bin. The search tries
// each way to complete that bin, fullest first, and backs up when the bins so far have wasted more
// room than the total can spare. It keeps its own stack, so it can pause, and go as deep as it
// needs to.

import ../common/catalog { Catalog, Load, weight_of }
import ../common/open_bin { OpenBin, fits }
import ./dominance { is_dominated }
import ./reach { Reach }
import ./stock { Stock }

// A bin can have too many completions to list, so they're found and sorted a batch at a time.
const default_batch_steps = 10_000

// Remembering a load that failed only saves time, so a long search stops before it fills memory.
const most_groups_to_remember = 1_000_000

// Every level keeps the rest of its batch, and the load that it had reached. Once those have this
// many numbers in all, a batch stops at its first completion, so a deep search can't fill memory.
const most_numbers_in_levels = 2_000_000

pub type Search {
  pub readonly bin_limit: Int,
  batch_steps: Int,
  stock: Stock,
  // These three are scratch space for finding a batch, and the bin is empty between batches.
  bin: OpenBin,
  reach: Reach,
  least_spare: List<Int>,
  // The bins that are closed, and one level for each of those and for the next.
  closed: List<Completion> = [],
  levels: List<Level> = [],
  // How much more room the bins may leave empty, in each measure.
  slack: List<i128>,
  // The loads that failed at a level that's still open. They'd fail as a later bin too, since the
  // order of the bins makes no difference.
  refuted: Set<Load> = Set(),
  // How many more groups the loads in `refuted` may have.
  memory_left: Int = most_groups_to_remember,
  // How many more numbers the levels' `untried` and `progress` may have.
  room_for_levels: Int = most_numbers_in_levels,
  own_steps: Int = 0,
}

data Completion { load: Load, spare: List<Int> }

fn Completion.number_count(self) -> Int { @load.size + @spare.size }

// The choices for one bin. Its completions are found depth first, with larger groups first.
data Level {
  largest: Int,
  progress: Progress = :not_started,
  // What's left of the latest batch, with the best last.
  untried: List<Completion> = [],
  // The loads that this level has added to `refuted`.
  failed: List<Load> = [],
}

type Progress = not_started | reached(Load) | done

fn Progress.number_count(self) -> Int {
  if self is :reached(load) { load.size } else { 0 }
}

fn Level.number_count(self) -> Int {
  @progress.number_count() + @untried.sum(completion => completion.number_count())
}

pub type Outcome = found(List<Load>) | impossible | paused

pub fn Search.new(
  catalog: Catalog,
  bin_limit: Int,
  batch_steps: Int = default_batch_steps,
) -> Search {
  require not catalog.kinds.is_empty(), bin_limit > 0, batch_steps > 0

  slack = List.filled_by(catalog.capacity.size, measure => {
    total = catalog.kinds.sum(kind => i128(kind.sizes[measure]) * kind.groups.size)
    i128(catalog.capacity[measure]) * bin_limit - total
  })

  levels: List<Level> = [Level { largest: 0 }]
  Search {
    bin_limit,
    batch_steps,
    stock: Stock(catalog),
    bin: OpenBin(catalog),
    reach: Reach(catalog),
    least_spare: List.filled(slack.size, 0),
    levels,
    slack,
  }
}

pub fn Search.steps(self) -> Int { @own_steps + @stock.steps + @bin.steps }

// From now on, only looks for packings with at most this many bins. Whatever was ruled out for more
// bins is ruled out for fewer, so the search carries on from where it is.
pub fn Search.lower_limit(edit self, catalog: Catalog, bin_limit: Int) {
  require 0 <= bin_limit <= @bin_limit

  for measure, limit in catalog.capacity {
    @slack[measure] -= i128(limit) * (@bin_limit - bin_limit)
  }

  @bin_limit = bin_limit
}

// Searches for about this many more steps. After it finds a packing, it looks for a tighter one.
pub fn Search.run(edit self, catalog: Catalog, steps: Int) -> Outcome {
  start = @steps()
  while @steps() - start < steps {
    depth = @levels.size - 1
    if @is_at_dead_end() {
      if depth == 0 { return :impossible }
      @back_up(catalog)
    } else if @levels[depth].untried.pop() is some(completion) {
      @room_for_levels += completion.number_count()
      @close_bin(catalog, completion)
      largest = @largest_left(@levels[depth].largest)
      @levels.push(Level { largest })
      if largest == catalog.kinds.size {
        @own_steps += @closed.size
        @lower_limit(catalog, @closed.size - 1)
        return :found(@closed.map(bin => bin.load))
      }
    } else {
      @find_batch(catalog, depth)
    }
  }

  :paused
}

fn Search.is_at_dead_end(self) -> Bool {
  level = @levels[@levels.size - 1]
  @closed.size >= @bin_limit
    or @slack.any(room => room < 0)
    or (level.untried.is_empty() and level.progress is :done)
}

// Returns the first kind that's in stock, or the number of kinds if none is.
fn Search.largest_left(edit self, from: Int) -> Int {
  var kind = from
  while kind < @stock.counts.size and @stock.counts[kind] == 0 { kind += 1 }
  @own_steps += kind - from
  kind
}

fn Search.close_bin(edit self, catalog: Catalog, take completion: Completion) {
  @own_steps += completion.load.size
  @stock.remove(catalog, completion.load)
  for measure, room in completion.spare { @slack[measure] -= room }
  @closed.push(completion)
}

// Gives up on the last level, and so on the bin that led to it.
fn Search.back_up(edit self, catalog: Catalog) {
  level = @levels.pop() else panic("the search has a level to give up on")
  @room_for_levels += level.number_count()
  for load in level.failed {
    _ = @refuted.swap_remove(load)
    @memory_left += load.size
  }

  completion = @closed.pop() else panic("every level but the first follows a closed bin")
  @stock.put_back(catalog, completion.load)
  for measure, room in completion.spare { @slack[measure] += room }
  if completion.load.size <= @memory_left {
    @memory_left -= completion.load.size
    @refuted.add(completion.load)
    @levels[@levels.size - 1].failed.push(completion.load)
  }
}

fn Search.find_batch(edit self, catalog: Catalog, depth: Int) {
  largest = @levels[depth].largest
  @reach.update(catalog, @stock.counts, largest)
  @own_steps += catalog.kinds.size - largest

  var batch = List<Completion>()
  if @levels[depth].progress is :reached(load) {
    @bin.add_all(catalog, load)
  } else {
    @complete_bin(catalog, largest, edit batch)
  }

  // Each pass drops the last group, and tries later kinds in its place. The first group stays.
  start = @steps()
  while @bin.load.size > 1 and @steps() - start < @batch_steps {
    if @room_for_levels <= 0 and not batch.is_empty() { break }

    @own_steps += 1
    dropped = @bin.remove_last(catalog)
    kind = @stock.first_fit(catalog, @bin, dropped + 1) else continue
    if @could_fill_up(catalog, dropped, kind) { @complete_bin(catalog, kind, edit batch) }
  }

  // Of two that are as full, the one with larger groups leaves the easier ones for later.
  batch.sort_by(completion => weight_of(completion.spare, catalog.capacity))
  batch.reverse()
  @levels[depth].untried = batch

  progress: Progress = if @bin.load.size > 1 { :reached(@bin.load) } else { :done }
  @room_for_levels += @levels[depth].progress.number_count() - progress.number_count()
  @levels[depth].progress = progress
  @bin.clear(catalog)
}

// Adds a group of this kind and then all that still fit, and notes the bin if it's worth trying.
fn Search.complete_bin(edit self, catalog: Catalog, kind: Int, edit batch: List<Completion>) {
  @bin.add(catalog, kind)
  @stock.fill(catalog, edit @bin, kind)
  if @is_worth_trying(catalog) {
    completion = Completion { load: @bin.load, spare: @bin.spare }
    @room_for_levels -= completion.number_count()
    batch.push(completion)
  }
}

// Whether groups of this kind and later ones might complete the bin in a way that's worth trying.
fn Search.could_fill_up(edit self, catalog: Catalog, dropped: Int, kind: Int) -> Bool {
  @own_steps += 1
  @reach.least_spare(@bin.spare, kind, edit @least_spare)

  // A bin that's sure to have room for the group that was just dropped is dominated.
  left_out = catalog.kinds[dropped]
  if left_out.conflicts.is_empty() and fits(left_out.sizes, @least_spare) { return false }
  @can_waste(@least_spare)
}

fn Search.is_worth_trying(edit self, catalog: Catalog) -> Bool {
  if not @can_waste(@bin.spare) { return false }

  @own_steps += @bin.load.size
  not @refuted.has(@bin.load) and not is_dominated(catalog, edit @stock, @bin)
}

fn Search.can_waste(self, spare: [Int]) -> Bool {
  for measure, room in spare {
    if room > @slack[measure] { return false }
  }

  true
}
