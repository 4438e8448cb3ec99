// Decides which bins to try to close, in what order, how hard, and when to give up.
//
// A sweep goes through the bins from the easiest. The first tries every bin that the limit allows,
// but displaces nothing. Later ones try harder and harder on a few.
//
// Any number of bins may look easy and yet be impossible to empty, such as those with one large
// group. They tend to resemble each other, so failures only make it give up on bins like them.

import ../common/catalog { base_value }
import ./layout { Layout }
import ./site { Site }

// These were chosen by running bench/repack.stet. They only affect how good an answer is found.
const first_visits = 16
const most_visits_per_group = 100
const most_failures = 8   // With bins of one shape, in a sweep.
const least_failures = 2  // The same, once `most_failures` tries in a row have failed.
const closing_choices = 8

// How hard a try works to place the groups of the bin that it closes.
pub type Effort =
  // They only go where there's room already.
  | fill_gaps
  // They may displace other groups, in this many visits to bins.
  | displace(visits: Int)

pub fn Effort.visits(self) -> Int {
  if self is :displace(visits) { visits } else { 0 }
}

pub type BinChoice {
  max_moves: Int,
  pub readonly effort: Effort = :fill_gaps,
  patience: Patience = Patience(),
  // Whether this sweep began with a bin that takes more moves to close than the limit has left.
  is_short_of_moves: Bool = false,
  // Whether it has tried a bin that a harder try might close.
  has_hope: Bool = false,
}

pub fn BinChoice.new(max_moves: Int) -> BinChoice { BinChoice { max_moves } }

// Returns the bins for this sweep to go through.
pub fn BinChoice.start_sweep(edit self, site: Site, layout: Layout) -> List<Int> {
  bins = easiest_first(site, layout, is_room_tight: @effort is :displace(_))
  @patience.start_sweep()
  @is_short_of_moves = not bins.all(bin => @can_afford(site, layout, bin))
  @has_hope = false
  bins
}

// Returns the bin's shape, or none if the bin isn't worth a try now.
pub fn BinChoice.shape_to_try(self, site: Site, layout: Layout, bin: Int) -> Shape? {
  if layout.loads[bin].is_empty() or not @can_afford(site, layout, bin) { return none }

  shape = Shape(site, layout, bin)
  if @patience.allows(shape) { shape } else { none }
}

pub fn BinChoice.note_try(edit self, shape: Shape, was_closed: Bool) {
  if @gives_hope(shape) { @has_hope = true }

  // Finding no gaps says little about a shape, so that doesn't count against it.
  if was_closed {
    @patience.note_success(shape)
  } else if @effort is :displace(_) {
    @patience.note_failure(shape)
  }
}

pub fn BinChoice.is_worth_another_sweep(self, site: Site) -> Bool {
  @has_hope and @effort.visits() <= most_visits_per_group * site.origins.size
}

pub fn BinChoice.try_harder(edit self) {
  @effort = match @effort {
    :fill_gaps => :displace(first_visits)
    :displace(visits) => :displace(visits + visits / 2)
  }
}

// An overrated bin is only worth more sweeps if there's nothing better to do. When moves are short,
// the steps are better spent on taking some back, which may pay for closing another bin.
fn BinChoice.gives_hope(self, shape: Shape) -> Bool {
  if @patience.is_overrated(shape) { not @is_short_of_moves } else { true }
}

fn BinChoice.can_afford(self, site: Site, layout: Layout, bin: Int) -> Bool {
  moves_to_close(site, layout, bin) <= @max_moves - layout.moves
}

// Returns a few of the bins that look easiest to close. Those may be impossible, so it adds the
// easiest of each other shape.
pub fn closing_candidates(site: Site, layout: Layout) -> List<Int> {
  var bins = List<Int>(), shapes = List<Shape>()
  for bin in easiest_first(site, layout, is_room_tight: true) {
    shape = Shape(site, layout, bin)
    if bins.size < closing_choices or not shapes.any(other => other.resembles(shape)) {
      bins.push(bin)
      shapes.push(shape)
    }
  }

  bins
}

// Lists the bins that are in use and have no pins, with those that take the fewest moves to close
// first. A heavy load counts too, as `moves_per_mean_group` says.
fn easiest_first(site: Site, layout: Layout, is_room_tight: Bool) -> List<Int> {
  moves_per_value = moves_per_mean_group(is_room_tight) / site.catalog.mean_value()
  var bins = List<(F64, Int)>()
  for bin, load in layout.loads {
    if load.is_empty() or load.any(group => site.origins[group].pin is not none) { continue }
    value = load.sum(group => base_value(site.catalog.kinds[group]))
    bins.push((F64(moves_to_close(site, layout, bin)) + moves_per_value * value, bin))
  }

  bins.sorted().map(((_, bin)) => bin)
}

// How many moves a group of the mean value counts as. When room is tight, it has to displace about
// one other. Otherwise it displaces none, and counts just enough to put the lighter bin first when
// two take as many moves.
fn moves_per_mean_group(is_room_tight: Bool) -> F64 {
  if is_room_tight { 1.0 } else { 0.001 }
}

// A split group might go to another of its homes, so it isn't counted.
fn moves_to_close(site: Site, layout: Layout, bin: Int) -> Int {
  whole = layout.loads[bin].filter(group => site.origins[group].homes.size == 1)
  whole.sum(group => site.items_at_home(group, bin))
}

// How many groups a bin has, how large the largest is, and the most conflicts that any has.
pub data Shape { groups: Int, largest: F64, conflicts: Int }

fn Shape.new(site: Site, layout: Layout, bin: Int) -> Shape {
  var shape = Shape { groups: layout.loads[bin].size, largest: 0.0, conflicts: 0 }
  for group in layout.loads[bin] {
    shape.largest = max(shape.largest, base_value(site.catalog.kinds[group]))
    shape.conflicts = max(shape.conflicts, site.catalog.kinds[group].conflicts.size)
  }

  shape
}

// A few conflicts seldom decide whether a bin can be closed, so they count for little.
fn Shape.resembles(self, other: Shape) -> Bool {
  are_close(F64(@groups), F64(other.groups))
    and are_close(@largest, other.largest)
    and are_close(F64(@conflicts) + 10.0, F64(other.conflicts) + 10.0)
}

fn are_close(one: F64, other: F64) -> Bool { max(one, other) < 2.0 * min(one, other) }

// Remembers which shapes have failed, and says how many more tries each gets.
type Patience {
  failures_in_a_row: Int = 0,
  // The shapes that failed in this sweep, and those that kept failing while a bin that looked
  // harder was closed. A shape is forgiven when a bin that resembles it is closed.
  failed: List<Shape> = [],
  overrated: List<Shape> = [],
}

fn Patience.new() -> Patience { Patience {} }

fn Patience.start_sweep(edit self) {
  @failures_in_a_row = 0
  @failed.clear()
}

fn Patience.allows(self, shape: Shape) -> Bool {
  allowed = if @is_overrated(shape) {
    1
  } else if @failures_in_a_row < most_failures {
    most_failures
  } else {
    least_failures
  }

  @failed.count(other => other.resembles(shape)) < allowed
}

fn Patience.is_overrated(self, shape: Shape) -> Bool {
  @overrated.any(other => other.resembles(shape))
}

fn Patience.note_failure(edit self, shape: Shape) {
  @failures_in_a_row += 1
  @failed.push(shape)
}

fn Patience.note_success(edit self, shape: Shape) {
  if @failures_in_a_row >= most_failures {
    for other in @failed {
      if not @is_overrated(other) { @overrated.push(other) }
    }
  }

  @failures_in_a_row = 0
  @failed.retain(other => not other.resembles(shape))
  @overrated.retain(other => not other.resembles(shape))
}
