// Decides which bins a sweep tries to close, as it goes through them from the easiest.
//
// Any number of bins may look easy and yet be impossible to empty, such as those with one large
// group. They tend to resemble each other, so failures only make it give up on bins like them.

import ../common/catalog { base_value }
import ./layout { Layout }
import ./site { Site }

// These were chosen by running bench/repack.stet. They only affect how good an answer is found.
const most_failures = 8   // With bins of one shape, in a sweep.
const least_failures = 2  // The same, once `most_failures` tries in a row have failed.

// How many groups a bin has, how large the largest is, and the most conflicts that any has.
pub data Shape { groups: Int, largest: F64, conflicts: Int }

pub fn Shape.new(site: Site, layout: Layout, bin: Int) -> Shape {
  var shape = Shape { groups: layout.loads[bin].size, largest: 0.0, conflicts: 0 }
  for group in layout.loads[bin] {
    shape.largest = max(shape.largest, base_value(site.catalog.kinds[group]))
    shape.conflicts = max(shape.conflicts, site.catalog.kinds[group].conflicts.size)
  }

  shape
}

// A few conflicts seldom decide whether a bin can be closed, so they count for little.
pub fn Shape.resembles(self, other: Shape) -> Bool {
  are_close(F64(@groups), F64(other.groups))
    and are_close(@largest, other.largest)
    and are_close(F64(@conflicts) + 10.0, F64(other.conflicts) + 10.0)
}

fn are_close(one: F64, other: F64) -> Bool { max(one, other) < 2.0 * min(one, other) }

pub type Patience {
  failures_in_a_row: Int = 0,
  // The shapes that failed in this sweep, and those that kept failing while a bin that looked
  // harder was closed. A shape is forgiven when a bin that resembles it is closed.
  failed: List<Shape> = [],
  overrated: List<Shape> = [],
}

pub fn Patience.new() -> Patience { Patience {} }

pub fn Patience.start_sweep(edit self) {
  @failures_in_a_row = 0
  @failed.clear()
}

pub fn Patience.allows(self, shape: Shape) -> Bool {
  allowed = if @is_overrated(shape) {
    1
  } else if @failures_in_a_row < most_failures {
    most_failures
  } else {
    least_failures
  }

  @failed.count(other => other.resembles(shape)) < allowed
}

pub fn Patience.is_overrated(self, shape: Shape) -> Bool {
  @overrated.any(other => other.resembles(shape))
}

pub fn Patience.note_failure(edit self, shape: Shape) {
  @failures_in_a_row += 1
  @failed.push(shape)
}

pub fn Patience.note_success(edit self, shape: Shape) {
  if @failures_in_a_row >= most_failures {
    for other in @failed {
      if not @is_overrated(other) { @overrated.push(other) }
    }
  }

  @failures_in_a_row = 0
  @failed.retain(other => not other.resembles(shape))
  @overrated.retain(other => not other.resembles(shape))
}
