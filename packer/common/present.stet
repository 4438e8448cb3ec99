// Where the caller's items are now, and the test that it makes sense.

pub data Present {
  // An (item, bin) pair for each item that's in a bin. Bins have the caller's own numbers, from 0
  // up. An item that isn't listed is new.
  placed: List<(Int, Int)>,
  // The items that have to stay in their present bins, each with its whole group.
  pinned: List<Int> = [],
  // The numbers of the bins that are going out of service. Their items move out, and none go in.
  retired: List<Int> = [],
}

// Why the present bins, the retired bins or the pins were refused.
pub type PresentError =
  | unknown_item_placed(item: Int)
  | negative_bin(item: Int)
  | two_present_bins(item: Int)
  | unknown_item_pinned(item: Int)
  | new_item_pinned(item: Int)
  // The next five are pins that can't be kept. Each names a pinned item.
  | unplaceable_item_pinned(item: Int)
  | group_pinned_in_two_bins(item: Int)
  | pins_over_capacity(item: Int)
  | pins_marked_apart(item: Int)
  | pinned_in_retired_bin(item: Int)
  | negative_retired_bin(number: Int)

PresentError is Shown {
  fn text(self) -> Text {
    match self {
      :unknown_item_placed(item) => "item {item} has a present bin, but doesn't exist"
      :negative_bin(item) => "item {item}'s present bin has a negative number"
      :two_present_bins(item) => "item {item} has two present bins"
      :unknown_item_pinned(item) => "item {item} is pinned, but doesn't exist"
      :new_item_pinned(item) => "item {item} is pinned, but has no present bin"
      :unplaceable_item_pinned(item) => "item {item} is pinned, but fits in no bin"
      :group_pinned_in_two_bins(item) => "item {item}'s group is pinned in two bins"
      :pins_over_capacity(item) =>
        "item {item}'s group doesn't fit beside the other pins in its bin"
      :pins_marked_apart(item) =>
        "item {item}'s group is marked apart from another pinned in its bin"
      :pinned_in_retired_bin(item) => "item {item} is pinned, but its present bin is retired"
      :negative_retired_bin(number) => "retired bin {number} has a negative number"
    }
  }
}

// This leaves out whether the sizes and pairs let the pins be kept.
pub spec fn Present.is_well_formed(self, item_count: Int) -> Bool {
  (every pair in @placed { 0 <= pair.0 < item_count and pair.1 >= 0 })
    and (every pair in @placed { not @has_other_bin(pair.0, pair.1) })
    and (every number in @retired { number >= 0 })
    and every item in @pinned { @is_placed(item) and not @is_in_retired_bin(item) }
}

pub spec fn Present.is_placed(self, item: Int) -> Bool {
  any pair in @placed { pair.0 == item }
}

spec fn Present.has_other_bin(self, item: Int, bin: Int) -> Bool {
  any pair in @placed { pair.0 == item and pair.1 != bin }
}

spec fn Present.is_in_retired_bin(self, item: Int) -> Bool {
  any pair in @placed { pair.0 == item and @retired.has(pair.1) }
}

// Whether what this error says is true. Of pins that the sizes or pairs rule out, it only says that
// one is named.
pub spec fn Present.has_mistake(self, item_count: Int, error: PresentError) -> Bool {
  match error {
    :unknown_item_placed(item) => @is_placed(item) and not 0 <= item < item_count
    :negative_bin(item) => any pair in @placed { pair.0 == item and pair.1 < 0 }
    :two_present_bins(item) => any pair in @placed {
      pair.0 == item and @has_other_bin(item, pair.1)
    }
    :unknown_item_pinned(item) => @pinned.has(item) and not 0 <= item < item_count
    :new_item_pinned(item) => @pinned.has(item) and not @is_placed(item)
    :unplaceable_item_pinned(item)
      | :group_pinned_in_two_bins(item)
      | :pins_over_capacity(item)
      | :pins_marked_apart(item) => @is_well_formed(item_count) and @pinned.has(item)
    :pinned_in_retired_bin(item) => @pinned.has(item) and @is_in_retired_bin(item)
    :negative_retired_bin(number) => @retired.has(number) and number < 0
  }
}

// Each item's present bin.
pub spec fn Present.starts(self, item_count: Int) -> List<Int?> {
  range_list(0, item_count).map(item => @start_of(item))
}

spec fn Present.start_of(self, item: Int) -> Int? {
  claim if result is some(bin) { @placed.has((item, bin)) } else { not @is_placed(item) }

  at = try @placed.find_where(pair => pair.0 == item)
  @placed[at].1
}

// Whether this list has each item's present bin.
pub spec fn Present.has_starts(self, starts: [Int?]) -> Bool {
  every item, start in starts {
    every bin: Int { (start == bin) == @placed.has((item, bin)) }
  }
}

// Returns each item's present bin, or fails with the first mistake.
pub fn Present.bins_by_item(self, item_count: Size) -> List<Int?> fails PresentError {
  claim succeeds == @is_well_formed(item_count)
  claim if fails PresentError(error) { @has_mistake(item_count, error) }
  claim if succeeds { result == @starts(item_count) and @has_starts(result) }

  var bins = List<Int?>.filled(item_count, none)
  for (item, bin) in @placed {
    invariant every each, start in bins {
      if start is some(number) { @placed.has((each, number)) }
    }

    if not 0 <= item < item_count { fail :unknown_item_placed(item) }
    if bin < 0 { fail :negative_bin(item) }
    if bins[item] is some(other) and other != bin { fail :two_present_bins(item) }
    bins[item] = bin
  }

  if @retired.first_where(number => number < 0) is some(number) {
    fail :negative_retired_bin(number)
  }

  retired = Set.of(@retired)
  for item in @pinned {
    if not 0 <= item < item_count { fail :unknown_item_pinned(item) }
    bin = bins[item] else fail :new_item_pinned(item)
    if retired.has(bin) { fail :pinned_in_retired_bin(item) }
  }

  bins
}
