// What the caller asks for, and the test that it makes sense.

// Items are known by their positions in `items`, counting from 0, and measures by their positions
// in `capacity`.
pub data Problem {
  // What one bin holds in each measure, such as [cores, memory].
  capacity: List<Int>,
  // Each item's size in each measure.
  items: List<List<Int>>,
  // Pairs of items that have to share a bin.
  together: List<(Int, Int)> = [],
  // Pairs of items that mustn't share a bin.
  apart: List<(Int, Int)> = [],
}

// Why a problem was refused.
pub type ProblemError =
  | no_measures
  | negative_capacity(measure: Int)
  | wrong_measure_count(item: Int)
  | negative_size(item: Int)
  | unknown_item(item: Int)
  | apart_from_itself(item: Int)

ProblemError is Shown {
  fn text(self) -> Text {
    match self {
      :no_measures => "a bin needs a capacity in at least one measure"
      :negative_capacity(measure) => "the capacity in measure {measure} is negative"
      :wrong_measure_count(item) => "item {item} doesn't have one size for each capacity"
      :negative_size(item) => "item {item} has a negative size"
      :unknown_item(item) => "a pair names item {item}, which doesn't exist"
      :apart_from_itself(item) => "item {item} is marked apart from itself"
    }
  }
}

pub spec fn Problem.is_well_formed(self) -> Bool {
  @capacity.size > 0
    and (every limit in @capacity { limit >= 0 })
    and (every sizes in @items {
      sizes.size == @capacity.size and every size in sizes { size >= 0 }
    })
    and (every pair in @together { @has_item(pair.0) and @has_item(pair.1) })
    and (every pair in @apart { @has_item(pair.0) and @has_item(pair.1) and pair.0 != pair.1 })
}

pub spec fn Problem.has_item(self, item: Int) -> Bool { 0 <= item < @items.size }

// Whether what this error says of the problem is true.
pub spec fn Problem.has_mistake(self, error: ProblemError) -> Bool {
  match error {
    :no_measures => @capacity.is_empty()
    :negative_capacity(measure) => @capacity.get(measure) is some(limit) and limit < 0
    :wrong_measure_count(item) => @has_item(item) and @items[item].size != @capacity.size
    :negative_size(item) => @has_item(item) and any size in @items[item] { size < 0 }
    :unknown_item(item) => not @has_item(item)
      and any pair in @together + @apart { pair.0 == item or pair.1 == item }
    :apart_from_itself(item) => @apart.has((item, item))
  }
}

// Fails with the first mistake in the problem, if it has one.
pub fn Problem.validate(self) fails ProblemError {
  claim succeeds == @is_well_formed()
  claim if fails ProblemError(error) { @has_mistake(error) }

  if @capacity.is_empty() { fail :no_measures }
  if @capacity.find_where(limit => limit < 0) is some(measure) { fail :negative_capacity(measure) }
  for item, sizes in @items {
    if sizes.size != @capacity.size { fail :wrong_measure_count(item) }
    if sizes.any(size => size < 0) { fail :negative_size(item) }
  }

  for pair in @together { @validate_pair(pair) }
  for pair in @apart {
    @validate_pair(pair)

    // This is surely a slip, and obeying it would leave out an item that the caller wants packed.
    if pair.0 == pair.1 { fail :apart_from_itself(pair.0) }
  }
}

fn Problem.validate_pair(self, pair: (Int, Int)) fails ProblemError {
  if not 0 <= pair.0 < @items.size { fail :unknown_item(pair.0) }
  if not 0 <= pair.1 < @items.size { fail :unknown_item(pair.1) }
}
