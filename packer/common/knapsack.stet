// Chooses the most valuable of a few groups that a partly full bin can take.

import ./catalog { Catalog }
import ./open_bin { OpenBin, fits }

pub data Choice { taken: List<Int>, left: List<Int> }

// This is all scratch space, which is kept to save making it for each choice.
pub type Knapsack {
  bin: OpenBin,
  offers: List<Offer> = [],
  best_value: F64 = 0.0,
  // Has a bit for each offer that the best choice takes.
  best_picks: Int = 0,
  own_steps: Int = 0,
}

// `rest` is the value of this offer and all the later ones.
data Offer { kind: Int, value: F64, rest: F64 }

// Sums of the same values in different orders may differ by rounding, which is no gain.
const least_gain = 1e-9

// When repacking, setting up a choice takes about as long as this many tries of a group in a bin.
pub const steps_per_choice = 64

pub fn Knapsack.new(catalog: Catalog) -> Knapsack { Knapsack { bin: OpenBin(catalog) } }

pub fn Knapsack.steps(self) -> Int { @own_steps + @bin.steps }

// Returns the best of the offered groups to add to those that are kept, or none if no choice is
// worth more than `to_beat`. The time that it takes can double with each offer.
pub fn Knapsack.choose(
  edit self,
  catalog: Catalog,
  kept: [Int],
  offered: [Int],
  values: [F64],
  to_beat: F64,
) -> Choice? {
  require offered.size < 63

  @offers.clear()
  for kind in offered { @offers.push(Offer { kind, value: values[kind], rest: 0.0 }) }
  @offers.sort_by(offer => (-offer.value, offer.kind))
  var rest = 0.0
  for at in reverse 0..@offers.size {
    rest += @offers[at].value
    @offers[at].rest = rest
  }

  @best_value = to_beat
  @best_picks = 0
  @bin.add_all(catalog, kept)
  @extend(catalog, 0, 0.0, 0)
  @bin.clear(catalog)
  if @best_picks == 0 { return none }

  var choice = Choice { taken: [], left: [] }
  for at, offer in @offers {
    if (@best_picks >> at) & 1 == 1 {
      choice.taken.push(offer.kind)
    } else {
      choice.left.push(offer.kind)
    }
  }

  choice
}

// Tries each way to add offers from `from` on to the picks that are in the bin.
fn Knapsack.extend(edit self, catalog: Catalog, from: Int, value: F64, picks: Int) {
  decreases @offers.size - from
  claim @offers.size == old @offers.size

  if value > @best_value * (1.0 + least_gain) { (@best_value, @best_picks) = (value, picks) }

  for at in from..@offers.size {
    offer = @offers[at]
    if value + offer.rest <= @best_value { return }

    @own_steps += 1
    is_repeat = at > from and offer.kind == @offers[at - 1].kind
    if is_repeat or @bin.conflicts_with(offer.kind) { continue }
    if not fits(catalog.kinds[offer.kind].sizes, @bin.spare) { continue }

    @bin.add(catalog, offer.kind)

    // allow(deep-input): each level takes a later offer, and there are fewer than 63.
    @extend(catalog, at + 1, value + offer.value, picks | (1 << at))
    _ = @bin.remove_last(catalog)
  }
}
