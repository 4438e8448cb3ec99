// How a repacking's steps are shared among its stages.
//
// A stage that's stuck could use any number of steps, so each is given only a share of those that
// are left. What it doesn't spend passes on to the next.

// Each share is one step in this many. README.md promises the first. The others only affect how
// good an answer is found, which bench/repack.stet shows.
pub table Share    | one_in: Int {
  // With no limit, the answer for a limit of 0 is only a start, so most steps go on improving it.
  limit_of_zero    | 10
  // Choosing what leaves the broken bins, and packing that around what stays, each settle only part
  // of the answer. Together they leave about half of the steps, or more, for the whole.
  repairs          | 4
  packing_around   | 3
  // Plain packing's search is better at saving bins, and small changes at saving moves, and there's
  // no telling which is needed.
  plain_search     | 2
  // This is kept back from closing bins, which makes moves that turn out not to be needed.
  kept_for_trims   | 3
  // The search's packing may still take too many moves after trimming, and then it's thrown away.
  fresh_packing    | 2
  // This is kept back from trimming, since the moves that are taken back may pay for another bin.
  kept_for_closing | 3
  // A bin that's closed that way has to be followed by more trimming.
  closing_again    | 2
}

// A stage may run a little over, so `left` can end up below 0.
pub type Budget { pub readonly left: Int }

pub fn Budget.new(steps: Int) -> Budget { Budget { left: steps } }

pub fn Budget.share(self, share: Share) -> Int { @left / share.one_in }

pub fn Budget.all_but(self, share: Share) -> Int { @left - @share(share) }

pub fn Budget.spend(edit self, steps: Int) { @left -= steps }
