// Deals items to bins that lie along an order, so that the bins fill evenly. runs.stet says how
// this fits in.

import random { Rng }
import ./draft { even_slots, max_jitter }
import ./nearest { choose, left_after }
import ./numbers { are_below }

// How full the bins are. There's room to add a few sizes to one without overflow.
pub type Height = Int where 0 <= it <= 1 << 60

// Which of the bins that are tied for the last few items get them. Both ways spread those items
// out.
pub type Ties = near_draft | at_random

// Returns a bin for each item, in rising order. `share` says how many a bin takes at each height,
// and the height rises until the items run out, which they should by `top`.
//
// `drafted` has the items' times and `centers` has the bins'. Both rise from 0 to 1.
pub fn deal(
  drafted: [F64],
  centers: [F64],
  top: Height,
  share: pure fn(Size, Height) -> Int,
  ties: Ties,
  edit rng: Rng,
) -> List<Size> {
  claim result.size <= drafted.size and every bin in result { bin < centers.size }

  count = drafted.size
  height = lowest(top, height => takes_more_than(count, centers.size, bin => share(bin, height)))

  // There are enough items for the height below that one.
  var bins = List<Size>(), tied = List<Size>()
  for bin in 0..centers.size {
    invariant bins.size <= count and are_below(bins, centers.size) and are_below(tied, centers.size)

    certain = if height > 0 { share(bin, height - 1).clamp(0, count - bins.size) } else { 0 }
    bins.grow_by(certain, bin)
    tied.grow_by(share(bin, height).clamp(certain, count) - certain, bin)
  }

  wanted = match ties {
    :near_draft => left_after(drafted, bins.map(bin => centers[bin]))
    :at_random => even_slots(count - bins.size, max_jitter, edit rng)
  }

  last = min(count - bins.size, tied.size)
  choose(edit tied, tied.map(bin => centers[bin]), wanted.first_items(last))
  (bins + tied[..last]).sorted()
}

// Returns the lowest height that passes a test, or else `top`. All higher ones have to pass too.
pub fn lowest(top: Height, passes: pure fn(Height) -> Bool) -> Height {
  claim result <= top

  var low: Height = 0, high = top
  while low < high {
    decreases high - low

    middle = (low + high) / 2
    if passes(middle) { high = middle } else { low = middle + 1 }
  }

  high
}

fn takes_more_than(count: Size, bins: Size, share: pure fn(Size) -> Int) -> Bool {
  var left = count
  for bin in 0..bins {
    taken = max(share(bin), 0)
    if taken > left { return true }
    left -= taken
  }

  false
}
