// Deals items to bins that lie along an order, so that the bins fill evenly.

import random { Rng }
import ./draft { even_slots, max_jitter }
import ./pairing { choose }

// How full the bins are. There's room to add a few sizes to one without overflow.
pub type Level = Int where 0 <= it <= 1 << 60

// Which of the bins that are tied for the last few items get them. Both ways spread those items
// out.
pub type Ties = near_draft | at_random

// Returns a bin for each item, in rising order. `share` says how many a bin takes at each level,
// and the level rises until the items run out, which they should by `top`.
//
// `drafted` has the items' times and `centers` has the bins'. Both rise from 0 to 1.
pub fn deal(
  drafted: [F64],
  centers: [F64],
  top: Level,
  share: pure fn(Size, Level) -> Int,
  ties: Ties,
  edit rng: Rng,
) -> List<Size> {
  claim result.size <= drafted.size and every bin in result { bin < centers.size }

  // There are too few items for the level `high`, and enough for the one below it.
  var low: Level = 0, high = top
  while low < high {
    decreases high - low

    middle = (low + high) / 2
    if takes_more_than(drafted.size, centers.size, bin => share(bin, middle)) {
      high = middle
    } else {
      low = middle + 1
    }
  }

  var bins = List<Size>(), tied = List<Size>()
  for bin in 0..centers.size {
    certain = if high > 0 { max(share(bin, high - 1), 0) } else { 0 }
    for _ in 0..certain { bins.push(bin) }
    for _ in certain..share(bin, high) { tied.push(bin) }
  }

  wanted = match ties {
    :near_draft => left_after(drafted, bins.map(bin => centers[bin]))
    :at_random => even_slots(drafted.size - bins.size, max_jitter, edit rng)
  }

  choose(edit tied, tied.map(bin => centers[bin]), wanted)
  (bins + tied[..wanted.size]).sorted()
}

fn takes_more_than(count: Size, bins: Size, share: pure fn(Size) -> Int) -> Bool {
  var left = count
  for bin in 0..bins {
    taken = max(share(bin), 0)
    if taken > left { return true }
    left -= taken
  }

  false
}

// Returns the drafted times that are left when each of `taken` has used up one that's near it.
pub fn left_after(drafted: [F64], taken: [F64]) -> List<F64> {
  proved require taken.size <= drafted.size
  claim result.size == drafted.size - taken.size

  var items = List<Size>.filled_by(drafted.size, item => item)
  choose(edit items, drafted, taken)
  items[taken.size..].sorted().map(item => drafted[item])
}
