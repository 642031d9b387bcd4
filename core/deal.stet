// Deals items to bins that lie along an order, so that the bins fill evenly.

import random { Rng }
import ./draft { even_slots, max_jitter }
import ./pairing { choose }

// How full the bins are. There's room to add a few sizes to one without overflow.
pub type Level = Int where 0 <= it <= 1 << 60

// Returns a bin for each item, in rising order. `share` says how many a bin takes at each level,
// and the level rises until the items run out, which they should by `top`.
//
// The last few go to those of the tied bins that are nearest to the draft. `centers` has the bins'
// times and `drafted` has the items', and both rise.
pub fn deal(
  drafted: [F64],
  centers: [F64],
  top: Level,
  share: pure fn(Size, Level) -> Int,
  edit rng: Rng,
) -> List<Size> {
  claim result.size <= drafted.size and every bin in result { bin < centers.size }

  // There are too few items for the level `high`, and enough for the one below it.
  var low: Level = 0, high = top
  while low < high {
    decreases high - low

    middle = (low + high) / 2
    if takes_more_than(drafted.size, centers.size, bin => share(bin, middle)) {
      high = middle
    } else {
      low = middle + 1
    }
  }

  var bins = List<Size>(), tied = List<Size>()
  for bin in 0..centers.size {
    certain = if high > 0 { max(share(bin, high - 1), 0) } else { 0 }
    for _ in 0..certain { bins.push(bin) }
    for _ in certain..share(bin, high) { tied.push(bin) }
  }

  count = (drafted.size - bins.size).clamp(0, tied.size)
  wanted = even_slots(count, max_jitter, edit rng).map(slot => drafted_at(drafted, slot))
  choose(edit tied, tied.map(bin => centers[bin]), wanted)
  bins.extend(tied[..count])
  bins.truncate(drafted.size)
  bins.sorted()
}

fn takes_more_than(count: Size, bins: Size, share: pure fn(Size) -> Int) -> Bool {
  var left = count
  for bin in 0..bins {
    taken = max(share(bin), 0)
    if taken > left { return true }
    left -= taken
  }

  false
}

// Returns the time of the item that's this part of the way through the list.
fn drafted_at(drafted: [F64], part: F64) -> F64 {
  drafted.get((part * F64(drafted.size)).floor().to_int() else 0) else 1.0
}
