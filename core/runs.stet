// Changes a draft so that a group that's too large to separate plays in runs as even as can be. The
// repair follows a draft that has the fewest collisions, so this aims for one, but needn't be
// right.

import random { Rng }
import ./grouping { Grouping }
import ./layout { Layout }
import ./numbers { are_below, numbers_below }
import ./parts { Parts }

// Returns new times, or the same ones if no group has runs to even out.
pub fn even_runs(
  grouping: Grouping,
  parts: Parts,
  take times: List<F64>,
  edit rng: Rng,
) -> List<F64> {
  proved require parts.count == grouping.paths.size and parts.count == times.size
  claim never panics
  claim terminates
  claim result.size == parts.count

  played = numbers_below(parts.played)
  times_of(
    evened(grouping, played, parts.unplayed(), parts.first_new, times, edit rng) else return times,
    parts.count,
  )
}

// Returns times for a woven order in which the new items cut the runs more evenly, with as few
// collisions. It's none if nothing is queued, or no group has runs to even out.
pub fn recut(grouping: Grouping, parts: Parts, order: [Size], edit rng: Rng) -> List<F64>? {
  proved require parts.count == grouping.paths.size and parts.count == order.size
  proved require are_below(order, order.size)
  claim never panics
  claim terminates
  claim if result is some(times) { times.size == parts.count }

  if parts.played == parts.first_new { return none }

  times = times_of(order[parts.played..], parts.count)
  var layout =
    try Layout.of(grouping, order[..parts.played], parts.unplayed(), parts.first_new, times)
  layout.recut(grouping, edit rng)
  times_of(layout.items(), parts.count)
}

// Orders the items that follow `played`, or returns none if no group has runs to even out.
pub fn evened(
  grouping: Grouping,
  played: [Size],
  items: [Size],
  first_new: Size,
  times: [F64],
  edit rng: Rng,
) -> List<Size>? {
  proved require times.size == grouping.paths.size
  proved require are_below(played, times.size) and are_below(items, times.size)
  claim if result is some(order) { are_below(order, times.size) }

  var layout = try Layout.of(grouping, played, items, first_new, times)
  layout.even_out(grouping, edit rng)
  layout.items()
}

// Spaces these items evenly from 0 to 1. Any others have been played.
pub fn times_of(order: [Size], count: Size) -> List<F64> {
  proved require are_below(order, count)
  claim result.size == count

  var times = List.filled(count, 0.0)
  for place, item in order { times[item] = (F64(place) + 0.5) / F64(order.size) }
  times
}
