// Changes a draft so that a group that's too large to separate plays in runs as even as can be.
// This is the account of all of the files that do that.
//
// It happens between the draft and the repair. The repair follows a draft that has the fewest
// collisions, so this aims for one, but needn't be right. No claim depends on how well it does.
//
// The terms
// - A run is some members of one group in a row. An outsider is any other item, and a cut is an
//   outsider that ends a run. The lead is the run that's playing, whose played items count.
// - The too large groups each have most of the items, so they lie one inside another. A group's
//   level is its place in that chain, from 0, and an item's depth is how many of them it's in.
// - The narrowest may have a tight subgroup, which needs every other place among its new members.
//   That limits how long each run can be, so it ends the chain, as a group whose runs have one
//   member at most. The narrowest group's other members are called loose.
//
// The steps
// 1. layout.stet puts the unplayed items in their drafted order. Then it takes steps 2 and 3 for
//    each group in the chain, from the widest, within each run of the group before.
// 2. cuts.stet chooses where the group's new outsiders go, among the items that can't move.
// 3. want.stet deals the group's new members to the runs that this leaves, one depth at a time.
// 4. subgroups.stet reorders the narrowest group's members to keep its subgroups apart, so that the
//    repair has no reason to change the runs.
// Steps 2 and 3 both use deal.stet, which shares things out among bins so that they fill evenly.
//
// The callers
// - A shuffle, a reshuffle and a weave call `even_runs` on each draft.
// - A weave also calls `recut` on its finished order, which takes step 2 again.
// - A weave whose queue needs separators may have to share them between a too large group and other
//   groups' blocks. blocks.stet does that by taking step 2 for all of those at once.
// - A new round goes through round_runs.stet, which also has the rest to keep.

import random { Rng }
import ./grouping { Grouping }
import ./layout { Layout }
import ./numbers { are_below, numbers_below }
import ./parts { Parts }

// Returns new times, or the same ones if no group has runs to even out.
pub fn even_runs(
  grouping: Grouping,
  parts: Parts,
  take times: List<F64>,
  edit rng: Rng,
) -> List<F64> {
  proved require parts.count == grouping.paths.size and parts.count == times.size
  claim never panics
  claim terminates
  claim result.size == parts.count

  played = numbers_below(parts.played)
  times_of(
    evened(grouping, played, parts.unplayed(), parts.first_new, times, edit rng) else return times,
    parts.count,
  )
}

// Returns times for a woven order in which the new items cut the runs more evenly, with as few
// collisions. It's none if nothing is queued, or no group has runs to even out.
pub fn recut(grouping: Grouping, parts: Parts, order: [Size], edit rng: Rng) -> List<F64>? {
  proved require parts.count == grouping.paths.size and parts.count == order.size
  proved require are_below(order, order.size)
  claim never panics
  claim terminates
  claim if result is some(times) { times.size == parts.count }

  if parts.played == parts.first_new { return none }

  times = times_of(order[parts.played..], parts.count)
  var layout =
    try Layout.of(grouping, order[..parts.played], parts.unplayed(), parts.first_new, times)
  layout.recut(grouping, edit rng)
  times_of(layout.items(), parts.count)
}

// Orders the items that follow `played`, or returns none if no group has runs to even out.
pub fn evened(
  grouping: Grouping,
  played: [Size],
  items: [Size],
  first_new: Size,
  times: [F64],
  edit rng: Rng,
) -> List<Size>? {
  proved require times.size == grouping.paths.size
  proved require are_below(played, times.size) and are_below(items, times.size)
  claim if result is some(order) { are_below(order, times.size) }

  var layout = try Layout.of(grouping, played, items, first_new, times)
  layout.even_out(grouping, edit rng)
  layout.items()
}

// Spaces these items evenly from 0 to 1. Any others have been played.
pub fn times_of(order: [Size], count: Size) -> List<F64> {
  proved require are_below(order, count)
  claim result.size == count

  var times = List.filled(count, 0.0)
  for place, item in order { times[item] = (F64(place) + 0.5) / F64(order.size) }
  times
}
