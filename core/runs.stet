// Changes a draft so that a group that's too large to separate plays in runs as even as can be. The
// repair follows a draft that has the fewest collisions, so this aims for one, but needn't be
// right.

import random { Rng }
import ./grouping { Group, Grouping }
import ./layout { Layout }
import ./numbers { are_below, numbers_below }
import ./parts { Parts }
import ./round { repair_round }

// Returns new times, or the same ones if no group has runs to even out.
pub fn even_runs(
  grouping: Grouping,
  parts: Parts,
  take times: List<F64>,
  edit rng: Rng,
) -> List<F64> {
  proved require parts.count == grouping.paths.size and parts.count == times.size
  claim never panics
  claim terminates
  claim result.size == parts.count

  played = numbers_below(parts.played)
  times_of(
    evened(grouping, played, parts.unplayed(), parts.first_new, times, edit rng) else return times,
    parts.count,
  )
}

// Returns times for a woven order in which the new items cut the runs more evenly, with as few
// collisions. It's none if nothing is queued, or no group has runs to even out.
pub fn recut(grouping: Grouping, parts: Parts, order: [Size], edit rng: Rng) -> List<F64>? {
  proved require parts.count == grouping.paths.size and parts.count == order.size
  proved require are_below(order, order.size)
  claim never panics
  claim terminates
  claim if result is some(times) { times.size == parts.count }

  if parts.played == parts.first_new { return none }

  times = times_of(order[parts.played..], parts.count)
  var layout =
    try Layout.of(grouping, order[..parts.played], parts.unplayed(), parts.first_new, times)
  layout.recut(grouping, edit rng)
  times_of(layout.items(), parts.count)
}

// Does as `even_runs` does for a new round, whose draft has each item's place.
pub fn even_round(
  grouping: Grouping,
  rest: Size,
  take places: List<F64>,
  edit rng: Rng,
) -> List<F64> {
  proved require places.size == grouping.paths.size and 2 * rest <= places.size
  claim never panics
  claim terminates
  claim result.size == grouping.paths.size

  count = places.size
  all = numbers_below(count)
  var layout = Layout.of(grouping, all, all, 0, places) else {
    // The rest may still leave a group too few separators, on one side of the opening's end.
    opening = all.filter(item => places[item] < F64(rest))
    later = all.filter(item => places[item] >= F64(rest))
    if grouping.too_large(all.last(), opening).is_empty()
        and grouping.too_large(none, later).is_empty() {
      return places
    }

    return even_each_side(grouping, rest, repair_round(grouping, rest, places), none, edit rng)
  }

  layout.even_out(grouping, edit rng)
  layout.put_first(rest, item => item < count - rest)
  even = layout.items()
  times = times_of(even, count)
  order = repair_round(grouping, rest, times)
  if order == even { return times }

  // If the opening has too few of a group's members, then the later runs are the longer ones. So it
  // should end with an outsider, and not add to the first of them.
  lacking = grouping.too_large(all.last(), all).first_where(group => {
    order[..rest].count(item => grouping.is_in(item, group))
      < even.first_items(rest).count(item => grouping.is_in(item, group))
  })

  even_each_side(grouping, rest, order, lacking, edit rng)
}

// Evens out a round's opening and what follows it, each by itself. If there's a group to `leave`,
// the opening ends with its last outsider.
fn even_each_side(
  grouping: Grouping,
  rest: Size,
  order: [Size],
  leave: Group?,
  edit rng: Rng,
) -> List<F64> {
  proved require order.size == grouping.paths.size and rest <= order.size
  proved require are_below(order, order.size)
    and if leave is some(group) { group < grouping.levels.size } else { true }
  claim result.size == order.size

  var opening = copy order[..rest], closer = List<Size>()
  if leave is some(group)
      and opening.find_last_where(item => not grouping.is_in(item, group)) is some(at) {
    closer.push(opening.remove(at))
  }

  times = times_of(order, order.size)
  var heard = numbers_below(order.size)
  heard.append(evened(grouping, heard, opening, 0, times, edit rng) else opening)
  heard.append(closer)
  heard.append(evened(grouping, heard, order[rest..], 0, times, edit rng) else order[rest..].list())
  times_of(heard[order.size..], order.size)
}

// Orders the items that follow `played`, or returns none if no group has runs to even out.
fn evened(
  grouping: Grouping,
  played: [Size],
  items: [Size],
  first_new: Size,
  times: [F64],
  edit rng: Rng,
) -> List<Size>? {
  proved require times.size == grouping.paths.size
  proved require are_below(played, times.size) and are_below(items, times.size)
  claim if result is some(order) { are_below(order, times.size) }

  var layout = try Layout.of(grouping, played, items, first_new, times)
  layout.even_out(grouping, edit rng)
  layout.items()
}

// Spaces these items evenly from 0 to 1. Any others have been played.
fn times_of(order: [Size], count: Size) -> List<F64> {
  proved require are_below(order, count)
  claim result.size == count

  var times = List.filled(count, 0.0)
  for place, item in order { times[item] = (F64(place) + 0.5) / F64(order.size) }
  times
}
