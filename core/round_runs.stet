// Evens out the runs in a new round's draft, as runs.stet does for the other calls. Items are
// numbered by their places in the finished round, all of which has been played.
//
// A round is evened out as a whole if the rest allows that. Otherwise it's taken in pieces, since
// no item may cross the end of the opening, and each piece is evened out by itself.

import random { Rng }
import ./grouping { Group, Grouping }
import ./layout { Layout }
import ./numbers { are_below, numbers_below }
import ./round { repair_round }
import ./runs { evened, times_of }

// Returns new times for a draft that has each item's place, or the same ones if no group has runs
// to even out.
pub fn even_round(
  grouping: Grouping,
  rest: Size,
  take places: List<F64>,
  edit rng: Rng,
) -> List<F64> {
  proved require places.size == grouping.paths.size and 2 * rest <= places.size
  claim never panics
  claim terminates
  claim result.size == grouping.paths.size

  if evened_whole(grouping, rest, places, edit rng) is some(even) {
    times = times_of(even, places.size)
    order = repair_round(grouping, rest, times)
    if order == even { return times }

    even_in_pieces(grouping, pieces_of(grouping, rest, order, even), edit rng)
  } else if is_too_large_on_one_side(grouping, rest, places) {
    order = repair_round(grouping, rest, places)
    even_in_pieces(grouping, [copy order[..rest], copy order[rest..]], edit rng)
  } else {
    places
  }
}

// Returns an order with even runs throughout, whose opening has as few resting items as those
// allow. It's none if no group has runs to even out in the round as a whole.
fn evened_whole(grouping: Grouping, rest: Size, places: [F64], edit rng: Rng) -> List<Size>? {
  proved require places.size == grouping.paths.size and rest <= places.size
  claim if result is some(order) { are_below(order, places.size) }

  all = numbers_below(places.size)
  var layout = try Layout.of(grouping, all, all, 0, places)
  layout.even_out(grouping, edit rng)
  layout.put_first(rest, item => item < places.size - rest)
  layout.items()
}

// Whether the rest leaves a group too few separators, either in the opening or after it.
fn is_too_large_on_one_side(grouping: Grouping, rest: Size, places: [F64]) -> Bool {
  proved require places.size == grouping.paths.size

  all = numbers_below(places.size)
  opening = all.filter(item => places[item] < F64(rest))
  later = all.filter(item => places[item] >= F64(rest))
  not grouping.too_large(all.last(), opening).is_empty()
    or not grouping.too_large(none, later).is_empty()
}

// Splits an order that keeps the rest where its opening ends. If the opening has fewer of a group's
// members than the `even` order's has, then the later runs are the longer ones. So an outsider is
// set aside to end the opening, which then can't add to the first of them.
fn pieces_of(grouping: Grouping, rest: Size, order: [Size], even: [Size]) -> List<List<Size>> {
  proved require rest <= order.size and are_below(order, grouping.paths.size)
  proved require are_below(even, grouping.paths.size)
  claim every piece in result { are_below(piece, grouping.paths.size) }

  var opening = copy order[..rest]
  later = copy order[rest..]
  if group_short_in(opening, even.first_items(rest), grouping) is some(group)
      and opening.find_last_where(item => not grouping.is_in(item, group)) is some(at) {
    outsider = opening.remove(at)
    return [opening, [outsider], later]
  }

  [opening, later]
}

// Returns the widest of the round's too large groups that has fewer members in `opening` than in
// `wanted`.
fn group_short_in(opening: [Size], wanted: [Size], grouping: Grouping) -> Group? {
  proved require are_below(opening, grouping.paths.size) and are_below(wanted, grouping.paths.size)
  claim if result is some(group) { group < grouping.levels.size }

  all = numbers_below(grouping.paths.size)
  copy grouping.too_large(all.last(), all).first_where(group => {
    opening.count(item => grouping.is_in(item, group))
      < wanted.count(item => grouping.is_in(item, group))
  })
}

// Evens out each piece of a round in turn, as though those before it had been played.
fn even_in_pieces(grouping: Grouping, pieces: [List<Size>], edit rng: Rng) -> List<F64> {
  proved require every piece in pieces { are_below(piece, grouping.paths.size) }
  claim result.size == grouping.paths.size

  count = grouping.paths.size
  var heard = numbers_below(count)
  for piece in pieces {
    times = times_of(piece, count)
    heard.append(evened(grouping, heard, piece, 0, times, edit rng) else copy piece)
  }

  times_of(heard[count..], count)
}
