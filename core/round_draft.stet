// Makes the first draft of a new round. Items are numbered by their places in the finished one.
//
// It spreads groups as draft.stet does, but from the top down. The round's places are shared out
// among its groups, then each group's among its subgroups, and so on. Those that share some places
// are called strands, and an item that has no more keys is a strand by itself.

import random { Rng }
import ./draft { even_slots, jitter_for }
import ./grouping { Group, Grouping }
import ./numbers { numbers_below }

// Returns each item's drafted place. The last `rest` items get none of the first `rest` places.
pub fn draft_round(grouping: Grouping, rest: Size, edit rng: Rng) -> List<F64> {
  claim never panics
  claim terminates
  claim result.size == grouping.paths.size

  all = numbers_below(grouping.paths.size)
  var places = copy all
  share_out(grouping, all, 0, rest, edit places, edit rng)
  for group, members in grouping.members() {
    share_out(grouping, members, grouping.levels[group] + 1, rest, edit places, edit rng)
  }

  places.map(place => F64(place))
}

// Shares out the places that these items have among their strands at a level.
fn share_out(
  grouping: Grouping,
  items: [Size],
  level: Int,
  rest: Size,
  edit places: [Size],
  edit rng: Rng,
) {
  proved require places.size == grouping.paths.size and every item in items { item < places.size }

  if items.size < 2 { return }

  shared = items.map(item => places[item]).sorted()
  strands = strands_of(items.map(item => copy grouping.paths[item].get(level)))
  var times = List.filled(items.size, 0.0)
  for strand in strands {
    least = least_offset(strand.map(i => items[i]), places.size, rest)
    slots = even_slots(strand.size, jitter_for(strand.size, items.size), edit rng, least)
    for rank, i in strand { times[i] = slots[rank] }
  }

  free = items.count(item => item < places.size - rest)
  keep_rest(strands, free, shared.count(place => place < rest), edit times)

  turns = numbers_below(items.size).sorted_by(i => times[i])
  for turn, i in turns { places[items[i]] = shared[turn] }
}

// Its members' positions among the items that share places, in rising order.
type Strand = List<Size>

fn strands_of(groups: [Group?]) -> List<Strand> {
  claim are_within(result, groups.size)

  var strands = List<Strand>(), numbers = Map<Group, Size>()
  for i, group in groups {
    number = if group is some(known) {
      numbers.get_or_insert(known, strands.size)
    } else {
      strands.size
    }

    if number < strands.size { strands[number].push(i) } else { strands.push([i]) }
  }

  strands
}

// Returns the part of its step that a strand has to wait, to keep clear of its last turn in the
// finished round. That's half a step after it, as in a weave.
fn least_offset(members: [Size], count: Size, rest: Size) -> F64 {
  last = members.last() else return 0.0
  step = F64(count) / F64(members.size)

  // Half of a small strand's step is much of the round. With no other limit, such strands would
  // stay late in round after round.
  clearance = min(step / 2.0, F64(count).sqrt())

  // One with no free item sits out the opening anyway.
  waited = count - 1 - last + if members[0] < count - rest { 0 } else { rest }
  max((clearance - F64(waited)) / step, 0.0)
}

// Changes the times so that the `opening` earliest all belong to the first `free` items. Each
// strand is cut in two, and its parts are stretched over the opening and over what follows. So both
// stay evenly spaced, and resting items don't pile up where the opening ends.
fn keep_rest(strands: [Strand], free: Size, opening: Size, edit times: [F64]) {
  proved require are_within(strands, times.size)

  if opening == 0 or free == times.size { return }

  // All of the cuts move by one factor, until just enough free items are before them.
  cuts = fair_cuts(strands, times.size, free, opening)
  var factors = List<F64>()
  for number, strand in strands {
    for i in strand {
      if i < free { factors.push(times[i] / cuts[number]) }
    }
  }

  // A group is never given more of the opening than it has free items for.
  factors.sort_by(factor => factor)
  factor = factors.get(opening - 1) else return
  for number, strand in strands {
    cut = min(cuts[number] * factor, free_part(strand, free))
    for i in strand {
      times[i] = if times[i] < cut { times[i] / cut } else { 1.0 + (times[i] - cut) / (1.0 - cut) }
    }
  }
}

// Returns the part of each strand that should be in the opening, on average. Each takes an even
// share if it can. Those with the fewest resting items make up for those that can't.
fn fair_cuts(strands: [Strand], size: Size, free: Size, opening: Size) -> List<F64> {
  claim result.size == strands.size

  even = F64(opening) / F64(size)
  of_free = F64(opening) / F64(free)
  var missing = 0.0, spare = 0.0
  for strand in strands {
    missing += F64(strand.size) * max(even - free_part(strand, free), 0.0)
    spare += F64(strand.size) * max(of_free * free_part(strand, free) - even, 0.0)
  }

  used = if missing < spare { missing / spare } else { 1.0 }
  strands.map(strand => {
    most = free_part(strand, free)
    min(even, most) + used * max(of_free * most - even, 0.0)
  })
}

fn free_part(strand: [Size], free: Size) -> F64 {
  F64(strand.count(i => i < free)) / F64(strand.size)
}

// The rest of this file is only for proofs.

spec fn are_within(strands: [Strand], size: Int) -> Bool {
  every strand in strands {
    every i in strand { i < size }
  }
}
