// Makes the first draft of a new round. Items are numbered by their places in the finished one.
//
// It spreads groups as draft.stet does, but from the top down. The round's places are shared out
// among its groups, then each group's among its subgroups, and so on. Those that share some places
// are called strands, and an item that has no more keys is a strand by itself.

import random { Rng }
import ./draft { even_slots, jitter_for }
import ./grouping { Group, Grouping }

// Returns each item's drafted place.
pub fn draft_round(grouping: Grouping, edit rng: Rng) -> List<F64> {
  claim never panics
  claim terminates
  claim result.size == grouping.paths.size

  all = List<Size>.filled_by(grouping.paths.size, item => item)
  var places = copy all
  share_out(grouping, all, 0, edit places, edit rng)
  for group, members in grouping.members() {
    share_out(grouping, members, grouping.levels[group] + 1, edit places, edit rng)
  }

  places.map(place => F64(place))
}

// Shares out the places that these items have among their strands at a level.
fn share_out(grouping: Grouping, items: [Size], level: Int, edit places: [Size], edit rng: Rng) {
  proved require places.size == grouping.paths.size and every item in items { item < places.size }

  if items.size < 2 { return }

  shared = items.map(item => places[item]).sorted()
  strands = strands_of(items.map(item => copy grouping.paths[item].get(level)))
  var times = List.filled(items.size, 0.0)
  for strand in strands { spread_strand(strand, edit times, edit rng) }

  turns = List<Size>.filled_by(items.size, i => i).sorted_by(i => times[i])
  for turn, i in turns { places[items[i]] = shared[turn] }
}

// Its members' positions among the items that share places, in rising order.
type Strand = List<Size>

fn strands_of(groups: [Group?]) -> List<Strand> {
  claim are_within(result, groups.size)

  var strands = List<Strand>(), numbers = Map<Group, Size>()
  for i, group in groups {
    invariant are_within(strands, groups.size)

    number = if group is some(known) {
      numbers.get_or_insert(known, strands.size)
    } else {
      strands.size
    }

    if number < strands.size { strands[number].push(i) } else { strands.push([i]) }
  }

  strands
}

// Gives a strand evenly spaced times from 0 to 1. Its offset is random, but keeps it half a step
// from its last turn in the finished round.
fn spread_strand(strand: [Size], edit times: [F64], edit rng: Rng) {
  proved require every i in strand { i < times.size }

  last = strand.last() else return
  step = F64(times.size) / F64(strand.size)

  // Half of a small strand's step is much of the round. With no other limit, such strands would
  // stay late in round after round.
  wait = min(step / 2.0, F64(times.size).sqrt()) - F64(times.size - 1 - last)
  jitter = jitter_for(strand.size, times.size)
  slots = even_slots(strand.size, jitter, edit rng, least: max(wait / step, 0.0))
  for rank, i in strand { times[i] = slots[rank] }
}

// The rest of this file is only for proofs.

spec fn are_within(strands: [Strand], size: Int) -> Bool {
  every strand in strands {
    every i in strand { i < size }
  }
}
