// Works out an order for numbered items, in a shuffle or a weave. Drafting and repairing is enough,
// unless the queue has pairs that need separators. Then some new items go in first, as those
// separators, and count as queued ones from there on.
//
// Either way, the queue may send some new items elsewhere than they were drafted, and leave uneven
// runs. So both paths end by cutting those runs again.

import random { Rng }
import ./draft { draft_times }
import ./fewest { is_spread_after }
import ./grouping { Grouping }
import ./lemmas { is_merge }
import ./numbers { are_below, numbers_below, numbers_in }
import ./parts { Parts }
import ./repair { is_well_spread, repair, was_spread }
import ./runs { even_runs, recut }
import ./separate { separate }

// Returns the items in their final order.
pub fn plan(grouping: Grouping, parts: Parts, edit rng: Rng) -> List<Size> {
  proved require parts.count == grouping.paths.size
  claim never panics
  claim terminates
  claim every item in result { item < parts.count }
  claim is_merge(result, parts, parts.count)
  claim if was_spread(grouping, parts) { is_spread_after(grouping, result, parts.played) }

  if needs_separators(grouping, parts) {
    order = separate_and_repair(grouping, parts, edit rng)

    // Another repair could spoil a best order of such a queue, so this just follows the times.
    merge_by_time(parts, recut(grouping, parts, order, edit rng) else return order)
  } else {
    order = draft_and_repair(grouping, parts, edit rng, evenly: false)
    repair(grouping, parts, recut(grouping, parts, order, edit rng) else return order)
  }
}

// Whether the queue has a collision that it could have avoided, and that a repair might leave.
fn needs_separators(grouping: Grouping, parts: Parts) -> Bool {
  proved require parts.count == grouping.paths.size
  claim if was_spread(grouping, parts) { not result }

  not is_well_spread(grouping, parts) and not is_parted_anyway(grouping, parts)
}

// Whether a top-level group is too large to separate, and has no queued member. It then goes
// between every two queued items, so their own collisions don't matter.
fn is_parted_anyway(grouping: Grouping, parts: Parts) -> Bool {
  proved require parts.count == grouping.paths.size

  unplayed = parts.unplayed()
  large = grouping.too_large(Size.of(parts.played - 1), unplayed).first() else return false
  unplayed.all(item => item >= parts.first_new or not grouping.is_in(item, large))
}

// `evenly` is as in `draft_times`.
fn draft_and_repair(grouping: Grouping, parts: Parts, edit rng: Rng, evenly: Bool) -> List<Size> {
  proved require parts.count == grouping.paths.size
  claim is_merge(result, parts, parts.count)
  claim if was_spread(grouping, parts) { is_spread_after(grouping, result, parts.played) }

  draft = draft_times(grouping, parts, edit rng, evenly)
  repair(grouping, parts, even_runs(grouping, parts, draft, edit rng))
}

fn separate_and_repair(grouping: Grouping, parts: Parts, edit rng: Rng) -> List<Size> {
  proved require parts.count == grouping.paths.size
  claim every item in result { item < parts.count }
  claim is_merge(result, parts, parts.count)

  draft = draft_times(grouping, parts, edit rng, evenly: true)
  (longer, left_over) = separate(grouping, parts, draft, edit rng)
  order = longer + left_over
  if left_over.is_empty() { return order }

  // These two know each item by its position in `order`.
  numbered = grouping.renumbered(order)
  now = Parts { ..parts, first_new: longer.size }

  // Separators that are bunched in one part of the queue leave their group many spaces elsewhere.
  last_step = draft_and_repair(numbered, now, edit rng, evenly: true)
  proof lemmas.merges_compose(order, parts, last_step, now, now.count)
  last_step.map(item => order[item])
}

// Puts each new item before the first queued one that has a later time.
fn merge_by_time(parts: Parts, times: [F64]) -> List<Size> {
  proved require times.size == parts.count
  claim is_merge(result, parts, parts.count)

  new = new_by_time(parts, times)
  var order = numbers_below(parts.played), head = parts.played, placed: Size = 0
  while head < parts.first_new or placed < new.size {
    invariant parts.played <= head <= parts.first_new and placed <= new.size
    invariant order.size == head + placed and every i in 0..parts.played { order[i] == i }
    invariant are_below(order, parts.count)
    invariant order.filter(item => item < parts.first_new) == range_list(0, head)
    invariant every item in 0..parts.count {
      order.count_of(item) == Int(item < head) + new[..placed].count_of(item)
    }

    decreases parts.first_new - head + new.size - placed

    if placed == new.size or (head < parts.first_new and times[head] <= times[new[placed]]) {
      order.push(head)
      head += 1
    } else {
      order.push(new[placed])
      placed += 1
    }
  }

  proof lemmas.each_once_is_permutation(order, parts.count)
  order
}

// If this is part of `merge_by_time`, the search is too long for `stet add`.
fn new_by_time(parts: Parts, times: [F64]) -> List<Size> {
  proved require times.size == parts.count
  claim every item in result { parts.first_new <= item < parts.count }
  claim every item in 0..parts.count { result.count_of(item) == Int(item >= parts.first_new) }

  new = numbers_in(parts.first_new, parts.count).sorted_by(item => times[item])
  proof lemmas.has_each_once(new, parts.first_new, parts.count)
  new
}
