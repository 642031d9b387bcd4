// Works out an order for numbered items. Drafting and repairing is enough, unless the queue has a
// collision that it could have avoided. Then some new items go in first, as separators, and count
// as queued ones from there on.

import random { Rng }
import ./draft { draft_times }
import ./fewest { is_spread_after }
import ./grouping { Grouping }
import ./lemmas { is_merge }
import ./parts { Parts }
import ./queue { Queue }
import ./repair { is_well_spread, repair, was_spread }
import ./separate { separate }

// Returns the items in their final order.
pub fn plan(take grouping: Grouping, parts: Parts, edit rng: Rng) -> List<Size> {
  proved require parts.count == grouping.paths.size
  claim never panics
  claim terminates
  claim every item in result { item < parts.count }
  claim is_merge(result, parts, parts.count)
  claim if was_spread(old grouping, parts) { is_spread_after(old grouping, result, parts.played) }

  // `numbered` and `now` know each item by its position in `order`.
  var order = List<Size>.filled_by(parts.count, item => item)
  var numbered = grouping, now = parts
  proof lemmas.starts_as_a_merge(order, parts)

  // Items only get past a level with pairs left if they all have to be next to their own group.
  // They can still separate its subgroups.
  for level in 0..numbered.depth() {
    invariant now.played == parts.played and now.count == parts.count
    invariant numbered.paths.size == parts.count and is_merge(order, parts, now.first_new)
    invariant if was_spread(old grouping, parts) {
      now == parts and identical(numbered, old grouping) and order == range_list(0, parts.count)
    }

    if now.first_new == now.count or is_well_spread(numbered, now) { break }

    times = draft_times(numbered, now, edit rng, evenly: level > 0)
    (longer, left_over) = separate(numbered, Queue(numbered, level, now), times, edit rng)
    step = longer + left_over
    proof lemmas.merges_compose(order, parts, step, now, longer.size)
    order = step.map(item => order[item])
    numbered = numbered.renumbered(step)
    now = Parts { ..now, first_new: longer.size }
  }

  // Separators that are bunched in one part of the queue leave their group many spaces elsewhere.
  times = draft_times(numbered, now, edit rng, evenly: now != parts)
  last_step = repair(numbered, now, times)
  proof lemmas.merges_compose(order, parts, last_step, now, now.count)
  prove if was_spread(old grouping, parts) { last_step.map(item => order[item]) == last_step }
  last_step.map(item => order[item])
}
