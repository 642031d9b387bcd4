// Works out an order for numbered items. Drafting and repairing is enough, unless the queue has a
// collision that it could have avoided. Then some new items go in first, as separators, and count
// as queued ones from there on.

import random { Rng }
import ./draft { draft_times }
import ./fewest { is_spread_after }
import ./grouping { Grouping }
import ./lemmas { is_merge }
import ./parts { Parts }
import ./repair { is_well_spread, repair, was_spread }
import ./runs { even_runs }
import ./separate { separate }

// Returns the items in their final order.
pub fn plan(grouping: Grouping, parts: Parts, edit rng: Rng) -> List<Size> {
  proved require parts.count == grouping.paths.size
  claim never panics
  claim terminates
  claim every item in result { item < parts.count }
  claim is_merge(result, parts, parts.count)
  claim if was_spread(grouping, parts) { is_spread_after(grouping, result, parts.played) }

  times = draft_times(grouping, parts, edit rng)
  if parts.played == parts.first_new {
    return repair(grouping, parts, even_runs(grouping, parts, times, edit rng))
  }

  if is_well_spread(grouping, parts) { return repair(grouping, parts, times) }

  // `numbered` and `now` know each item by its position in `order`.
  (longer, left_over) = separate(grouping, parts, times, edit rng)
  order = longer + left_over
  numbered = grouping.renumbered(order)
  now = Parts { ..parts, first_new: longer.size }

  // Separators that are bunched in one part of the queue leave their group many spaces elsewhere.
  last_step = repair(numbered, now, draft_times(numbered, now, edit rng, evenly: true))
  proof lemmas.merges_compose(order, parts, last_step, now, now.count)
  last_step.map(item => order[item])
}
