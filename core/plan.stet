// Works out an order for numbered items. Drafting and repairing is enough, unless the queue has a
// collision that it could have avoided. Then some new items go in first, as separators, and count
// as queued ones from there on.

import random { Rng }
import ./draft { draft_times }
import ./grouping { Grouping }
import ./parts { Parts }
import ./queue { Queue }
import ./repair { is_well_spread, repair }
import ./separate { separate }

// Returns the items in their final order.
pub fn plan(grouping: Grouping, parts: Parts, edit rng: Rng) -> List<Size> {
  times = draft_times(grouping, parts, edit rng)
  if is_well_spread(grouping, parts) { return repair(grouping, parts, times) }

  (longer, left_over) = separate(Queue(grouping, 0, parts), times)
  order = longer + left_over
  renumbered = grouping.renumbered(order)
  now = Parts { ..parts, first_new: longer.size }
  repair(renumbered, now, draft_times(renumbered, now, edit rng)).map(item => order[item])
}
