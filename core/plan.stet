// Works out an order for numbered items. Drafting and repairing is enough, unless the queue has a
// collision that it could have avoided. Then some new items go in first, as separators, and count
// as queued ones from there on.

import random { Rng }
import ./draft { draft_times }
import ./grouping { Grouping }
import ./parts { Parts }
import ./queue { Queue }
import ./repair { is_well_spread, repair }
import ./separate { separate }

// Returns the items in their final order.
pub fn plan(take grouping: Grouping, parts: Parts, edit rng: Rng) -> List<Size> {
  // `numbered` and `now` know each item by its position in `order`.
  var order = List<Size>.filled_by(parts.count, item => item)
  var numbered = grouping, now = parts

  // Items only get past a level with pairs left if they all have to be next to their own group.
  // They can still separate its subgroups.
  for level in 0..numbered.depth() {
    if now.first_new == now.count or is_well_spread(numbered, now) { break }

    times = draft_times(numbered, now, edit rng, evenly: level > 0)
    (longer, left_over) = separate(numbered, Queue(numbered, level, now), times, edit rng)
    step = longer + left_over
    order = step.map(item => order[item])
    numbered = numbered.renumbered(step)
    now = Parts { ..now, first_new: longer.size }
  }

  // Separators that are bunched in one part of the queue leave their group many spaces elsewhere.
  times = draft_times(numbered, now, edit rng, evenly: now != parts)
  repair(numbered, now, times).map(item => order[item])
}
