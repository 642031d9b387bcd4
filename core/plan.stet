// Works out an order for numbered items. Drafting and repairing is enough, unless the queue has a
// collision that it could have avoided. Then some new items go in first, as separators, and count
// as queued ones from there on.

import random { Rng }
import ./draft { draft_times }
import ./fewest { is_spread_after }
import ./grouping { Grouping, group_by_keys }
import ./lemmas { is_merge }
import ./parts { Parts }
import ./repair { is_well_spread, repair, was_spread }
import ./runs { even_runs, recut }
import ./separate { separate }

// Returns the items in their final order.
pub fn plan(grouping: Grouping, parts: Parts, edit rng: Rng) -> List<Size> {
  proved require parts.count == grouping.paths.size
  claim never panics
  claim terminates
  claim every item in result { item < parts.count }
  claim is_merge(result, parts, parts.count)
  claim if was_spread(grouping, parts) { is_spread_after(grouping, result, parts.played) }

  is_spread = is_well_spread(grouping, parts) or is_parted_anyway(grouping, parts)
  draft = draft_times(grouping, parts, edit rng, evenly: not is_spread)
  order = if is_spread {
    repair(grouping, parts, even_runs(grouping, parts, draft, edit rng))
  } else {
    plan_edited(grouping, parts, draft, edit rng)
  }

  // The queue may have sent some new items elsewhere than they were drafted, and left uneven runs.
  if parts.played == parts.first_new { return order }
  even = recut(grouping, parts, order, edit rng) else return order
  if is_spread { return repair(grouping, parts, even) }

  // The repair could spoil a best order of an edited queue. With no keys, it just follows the
  // times.
  repair(group_by_keys(List.filled(parts.count, List<Size>())).0, parts, even)
}

// Whether a top-level group is too large to separate, and has no queued member. It then goes
// between every two queued items, so their own collisions don't matter.
fn is_parted_anyway(grouping: Grouping, parts: Parts) -> Bool {
  proved require parts.count == grouping.paths.size

  unplayed = parts.unplayed()
  large = grouping.too_large(Size.of(parts.played - 1), unplayed).first() else return false
  unplayed.all(item => item >= parts.first_new or not grouping.is_in(item, large))
}

fn plan_edited(grouping: Grouping, parts: Parts, draft: [F64], edit rng: Rng) -> List<Size> {
  proved require parts.count == grouping.paths.size and parts.count == draft.size
  claim every item in result { item < parts.count }
  claim is_merge(result, parts, parts.count)

  // `numbered` and `now` know each item by its position in `order`.
  (longer, left_over) = separate(grouping, parts, draft, edit rng)
  order = longer + left_over
  numbered = grouping.renumbered(order)
  now = Parts { ..parts, first_new: longer.size }
  if left_over.is_empty() { return order }

  // Separators that are bunched in one part of the queue leave their group many spaces elsewhere.
  times = draft_times(numbered, now, edit rng, evenly: true)
  last_step = repair(numbered, now, even_runs(numbered, now, times, edit rng))
  proof lemmas.merges_compose(order, parts, last_step, now, now.count)
  last_step.map(item => order[item])
}
