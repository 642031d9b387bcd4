// Uses new items to separate the alike neighbors in a queue that was edited.
//
// Each item can separate one pair, unless it's in that pair's group. So either the items or the
// pairs run out, or else all that are left of both are in one group, which is called crowded here.

import random { Rng }
import ./grouping { Group, Grouping }
import ./pairing { pair_up, propose_separators }
import ./queue { Queue, are_alike }

// Separates as many pairs as can be. Returns the longer queue, and the items that aren't in it yet.
pub fn separate(
  grouping: Grouping,
  queue: Queue,
  times: [F64],
  edit rng: Rng,
) -> (List<Size>, List<Size>) {
  var gaps = queue.gaps().filter(gap => queue.is_in_pair(gap))
  var items = queue.new_items()
  propose_separators(grouping, queue, times, edit gaps, edit items, edit rng)

  // A pair's gap has the number of its second item, so that gives its group too.
  crowded = if gaps.size <= items.size {
    untangle(gaps, edit items, queue.groups)
  } else {
    untangle(items, edit gaps, queue.groups)
  }

  var in_gap = List<Size?>.filled(queue.parts.first_new + 1, none)
  var left_over = queue.fill(edit in_gap, gaps, items)

  // The crowded group's other items can at least go where they add no collision.
  if crowded is some(group) {
    var free = queue.gaps().filter(gap => queue.has_room(gap, group) and not queue.is_in_pair(gap))
    _ = pair_up(queue, times, edit free, edit left_over)
    left_over = queue.fill(edit in_gap, free, left_over)
  }

  (queue.merged_with(in_gap), left_over)
}

// Reorders `moving` so that none of its items is like the one at the same position in `fixed`. If
// that can't be done, it returns the crowded group, which then has an item at every position.
fn untangle(fixed: [Size], edit moving: [Size], groups: [Group?]) -> Group? {
  // A swap with any position that lacks the group mends a clash. So those that wait are all of one
  // group, and the second lap is for any that the first couldn't mend.
  var clashes = List<Size>(), group: Group? = none
  for lap in 0..2 {
    for at in 0..moving.size {
      here = groups[moving[at]]
      opposite = if at < fixed.size { groups[fixed[at]] } else { none }
      if here != group and opposite != group and clashes.pop() is some(clash) {
        moving.swap(at, clash)
      } else if lap == 0 and are_alike(here, opposite) {
        clashes.push(at)
        group = here
      }
    }
  }

  if clashes.is_empty() { none } else { group }
}
