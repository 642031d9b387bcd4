// Uses new items to separate the alike neighbors in a queue that was edited.
//
// Each item can separate one pair, unless it's in that pair's group. So either the items or the
// pairs run out, or else all that are left of both are in one group, which is called crowded here.

import random { Rng }
import ./grouping { Group, Grouping }
import ./lemmas { is_merge }
import ./pairing { are_below, pair_up, propose_separators }
import ./queue { Queue, are_alike }

// Separates as many pairs as can be. Returns the longer queue, and the items that aren't in it yet.
pub fn separate(
  grouping: Grouping,
  queue: Queue,
  times: [F64],
  edit rng: Rng,
) -> (List<Size>, List<Size>) {
  proved require times.size == queue.groups.size and times.size == grouping.paths.size
  claim never panics
  claim terminates
  claim is_merge(result.0 + result.1, queue.parts, result.0.size)

  (gaps, items, crowded) = match_up(grouping, queue, times, edit rng)
  var in_gap = List<Size?>.filled(queue.parts.first_new + 1, none)
  var left_over = queue.fill(edit in_gap, gaps, items)
  prove every item in 0..queue.parts.count {
    in_gap.count_of(item) + left_over.count_of(item) == Int(item >= queue.parts.first_new)
  }

  // The crowded group's other items can at least go where they add no collision.
  if crowded is some(group) {
    left_over = fill_free_gaps(queue, group, times, edit in_gap, left_over)
  }

  (longer_queue(queue, in_gap, left_over), left_over)
}

fn longer_queue(queue: Queue, in_gap: [Size?], left_over: [Size]) -> List<Size> {
  proved require queue.is_filling(in_gap) and queue.are_new(left_over)
  proved require every item in 0..queue.parts.count {
    in_gap.count_of(item) + left_over.count_of(item) == Int(item >= queue.parts.first_new)
  }

  claim is_merge(result + left_over, queue.parts, result.size)

  longer = queue.merged_with(in_gap)
  proof lemmas.joins_to_a_merge(longer, left_over, queue.parts)
  longer
}

// Lists the pairs' gaps and the new items so that as many as possible are at the same position as a
// partner from another group. Also returns the crowded group, if there is one.
fn match_up(
  grouping: Grouping,
  queue: Queue,
  times: [F64],
  edit rng: Rng,
) -> (List<Size>, List<Size>, Group?) {
  proved require times.size == queue.groups.size and times.size == grouping.paths.size
  claim every gap in result.0 { queue.parts.played <= gap < queue.parts.first_new }
  claim queue.are_new(result.1)
  claim every item in 0..queue.parts.count {
    result.1.count_of(item) == Int(item >= queue.parts.first_new)
  }

  var gaps = queue.gaps().filter(gap => queue.is_in_pair(gap))
  var items = queue.new_items()
  prove every gap in gaps { queue.parts.played <= gap < queue.parts.first_new }
  propose_separators(grouping, queue, times, edit gaps, edit items, edit rng)
  prove every gap in gaps { queue.parts.played <= gap < queue.parts.first_new }
  prove queue.are_new(items)

  // A pair's gap has the number of its second item, so that gives its group too.
  crowded = if gaps.size <= items.size {
    untangle(gaps, edit items, queue.groups)
  } else {
    untangle(items, edit gaps, queue.groups)
  }

  proof lemmas.has_each_once(items, queue.parts.first_new, queue.parts.count)
  (gaps, items, crowded)
}

// Puts a group's items in gaps that aren't next to a member. Returns those that are left over.
fn fill_free_gaps(
  queue: Queue,
  group: Group,
  times: [F64],
  edit in_gap: [Size?],
  take items: List<Size>,
) -> List<Size> {
  proved require times.size == queue.groups.size
    and queue.is_filling(in_gap)
    and queue.are_new(items)
  claim queue.is_filling(in_gap) and queue.are_new(result)
  claim every item in 0..queue.parts.count {
    in_gap.count_of(item) + result.count_of(item)
      == (old in_gap).count_of(item) + (old items).count_of(item)
  }

  var gaps = queue.gaps().filter(gap => queue.has_room(gap, group) and not queue.is_in_pair(gap))
  prove every gap in gaps { queue.parts.played <= gap <= queue.parts.first_new }
  _ = pair_up(queue, times, edit gaps, edit items)
  queue.fill(edit in_gap, gaps, items)
}

// Reorders `moving` so that none of its items is like the one at the same position in `fixed`. If
// that can't be done, it returns the crowded group, which then has an item at every position.
fn untangle(fixed: [Size], edit moving: [Size], groups: [Group?]) -> Group? {
  proved require are_below(fixed, groups.size) and are_below(moving, groups.size)
  claim is_permutation(moving, old moving)

  // A swap with any position that lacks the group mends a clash. So those that wait are all of one
  // group, and the second lap is for any that the first couldn't mend.
  var clashes = List<Size>(), group: Group? = none
  for lap in 0..2 {
    invariant is_permutation(moving, old moving) and are_below(moving, groups.size)
    invariant are_below(clashes, moving.size)

    for at in 0..moving.size {
      invariant is_permutation(moving, old moving) and are_below(moving, groups.size)
      invariant are_below(clashes, moving.size)

      here = groups[moving[at]]
      opposite = if at < fixed.size { groups[fixed[at]] } else { none }
      if here != group and opposite != group and clashes.pop() is some(clash) {
        moving.swap(at, clash)
      } else if lap == 0 and are_alike(here, opposite) {
        clashes.push(at)
        group = here
      }
    }
  }

  if clashes.is_empty() { none } else { group }
}
