// Looks at a queue at one level of its groups, and puts new items in its gaps. A gap has the number
// of the item that comes after it, so they run from `played` to `first_new`, which is the end.
//
// The level is the top one, or else that of one parent's subgroups. Then all that's outside the
// parent counts as one more group, and so do the queue's ends. So a gap that has none of the
// parent's members beside it is a pair to separate.

import ./grouping { Group, Grouping }
import ./numbers { numbers_in }
import ./parts { Parts }

// The number of a group at the queue's level, or else `outside`.
pub type Label = Int where outside <= it <= 1 << 56

// The label of all that's outside the parent.
pub const outside = -1

pub type Queue {
  pub readonly parts: Parts,
  pub readonly groups: List<Label?>,  // For each item, old or new, its group at this level.
  pub readonly has_parent: Bool,
} where groups.size == parts.count

pub fn Queue.new(grouping: Grouping, parent: Group?, parts: Parts) -> Queue {
  require parts.count == grouping.paths.size
  claim result.parts == parts

  groups = grouping.paths.map(path => label_of(path, parent))
  Queue { parts, groups, has_parent: parent is not none }
}

fn label_of(path: [Group], parent: Group?) -> Label? {
  group = parent else return Label(try path.first())
  level = path.find(group) else return outside
  Label(try path.get(level + 1))
}

pub fn is_same_group(a: Label?, b: Label?) -> Bool { a is not none and a == b }

pub fn Queue.group_of(self, item: Size) -> Label? {
  if item < @groups.size { @groups[item] } else { none }
}

pub fn Queue.has_old_member(self, group: Label?) -> Bool {
  @groups[..@parts.first_new].any(other => is_same_group(other, group))
}

// Returns a gap's time in the draft, from 0 to 1.
pub fn Queue.time_of(self, gap: Size, times: [F64]) -> F64 {
  if gap <= @parts.played { return 0.0 }
  if gap >= min(@parts.first_new, times.size) { return 1.0 }
  (times[gap - 1] + times[gap]) / 2.0
}

// Returns the groups of the old items on each side of a gap.
pub fn Queue.around(self, gap: Size) -> (Label?, Label?) {
  end: Label? = if @has_parent { outside } else { none }
  (
    if 0 < gap <= @parts.first_new { @groups[gap - 1] } else { end },
    if gap < @parts.first_new { @groups[gap] } else { end },
  )
}

// Whether a gap is between alike neighbors.
pub fn Queue.is_in_pair(self, gap: Size) -> Bool { is_same_group(@around(gap).0, @around(gap).1) }

// Returns the group of the pair that has this gap.
pub fn Queue.group_of_pair(self, gap: Size) -> Label? { @around(gap).0 }

// Whether a member of a group could go in a gap without being next to another.
pub fn Queue.has_room(self, gap: Size, group: Label?) -> Bool {
  not is_same_group(@around(gap).0, group) and not is_same_group(@around(gap).1, group)
}

pub fn Queue.gaps(self) -> List<Size> {
  claim every gap in result { @parts.played <= gap <= @parts.first_new }

  numbers_in(@parts.played, @parts.first_new + 1)
}

// Lists the gaps that are between alike neighbors.
pub fn Queue.pairs(self) -> List<Size> {
  claim every gap in result { @parts.played <= gap <= @parts.first_new }

  @gaps().filter(gap => @is_in_pair(gap))
}

pub fn Queue.new_items(self) -> List<Size> {
  claim result == range_list(@parts.first_new, @parts.count)

  numbers_in(@parts.first_new, @parts.count)
}

// Puts each item in the gap that's listed at the same position, if that has room for it. Returns
// the items that are left over.
pub fn Queue.fill(self, edit in_gap: [Size?], gaps: [Size], items: [Size]) -> List<Size> {
  proved require @is_filling(in_gap) and @are_new(items)
  proved require every gap in gaps { @parts.played <= gap <= @parts.first_new }
  claim @is_filling(in_gap) and @are_new(result)
  claim every item in 0..@parts.count {
    in_gap.count_of(item) + result.count_of(item)
      == (old in_gap).count_of(item) + items.count_of(item)
  }

  var left_over = List<Size>()
  for i, item in items {
    invariant every other in 0..@parts.count {
      in_gap.count_of(other) + left_over.count_of(other)
        == (old in_gap).count_of(other) + items[..i].count_of(other)
    }

    if gaps.get(i) is some(gap) and in_gap[gap] is none and @has_room(gap, @groups[item]) {
      in_gap[gap] = item
    } else {
      left_over.push(item)
    }
  }

  left_over
}

// Lists the old items with the new ones that are in their gaps.
pub fn Queue.merged_with(self, in_gap: [Size?]) -> List<Size> {
  proved require @is_filling(in_gap)
  claim result.size >= @parts.played and every i in 0..@parts.played { result[i] == i }
  claim every item in result { item < @parts.count }
  claim result.filter(item => item < @parts.first_new) == range_list(0, @parts.first_new)
  claim every item in 0..@parts.count {
    result.count_of(item) == in_gap.count_of(item) + Int(item < @parts.first_new)
  }

  var order = List<Size>()
  for gap, filling in in_gap {
    invariant if gap <= @parts.played { order.size == gap } else { order.size >= @parts.played }
    invariant every i in 0..min(gap, @parts.played) { order[i] == i }
    invariant order.filter(item => item < @parts.first_new)
      == range_list(0, min(gap, @parts.first_new))
    invariant every item in 0..@parts.count {
      order.count_of(item) == in_gap[..gap].count_of(item) + Int(item < min(gap, @parts.first_new))
    }

    if filling is some(item) { order.push(item) }
    if gap < @parts.first_new { order.push(gap) }
  }

  order
}

// The rest of this file is only for proofs.

pub spec fn Queue.are_new(self, items: [Size]) -> Bool {
  every item in items { @parts.first_new <= item < @parts.count }
}

// Whether only new items are in the gaps, and none is in the played part.
pub spec fn Queue.is_filling(self, in_gap: [Size?]) -> Bool {
  in_gap.size == @parts.first_new + 1 and every gap, filling in in_gap {
    if filling is some(item) {
      gap >= @parts.played and @parts.first_new <= item < @parts.count
    }
  }
}
