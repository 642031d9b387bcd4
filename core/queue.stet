// Looks at a queue at one level of its groups, and puts new items in its gaps. A gap has the number
// of the item that comes after it, so they run from `played` to `first_new`, which is the end.

import ./grouping { Group, Grouping }
import ./parts { Parts }

pub type Queue {
  pub readonly parts: Parts,
  pub readonly groups: List<Group?>,  // For each item, old or new, its group at this level.
} where groups.size == parts.count

pub fn Queue.new(grouping: Grouping, level: Size, parts: Parts) -> Queue {
  require parts.count == grouping.paths.size

  Queue { parts, groups: grouping.paths.map(path => copy path.get(level)) }
}

pub fn are_alike(a: Group?, b: Group?) -> Bool { a is not none and a == b }

pub fn Queue.group_of(self, item: Size) -> Group? {
  if item < @groups.size { @groups[item] } else { none }
}

pub fn Queue.has_old_member(self, group: Group?) -> Bool {
  @groups[..@parts.first_new].any(other => are_alike(other, group))
}

// Returns a gap's time in the draft, from 0 to 1.
pub fn Queue.time_of(self, gap: Size) -> F64 {
  F64(gap - @parts.played) / F64(@parts.first_new - @parts.played)
}

// Returns the groups of the old items on each side of a gap.
pub fn Queue.around(self, gap: Size) -> (Group?, Group?) {
  (
    if 0 < gap <= @parts.first_new { @groups[gap - 1] } else { none },
    if gap < @parts.first_new { @groups[gap] } else { none },
  )
}

// Whether a gap is between alike neighbors.
pub fn Queue.is_in_pair(self, gap: Size) -> Bool { are_alike(@around(gap).0, @around(gap).1) }

// Whether a member of a group could go in a gap without being next to another.
pub fn Queue.has_room(self, gap: Size, group: Group?) -> Bool {
  not are_alike(@around(gap).0, group) and not are_alike(@around(gap).1, group)
}

pub fn Queue.gaps(self) -> List<Size> {
  List.filled_by(@parts.first_new - @parts.played + 1, i => @parts.played + i)
}

pub fn Queue.new_items(self) -> List<Size> {
  List.filled_by(@parts.count - @parts.first_new, i => @parts.first_new + i)
}

// Puts each item in the gap that's listed at the same position, if that has room for it. Returns
// the items that are left over.
pub fn Queue.fill(self, edit in_gap: [Size?], gaps: [Size], items: [Size]) -> List<Size> {
  var left_over = List<Size>()
  for i, item in items {
    if gaps.get(i) is some(gap) and @has_room(gap, @groups[item]) {
      in_gap[gap] = item
    } else {
      left_over.push(item)
    }
  }

  left_over
}

// Lists the old items with the new ones that are in their gaps.
pub fn Queue.merged_with(self, in_gap: [Size?]) -> List<Size> {
  var order = List<Size>()
  for gap, filling in in_gap {
    if filling is some(item) { order.push(item) }
    if gap < @parts.first_new { order.push(gap) }
  }

  order
}
