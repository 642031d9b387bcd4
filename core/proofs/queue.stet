// Lemmas that say why keeping the queue's order costs no collision, if the queue had no needless
// one.
//
// Any item that meets the pool's rule is safe. So the only danger is a dead end, where the queue's
// head breaks the rule and no new item meets it. `avoids_dead_ends` rules that out, and each of the
// three ways to fill a place keeps it true: the head goes, a new item goes because the head can
// still follow it, or a new item goes because the head breaks the rule. Only the last is hard.

part of repair

// Whether the head could follow `last` at once, or else every group could wait for a new item.
spec fn avoids_dead_ends(
  grouping: Grouping,
  pool: Pool,
  queue: Pool,
  last: Size?,
  head: Int,
) -> Bool {
  opaque

  (every group in 0..grouping.levels.size { has_spare(grouping, pool, last, head, group, 0) })
    or every group in 0..grouping.levels.size {
      has_spare(grouping, pool, last, head, group, 1)
        or has_new_across(grouping, pool, queue, head, group)
    }
}

// The same for an item that's still in the pool, as it will be once that has been placed.
spec fn can_follow(grouping: Grouping, pool: Pool, queue: Pool, item: Size, head: Int) -> Bool {
  opaque

  (every group in 0..grouping.levels.size { has_spare(grouping, pool, item, head, group, 1) })
    or every group in 0..grouping.levels.size {
      has_spare(grouping, pool, item, head, group, 2)
        or has_new_across(grouping, pool, queue, head, group)
    }
}

// If `last` and the head are on one side of a group, whether `count` more from that side could come
// between them at no cost.
spec fn has_spare(
  grouping: Grouping,
  pool: Pool,
  last: Size?,
  head: Int,
  group: Int,
  count: Int,
) -> Bool {
  lead = 2 * pool.members(group) - pool.size
  follows(grouping, group, last) != grouping.contains(group, head)
    or if grouping.contains(group, head) { lead > count } else { -lead >= count }
}

// Whether a new item is waiting on the other side of a group from the head.
spec fn has_new_across(grouping: Grouping, pool: Pool, queue: Pool, head: Int, group: Int) -> Bool {
  members = pool.members(group) - queue.members(group)
  if grouping.contains(group, head) { pool.size - queue.size > members } else { members > 0 }
}

spec fn is_part_of(queue: Pool, pool: Pool) -> Bool {
  every item, is_queued in queue.is_waiting {
    if is_queued { pool.is_waiting.get(item) == true }
  }
}

// Whether the queue holds just the old items from `head` on.
spec fn is_queue_from(queue: Pool, parts: Parts, head: Int) -> Bool {
  queue.is_waiting.size == parts.count
    and queue.size == parts.first_new - head
    and every item, is_waiting in queue.is_waiting {
      is_waiting == (head <= item < parts.first_new)
    }
}

// The head of a well spread queue can follow the item that it came after.
proof fn follows_its_neighbor(
  grouping: Grouping,
  parts: Parts,
  pool: Pool,
  queue: Pool,
  last: Size?,
  head: Int,
) {
  require was_spread(grouping, parts), parts.played <= head < parts.first_new
  require queue.has_right_counts(grouping), is_queue_from(queue, parts, head)
  require pool.has_right_counts(grouping), is_part_of(queue, pool)
  require if last is some(item) { item == head - 1 } else { head == 0 }
  claim avoids_dead_ends(grouping, pool, queue, last, head)

  // A new item is either across from the head, or adds one to spare.
  head_is_safe(grouping, parts, queue, last, head)
  prove every group in 0..grouping.levels.size {
    0 <= pool.members(group) - queue.members(group) <= pool.size - queue.size
  } by {
    // The pool has as many members as the queue, or more.
    beyond_a_part(pool, queue, grouping, :inside(group))

    // The same goes for its outsiders.
    beyond_a_part(pool, queue, grouping, :outside(group))
  }
}

proof fn head_is_safe(grouping: Grouping, parts: Parts, queue: Pool, last: Size?, head: Int) {
  require was_spread(grouping, parts), parts.played <= head < parts.first_new
  require queue.has_right_counts(grouping), is_queue_from(queue, parts, head)
  require if last is some(item) { item == head - 1 } else { head == 0 }
  claim every group in 0..grouping.levels.size { queue.is_safe(grouping, group, last, head) }

  prove every group in 0..grouping.levels.size { queue.is_safe(grouping, group, last, head) } by {
    flags = grouping.flags(group, range_list(0, parts.first_new))
    fewest.each_step_is_safe(flags, parts.played, head)
    members_in_a_run(grouping, group, queue.is_waiting, head, parts.first_new, flags)
  }
}

proof fn members_in_a_run(
  grouping: Grouping,
  group: Int,
  is_waiting: [Bool],
  from: Int,
  to: Int,
  flags: [Bool],
) {
  require 0 <= from <= to <= flags.size
  require every item, is_set in is_waiting { is_set == (from <= item < to) }
  require every item, flag in flags { flag == grouping.contains(group, item) }
  decreases is_waiting.size
  claim members_waiting(grouping, group, is_waiting)
    == flags[from..max(from, min(to, is_waiting.size))].count_of(true)

  if is_waiting.size > 0 {
    members_in_a_run(grouping, group, is_waiting[..is_waiting.size - 1], from, to, flags)
  }
}

proof fn some_item_meets_the_rule(
  grouping: Grouping,
  pool: Pool,
  queue: Pool,
  last: Size?,
  head: Int,
  rule: Rule,
) {
  require avoids_dead_ends(grouping, pool, queue, last, head), queue.size <= pool.size
  require rule.is_about(grouping), pool.calls_for(grouping, last, rule)
  claim rule.admits(grouping, head) or pool.admitted(rule) != queue.admitted(rule)
}

// Whether `after` is what's left of `before` once an item has been placed.
spec fn is_without(grouping: Grouping, after: Pool, before: Pool, item: Int) -> Bool {
  after.size == before.size - 1 and every group in 0..grouping.levels.size {
    after.members(group) == before.members(group) - Int(grouping.contains(group, item))
  }
}

proof fn after_a_new_item(
  grouping: Grouping,
  before: Pool,
  after: Pool,
  queue: Pool,
  last: Size?,
  item: Size,
  head: Int,
  rule: Rule,
) {
  require avoids_dead_ends(grouping, before, queue, last, head)
  require before.has_right_counts(grouping), after.has_right_counts(grouping)
  require queue.has_right_counts(grouping), is_without(grouping, after, before, item)
  require after.is_waiting.get(head) == true, is_part_of(queue, after)
  require if last is some(previous) { previous < grouping.paths.size }
  require before.calls_for(grouping, last, rule),
    rule.admits(grouping, item),
    rule.is_about(grouping)
  require every group in 0..grouping.levels.size { before.is_safe(grouping, group, last, item) }
  require not rule.admits(grouping, head) or can_follow(grouping, before, queue, item, head)
  claim avoids_dead_ends(grouping, after, queue, item, head)

  // If the head met the rule, then the item went first only because the head can follow it.
  if not rule.admits(grouping, head) and rule is :inside(ruled) | :outside(ruled) {
    prove every group in 0..grouping.levels.size {
      has_spare(grouping, after, item, head, group, 1)
        or (has_spare(grouping, after, item, head, group, 0)
          and not has_new_across(grouping, after, queue, head, group))
        or (has_spare(grouping, after, item, head, group, -1)
          and has_new_across(grouping, after, queue, head, group))
    } by {
      prove has_spare(grouping, before, last, head, group, 1)
        or has_new_across(grouping, before, queue, head, group)
      prove before.is_safe(grouping, group, last, item)
      if follows(grouping, group, last) != grouping.contains(group, head) {
        crossing_leaves_spare(grouping, before, after, last, item, head, ruled, group)
      }
    }

    prove every tight in 0..grouping.levels.size {
      every short in 0..grouping.levels.size {
        has_spare(grouping, after, item, head, tight, 1)
          or has_new_across(grouping, after, queue, head, tight)
          or has_spare(grouping, after, item, head, short, 0)
      }
    } by {
      if not has_spare(grouping, after, item, head, tight, 1)
          and not has_new_across(grouping, after, queue, head, tight) {
        none_is_short_while_one_is_tight(grouping, after, queue, item, head, tight, short)
      }
    }
  }
}

// The head broke the rule about one group. If the item that went instead crossed to the head's side
// of another, then that has one to spare.
proof fn crossing_leaves_spare(
  grouping: Grouping,
  before: Pool,
  after: Pool,
  last: Size?,
  item: Size,
  head: Int,
  ruled: Int,
  group: Int,
) {
  require 0 <= ruled < grouping.levels.size, 0 <= group < grouping.levels.size
  require after.has_right_counts(grouping), is_without(grouping, after, before, item)
  require after.is_waiting.get(head) == true
  require not has_spare(grouping, before, last, head, ruled, 0)
  require grouping.contains(ruled, item) != grouping.contains(ruled, head)
  require follows(grouping, group, last) != grouping.contains(group, head)
  claim has_spare(grouping, after, item, head, group, 1)

  if grouping.contains(ruled, head) and not grouping.contains(group, head) {
    compare_groups(after, grouping, group, ruled, head)
  } else if grouping.contains(group, head) and not grouping.contains(ruled, head) {
    compare_groups(after, grouping, ruled, group, head)
  } else if grouping.contains(group, head) {
    // The head is in both groups, so the last item tells them apart.
    if last is some(previous) and grouping.contains(group, item) {
      compare_groups(after, grouping, group, ruled, previous)
    }
  } else if last is some(previous) and not grouping.contains(group, item) {
    // The head is in neither group, so the last item tells them apart.
    compare_groups(after, grouping, ruled, group, previous)
    if not overlap(grouping, ruled, group) {
      count_apart(grouping, ruled, group, head, after.is_waiting)
    }
  }
}

// While one group has nothing to spare and no new item across, the head has to go next. Then no
// other is one short of letting it.
proof fn none_is_short_while_one_is_tight(
  grouping: Grouping,
  pool: Pool,
  queue: Pool,
  last: Size,
  head: Int,
  tight: Int,
  short: Int,
) {
  require 0 <= tight < grouping.levels.size, 0 <= short < grouping.levels.size
  require pool.has_right_counts(grouping), queue.has_right_counts(grouping)
  require pool.is_waiting.get(head) == true
  require has_spare(grouping, pool, last, head, tight, 0)
  require not has_spare(grouping, pool, last, head, tight, 1)
  require not has_new_across(grouping, pool, queue, head, tight)
  require has_spare(grouping, pool, last, head, short, 0)
    or (has_spare(grouping, pool, last, head, short, -1)
      and has_new_across(grouping, pool, queue, head, short))
  claim has_spare(grouping, pool, last, head, short, 0)

  if grouping.contains(tight, head) and not grouping.contains(short, head) {
    compare_groups(pool, grouping, short, tight, head)
  } else if grouping.contains(short, head) and not grouping.contains(tight, head) {
    // The head tells the groups apart, in the pool as in the queue.
    compare_groups(pool, grouping, tight, short, head)
    compare_groups(queue, grouping, tight, short, head)
  }
}
