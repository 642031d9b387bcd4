// Lemmas that say why keeping the queue's order costs no collision, if the queue had no needless
// one.
//
// Any item that meets the pool's rule is safe. So the only danger is a dead end, where the queue's
// head breaks the rule and no new item meets it. `avoids_dead_ends` rules that out, and each of the
// three ways to fill a place keeps it true: the head goes, a new item goes because the head can
// still follow it, or a new item goes because the head breaks the rule.

part of repair

spec fn avoids_dead_ends(
  grouping: Grouping,
  pool: Pool,
  queue: Pool,
  last: Size?,
  head: Int,
) -> Bool {
  opaque

  groups = grouping.levels.size
  (every group in 0..groups {
    if is_stranded(grouping, queue, last, head, group) { not pool.mostly_holds(group) }
  })
    and ((every group in 0..groups {
      if is_shared(grouping, last, head, group) { pool.mostly_holds(group) }
    })
      or every group in 0..groups {
        if is_shared(grouping, last, head, group) and not queue.mostly_holds(group) {
          has_new_outsider(pool, queue, group) and has_none_stranded(grouping, queue, last, head)
        }
      })
}

// Whether the head could follow `last` at no cost, at once or after a new item separates them.
spec fn can_follow(grouping: Grouping, pool: Pool, queue: Pool, last: Size?, head: Int) -> Bool {
  has_none_stranded(grouping, queue, last, head) and every group in 0..grouping.levels.size {
    if is_shared(grouping, last, head, group) and not queue.mostly_holds(group) {
      has_new_outsider(pool, queue, group)
    }
  }
}

spec fn is_shared(grouping: Grouping, last: Size?, head: Int, group: Int) -> Bool {
  follows(grouping, group, last) and grouping.contains(group, head)
}

// Whether a group fills most of the queue, so that putting the head next would waste a separator.
spec fn is_stranded(grouping: Grouping, queue: Pool, last: Size?, head: Int, group: Int) -> Bool {
  queue.mostly_holds(group)
    and not follows(grouping, group, last)
    and not grouping.contains(group, head)
}

spec fn has_none_stranded(grouping: Grouping, queue: Pool, last: Size?, head: Int) -> Bool {
  every group in 0..grouping.levels.size { not is_stranded(grouping, queue, last, head, group) }
}

spec fn has_new_outsider(pool: Pool, queue: Pool, group: Int) -> Bool {
  pool.size - pool.members(group) > queue.size - queue.members(group)
}

// Whether the queue holds just the old items from `head` on.
spec fn is_queue_from(queue: Pool, parts: Parts, head: Int) -> Bool {
  queue.is_waiting.size == parts.count
    and queue.size == parts.first_new - head
    and every item, is_waiting in queue.is_waiting {
      is_waiting == (head <= item < parts.first_new)
    }
}

// The head of a well spread queue can follow the item that it came after.
proof fn follows_its_neighbor(
  grouping: Grouping,
  parts: Parts,
  pool: Pool,
  queue: Pool,
  last: Size?,
  head: Int,
) {
  require was_spread(grouping, parts), parts.played <= head < parts.first_new
  require queue.has_right_counts(grouping), is_queue_from(queue, parts, head)
  require if last is some(item) { item == head - 1 } else { head == 0 }
  claim avoids_dead_ends(grouping, pool, queue, last, head)

  head_is_safe(grouping, parts, queue, last, head)
}

proof fn head_is_safe(grouping: Grouping, parts: Parts, queue: Pool, last: Size?, head: Int) {
  require was_spread(grouping, parts), parts.played <= head < parts.first_new
  require queue.has_right_counts(grouping), is_queue_from(queue, parts, head)
  require if last is some(item) { item == head - 1 } else { head == 0 }
  claim every group in 0..grouping.levels.size { queue.is_safe(grouping, group, last, head) }

  prove every group in 0..grouping.levels.size { queue.is_safe(grouping, group, last, head) } by {
    flags = grouping.flags(group, range_list(0, parts.first_new))
    fewest.each_step_is_safe(flags, parts.played, head)
    members_in_a_run(grouping, group, queue.is_waiting, head, parts.first_new, flags)
  }
}

proof fn members_in_a_run(
  grouping: Grouping,
  group: Int,
  is_waiting: [Bool],
  from: Int,
  to: Int,
  flags: [Bool],
) {
  require 0 <= from <= to <= flags.size
  require every item, is_set in is_waiting { is_set == (from <= item < to) }
  require every item, flag in flags { flag == grouping.contains(group, item) }
  decreases is_waiting.size
  claim members_waiting(grouping, group, is_waiting)
    == flags[from..max(from, min(to, is_waiting.size))].count_of(true)

  if is_waiting.size > 0 {
    members_in_a_run(grouping, group, is_waiting[..is_waiting.size - 1], from, to, flags)
  }
}

proof fn some_item_meets_the_rule(
  grouping: Grouping,
  pool: Pool,
  queue: Pool,
  last: Size?,
  head: Int,
  rule: Rule,
) {
  require avoids_dead_ends(grouping, pool, queue, last, head), queue.size <= pool.size
  require rule.is_about(grouping), pool.calls_for(grouping, last, rule)
  claim rule.admits(grouping, head) or pool.admitted(rule) != queue.admitted(rule)
}

// Whether `after` is what's left of `before` once an item has been placed.
spec fn is_without(grouping: Grouping, after: Pool, before: Pool, item: Int) -> Bool {
  after.size == before.size - 1 and every group in 0..grouping.levels.size {
    after.members(group) == before.members(group) - Int(grouping.contains(group, item))
  }
}

proof fn after_a_new_item(
  grouping: Grouping,
  before: Pool,
  after: Pool,
  queue: Pool,
  last: Size?,
  item: Size,
  head: Int,
  rule: Rule,
) {
  require avoids_dead_ends(grouping, before, queue, last, head)
  require before.has_right_counts(grouping), queue.has_right_counts(grouping)
  require before.is_waiting.get(head) == true, is_without(grouping, after, before, item)
  require before.calls_for(grouping, last, rule), rule.admits(grouping, item)
  require not rule.admits(grouping, head) or can_follow(grouping, before, queue, item, head)
  claim avoids_dead_ends(grouping, after, queue, item, head)

  // If the head met the rule, then the item went first only because the head can follow it.
  if rule.admits(grouping, head) {
    prove can_follow(grouping, after, queue, item, head)
  } else if rule is :inside(group) {
    after_going_inside(grouping, before, after, queue, last, item, head, group)
  } else if rule is :outside(group) {
    after_going_outside(grouping, before, after, queue, last, item, head, group)
  }
}

// The rule was to go into a majority of the pool, which the head isn't in.
proof fn after_going_inside(
  grouping: Grouping,
  before: Pool,
  after: Pool,
  queue: Pool,
  last: Size?,
  item: Size,
  head: Int,
  majority: Int,
) {
  require avoids_dead_ends(grouping, before, queue, last, head)
  require before.has_right_counts(grouping), queue.has_right_counts(grouping)
  require before.is_waiting.get(head) == true, is_without(grouping, after, before, item)
  require before.mostly_holds(majority), not follows(grouping, majority, last)
  require grouping.contains(majority, item), not grouping.contains(majority, head)
  claim avoids_dead_ends(grouping, after, queue, item, head)

  // A stranded group can't lie inside the majority, which would then have been stranded too.
  prove not queue.mostly_holds(majority)
  prove every group in 0..grouping.levels.size {
    if is_stranded(grouping, queue, item, head, group) { not after.mostly_holds(group) }
  } by {
    compare_groups(before, grouping, group, majority, item)
  }

  // A group that has both the item and the head surrounds the majority.
  prove every group in 0..grouping.levels.size {
    if is_shared(grouping, item, head, group) { after.mostly_holds(group) }
  } by {
    compare_groups(before, grouping, majority, group, head)
  }
}

// The rule was to leave a group that the head is in.
proof fn after_going_outside(
  grouping: Grouping,
  before: Pool,
  after: Pool,
  queue: Pool,
  last: Size?,
  item: Size,
  head: Int,
  left: Int,
) {
  require avoids_dead_ends(grouping, before, queue, last, head)
  require before.has_right_counts(grouping), queue.has_right_counts(grouping)
  require before.is_waiting.get(head) == true, is_without(grouping, after, before, item)
  require not before.mostly_holds(left), is_shared(grouping, last, head, left)
  require not grouping.contains(left, item)
  claim avoids_dead_ends(grouping, after, queue, item, head)

  // A stranded group lies inside the one that was left.
  prove every group in 0..grouping.levels.size {
    if is_stranded(grouping, queue, item, head, group) {
      queue.mostly_holds(left) and not after.mostly_holds(group)
    }
  } by {
    compare_groups(before, grouping, group, left, head)
  }

  // A group that has both the item and the head surrounds it.
  prove every group in 0..grouping.levels.size {
    if is_shared(grouping, item, head, group) and not queue.mostly_holds(group) {
      has_new_outsider(after, queue, group) and not queue.mostly_holds(left)
    }
  } by {
    compare_groups(queue, grouping, left, group, item)
  }
}
