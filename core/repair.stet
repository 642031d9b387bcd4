// Turns a draft into an order with as few collisions as possible. It fills one place at a time, and
// follows the draft except where that would cost a collision.

import ./fewest
import ./grouping { Grouping }
import ./lemmas
import ./lineup { Lineup }
import ./parts { Parts }
import ./pool { Pool, Rule, follows }

// Returns the items in their final order. Only the new ones are free to move.
pub fn repair(grouping: Grouping, parts: Parts, times: [F64]) -> List<Size> {
  require parts.count == grouping.paths.size
  claim is_permutation(result, range_list(0, parts.count))
  claim result.size == parts.count and every i in 0..parts.played { result[i] == i }
  claim result.filter(item => item < parts.first_new) == range_list(0, parts.first_new)
  claim if parts.first_new == 0 {
    every group in 0..grouping.levels.size {
      fewest.has_fewest_collisions(grouping.flags(group, result))
    }
  }

  var order = List<Size>.filled_by(parts.played, item => item)
  var pool = Pool(grouping, parts.played, parts.count)
  var queue = Pool(grouping, parts.played, parts.first_new)
  var lineup = Lineup(times, parts.first_new, parts.count)

  prove if parts.first_new == 0 { is_on_course(grouping, order, pool) } by {
    starts_on_course(grouping, order, pool)
  }

  while pool.size > 0 {
    invariant pool.is_waiting.size == parts.count and order.size + pool.size == parts.count
    invariant every item in order { item < parts.count }
    invariant every item in 0..parts.count {
      order.count_of(item) == Int(not pool.is_waiting[item])
    }

    invariant order.size >= parts.played and every i in 0..parts.played { order[i] == i }
    invariant every item in lineup.items { item >= parts.first_new }
    invariant every item in 0..parts.first_new { pool.is_waiting[item] == queue.is_waiting[item] }
    invariant queue.size <= parts.first_new - parts.played
    invariant queue.is_waiting.size == parts.count
    invariant every item, is_waiting in queue.is_waiting {
      is_waiting == (parts.first_new - queue.size <= item < parts.first_new)
    }

    invariant order.filter(item => item < parts.first_new)
      == range_list(0, parts.first_new - queue.size)

    invariant pool.has_right_counts(grouping) and queue.has_right_counts(grouping)
    invariant if parts.first_new == 0 { is_on_course(grouping, order, pool) }

    rule = pool.rule_after(grouping, order.last())
    item = if queue.size == 0 {
      lineup.first_allowed(grouping, pool, rule) else panic("some item meets the pool's rule")
    } else {
      head = parts.first_new - queue.size
      new_item_before(head, rule, grouping, times, pool, queue, edit lineup) else head
    }

    if queue.has(item) { queue.remove(grouping, item) }
    spec before = pool
    pool.remove(grouping, item)
    prove if parts.first_new == 0 { is_on_course(grouping, order + [item], pool) } by {
      stays_on_course(grouping, order, item, before, pool)
    }

    order.push(item)
  }

  prove every item in 0..parts.count { not pool.is_waiting[item] }
  prove if queue.size > 0 { queue.is_waiting[parts.first_new - 1] }
  prove queue.size == 0
  proof if parts.first_new == 0 { ends_with_fewest(grouping, order, pool) }
  proof lemmas.each_once_is_permutation(order, parts.count)
  order
}

// Returns the new item to put before `head`, the first one in the queue, or none if it's head's
// turn.
fn new_item_before(
  head: Size,
  rule: Rule,
  grouping: Grouping,
  times: [F64],
  pool: Pool,
  queue: Pool,
  edit lineup: Lineup,
) -> Size? {
  proved require queue.has_right_counts(grouping)
  claim lineup.items == old lineup.items
  claim if result is some(item) { lineup.items.has(item) }

  item = try lineup.first_allowed(grouping, pool, rule)
  if not rule.allows(grouping, head) { return item }
  if times[head] <= times[item] { return none }

  // The pool's rule supposes that any waiting item could come next, but the queue's order is fixed.
  // So the head has to be able to follow this item, at once or after another new one separates
  // them.
  queue_rule = queue.rule_after(grouping, item)
  if queue_rule.allows(grouping, head) { return item }
  can_separate =
    queue_rule is :outside(_) and lineup.first_allowed(grouping, pool, queue_rule) is not none
  if can_separate { item } else { none }
}

// The rest of this file is only for proofs.

spec fn is_on_course(grouping: Grouping, order: [Size], pool: Pool) -> Bool {
  opaque

  every group, count in pool.counts {
    fewest.is_on_course(grouping.flags(group, order), count, pool.size)
  }
}

proof fn starts_on_course(grouping: Grouping, order: [Size], pool: Pool) {
  require order.size == 0
  claim is_on_course(grouping, order, pool)

  prove every group, count in pool.counts {
    fewest.is_on_course(grouping.flags(group, order), count, pool.size)
  } by {
    fewest.starts_on_course(count, pool.size)
  }
}

proof fn stays_on_course(grouping: Grouping, order: [Size], item: Size, before: Pool, after: Pool) {
  require is_on_course(grouping, order, before)
  require after.size == before.size - 1, after.counts.size == before.counts.size
  require every group, count in after.counts {
    count == before.counts[group] - Int(grouping.contains(group, item))
  }

  require every group in 0..before.counts.size {
    before.is_safe(grouping, group, order.last(), item)
  }

  claim is_on_course(grouping, order + [item], after)

  prove every group, count in after.counts {
    fewest.is_on_course(grouping.flags(group, order + [item]), count, after.size)
  } by {
    flags = grouping.flags(group, order)
    prove grouping.flags(group, order + [item]) == flags + [grouping.contains(group, item)]
    prove (flags.last() == true) == follows(grouping, group, order.last())
    fewest.stays_on_course(flags, grouping.contains(group, item), before.counts[group], before.size)
  }
}

proof fn ends_with_fewest(grouping: Grouping, order: [Size], pool: Pool) {
  require is_on_course(grouping, order, pool), pool.has_right_counts(grouping), pool.size == 0
  claim every group in 0..grouping.levels.size {
    fewest.has_fewest_collisions(grouping.flags(group, order))
  }

  prove every group in 0..grouping.levels.size {
    fewest.has_fewest_collisions(grouping.flags(group, order))
  } by {
    prove pool.counts[group] == 0
    fewest.ends_with_fewest(grouping.flags(group, order))
  }
}
