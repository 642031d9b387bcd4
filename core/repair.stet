// Turns a draft into an order with as few collisions as possible. It fills one place at a time, and
// follows the draft except where that would cost a collision.

import ./grouping { Grouping }
import ./lemmas
import ./lineup { Lineup }
import ./parts { Parts }
import ./pool { Pool, Rule }

// Returns the items in their final order. Only the new ones are free to move.
pub fn repair(grouping: Grouping, parts: Parts, times: [F64]) -> List<Size> {
  require parts.count == grouping.paths.size
  claim is_permutation(result, range_list(0, parts.count))
  claim result.size == parts.count and every i in 0..parts.played { result[i] == i }
  claim result.filter(item => item < parts.first_new) == range_list(0, parts.first_new)

  var order = List<Size>.filled_by(parts.played, item => item)
  var pool = Pool(grouping, parts.played, parts.count)
  var queue = Pool(grouping, parts.played, parts.first_new)
  var lineup = Lineup(times, parts.first_new, parts.count)

  while pool.size > 0 {
    invariant pool.is_waiting.size == parts.count and order.size + pool.size == parts.count
    invariant every item in order { item < parts.count }
    invariant every item in 0..parts.count {
      order.count_of(item) == Int(not pool.is_waiting[item])
    }

    invariant order.size >= parts.played and every i in 0..parts.played { order[i] == i }
    invariant every item in lineup.items { item >= parts.first_new }
    invariant every item in 0..parts.first_new { pool.is_waiting[item] == queue.is_waiting[item] }
    invariant queue.size <= parts.first_new - parts.played
    invariant queue.is_waiting.size == parts.count
    invariant every item, is_waiting in queue.is_waiting {
      is_waiting == (parts.first_new - queue.size <= item < parts.first_new)
    }

    invariant order.filter(item => item < parts.first_new)
      == range_list(0, parts.first_new - queue.size)

    previous = if order.last() is some(last) { grouping.paths[last] } else { [] }
    rule = pool.rule_after(grouping, previous)
    item = if queue.size == 0 {
      lineup.first_allowed(grouping, pool, rule) else panic("some item meets the pool's rule")
    } else {
      head = parts.first_new - queue.size
      new_item_before(head, rule, grouping, times, pool, queue, edit lineup) else head
    }

    if queue.has(item) { queue.remove(grouping, item) }
    pool.remove(grouping, item)
    order.push(item)
  }

  prove every item in 0..parts.count { not pool.is_waiting[item] }
  prove if queue.size > 0 { queue.is_waiting[parts.first_new - 1] }
  prove queue.size == 0
  proof lemmas.each_once_is_permutation(order, parts.count)
  order
}

// Returns the new item to put before `head`, the first one in the queue, or none if it's head's
// turn.
fn new_item_before(
  head: Size,
  rule: Rule,
  grouping: Grouping,
  times: [F64],
  pool: Pool,
  queue: Pool,
  edit lineup: Lineup,
) -> Size? {
  claim lineup.items == old lineup.items
  claim if result is some(item) { lineup.items.has(item) }

  item = try lineup.first_allowed(grouping, pool, rule)
  if not rule.allows(grouping, head) { return item }
  if times[head] <= times[item] { return none }

  // The pool's rule supposes that any waiting item could come next, but the queue's order is fixed.
  // So the head has to be able to follow this item, at once or after another new one separates
  // them.
  queue_rule = queue.rule_after(grouping, grouping.paths[item])
  if queue_rule.allows(grouping, head) { return item }
  can_separate =
    queue_rule is :outside(_) and lineup.first_allowed(grouping, pool, queue_rule) is not none
  if can_separate { item } else { none }
}
