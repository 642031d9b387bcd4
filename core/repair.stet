// Turns a draft into an order with as few collisions as possible. It fills one place at a time, and
// follows the draft except where that would cost a collision.

part proofs/repair, proofs/queue

import ./fewest { is_spread_after }
import ./grouping { Group, Grouping }
import ./lemmas { is_merge }
import ./lineup { Lineup }
import ./numbers { numbers_below }
import ./parts { Parts }
import ./pool {
  Pool, Rule, beyond_a_part, compare_groups, count_apart, follows, members_waiting, overlap,
  some_item_is_admitted,
}

// Returns the items in their final order. Only the new ones are free to move.
pub fn repair(grouping: Grouping, parts: Parts, times: [F64]) -> List<Size> {
  require parts.count == grouping.paths.size, parts.count == times.size
  claim never panics
  claim terminates
  claim is_permutation(result, range_list(0, parts.count))
  claim every item in result { item < parts.count }
  claim result.size == parts.count and every i in 0..parts.played { result[i] == i }
  claim result.filter(item => item < parts.first_new) == range_list(0, parts.first_new)
  claim if was_spread(grouping, parts) { is_spread_after(grouping, result, parts.played) }

  var order = numbers_below(parts.played)
  var pool = Pool(grouping, parts.played, parts.count)
  var queue = Pool(grouping, parts.played, parts.first_new)
  var lineup = Lineup(times, parts.first_new, parts.count)

  // Nothing has been placed after the played part, so no chance has been given up yet.
  proof starts_on_course(grouping, order, pool)
  proof if was_spread(grouping, parts) and queue.size > 0 {
    follows_its_neighbor(grouping, parts, pool, queue, order.last(), parts.played)
  }

  while queue.size > 0 {
    // The played part stays.
    invariant order.size >= parts.played and every i in 0..parts.played { order[i] == i }
    invariant every item in order { item < parts.count }
    invariant every item in 0..parts.count {
      order.count_of(item) == Int(not pool.is_waiting[item])
    }

    invariant every item in 0..parts.first_new { pool.is_waiting[item] == queue.is_waiting[item] }
    invariant queue.is_waiting.size == parts.count
    invariant every item, is_waiting in queue.is_waiting {
      is_waiting == (parts.first_new - queue.size <= item < parts.first_new)
    }

    invariant order.filter(item => item < parts.first_new)
      == range_list(0, parts.first_new - queue.size)

    // The lineup has just the new items, and a search of it misses none that's waiting.
    invariant lineup.skips_no_candidate(grouping, pool.is_waiting)
      and (every item in parts.first_new..parts.count { lineup.items.has(item) })
      and every item in lineup.items { parts.first_new <= item < parts.count }

    decreases pool.size

    // No step gives up the chance of ending with the fewest collisions.
    invariant if was_spread(grouping, parts) { is_on_course(grouping, order, parts.played, pool) }
    invariant if was_spread(grouping, parts) and queue.size > 0 {
      avoids_dead_ends(grouping, pool, queue, order.last(), parts.first_new - queue.size)
    }

    rule = pool.rule_after(grouping, order.last())
    proof beyond_a_part(pool, queue, grouping, rule)
    head = parts.first_new - queue.size
    item = new_item_before(head, rule, grouping, times, pool, queue, edit lineup) else head
    prove if was_spread(grouping, parts) { rule.admits(grouping, item) } by {
      some_item_meets_the_rule(grouping, pool, queue, order.last(), head, rule)
    }

    if queue.has(item) { queue.remove(grouping, item) }
    spec before = pool
    pool.remove(grouping, item)
    prove if was_spread(grouping, parts) and queue.size > 0 {
      avoids_dead_ends(grouping, pool, queue, item, parts.first_new - queue.size)
    } by {
      next = parts.first_new - queue.size
      if item < parts.first_new {
        follows_its_neighbor(grouping, parts, pool, queue, item, next)
      } else {
        after_a_new_item(grouping, before, pool, queue, order.last(), item, next, rule)
      }
    }

    prove if was_spread(grouping, parts) {
      is_on_course(grouping, order + [item], parts.played, pool)
    } by {
      stays_on_course(grouping, order, parts.played, item, before, pool)
    }

    order.push(item)
  }

  finish(grouping, parts, order, pool, lineup)
}

// Does as `repair` does where nothing is queued, but puts `next` straight after the played part.
pub fn repair_starting_with(
  next: Size,
  grouping: Grouping,
  parts: Parts,
  times: [F64],
) -> List<Size> {
  require parts.count == grouping.paths.size, parts.count == times.size
  proved require parts.first_new == parts.played and can_go_next(grouping, parts.played, next)
  claim never panics
  claim terminates
  claim is_merge(result, parts, parts.count) and result[parts.played] == next
  claim is_spread_after(grouping, result, parts.played)

  played = numbers_below(parts.played)
  var pool = Pool(grouping, parts.played, parts.count)
  spec before = pool
  prove pool.is_waiting == unplayed(grouping, parts.played)
  pool.remove(grouping, next)
  proof starts_on_course(grouping, played, before)
  proof stays_on_course(grouping, played, parts.played, next, before, pool)

  // Without this step the search is too long for `stet add`.
  prove (played + [next]).filter(item => item < parts.first_new) == played
  finish(grouping, parts, played + [next], pool, Lineup(times, parts.played, parts.count))
}

// Completes an order that has all of the old items. Each place gets the earliest new item in the
// lineup that the pool's rule allows.
fn finish(
  grouping: Grouping,
  parts: Parts,
  start: [Size],
  take pool: Pool,
  take lineup: Lineup,
) -> List<Size> {
  proved require parts.count == grouping.paths.size and pool.has_right_counts(grouping)
  proved require every item in start { item < parts.count }
  proved require every item in 0..parts.count {
    start.count_of(item) == Int(not pool.is_waiting[item])
  }

  proved require every item in 0..parts.first_new { not pool.is_waiting[item] }
  proved require lineup.skips_no_candidate(grouping, pool.is_waiting)
    and every item in parts.first_new..parts.count { lineup.items.has(item) }
  claim never panics
  claim terminates
  claim is_permutation(result, range_list(0, parts.count))
  claim every item in result { item < parts.count }
  claim result.size >= start.size and every i in 0..start.size { result[i] == start[i] }
  claim result.filter(item => item < parts.first_new)
    == start.filter(item => item < parts.first_new)
  claim if is_on_course(grouping, start, parts.played, old pool) {
    is_spread_after(grouping, result, parts.played)
  }

  spec was_on_course = is_on_course(grouping, start, parts.played, pool)
  var order = start.list()
  while pool.size > 0 {
    invariant every item in order { item < parts.count }
    invariant every item in 0..parts.count {
      order.count_of(item) == Int(not pool.is_waiting[item])
    }

    decreases pool.size

    // No step gives up the chance of ending with the fewest collisions.
    invariant if was_on_course { is_on_course(grouping, order, parts.played, pool) }

    rule = pool.rule_after(grouping, order.last())
    proof some_item_is_admitted(grouping, rule, pool.is_waiting)
    item = lineup.first_allowed(grouping, pool, rule) else panic("some item meets the pool's rule")
    spec before = pool
    pool.remove(grouping, item)
    proof if was_on_course {
      stays_on_course(grouping, order, parts.played, item, before, pool)
    }

    order.push(item)
  }

  prove every item in 0..parts.count { not pool.is_waiting[item] }

  proof if was_on_course { ends_with_fewest(grouping, order, parts.played, pool) }
  proof lemmas.each_once_is_permutation(order, parts.count)
  order
}

// Returns the new item to put before `head`, the first one in the queue, or none if it's head's
// turn.
fn new_item_before(
  head: Size,
  rule: Rule,
  grouping: Grouping,
  times: [F64],
  pool: Pool,
  queue: Pool,
  edit lineup: Lineup,
) -> Size? {
  proved require pool.has_right_counts(grouping) and queue.has_right_counts(grouping)
  proved require head < times.size and times.size == grouping.paths.size and rule.is_about(grouping)
  proved require lineup.skips_no_candidate(grouping, pool.is_waiting)
  proved require every item, is_queued in queue.is_waiting {
    if is_queued { pool.is_waiting[item] }
  }

  proved require every item, is_waiting in pool.is_waiting {
    if is_waiting { lineup.items.has(item) == not queue.is_waiting[item] }
  }

  claim lineup.items == old lineup.items and lineup.skips_no_candidate(grouping, pool.is_waiting)
  claim if result is some(item) { lineup.items.has(item) and pool.is_waiting[item] }
  claim if result is some(item) {
    rule.admits(grouping, item)
      and (not rule.admits(grouping, head) or can_follow(grouping, pool, queue, item, head))
  } else {
    rule.admits(grouping, head) or pool.admitted(rule) == queue.admitted(rule)
  }

  proof beyond_a_part(pool, queue, grouping, rule)
  item = try lineup.first_allowed(grouping, pool, rule)
  if not rule.allows(grouping, head) { return item }
  if times[head] <= times[item] { return none }

  // The pool's rule supposes that any waiting item could come next, but the queue's order is fixed.
  // So the head has to be able to follow this item, at once or after other new ones.
  between = rule_between(grouping, pool, item, head) else return item
  if not can_all_wait(grouping, pool, queue, item, head) { return none }

  // The one between them may come half of its group's step early. With no such limit, a group could
  // be used up long before its time. But one whose new members make it a majority needs every
  // outsider anyway, so an outsider isn't kept waiting for them.
  if between is :inside(group) and not queue.is_majority(group) { return item }
  separator = try lineup.first_allowed(grouping, pool, between)
  if times[separator] - times[head] >= pool.step_of(grouping, separator, item) / 2.0 { return none }
  item
}

// Returns a rule for an item to put between these two, or none if they can be neighbors at no cost.
fn rule_between(grouping: Grouping, pool: Pool, item: Size, head: Size) -> Rule? {
  proved require pool.has_right_counts(grouping) and max(item, head) < grouping.paths.size
  claim if result is some(rule) {
    rule.is_about(grouping)
  } else {
    every group in 0..grouping.levels.size { spare(grouping, pool, group, item, head) >= 0 }
  }

  for group in grouping.paths[item] {
    if spare(grouping, pool, group, item, head) < 0 { return :outside(group) }
  }

  for group in reverse pool.large_groups() {
    if spare(grouping, pool, group, item, head) < 0 { return :inside(group) }
  }

  none
}

// Whether every group can afford to have the head wait for another new item after this one.
fn can_all_wait(grouping: Grouping, pool: Pool, queue: Pool, item: Size, head: Size) -> Bool {
  proved require pool.has_right_counts(grouping) and queue.has_right_counts(grouping)
  proved require max(item, head) < grouping.paths.size
  claim if result {
    every group in 0..grouping.levels.size { can_wait(grouping, pool, queue, group, item, head) }
  }

  grouping.paths[item].all(group => can_wait(grouping, pool, queue, group, item, head))
    and pool.large_groups().all(group => can_wait(grouping, pool, queue, group, item, head))
}

// If an item and the head are both inside a group or both outside it, returns how many more from
// that side could come between them. Below 0, even the two cost a collision as neighbors.
fn spare(grouping: Grouping, pool: Pool, group: Group, item: Size, head: Size) -> Int {
  proved require group < pool.counts.size and group < grouping.levels.size
  proved require item < grouping.paths.size and head < grouping.paths.size

  is_inside = grouping.is_in(item, group)
  if is_inside != grouping.is_in(head, group) { return pool.size + 1 }

  lead = 2 * pool.counts[group] - pool.size
  if is_inside { lead - 2 } else { -lead - 1 }
}

fn can_wait(
  grouping: Grouping,
  pool: Pool,
  queue: Pool,
  group: Group,
  item: Size,
  head: Size,
) -> Bool {
  proved require group < pool.counts.size and group < queue.counts.size
  proved require group < grouping.levels.size
  proved require item < grouping.paths.size and head < grouping.paths.size

  // If there's none to spare, a new item from the other side can come between the two.
  members = pool.counts[group] - queue.counts[group]
  across = if grouping.is_in(item, group) { pool.size - queue.size - members } else { members }
  across > 0 or spare(grouping, pool, group, item, head) > 0
}

// Whether the queue has no collision that it could have avoided. Only then does `repair` leave the
// fewest.
pub fn is_well_spread(grouping: Grouping, parts: Parts) -> Bool {
  proved require parts.count == grouping.paths.size
  claim never panics
  claim if was_spread(grouping, parts) { result }

  if parts.played == parts.first_new { return true }

  var queue = Pool(grouping, parts.played, parts.first_new)
  for item in parts.played..parts.first_new {
    invariant queue.has_right_counts(grouping) and is_queue_from(queue, parts, item)

    previous = Size.of(item - 1)
    proof if was_spread(grouping, parts) { head_is_safe(grouping, parts, queue, previous, item) }
    if not queue.rule_after(grouping, previous).allows(grouping, item) { return false }
    queue.remove(grouping, item)
  }

  true
}

// Whether the old items had the fewest collisions after the played ones. In a fresh shuffle there
// are none, so they did.
pub spec fn was_spread(grouping: Grouping, parts: Parts) -> Bool {
  is_spread_after(grouping, range_list(0, parts.first_new), parts.played)
}

// Whether an unplayed item can go straight after the played part, and cost no group a collision.
pub spec fn can_go_next(grouping: Grouping, played: Size, item: Int) -> Bool {
  played <= item < grouping.paths.size and every group in 0..grouping.levels.size {
    fewest.is_safe_step(
      grouping.contains(group, played - 1),
      grouping.contains(group, item),
      2 * members_waiting(grouping, group, unplayed(grouping, played))
        > grouping.paths.size - played,
    )
  }
}

// Says for each item whether it comes after the played part.
pub spec fn unplayed(grouping: Grouping, played: Int) -> [Bool] {
  range_list(0, grouping.paths.size).map(item => item >= played)
}
