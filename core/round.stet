// Turns a draft into the next round of a list on repeat, with as few collisions as the rest allows.
// Items are numbered by their places in the finished round. Its last `rest` are resting, and the
// others are free to go in the new round's first `rest` places, which are called its opening.
//
// As in repair.stet, two members of a group may be neighbors only if it's a majority, and two
// outsiders only if it isn't. The rest just changes what counts as a majority in the opening.

part proofs/round

import ./best_round {
  Left, fewest_is_best, has_fewest, is_best_round, left_at_first, safe_step_costs_nothing,
  with_join,
}
import ./fewest { flags_named, is_safe_step }
import ./grouping { Group, Grouping }
import ./lemmas
import ./lineup { Lineup }
import ./pool {
  Pool, Rule, follows, has_all_or_none, leads_to, members_waiting, rule_for, some_item_is_admitted,
}

// Returns the items in the order of the new round.
pub fn repair_round(grouping: Grouping, rest: Size, times: [F64]) -> List<Size> {
  proved require times.size == grouping.paths.size and 2 * rest <= times.size
  claim never panics
  claim terminates
  claim is_permutation(result, range_list(0, times.size))
  claim every item in result { item < times.size }
  claim result.size == times.size and every i in 0..rest { result[i] < times.size - rest }
  claim is_spread_round(grouping, rest, result)

  count = times.size
  var order = List<Size>(), previous = Size.of(count - 1)
  var pool = Pool(grouping, 0, count), lineup = Lineup(times, 0, count)
  var free = Pool(grouping, 0, count - rest), free_lineup = copy lineup
  proof starts_on_course(grouping, rest, pool, free)
  while pool.size > 0 {
    invariant order.size + pool.size == count and free.size == count - rest - min(order.size, rest)
    invariant every item in order { item < count }
    invariant every item in 0..count { order.count_of(item) == Int(not pool.is_waiting[item]) }
    invariant every item in 0..count {
      if order.size < rest and free.is_waiting[item] {
        pool.is_waiting[item] and item < count - rest
      }
    }

    invariant every i in 0..min(order.size, rest) { order[i] < count - rest }
    decreases pool.size

    invariant count == 0 or (previous is some(last) and last == (order.last() else (count - 1)))

    // No step gives up the chance of ending with the fewest collisions.
    invariant are_on_course(grouping, rest, order, pool, free)

    places = rest - order.size
    item = if places > 0 {
      rule = opening_rule(grouping, pool, free, places, previous)
      earliest(edit free_lineup, grouping, free, rule)
    } else {
      earliest(edit lineup, grouping, pool, pool.rule_after(grouping, previous))
    }

    // In the opening or after it, the rule lets through only safe steps.
    prove is_safe(grouping, pool, free, places, previous, item)
    spec pool_before = pool
    spec free_before = free
    if places > 0 { free.remove(grouping, item) }
    pool.remove(grouping, item)
    proof stays_on_course(
      grouping, rest, order, previous, item, pool_before, free_before, pool, free,
    )
    order.push(item)
    previous = item
  }

  prove every item in 0..count { not pool.is_waiting[item] }

  proof ends_with_fewest(grouping, rest, order, pool, free)
  proof lemmas.each_once_is_permutation(order, count)
  order
}

// Returns the first item in the draft that's in the pool and meets the rule.
fn earliest(edit lineup: Lineup, grouping: Grouping, pool: Pool, rule: Rule) -> Size {
  proved require pool.has_right_counts(grouping) and can_search(lineup, grouping, pool)
  proved require rule.is_about(grouping) and pool.admitted(rule) > 0
  claim never panics
  claim can_search(lineup, grouping, pool)
  claim result < pool.is_waiting.size and pool.is_waiting[result] and rule.admits(grouping, result)

  proof some_item_is_admitted(grouping, rule, pool.is_waiting)
  lineup.first_allowed(grouping, pool, rule) else panic("some item meets the rule")
}

// Returns the rule for the place after `previous`, when the opening has `places` left to fill.
fn opening_rule(grouping: Grouping, pool: Pool, free: Pool, places: Size, previous: Size?) -> Rule {
  proved require pool.has_right_counts(grouping) and free.has_right_counts(grouping)
  proved require 0 < places <= free.size
  proved require if previous is some(item) { item < grouping.paths.size }
  claim result.is_about(grouping) and free.admitted(result) > 0
  claim every item in 0..grouping.paths.size {
    if result.admits(grouping, item) { is_safe(grouping, pool, free, places, previous, item) }
  }

  // A majority of the whole pool only counts if its free members could fill half of those places.
  // Otherwise the opening has separators to spare, which are of no use to its resting members.
  half = (places + 1) / 2
  of_round = pool.deepest_majority(grouping, free, least: half)

  // Any group counts if the free outsiders couldn't fill half of them.
  of_opening = free.deepest_majority(grouping, free, least: free.size - half + 1)
  deepest = deeper(grouping, of_round, of_opening)
  proof majorities_lead_to(grouping, pool, free, places, deepest)
  rule_for(grouping, previous, deepest)
}

fn deeper(grouping: Grouping, a: Group?, b: Group?) -> Group? {
  proved require if a is some(group) { group < grouping.levels.size }
  proved require if b is some(group) { group < grouping.levels.size }

  first = a else return b
  second = b else return a
  if grouping.levels[first] >= grouping.levels[second] { a } else { b }
}
