// Lemmas that say why a rule that names one group is safe for all of them.

part of pool

proof fn removing_one(grouping: Grouping, group: Int, is_waiting: [Bool], item: Int) {
  require 0 <= item < is_waiting.size, is_waiting[item]
  decreases is_waiting.size
  claim members_waiting(grouping, group, is_waiting.with_item_at(item, false))
    == members_waiting(grouping, group, is_waiting) - Int(grouping.contains(group, item))

  last = is_waiting.size - 1
  if item < last { removing_one(grouping, group, is_waiting[..last], item) }
}

proof fn a_subgroup_is_no_larger(
  grouping: Grouping,
  inner: Int,
  outer: Int,
  shared: Int,
  is_waiting: [Bool],
) {
  require grouping.contains(inner, shared), grouping.contains(outer, shared)
  require grouping.levels[outer] <= grouping.levels[inner]
  decreases is_waiting.size
  claim members_waiting(grouping, inner, is_waiting) <= members_waiting(grouping, outer, is_waiting)

  if is_waiting.size > 0 {
    a_subgroup_is_no_larger(grouping, inner, outer, shared, is_waiting[..is_waiting.size - 1])
  }
}

// If an item is in `inner` but not in `outer`, which is no deeper, then they have no members in
// common.
proof fn separate_groups_fit(
  grouping: Grouping,
  inner: Int,
  outer: Int,
  item: Int,
  is_waiting: [Bool],
) {
  require grouping.contains(inner, item), not grouping.contains(outer, item)
  require 0 <= outer < grouping.levels.size, grouping.levels[outer] <= grouping.levels[inner]
  decreases is_waiting.size
  claim members_waiting(grouping, inner, is_waiting) + members_waiting(grouping, outer, is_waiting)
    <= is_waiting.count(is_set => is_set)

  last = is_waiting.size - 1
  if last >= 0 {
    separate_groups_fit(grouping, inner, outer, item, is_waiting[..last])
  }
}

// A group that's no deeper than `inner` has all of its members, or else none of them.
pub proof fn has_all_or_none(pool: Pool, grouping: Grouping, outer: Int, inner: Int) {
  require pool.has_right_counts(grouping), overlap(grouping, inner, inner)
  require 0 <= outer < grouping.levels.size, grouping.levels[outer] <= grouping.levels[inner]
  claim if overlap(grouping, outer, inner) {
    pool.members(inner) <= pool.members(outer)
  } else {
    pool.members(inner) + pool.members(outer) <= pool.size
  }

  prove every item in 0..grouping.paths.size {
    if grouping.contains(inner, item) {
      if grouping.contains(outer, item) {
        pool.members(inner) <= pool.members(outer)
      } else {
        pool.members(inner) + pool.members(outer) <= pool.size
      }
    }
  } by {
    if grouping.contains(outer, item) {
      a_subgroup_is_no_larger(grouping, inner, outer, item, pool.is_waiting)
    } else {
      // The two groups have no members in common.
      separate_groups_fit(grouping, inner, outer, item, pool.is_waiting)
    }
  }
}

proof fn majorities_lead_to(pool: Pool, grouping: Grouping, deepest: Group?) {
  require pool.has_right_counts(grouping)
  require if deepest is some(found) { pool.mostly_holds(found) }
  require every group in 0..grouping.levels.size {
    if pool.mostly_holds(group) {
      deepest is some(found) and grouping.levels[group] <= grouping.levels[found]
    }
  }

  claim every group in 0..grouping.levels.size {
    pool.mostly_holds(group) == leads_to(grouping, group, deepest)
  } by {
    if deepest is some(found) and grouping.levels[group] <= grouping.levels[found] {
      has_all_or_none(pool, grouping, group, found)
    }
  }
}

// A pool has more items that meet a rule than a part of it does, unless none of the others meets
// it.
pub proof fn beyond_a_part(pool: Pool, queue: Pool, grouping: Grouping, rule: Rule) {
  require pool.has_right_counts(grouping), queue.has_right_counts(grouping), rule.is_about(grouping)
  require every item, is_queued in queue.is_waiting {
    if is_queued { pool.is_waiting[item] }
  }

  claim queue.admitted(rule) <= pool.admitted(rule)
  claim (queue.admitted(rule) == pool.admitted(rule))
    == admits_no_others(grouping, rule, pool.is_waiting, queue.is_waiting)

  count_beyond_a_part(grouping, rule, pool.is_waiting, queue.is_waiting)
}

pub spec fn admits_no_others(
  grouping: Grouping,
  rule: Rule,
  whole: [Bool],
  some_of: [Bool],
) -> Bool {
  every item in 0..min(whole.size, some_of.size) {
    if whole[item] and not some_of[item] { not rule.admits(grouping, item) }
  }
}

spec fn admitted_among(grouping: Grouping, rule: Rule, is_waiting: [Bool]) -> Int {
  size = is_waiting.count(is_set => is_set)
  match rule {
    :anything => size
    :inside(group) => members_waiting(grouping, group, is_waiting)
    :outside(group) => size - members_waiting(grouping, group, is_waiting)
  }
}

pub proof fn some_item_is_admitted(grouping: Grouping, rule: Rule, is_waiting: [Bool]) {
  decreases is_waiting.size
  claim if admitted_among(grouping, rule, is_waiting) > 0 {
    any item in 0..is_waiting.size { is_waiting[item] and rule.admits(grouping, item) }
  }

  if is_waiting.size > 0 {
    some_item_is_admitted(grouping, rule, is_waiting[..is_waiting.size - 1])
  }
}

// If a rule admits two waiting items, then it admits one that isn't `item`.
pub proof fn another_is_admitted(pool: Pool, grouping: Grouping, rule: Rule, item: Int) {
  require pool.has_right_counts(grouping), rule.is_about(grouping), pool.admitted(rule) >= 2
  require 0 <= item < pool.is_waiting.size, pool.is_waiting[item]
  claim any other in 0..pool.is_waiting.size {
    other != item and pool.is_waiting[other] and rule.admits(grouping, other)
  }

  if rule is :inside(group) { removing_one(grouping, group, pool.is_waiting, item) }
  some_item_is_admitted(grouping, rule, pool.is_waiting.with_item_at(item, false))
}

proof fn count_beyond_a_part(grouping: Grouping, rule: Rule, whole: [Bool], some_of: [Bool]) {
  require whole.size == some_of.size
  require every item, is_set in some_of {
    if is_set { whole[item] }
  }

  decreases whole.size
  claim admitted_among(grouping, rule, some_of) <= admitted_among(grouping, rule, whole)
  claim (admitted_among(grouping, rule, some_of) == admitted_among(grouping, rule, whole))
    == admits_no_others(grouping, rule, whole, some_of)

  last = whole.size - 1
  if last >= 0 {
    count_beyond_a_part(grouping, rule, whole[..last], some_of[..last])
  }
}

// If an item is in group `b` but not in `a`, then either `a` lies inside `b` or they share no
// member.
pub proof fn compare_groups(pool: Pool, grouping: Grouping, a: Int, b: Int, item: Int) {
  require pool.has_right_counts(grouping), 0 <= a < grouping.levels.size
  require grouping.contains(b, item), not grouping.contains(a, item)
  claim if overlap(grouping, a, b) {
    pool.members(a) + Int(pool.is_waiting[item]) <= pool.members(b)
      and every other in 0..grouping.paths.size {
        if grouping.contains(a, other) { grouping.contains(b, other) }
      }
  } else {
    pool.members(a) + pool.members(b) <= pool.size
  }

  if overlap(grouping, a, b) { count_inside(grouping, a, b, item, pool.is_waiting) }
}

pub spec fn overlap(grouping: Grouping, a: Int, b: Int) -> Bool {
  any item in 0..grouping.paths.size { grouping.contains(a, item) and grouping.contains(b, item) }
}

proof fn count_inside(grouping: Grouping, a: Int, b: Int, item: Int, is_waiting: [Bool]) {
  require grouping.contains(b, item), not grouping.contains(a, item)
  require every other in 0..grouping.paths.size {
    if grouping.contains(a, other) { grouping.contains(b, other) }
  }

  decreases is_waiting.size
  claim members_waiting(grouping, a, is_waiting) + Int(is_waiting.get(item) == true)
    <= members_waiting(grouping, b, is_waiting)

  if is_waiting.size > 0 {
    count_inside(grouping, a, b, item, is_waiting[..is_waiting.size - 1])
  }
}

// Two groups that share no member fit in the pool along with an item that's in neither.
pub proof fn count_apart(grouping: Grouping, a: Int, b: Int, item: Int, is_waiting: [Bool]) {
  require not overlap(grouping, a, b),
    not grouping.contains(a, item),
    not grouping.contains(b, item)
  decreases is_waiting.size
  claim members_waiting(grouping, a, is_waiting)
      + members_waiting(grouping, b, is_waiting)
      + Int(is_waiting.get(item) == true)
    <= is_waiting.count(is_set => is_set)

  if is_waiting.size > 0 {
    count_apart(grouping, a, b, item, is_waiting[..is_waiting.size - 1])
  }
}
