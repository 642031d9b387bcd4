// Lemmas that say why one order is the best for all of a round's groups at once.

part of round

spec fn left_for(pool: Pool, free: Pool, places: Int, group: Int) -> Left {
  Left {
    members: pool.members(group),
    outsiders: pool.size - pool.members(group),
    free_members: free.members(group),
    free_outsiders: free.size - free.members(group),
    places,
  }
}

spec fn is_majority(pool: Pool, free: Pool, places: Int, group: Int) -> Bool {
  left_for(pool, free, places, group).is_majority()
}

// Whether putting `item` after `previous` costs no group a collision that it could have avoided.
spec fn is_safe(
  grouping: Grouping,
  pool: Pool,
  free: Pool,
  places: Int,
  previous: Size?,
  item: Int,
) -> Bool {
  every group in 0..grouping.levels.size {
    is_safe_step(
      follows(grouping, group, previous),
      grouping.contains(group, item),
      is_majority(pool, free, places, group),
    )
  }
}

// In the opening too, the majorities all lie one inside another.
proof fn majorities_lead_to(
  grouping: Grouping,
  pool: Pool,
  free: Pool,
  places: Int,
  deepest: Group?,
) {
  require pool.has_right_counts(grouping), free.has_right_counts(grouping), 0 < places <= free.size
  require if deepest is some(found) { is_majority(pool, free, places, found) }
  require every group in 0..grouping.levels.size {
    if is_majority(pool, free, places, group) {
      deepest is some(found) and grouping.levels[group] <= grouping.levels[found]
    }
  }

  claim every group in 0..grouping.levels.size {
    is_majority(pool, free, places, group) == leads_to(grouping, group, deepest)
  } by {
    if deepest is some(found) and grouping.levels[group] <= grouping.levels[found] {
      // Two separate majorities wouldn't fit in the pool, or else not among the free items.
      has_all_or_none(pool, grouping, group, found)
      has_all_or_none(free, grouping, group, found)
    }
  }
}

// Whether a search of the lineup misses no item that's in the pool.
spec fn can_search(lineup: Lineup, grouping: Grouping, pool: Pool) -> Bool {
  lineup.skips_no_candidate(grouping, pool.is_waiting)
    and every item in 0..grouping.paths.size { lineup.items.has(item) }
}

spec fn finished_flags(grouping: Grouping, group: Int) -> [Bool] {
  grouping.flags(group, range_list(0, grouping.paths.size))
}

// Whether a round has the fewest collisions in every numbered group.
pub spec fn is_spread_round(grouping: Grouping, rest: Int, order: [Int]) -> Bool {
  opaque

  every group in 0..grouping.levels.size {
    has_fewest(finished_flags(grouping, group), rest, grouping.flags(group, order))
  }
}

// The fewest collisions that an unfinished round can end with, in one group.
spec fn best_total(grouping: Grouping, group: Int, order: [Int], left: Left) -> Int {
  finished = finished_flags(grouping, group)
  flags = grouping.flags(group, order)
  with_join(finished, flags) + left.fewest((flags.last() else finished.last()) == true)
}

// Whether an unfinished round can still end with the fewest.
spec fn is_on_course(
  grouping: Grouping,
  group: Int,
  rest: Int,
  order: [Int],
  pool: Pool,
  free: Pool,
) -> Bool {
  opaque

  0 <= rest <= grouping.paths.size
    and best_total(grouping, group, order, left_for(pool, free, rest - order.size, group))
      == best_total(grouping, group, [], left_at_first(finished_flags(grouping, group), rest))
}

spec fn are_on_course(grouping: Grouping, rest: Int, order: [Int], pool: Pool, free: Pool) -> Bool {
  opaque

  every group in 0..grouping.levels.size { is_on_course(grouping, group, rest, order, pool, free) }
}

proof fn counts_first_items(grouping: Grouping, group: Int, is_waiting: [Bool], limit: Int) {
  require 0 <= limit, is_waiting.size <= grouping.paths.size
  require every item, is_set in is_waiting { is_set == (item < limit) }
  decreases is_waiting.size
  claim members_waiting(grouping, group, is_waiting)
    == finished_flags(grouping, group)[..min(limit, is_waiting.size)].count_of(true)

  if is_waiting.size > 0 {
    counts_first_items(grouping, group, is_waiting[..is_waiting.size - 1], limit)
  }
}

proof fn starts_on_course(grouping: Grouping, rest: Int, pool: Pool, free: Pool) {
  require pool.has_right_counts(grouping), free.has_right_counts(grouping)
  require 0 <= rest <= grouping.paths.size
  require pool.size == grouping.paths.size, free.size == pool.size - rest
  require every item in 0..pool.size {
    pool.is_waiting[item] and free.is_waiting[item] == (item < free.size)
  }

  claim are_on_course(grouping, rest, [], pool, free)

  prove every group in 0..grouping.levels.size {
    is_on_course(grouping, group, rest, [], pool, free)
  } by {
    counts_first_items(grouping, group, pool.is_waiting, pool.size)
    counts_first_items(grouping, group, free.is_waiting, free.size)
  }
}

proof fn keeps_best_total(
  grouping: Grouping,
  group: Int,
  order: [Int],
  previous: Int,
  item: Int,
  left: Left,
) {
  require previous == (order.last() else (grouping.paths.size - 1))
  require is_safe_step(
    grouping.contains(group, previous),
    grouping.contains(group, item),
    left.is_majority(),
  )

  spec after = left.without(grouping.contains(group, item))

  require left.places <= left.free_members + left.free_outsiders
  require after.free_members >= 0, after.free_outsiders >= 0

  claim best_total(grouping, group, order + [item], after)
    == best_total(grouping, group, order, left)

  // Any collision that the step makes is one of those that were left to make.
  safe_step_costs_nothing(left, grouping.contains(group, previous), grouping.contains(group, item))
}

proof fn stays_on_course(
  grouping: Grouping,
  rest: Int,
  order: [Int],
  previous: Size?,
  item: Int,
  pool: Pool,
  free: Pool,
  pool_after: Pool,
  free_after: Pool,
) {
  spec places = rest - order.size

  require are_on_course(grouping, rest, order, pool, free), places <= free.size
  require previous is some(last) and last == (order.last() else (grouping.paths.size - 1))
  require is_safe(grouping, pool, free, places, previous, item),
    free_after.has_right_counts(grouping)
  require every group in 0..grouping.levels.size {
    left_for(pool_after, free_after, places - 1, group)
      == left_for(pool, free, places, group).without(grouping.contains(group, item))
  }

  claim are_on_course(grouping, rest, order + [item], pool_after, free_after)

  prove every group in 0..grouping.levels.size {
    is_on_course(grouping, group, rest, order + [item], pool_after, free_after)
  } by {
    if previous is some(before) {
      keeps_best_total(grouping, group, order, before, item, left_for(pool, free, places, group))
    }
  }
}

proof fn ends_with_fewest(grouping: Grouping, rest: Int, order: [Int], pool: Pool, free: Pool) {
  require are_on_course(grouping, rest, order, pool, free)
  require pool.has_right_counts(grouping), pool.size == 0, rest <= order.size
  claim is_spread_round(grouping, rest, order)

  prove every group in 0..grouping.levels.size {
    has_fewest(finished_flags(grouping, group), rest, grouping.flags(group, order))
  } by {
    prove is_on_course(grouping, group, rest, order, pool, free) and pool.members(group) == 0
  }
}

// What holds for each numbered group holds for each group that the keys name.
pub proof fn is_best_by_name<K: Key + Owned>(
  grouping: Grouping,
  names: [List<K>],
  keys: [List<K>],
  rest: Int,
  order: [Int],
  ordered: [List<K>],
) {
  require keys.size == grouping.paths.size, every item in order { 0 <= item < keys.size }
  require ordered == order.map(item => keys[item])
  require every group, name in names {
    every item in 0..keys.size {
      grouping.contains(group, item) == name.is_prefix_of(keys[item])
    }
  }

  require every item_keys in keys {
    every level in 0..item_keys.size { names.has(item_keys[..level + 1]) }
  }

  require names.size == grouping.levels.size, is_spread_round(grouping, rest, order)
  claim is_best_round(keys, rest, ordered)

  prove every item_keys in keys {
    every level in 0..item_keys.size {
      has_fewest(
        flags_named(item_keys[..level + 1], keys),
        rest,
        flags_named(item_keys[..level + 1], ordered),
      )
    }
  } by {
    name = item_keys[..level + 1]
    if names.find(name) is some(group) {
      prove flags_named(name, keys) == finished_flags(grouping, group)
      prove flags_named(name, ordered) == grouping.flags(group, order)
    }
  }

  fewest_is_best(keys, rest, ordered)
}
