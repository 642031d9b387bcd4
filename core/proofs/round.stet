// Lemmas that say why one order is the best for all of a round's groups at once.

part of round

// Whether two outsiders in a row would cost a group a collision, with `places` left in the opening.
spec fn is_majority(pool: Pool, free: Pool, places: Int, group: Int) -> Bool {
  (pool.mostly_holds(group) and 2 * free.members(group) >= places)
    or 2 * (free.size - free.members(group)) < places
}

// In the opening too, the majorities all lie one inside another.
proof fn majorities_lead_to(
  grouping: Grouping,
  pool: Pool,
  free: Pool,
  places: Int,
  deepest: Group?,
) {
  require pool.has_right_counts(grouping), free.has_right_counts(grouping), 0 < places <= free.size
  require if deepest is some(found) { is_majority(pool, free, places, found) }
  require every group in 0..grouping.levels.size {
    if is_majority(pool, free, places, group) {
      deepest is some(found) and grouping.levels[group] <= grouping.levels[found]
    }
  }

  claim every group in 0..grouping.levels.size {
    is_majority(pool, free, places, group) == leads_to(grouping, group, deepest)
  } by {
    if deepest is some(found) and grouping.levels[group] <= grouping.levels[found] {
      counted_group_has_a_member(grouping, found, free.is_waiting)
      has_all_or_none(pool, grouping, group, found)
      has_all_or_none(free, grouping, group, found)
    }
  }
}

// Whether a search of the lineup misses no item that's in the pool.
spec fn can_search(lineup: Lineup, grouping: Grouping, pool: Pool) -> Bool {
  lineup.skips_no_candidate(grouping, pool.is_waiting)
    and every item in 0..grouping.paths.size { lineup.items.has(item) }
}
