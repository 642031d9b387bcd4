// Lemmas that apply the argument in fewest.stet to all of the groups at once.

part of repair

spec fn is_on_course(grouping: Grouping, order: [Size], played: Int, pool: Pool) -> Bool {
  opaque

  every group, count in pool.counts {
    fewest.is_on_course(grouping.flags(group, order), played, count, pool.size)
  }
}

proof fn stays_on_course(
  grouping: Grouping,
  order: [Size],
  played: Int,
  item: Size,
  before: Pool,
  after: Pool,
) {
  require is_on_course(grouping, order, played, before)
  require after.size == before.size - 1, after.counts.size == before.counts.size
  require every group, count in after.counts {
    count == before.counts[group] - Int(grouping.contains(group, item))
  }

  require every group in 0..before.counts.size {
    before.is_safe(grouping, group, order.last(), item)
  }

  claim is_on_course(grouping, order + [item], played, after)

  prove every group, count in after.counts {
    fewest.is_on_course(grouping.flags(group, order + [item]), played, count, after.size)
  } by {
    flags = grouping.flags(group, order)
    fewest.stays_on_course(
      flags,
      played,
      grouping.contains(group, item),
      before.counts[group],
      before.size,
    )
  }
}

proof fn starts_on_course(grouping: Grouping, order: [Size], pool: Pool) {
  claim is_on_course(grouping, order, order.size, pool)

  prove every group, count in pool.counts {
    fewest.is_on_course(grouping.flags(group, order), order.size, count, pool.size)
  } by {
    fewest.starts_on_course(grouping.flags(group, order), count, pool.size)
  }
}

proof fn ends_with_fewest(grouping: Grouping, order: [Size], played: Int, pool: Pool) {
  require is_on_course(grouping, order, played, pool),
    pool.has_right_counts(grouping),
    pool.size == 0
  claim is_spread_after(grouping, order, played)

  prove every group in 0..grouping.levels.size {
    fewest.has_fewest_after(grouping.flags(group, order), played)
  } by {
    fewest.ends_with_fewest(grouping.flags(group, order), played)
  }
}
