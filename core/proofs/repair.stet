// Lemmas that apply the argument in fewest.stet to all of the groups at once.

part of repair

spec fn is_on_course(grouping: Grouping, order: [Size], pool: Pool) -> Bool {
  opaque

  every group, count in pool.counts {
    fewest.is_on_course(grouping.flags(group, order), count, pool.size)
  }
}

proof fn stays_on_course(grouping: Grouping, order: [Size], item: Size, before: Pool, after: Pool) {
  require is_on_course(grouping, order, before)
  require after.size == before.size - 1, after.counts.size == before.counts.size
  require every group, count in after.counts {
    count == before.counts[group] - Int(grouping.contains(group, item))
  }

  require every group in 0..before.counts.size {
    before.is_safe(grouping, group, order.last(), item)
  }

  claim is_on_course(grouping, order + [item], after)

  prove every group, count in after.counts {
    fewest.is_on_course(grouping.flags(group, order + [item]), count, after.size)
  } by {
    flags = grouping.flags(group, order)
    fewest.stays_on_course(flags, grouping.contains(group, item), before.counts[group], before.size)
  }
}

proof fn ends_with_fewest(grouping: Grouping, order: [Size], pool: Pool) {
  require is_on_course(grouping, order, pool), pool.has_right_counts(grouping), pool.size == 0
  claim every group in 0..grouping.levels.size {
    fewest.has_fewest_collisions(grouping.flags(group, order))
  }

  prove every group in 0..grouping.levels.size {
    fewest.has_fewest_collisions(grouping.flags(group, order))
  } by {
    fewest.ends_with_fewest(grouping.flags(group, order))
  }
}
