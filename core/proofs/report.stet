// Lemmas that say why figures worked out from a group's positions are true of the order.

part of spread

proof fn members_by_name<K: Exact + Equal>(
  grouping: Grouping,
  group: Int,
  name: [K],
  keys: [List<K>],
  limit: Int,
) {
  require 0 <= limit <= keys.size
  require every item in 0..keys.size {
    grouping.contains(group, item) == name.is_prefix_of(keys[item])
  }

  decreases limit
  claim grouping.members_below(group, limit)
    == positions_of(fewest.flags_named(name, keys)[..limit])

  if limit > 0 { members_by_name(grouping, group, name, keys, limit - 1) }
}

proof fn neighbors_are_one_apart(flags: [Bool]) {
  decreases flags.size
  claim distances_between(positions_of(flags)).count_of(1) == fewest.collisions(flags)
  claim if positions_of(flags).last() is some(at) {
    at < flags.size and (at == flags.size - 1) == (flags.last() == true)
  }

  if flags.size > 0 { neighbors_are_one_apart(flags[..flags.size - 1]) }
}
