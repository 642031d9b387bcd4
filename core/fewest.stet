// Defines "as rarely as possible" for the proofs. They look at one group at a time, and see an
// order as a list of flags that say which of its items are members.

// Counts the neighbors that are both members.
pub spec fn collisions(flags: [Bool]) -> Int {
  decreases flags.size

  last = flags.last() else return 0
  before = flags[..flags.size - 1]
  collisions(before) + Int(last and before.last() == true)
}

// Each outsider can separate one pair of members, and the other pairs have to collide.
pub spec fn unavoidable(members: Int, outsiders: Int) -> Int { max(members - 1 - outsiders, 0) }

pub spec fn has_fewest_collisions(flags: [Bool]) -> Bool {
  collisions(flags) == unavoidable(flags.count_of(true), flags.size - flags.count_of(true))
}

// Says so of every group and subgroup, given the keys of each item in an order.
pub spec fn holds_for_every_group<K: Exact + Equal>(keys: [List<K>]) -> Bool {
  opaque

  every item_keys in keys {
    every level in 0..item_keys.size {
      has_fewest_collisions(flags_named(item_keys[..level + 1], keys))
    }
  }
}

// A group's members are the items whose keys begin with its name.
pub spec fn flags_named<K: Exact + Equal>(name: [K], keys: [List<K>]) -> [Bool] {
  keys.map(item_keys => name.is_prefix_of(item_keys))
}

// That really is the fewest: no order of the same items does better.
pub proof fn no_order_does_better(flags: [Bool], other: [Bool]) {
  require has_fewest_collisions(flags), is_permutation(flags, other)
  claim collisions(flags) <= collisions(other)

  some_are_unavoidable(other)
}

proof fn some_are_unavoidable(flags: [Bool]) {
  decreases flags.size
  claim collisions(flags) >= 2 * flags.count_of(true) - flags.size - Int(flags.last() == true)

  if flags.size > 0 { some_are_unavoidable(flags[..flags.size - 1]) }
}

// Whether an unfinished order can still end with the fewest collisions, when `members` of the
// `waiting` items are in the group.
pub spec fn is_on_course(flags: [Bool], members: Int, waiting: Int) -> Bool {
  opaque

  all_members = flags.count_of(true) + members
  collisions(flags) + unavoidable(members + Int(flags.last() == true), waiting - members)
    == unavoidable(all_members, flags.size + waiting - all_members)
}

// Two members may be neighbors only if the group is a majority, and two outsiders only if it isn't.
pub spec fn is_safe_step(from_member: Bool, to_member: Bool, is_majority: Bool) -> Bool {
  from_member != to_member or to_member == is_majority
}

pub proof fn stays_on_course(flags: [Bool], next: Bool, members: Int, waiting: Int) {
  require is_on_course(flags, members, waiting)
  require is_safe_step(flags.last() == true, next, 2 * members > waiting)
  claim is_on_course(flags + [next], members - Int(next), waiting - 1)
}

pub proof fn ends_with_fewest(flags: [Bool]) {
  require is_on_course(flags, 0, 0)
  claim has_fewest_collisions(flags)
}
