// Defines "as rarely as possible" for the proofs. They look at one group at a time, and see an
// order as a list of flags that say which of its items are members.

import ./grouping { Grouping }

// Counts the neighbors that are both members.
pub spec fn collisions(flags: [Bool]) -> Int {
  decreases flags.size

  last = flags.last() else return 0
  before = flags[..flags.size - 1]
  collisions(before) + Int(last and before.last() == true)
}

// Each outsider can separate one pair of members, and the other pairs have to collide.
pub spec fn unavoidable(members: Int, outsiders: Int) -> Int { max(members - 1 - outsiders, 0) }

pub spec fn has_fewest_collisions(flags: [Bool]) -> Bool {
  collisions(flags) == unavoidable(flags.count_of(true), flags.size - flags.count_of(true))
}

// Says so of every group and subgroup, given the keys of each item in an order.
pub spec fn holds_for_every_group<K: Exact + Equal>(keys: [List<K>]) -> Bool {
  opaque

  every item_keys in keys {
    every level in 0..item_keys.size {
      has_fewest_collisions(flags_named(item_keys[..level + 1], keys))
    }
  }
}

// A group's members are the items whose keys begin with its name.
pub spec fn flags_named<K: Exact + Equal>(name: [K], keys: [List<K>]) -> [Bool] {
  keys.map(item_keys => name.is_prefix_of(item_keys))
}

// That really is the fewest: no order of the same items does better.
pub proof fn no_order_does_better(flags: [Bool], other: [Bool]) {
  require has_fewest_collisions(flags), is_permutation(flags, other)
  claim collisions(flags) <= collisions(other)

  some_are_unavoidable(other, 0)
}

// The fewest collisions that an unfinished order can end with, when `members` of the `waiting`
// items are in the group. If its last item is a member, that has to be separated from them too.
spec fn best_total(flags: [Bool], members: Int, waiting: Int) -> Int {
  collisions(flags) + unavoidable(members + Int(flags.last() == true), waiting - members)
}

// Whether an order has the fewest collisions, given that its first `played` items can't move.
pub spec fn has_fewest_after(flags: [Bool], played: Int) -> Bool {
  opaque

  0 <= played <= flags.size
    and collisions(flags)
      == best_total(flags[..played], flags[played..].count_of(true), flags.size - played)
}

// Says so of every group and subgroup, given the keys of each item in an order.
pub spec fn holds_after<K: Exact + Equal>(keys: [List<K>], played: Int) -> Bool {
  opaque

  every item_keys in keys {
    every level in 0..item_keys.size {
      has_fewest_after(flags_named(item_keys[..level + 1], keys), played)
    }
  }
}

// Says so of every numbered group, given the items of an order by their numbers.
pub spec fn is_spread_after(grouping: Grouping, order: [Int], played: Int) -> Bool {
  opaque

  every group in 0..grouping.levels.size { has_fewest_after(grouping.flags(group, order), played) }
}

// That's the fewest too: no order of the same items that begins the same way does better.
pub proof fn no_ending_does_better(flags: [Bool], played: Int, other: [Bool]) {
  require has_fewest_after(flags, played), is_permutation(flags, other)
  require played <= other.size, flags[..played] == other[..played]
  claim collisions(flags) <= collisions(other)

  some_are_unavoidable(other, played)
}

proof fn some_are_unavoidable(flags: [Bool], played: Int) {
  require 0 <= played <= flags.size
  decreases flags.size - played
  claim collisions(flags)
    >= best_total(flags[..played], flags[played..].count_of(true), flags.size - played)

  if played < flags.size { some_are_unavoidable(flags, played + 1) }
}

proof fn with_nothing_played(flags: [Bool]) {
  claim has_fewest_after(flags, 0) == has_fewest_collisions(flags)
}

// Whether an unfinished order can still end with the fewest collisions after its played part.
pub spec fn is_on_course(flags: [Bool], played: Int, members: Int, waiting: Int) -> Bool {
  opaque

  0 <= played <= flags.size
    and best_total(flags, members, waiting) == best_total(
      flags[..played],
      flags[played..].count_of(true) + members,
      flags.size - played + waiting,
    )
}

// Two members may be neighbors only if the group is a majority, and two outsiders only if it isn't.
pub spec fn is_safe_step(from_member: Bool, to_member: Bool, is_majority: Bool) -> Bool {
  from_member != to_member or to_member == is_majority
}

pub proof fn starts_on_course(flags: [Bool], members: Int, waiting: Int) {
  claim is_on_course(flags, flags.size, members, waiting)
}

pub proof fn stays_on_course(flags: [Bool], played: Int, next: Bool, members: Int, waiting: Int) {
  require is_on_course(flags, played, members, waiting)
  require is_safe_step(flags.last() == true, next, 2 * members > waiting)
  claim is_on_course(flags + [next], played, members - Int(next), waiting - 1)
}

pub proof fn ends_with_fewest(flags: [Bool], played: Int) {
  require is_on_course(flags, played, 0, 0)
  claim has_fewest_after(flags, played)
}

// An order that has the fewest collisions still does once more of it has been played, and it got
// there by safe steps.
pub proof fn each_step_is_safe(flags: [Bool], played: Int, at: Int) {
  require has_fewest_after(flags, played), 0 <= played <= at < flags.size
  decreases at - played
  claim has_fewest_after(flags, at + 1)
  claim is_safe_step(
    flags[..at].last() == true,
    flags[at],
    2 * flags[at..].count_of(true) > flags.size - at,
  )

  if played < at { each_step_is_safe(flags, played, at - 1) }
  some_are_unavoidable(flags, at + 1)
}

pub proof fn holds_from_the_start<K: Exact + Equal>(keys: [List<K>]) {
  claim holds_after(keys, 0) == holds_for_every_group(keys)

  prove every item_keys in keys {
    every level in 0..item_keys.size {
      has_fewest_after(flags_named(item_keys[..level + 1], keys), 0)
        == has_fewest_collisions(flags_named(item_keys[..level + 1], keys))
    }
  } by {
    // For one group, the two definitions agree.
    with_nothing_played(flags_named(item_keys[..level + 1], keys))
  }
}

pub proof fn holds_with_all_played<K: Exact + Equal>(keys: [List<K>]) {
  claim holds_after(keys, keys.size)
}

pub proof fn holds_as_play_goes_on<K: Exact + Equal>(keys: [List<K>], played: Int, later: Int) {
  require holds_after(keys, played), 0 <= played <= later <= keys.size
  claim holds_after(keys, later)

  prove every item_keys in keys {
    every level in 0..item_keys.size {
      has_fewest_after(flags_named(item_keys[..level + 1], keys), later)
    }
  } by {
    if played < later {
      each_step_is_safe(flags_named(item_keys[..level + 1], keys), played, later - 1)
    }
  }
}

pub proof fn holds_with_no_members(flags: [Bool], played: Int) {
  require 0 <= played <= flags.size, every flag in flags { not flag }
  decreases flags.size
  claim collisions(flags) == 0 and has_fewest_after(flags, played)

  if flags.size > 0 {
    holds_with_no_members(flags[..flags.size - 1], min(played, flags.size - 1))
  }

  if played < flags.size { holds_with_no_members(flags[..played], played) }
}
