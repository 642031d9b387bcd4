// Defines the best that a new round can do, for the proofs. Like fewest.stet, it looks at one group
// at a time, and sees a round as a list of flags that say which of its items are members.

import ./fewest { collisions, flags_named, is_safe_step, unavoidable }
import ./rest { keeps_rest, maps_keep_rest }

// Whether no round that keeps the rest has fewer collisions in any group or subgroup, counting the
// join. A round is given by the keys of each of its items.
pub spec fn is_best_round<K: Key + Owned>(
  finished: [List<K>],
  rest: Int,
  round: [List<K>],
) -> Bool {
  opaque

  every other: List<List<K>> {
    every item_keys in finished {
      every level in 0..item_keys.size {
        if is_permutation(other, finished) and keeps_rest(finished, rest, other) {
          collisions_named(item_keys[..level + 1], finished, round)
            <= collisions_named(item_keys[..level + 1], finished, other)
        }
      }
    }
  }
}

pub spec fn collisions_named<K: Exact + Equal>(
  name: [K],
  finished: [List<K>],
  round: [List<K>],
) -> Int {
  with_join(flags_named(name, finished), flags_named(name, round))
}

// Counts a round's collisions, and the join if that's one too.
pub spec fn with_join(finished: [Bool], round: [Bool]) -> Int {
  Int(finished.last() == true and round.first() == true) + collisions(round)
}

// What's left to place, as one group sees it.
pub spec data Left {
  members: Int,
  outsiders: Int,
  free_members: Int,
  free_outsiders: Int,
  places: Int,  // How many of the opening's places are still to fill.
}

pub spec fn left_at_first(finished: [Bool], rest: Int) -> Left {
  require 0 <= rest <= finished.size

  free = finished[..finished.size - rest]
  Left {
    members: finished.count_of(true),
    outsiders: finished.size - finished.count_of(true),
    free_members: free.count_of(true),
    free_outsiders: free.size - free.count_of(true),
    places: rest,
  }
}

// Separators can run short in the round as a whole, in the opening, or after the opening.
pub spec fn Left.fewest(self, after_member: Bool) -> Int {
  in_all = unavoidable(@members + Int(after_member), @outsiders)
  if @places <= 0 { return in_all }

  in_opening = unavoidable(@places - @free_outsiders + Int(after_member), @free_outsiders)
  resting = @members - @free_members
  later = unavoidable(resting, @members + @outsiders - @places - resting)
  max(in_all, max(in_opening, later))
}

// Whether two outsiders in a row would cost the group a collision.
pub spec fn Left.is_majority(self) -> Bool {
  if @places <= 0 { return @members > @outsiders }
  (@members > @outsiders and 2 * @free_members >= @places) or 2 * @free_outsiders < @places
}

pub spec fn Left.without(self, member: Bool) -> Left {
  Left {
    members: @members - Int(member),
    outsiders: @outsiders - Int(not member),
    free_members: @free_members - Int(member and @places > 0),
    free_outsiders: @free_outsiders - Int(not member and @places > 0),
    places: @places - 1,
  }
}

pub proof fn safe_step_costs_nothing(left: Left, after_member: Bool, member: Bool) {
  require is_safe_step(after_member, member, left.is_majority())
  require left.places <= left.free_members + left.free_outsiders
  require left.without(member).free_members >= 0, left.without(member).free_outsiders >= 0
  claim left.fewest(after_member)
    == Int(after_member and member) + left.without(member).fewest(member)
}

// Whether a round has just the collisions that `Left.fewest` counts.
pub spec fn has_fewest(finished: [Bool], rest: Int, round: [Bool]) -> Bool {
  opaque

  0 <= rest <= finished.size
    and with_join(finished, round) == left_at_first(finished, rest).fewest(finished.last() == true)
}

// That really is the fewest.
pub proof fn fewest_is_best<K: Key + Owned>(finished: [List<K>], rest: Int, round: [List<K>]) {
  require every item_keys in finished {
    every level in 0..item_keys.size {
      has_fewest(
        flags_named(item_keys[..level + 1], finished),
        rest,
        flags_named(item_keys[..level + 1], round),
      )
    }
  }

  claim is_best_round(finished, rest, round)

  prove every other: List<List<K>> {
    every item_keys in finished {
      every level in 0..item_keys.size {
        if is_permutation(other, finished) and keeps_rest(finished, rest, other) {
          collisions_named(item_keys[..level + 1], finished, round)
            <= collisions_named(item_keys[..level + 1], finished, other)
        }
      }
    }
  } by {
    name = item_keys[..level + 1]
    maps_keep_rest(finished, rest, other, keys => name.is_prefix_of(keys))
    no_round_does_better(
      flags_named(name, finished),
      rest,
      flags_named(name, round),
      flags_named(name, other),
    )
  }
}

proof fn no_round_does_better(finished: [Bool], rest: Int, round: [Bool], other: [Bool]) {
  require has_fewest(finished, rest, round)
  require is_permutation(other, finished), keeps_rest(finished, rest, other)
  claim with_join(finished, round) <= with_join(finished, other)

  left = left_at_first(finished, rest)
  prove other[..rest].count_of(true) <= left.free_members
  prove rest - other[..rest].count_of(true) <= left.free_outsiders by {
    the_others_are_outsiders(other[..rest])
    the_others_are_outsiders(finished[..finished.size - rest])
  }

  prove other == other[..rest] + other[rest..]
  count_of_concat(other[..rest], other[rest..], true)
  permutation_count_of(other, finished, true)
  needs_separators(other)
  needs_separators(other[..rest])
  needs_separators(other[rest..])
  parts_have_no_more(other, rest)
}

proof fn the_others_are_outsiders(flags: [Bool]) {
  decreases flags.size
  claim flags.count_of(true) + flags.count_of(false) == flags.size

  if flags.size > 0 { the_others_are_outsiders(flags[..flags.size - 1]) }
}

// Each member comes first, or after an outsider, or else it collides.
proof fn needs_separators(flags: [Bool]) {
  decreases flags.size
  claim collisions(flags) >= 0
  claim collisions(flags) + Int(flags.first() == true)
    >= 2 * flags.count_of(true) - flags.size + Int(flags.last() == false)

  if flags.size > 0 { needs_separators(flags[..flags.size - 1]) }
}

proof fn parts_have_no_more(flags: [Bool], cut: Int) {
  require 0 <= cut <= flags.size
  decreases flags.size
  claim collisions(flags[..cut]) + collisions(flags[cut..]) <= collisions(flags)

  if cut < flags.size { parts_have_no_more(flags[..flags.size - 1], cut) }
}
