// Works out a reshuffle's order, in which a different item is up next if another can go there.
// Items are numbered by their old places, so the one that was next is number `played`.

import random { Rng }
import ./draft { draft_times }
import ./fewest { is_spread_after }
import ./grouping { Grouping }
import ./lemmas { is_merge }
import ./parts { Parts }
import ./pool { Pool, Rule, another_is_admitted, some_item_is_admitted }
import ./repair { can_go_next, repair, repair_starting_with, unplayed, was_spread }
import ./runs { even_runs }

// At worst, with a few items left, about half of the drafts leave the same one next. If all of
// these do, another goes ahead of it in the last, so the next item changes however they fall.
const max_drafts = 10

// Returns the items in their final order.
pub fn plan_reshuffle(grouping: Grouping, parts: Parts, edit rng: Rng) -> List<Size> {
  proved require parts.count == grouping.paths.size and parts.first_new == parts.played
  claim never panics
  claim terminates
  claim every item in result { item < parts.count }
  claim is_merge(result, parts, parts.count)
  claim if was_spread(grouping, parts) { is_spread_after(grouping, result, parts.played) }
  claim if has_choice(grouping, parts.played) { result[parts.played] > parts.played }

  was_next = parts.played
  rule = rule_for_next(grouping, parts.played)
  var times = even_runs(grouping, parts, draft_times(grouping, parts, edit rng), edit rng)

  // Just passing over the old item would put it second, and moving it would upset its group's
  // spacing. A new draft does neither.
  for _ in 1..max_drafts {
    other = earliest_after(was_next, grouping, rule, times) else break
    if times[other] < times[was_next] or not rule.allows(grouping, was_next) { break }
    times = even_runs(grouping, parts, draft_times(grouping, parts, edit rng), edit rng)
  }

  next = earliest_after(was_next, grouping, rule, times) else return repair(grouping, parts, times)
  repair_starting_with(next, grouping, parts, times)
}

// Returns the rule for the first place after the played part.
fn rule_for_next(grouping: Grouping, played: Size) -> Rule {
  proved require played <= grouping.paths.size
  claim result.is_about(grouping)
  claim every item in played..grouping.paths.size {
    if result.admits(grouping, item) { can_go_next(grouping, played, item) }
  }

  claim if has_choice(grouping, played) {
    any item in played + 1..grouping.paths.size { result.admits(grouping, item) }
  }

  pool = Pool(grouping, played, grouping.paths.size)
  rule = pool.rule_after(grouping, Size.of(played - 1))
  prove pool.is_waiting == unplayed(grouping, played)

  // A rule never shuts out a majority, so of three or more items it admits at least two.
  prove 2 * pool.admitted(rule) >= pool.size
  proof if pool.admitted(rule) >= 2 {
    another_is_admitted(pool, grouping, rule, played)
  } else {
    some_item_is_admitted(grouping, rule, pool.is_waiting)
  }

  rule
}

// Of the items that came after `was_next`, returns the earliest in the draft that the rule allows.
fn earliest_after(was_next: Size, grouping: Grouping, rule: Rule, times: [F64]) -> Size? {
  proved require times.size == grouping.paths.size and rule.is_about(grouping)
  claim if result is some(item) {
    was_next < item < times.size and rule.admits(grouping, item)
  } else {
    every item in was_next + 1..times.size { not rule.admits(grouping, item) }
  }

  var earliest: Size? = none
  for item in was_next + 1..times.size {
    if earliest is some(found) and times[found] <= times[item] { continue }
    if rule.allows(grouping, item) { earliest = item }
  }

  earliest
}

// The rest of this file is only for proofs.

// Whether another item can be next at no cost in collisions, given the keys of each item. Of two,
// the second can if it shares no more keys with the last played item than the first does.
pub spec fn can_change_next<K: Key + Owned>(keys: [List<K>], played: Int) -> Bool {
  opaque

  if played < 0 or played + 2 > keys.size { return false }
  if played == 0 or played + 2 < keys.size { return true }
  every size in 0..=keys[played - 1].size {
    name = keys[played - 1][..size]
    if name.is_prefix_of(keys[played + 1]) { name.is_prefix_of(keys[played]) }
  }
}

// The same, for numbered groups.
pub spec fn has_choice(grouping: Grouping, played: Int) -> Bool {
  opaque

  if played + 2 != grouping.paths.size { return played + 2 < grouping.paths.size }
  every group in 0..grouping.levels.size {
    if grouping.contains(group, played - 1) and grouping.contains(group, played + 1) {
      grouping.contains(group, played)
    }
  }
}

pub proof fn has_choice_by_name<K: Key + Owned>(
  grouping: Grouping,
  names: [List<K>],
  keys: [List<K>],
  played: Int,
) {
  require grouping.paths.size == keys.size, names.size == grouping.levels.size
  require every group, name in names {
    every item in 0..keys.size {
      grouping.contains(group, item) == name.is_prefix_of(keys[item])
    }
  }

  claim if can_change_next(keys, played) { played < keys.size and has_choice(grouping, played) }

  if can_change_next(keys, played) and played > 0 and played + 2 == keys.size {
    prove every group in 0..names.size {
      if grouping.contains(group, played - 1) and grouping.contains(group, played + 1) {
        grouping.contains(group, played)
      }
    } by {
      prove identical(keys[played - 1][..names[group].size], names[group][..])
    }
  }
}

// Whether the item that's next in `after` had a later place in `before`.
pub spec fn has_new_next<T: Exact>(before: [T], played: Int, after: [T]) -> Bool {
  0 <= played < after.size
    and any place in played + 1..before.size { identical(after[played], before[place]) }
}
