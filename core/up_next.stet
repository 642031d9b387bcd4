// Works out a reshuffle's order, in which a different item is up next if another can go there.
// Items are numbered by their old places, so the one that was next is number `played`.

import random { Rng }
import ./draft { draft_times }
import ./fewest { is_spread_after }
import ./grouping { Grouping }
import ./lemmas { is_merge }
import ./parts { Parts }
import ./pool { Pool, Rule }
import ./repair { repair, was_spread }

// At worst, with a few items left, about half of the drafts leave the same one next. If all of
// these do, another goes ahead of it in the last, so the next item changes however they fall.
const max_drafts = 10

// Returns the items in their final order.
pub fn plan_reshuffle(grouping: Grouping, parts: Parts, edit rng: Rng) -> List<Size> {
  proved require parts.count == grouping.paths.size and parts.first_new == parts.played
  claim never panics
  claim terminates
  claim every item in result { item < parts.count }
  claim is_merge(result, parts, parts.count)
  claim if was_spread(grouping, parts) { is_spread_after(grouping, result, parts.played) }

  was_next = parts.played
  rule = Pool(grouping, was_next, parts.count).rule_after(grouping, Size.of(was_next - 1))
  var times = draft_times(grouping, parts, edit rng)

  // Just passing over the old item would put it second, and moving it would upset its group's
  // spacing. A new draft does neither.
  for _ in 1..max_drafts {
    other = earliest_after(was_next, grouping, rule, times) else break
    if times[other] < times[was_next] or not rule.allows(grouping, was_next) { break }
    times = draft_times(grouping, parts, edit rng)
  }

  repair(grouping, parts, times, first: earliest_after(was_next, grouping, rule, times))
}

// Of the items that came after `was_next`, returns the earliest in the draft that the rule allows.
fn earliest_after(was_next: Size, grouping: Grouping, rule: Rule, times: [F64]) -> Size? {
  proved require times.size == grouping.paths.size and rule.is_about(grouping)

  var earliest: Size? = none
  for item in was_next + 1..times.size {
    if earliest is some(found) and times[found] <= times[item] { continue }
    if rule.allows(grouping, item) { earliest = item }
  }

  earliest
}
