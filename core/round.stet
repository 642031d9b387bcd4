// Turns a draft into the next round of a list on repeat, with as few collisions as the rest allows.
// Items are numbered by their places in the finished round. Its last `rest` are resting, and the
// others are free to go in the new round's first `rest` places, which are called its opening.
//
// As in repair.stet, two members of a group may be neighbors only if it's a majority, and two
// outsiders only if it isn't. The rest just changes what counts as a majority in the opening.

import ./grouping { Group, Grouping }
import ./lineup { Lineup }
import ./pool { Pool, Rule, rule_for }

// Returns the items in the order of the new round.
pub fn repair_round(grouping: Grouping, rest: Size, times: [F64]) -> List<Size> {
  proved require times.size == grouping.paths.size and 2 * rest <= times.size

  count = times.size
  var order = List<Size>(), previous = Size.of(count - 1)
  var pool = Pool(grouping, 0, count), lineup = Lineup(times, 0, count)
  var free = Pool(grouping, 0, count - rest), free_lineup = copy lineup
  while pool.size > 0 {
    decreases pool.size

    places = rest - order.size
    next = if places > 0 {
      free_lineup.first_allowed(
        grouping,
        free,
        opening_rule(grouping, pool, free, places, previous),
      )
    } else {
      lineup.first_allowed(grouping, pool, pool.rule_after(grouping, previous))
    }

    item = next else panic("some item meets the rule")
    if places > 0 { free.remove(grouping, item) }
    pool.remove(grouping, item)
    order.push(item)
    previous = item
  }

  order
}

// Returns the rule for the place after `previous`, when the opening has `places` left to fill.
fn opening_rule(grouping: Grouping, pool: Pool, free: Pool, places: Size, previous: Size?) -> Rule {
  // A majority of the whole pool only counts if its free members could fill half of those places.
  // Otherwise the opening has separators to spare, which are of no use to its resting members.
  of_round = pool.deepest_majority(grouping, group => 2 * free.counts[group] >= places)

  // Any group counts if the free outsiders couldn't fill half of them.
  of_opening =
    free.deepest_majority(grouping, group => 2 * (free.size - free.counts[group]) < places)
  rule_for(grouping, previous, deeper(grouping, of_round, of_opening))
}

fn deeper(grouping: Grouping, a: Group?, b: Group?) -> Group? {
  first = a else return b
  second = b else return a
  if grouping.levels[first] >= grouping.levels[second] { a } else { b }
}
