// Turns a draft into an order with as few collisions as possible. It fills one place at a time, and
// follows the draft except where that would cost a collision.

import ./grouping { Grouping }
import ./lineup { Lineup }
import ./pool { Pool }

// Returns the items in their final order.
pub fn repair(grouping: Grouping, times: [F64]) -> List<Size> {
  count = grouping.paths.size
  var order = List<Size>(), pool = Pool(grouping, 0, count), lineup = Lineup(times, 0, count)
  while pool.size > 0 {
    rule =
      pool.rule_after(grouping, if order.last() is some(last) { grouping.paths[last] } else { [] })
    item = lineup.first_allowed(grouping, pool, rule) else panic("some item meets the pool's rule")
    pool.remove(grouping, item)
    order.push(item)
  }

  order
}
