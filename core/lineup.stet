// Keeps items in the order of the draft, and finds the earliest one that a rule allows.

import ./grouping { Grouping }
import ./pool { Pool, Rule }

pub type Lineup {
  pub readonly items: List<Size>,
  front: Size = 0,  // Every item before this position has left the pool.
  // Where the last long search for each rule ended. Items never come back to the pool, so the next
  // can start there. Otherwise a backlog from one group would be searched again for every place.
  resume_at: Map<Rule, Size> = Map(),
}

// Lines up the items in `from..to` by their times.
pub fn Lineup.new(times: [F64], from: Size, to: Size) -> Lineup {
  claim every item in result.items { from <= item < to }

  var items = List<Size>.filled_by(to - from, i => from + i)
  items.sort_by(item => times[item])
  Lineup { items }
}

// Returns the earliest of these items that's still in the pool and that the rule allows.
pub fn Lineup.first_allowed(edit self, grouping: Grouping, pool: Pool, rule: Rule) -> Size? {
  claim @items == old @items
  claim if result is some(item) { @items.has(item) and rule.admits(grouping, item) }

  while not pool.has(try @items.get(@front)) { @front += 1 }
  if rule.allows(grouping, @items[@front]) { return @items[@front] }

  edit at = @resume_at.get_or_insert(rule, @front)
  at = max(at, @front)
  while @items.get(at) is some(item) {
    if pool.has(item) and rule.allows(grouping, item) { return item }
    at += 1
  }

  none
}
