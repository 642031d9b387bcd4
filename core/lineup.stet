// Keeps items in the order of the draft, and finds the earliest one that a rule allows.

import ./grouping { Grouping }
import ./numbers { numbers_in }
import ./pool { Pool, Rule }

pub type Lineup {
  pub readonly items: List<Size>,
  front: Size = 0,  // Every item before this position has left the pool.
  // Where the last long search for each rule ended. Items never come back to the pool, so the next
  // can start there. Otherwise a backlog from one group would be searched again for every place.
  resume_at: Map<Rule, Size> = Map(),
}

// Lines up the items in `from..to` by their times.
pub fn Lineup.new(times: [F64], from: Size, to: Size) -> Lineup {
  require from <= to <= times.size
  claim every item in result.items { from <= item < to }
  claim every item in from..to { result.items.has(item) }
  claim result.is_unsearched()

  var items = numbers_in(from, to)
  prove every item in from..to { items[item - from] == item }
  items.sort_by(item => times[item])
  Lineup { items }
}

// Returns the earliest of these items that's still in the pool and that the rule allows.
pub fn Lineup.first_allowed(edit self, grouping: Grouping, pool: Pool, rule: Rule) -> Size? {
  proved require pool.is_waiting.size == grouping.paths.size and rule.is_about(grouping)
  proved require @skips_no_candidate(grouping, pool.is_waiting)
  claim @items == old @items and @skips_no_candidate(grouping, pool.is_waiting)
  claim if result is some(item) {
    @items.has(item) and is_candidate(grouping, pool.is_waiting, rule, item)
  }

  claim if result is none {
    every item in @items { not is_candidate(grouping, pool.is_waiting, rule, item) }
  }

  while not pool.has(try @items.get(@front)) {
    // The front only passes items that have left the pool.
    invariant @skips_no_candidate(grouping, pool.is_waiting)
    decreases @items.size - @front

    @front += 1
  }

  if rule.allows(grouping, @items[@front]) { return @items[@front] }

  edit at = @resume_at.get_or_insert(rule, @front)
  at = max(at, @front)
  while @items.get(at) is some(item) {
    // No candidate has been passed over.
    invariant every i in 0..min(at, @items.size) {
      not is_candidate(grouping, pool.is_waiting, rule, @items[i])
    }

    decreases @items.size - at

    if pool.has(item) and rule.allows(grouping, item) { return item }
    at += 1
  }

  none
}

// The rest of this file is only for proofs.

pub spec fn is_candidate(grouping: Grouping, is_waiting: [Bool], rule: Rule, item: Int) -> Bool {
  is_waiting.get(item) == true and rule.admits(grouping, item)
}

// Whether the places where searches start are right for a pool that has these items.
pub spec fn Lineup.skips_no_candidate(self, grouping: Grouping, is_waiting: [Bool]) -> Bool {
  (every item in @items { item < is_waiting.size })
    and @front <= @items.size
    and (every i in 0..@front { not is_waiting[@items[i]] })
    and every rule, at in @resume_at {
      every i in 0..min(at, @items.size) { not is_candidate(grouping, is_waiting, rule, @items[i]) }
    }
}

pub spec fn Lineup.is_unsearched(self) -> Bool { @front == 0 and @resume_at.is_empty() }
