// Counts the items that are waiting for a place, and says which of them can go next without causing
// a collision, now or later, that could have been avoided.
//
// A group with more than half of the waiting items is a majority. It needs every other item as a
// separator, so two outsiders must never be neighbors. Any other group can be kept apart
// completely.

import ./grouping { Group, Grouping }

// Which items may take the next place.
pub type Rule = anything | inside(Group) | outside(Group)

pub fn Rule.allows(self, grouping: Grouping, item: Size) -> Bool {
  match self {
    :anything => true
    :inside(group) => grouping.is_in(item, group)
    :outside(group) => not grouping.is_in(item, group)
  }
}

pub type Pool {
  pub readonly size: Size,
  pub readonly is_waiting: List<Bool>,  // For each item.
  counts: List<Size>,                   // For each group, how many of its members are waiting.
  first_counts: List<Size>,             // The counts before any item was removed.
  largest_first: List<Group>,           // The groups, by their first counts.
}
  claim @size == @is_waiting.count(is_waiting => is_waiting)

// Makes a pool of the items in `from..to`.
pub fn Pool.new(grouping: Grouping, from: Size, to: Size) -> Pool {
  require from <= to <= grouping.paths.size
  claim result.size == to - from and result.is_waiting.size == grouping.paths.size
  claim every item, is_waiting in result.is_waiting { is_waiting == (from <= item < to) }

  var counts = List<Size>.filled(grouping.levels.size, 0)
  for item in from..to {
    for group in grouping.paths[item] { counts[group] += 1 }
  }

  var largest_first = List<Group>.filled_by(counts.size, group => group)
  largest_first.sort_by_int(group => -counts[group])
  is_waiting = List.filled_by(grouping.paths.size, item => from <= item < to)
  prove every n in 0..=is_waiting.size {
    is_waiting[..n].count(is_set => is_set) == max(min(n, to) - from, 0)
  }

  Pool { size: to - from, is_waiting, counts, first_counts: counts, largest_first }
}

pub fn Pool.has(self, item: Size) -> Bool { @is_waiting[item] }

pub fn Pool.remove(edit self, grouping: Grouping, item: Size) {
  require @has(item)
  claim @size == old @size - 1 and @is_waiting == (old @is_waiting).with_item_at(item, false)

  @is_waiting[item] = false
  @size -= 1
  for group in grouping.paths[item] { @counts[group] -= 1 }
}

// Returns the rule for the place after an item whose groups are `previous`. Some waiting item
// always meets it. Naming one group is enough, since the majorities all lie one inside another.
pub fn Pool.rule_after(self, grouping: Grouping, previous: [Group]) -> Rule {
  if @deepest_majority(grouping) is some(group) and not previous.has(group) {
    return :inside(group)
  }

  if previous.first_where(group => not @is_majority(group)) is some(group) {
    return :outside(group)
  }

  :anything
}

fn Pool.is_majority(self, group: Group) -> Bool { 2 * @counts[group] > @size }

// A group is only looked at once the pool is down to twice its first count, so emptying the pool
// takes linear time.
fn Pool.deepest_majority(self, grouping: Grouping) -> Group? {
  var deepest: Group? = none
  for group in @largest_first {
    if 2 * @first_counts[group] <= @size { break }
    if deepest is some(found) and grouping.levels[found] >= grouping.levels[group] { continue }
    if @is_majority(group) { deepest = group }
  }

  deepest
}
