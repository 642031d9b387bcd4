// Counts the items that are waiting for a place, and says which of them can go next without causing
// a collision, now or later, that could have been avoided.
//
// A group with more than half of the waiting items is a majority. It needs every other item as a
// separator, so two outsiders must never be neighbors. Any other group can be kept apart
// completely.

part proofs/pool

import ./fewest { is_safe_step }
import ./grouping { Group, Grouping, lies_inside }
import ./numbers { numbers_below }

// Which items may take the next place.
pub type Rule = anything | inside(Group) | outside(Group)

// Returns the rule for the place after `previous`, when the majorities are `deepest` and the groups
// that it lies inside.
pub fn rule_for(grouping: Grouping, previous: Size?, deepest: Group?) -> Rule {
  proved require if previous is some(item) { item < grouping.paths.size }
  proved require if deepest is some(group) { leads_to(grouping, group, deepest) }
  claim result.is_about(grouping)
  claim match result {
    :inside(group) => deepest == group and not follows(grouping, group, previous)
    :outside(group) => not leads_to(grouping, group, deepest) and follows(grouping, group, previous)
    :anything => true
  }

  claim if result is not :inside(_) {
    every group in 0..grouping.levels.size {
      if leads_to(grouping, group, deepest) { follows(grouping, group, previous) }
    }
  }

  claim every item in 0..grouping.paths.size {
    every group in 0..grouping.levels.size {
      if result.admits(grouping, item) { is_safe_for(grouping, group, previous, item, deepest) }
    }
  }

  path = if previous is some(item) { grouping.paths[item] } else { [] }
  var level: Size = 0
  if deepest is some(majority) {
    found = path.find(majority) else return :inside(majority)
    level = found + 1
  }

  if path.get(level) is some(group) { :outside(group) } else { :anything }
}

pub fn Rule.allows(self, grouping: Grouping, item: Size) -> Bool {
  proved require item < grouping.paths.size and @is_about(grouping)
  claim result == @admits(grouping, item)

  match self {
    :anything => true
    :inside(group) => grouping.is_in(item, group)
    :outside(group) => not grouping.is_in(item, group)
  }
}

pub type Pool {
  pub readonly size: Size,
  pub readonly is_waiting: List<Bool>,  // For each item.
  pub readonly counts: List<Size>,      // For each group, how many of its members are waiting.
  first_counts: List<Size>,             // The counts before any item was removed.
  largest_first: List<Group>,           // The groups, by their first counts.
}
  claim @size == @is_waiting.count(is_waiting => is_waiting)
  claim @first_counts.size == @counts.size
    and every group, count in @counts { count <= @first_counts[group] }
  claim is_largest_first(@largest_first, @first_counts)

// Makes a pool of the items in `from..to`.
pub fn Pool.new(grouping: Grouping, from: Size, to: Size) -> Pool {
  require from <= to <= grouping.paths.size
  claim result.size == to - from and result.is_waiting.size == grouping.paths.size
  claim every item, is_waiting in result.is_waiting { is_waiting == (from <= item < to) }
  claim result.has_right_counts(grouping)

  is_waiting = List.filled_by(grouping.paths.size, item => from <= item < to)
  counts = count_members(grouping, is_waiting)
  Pool { size: to - from, is_waiting, counts, first_counts: counts, largest_first: by_size(counts) }
}

fn count_members(grouping: Grouping, is_waiting: [Bool]) -> List<Size> {
  require is_waiting.size == grouping.paths.size
  claim result.size == grouping.levels.size
  claim every group, count in result { count == members_waiting(grouping, group, is_waiting) }

  var counts = List<Size>.filled(grouping.levels.size, 0)
  for item in 0..grouping.paths.size {
    invariant every group, count in counts {
      count == members_waiting(grouping, group, is_waiting[..item])
    }

    if is_waiting[item] { add_to_counts(edit counts, grouping, item, 1) }
  }

  counts
}

fn add_to_counts(edit counts: [Size], grouping: Grouping, item: Size, change: Int) {
  proved require counts.size == grouping.levels.size and item < grouping.paths.size
  proved require -1 <= change <= 1
  proved require every group, count in counts {
    if grouping.contains(group, item) { 0 <= count + change <= grouping.paths.size }
  }

  claim every group, count in counts {
    count == (old counts)[group] + if grouping.contains(group, item) { change } else { 0 }
  }

  for level, group in grouping.paths[item] {
    invariant every other, count in counts {
      count
        == (old counts)[other]
          + if grouping.contains(other, item) and grouping.levels[other] < level {
            change
          } else {
            0
          }
    }

    counts[group] += change
  }
}

fn by_size(counts: [Size]) -> List<Group> {
  claim is_largest_first(result, counts)

  var groups = numbers_below(counts.size)
  groups.sort_by_int(group => -counts[group])
  groups
}

pub fn Pool.has(self, item: Size) -> Bool {
  require item < @is_waiting.size

  @is_waiting[item]
}

pub fn Pool.remove(edit self, grouping: Grouping, item: Size) {
  require item < @is_waiting.size, @has(item)
  proved require @has_right_counts(grouping)
  claim @size == old @size - 1 and @is_waiting == (old @is_waiting).with_item_at(item, false)
  claim @has_right_counts(grouping)
  claim every group, count in @counts {
    count == (old @counts)[group] - Int(grouping.contains(group, item))
  }

  prove every group in 0..@counts.size {
    members_waiting(grouping, group, @is_waiting.with_item_at(item, false))
      == @counts[group] - Int(grouping.contains(group, item))
  } by {
    removing_one(grouping, group, @is_waiting, item)
  }

  @is_waiting[item] = false
  @size -= 1
  add_to_counts(edit @counts, grouping, item, -1)
}

// Returns the rule for the place after `previous`, which is none at the start of the order. Some
// waiting item always meets it. Naming one group is enough, since the majorities all lie one inside
// another.
pub fn Pool.rule_after(self, grouping: Grouping, previous: Size?) -> Rule {
  proved require @has_right_counts(grouping)
  proved require if previous is some(item) { item < grouping.paths.size }
  claim result.is_about(grouping) and @calls_for(grouping, previous, result)
  claim if result is not :inside(_) {
    every group in 0..@counts.size {
      if @mostly_holds(group) { follows(grouping, group, previous) }
    }
  }

  claim every item in 0..grouping.paths.size {
    every group in 0..@counts.size {
      if result.admits(grouping, item) { @is_safe(grouping, group, previous, item) }
    }
  }

  deepest = @deepest_majority(grouping, self)
  proof majorities_lead_to(self, grouping, deepest)
  rule_for(grouping, previous, deepest)
}

// Returns the drafted time from one member to the next, in the widest group that has `item` and not
// `other`. If there's none, the item has the whole order to itself.
pub fn Pool.step_of(self, grouping: Grouping, item: Size, other: Size) -> F64 {
  proved require @has_right_counts(grouping) and max(item, other) < grouping.paths.size

  group =
    grouping.paths[item].first_where(group => not grouping.is_in(other, group)) else return 1.0
  1.0 / F64(@first_counts[group])
}

pub fn Pool.is_majority(self, group: Group) -> Bool {
  require group < @counts.size

  2 * @counts[group] > @size
}

// Returns the deepest majority that has at least `least` members in the pool `among`. A group is
// only looked at once this pool is down to twice its first count, so emptying it takes linear time.
pub fn Pool.deepest_majority(self, grouping: Grouping, among: Pool, least: Int = 0) -> Group? {
  proved require @counts.size == grouping.levels.size and among.counts.size == @counts.size
  claim if result is some(found) {
    found < @counts.size and 2 * @counts[found] > @size and among.counts[found] >= least
  }

  claim every group, count in @counts {
    if 2 * count > @size and among.counts[group] >= least {
      result is some(found) and grouping.levels[group] <= grouping.levels[found]
    }
  }

  var deepest: Group? = none
  for group in @largest_first {
    if 2 * @first_counts[group] <= @size { break }
    if deepest is some(found) and grouping.levels[found] >= grouping.levels[group] { continue }
    if @is_majority(group) and among.counts[group] >= least { deepest = group }
  }

  deepest
}

// Lists every group that has at least half of the items that will be waiting after the next one is
// placed, and perhaps some others. As above, calling it for each place takes linear time.
pub fn Pool.large_groups(self) -> [Group] {
  claim every group in result { group < @counts.size }
  claim every group, count in @counts {
    if 2 * count >= @size - 1 { result.has(group) }
  }

  end = @largest_first.find_where(group => 2 * @first_counts[group] < @size - 1)
  @largest_first[..end else @largest_first.size]
}

// The claims above are written in terms of these definitions.

pub spec fn Rule.admits(self, grouping: Grouping, item: Int) -> Bool {
  match self {
    :anything => true
    :inside(group) => grouping.contains(group, item)
    :outside(group) => not grouping.contains(group, item)
  }
}

pub spec fn Rule.is_about(self, grouping: Grouping) -> Bool {
  match self {
    :anything => true
    :inside(group) | :outside(group) => group < grouping.levels.size
  }
}

// Whether the rule is needed, in that any item which breaks it would cost its group a collision.
pub spec fn Pool.calls_for(self, grouping: Grouping, previous: Size?, rule: Rule) -> Bool {
  match rule {
    :anything => true
    :inside(group) => @mostly_holds(group) and not follows(grouping, group, previous)
    :outside(group) => not @mostly_holds(group) and follows(grouping, group, previous)
  }
}

pub spec fn Pool.mostly_holds(self, group: Int) -> Bool { 2 * @members(group) > @size }

pub spec fn Pool.members(self, group: Int) -> Int { @counts.get(group) else 0 }

// Counts the waiting items that a rule admits.
pub spec fn Pool.admitted(self, rule: Rule) -> Int {
  match rule {
    :anything => @size
    :inside(group) => @members(group)
    :outside(group) => @size - @members(group)
  }
}

pub spec fn Pool.has_right_counts(self, grouping: Grouping) -> Bool {
  @is_waiting.size == grouping.paths.size
    and @counts.size == grouping.levels.size
    and every group, count in @counts { count == members_waiting(grouping, group, @is_waiting) }
}

pub spec fn members_waiting(grouping: Grouping, group: Int, is_waiting: [Bool]) -> Int {
  decreases is_waiting.size
  claim 0 <= result <= is_waiting.count(is_set => is_set)

  last = is_waiting.size - 1
  if last < 0 { return 0 }
  members_waiting(grouping, group, is_waiting[..last])
    + Int(is_waiting[last] and grouping.contains(group, last))
}

// Whether putting `next` after `previous` costs this group no collision that it could have avoided.
pub spec fn Pool.is_safe(self, grouping: Grouping, group: Int, previous: Size?, next: Int) -> Bool {
  require 0 <= group < @counts.size

  is_safe_step(
    follows(grouping, group, previous),
    grouping.contains(group, next),
    2 * @counts[group] > @size,
  )
}

// The same, when the majorities are the groups that lead to `deepest`.
pub spec fn is_safe_for(
  grouping: Grouping,
  group: Int,
  previous: Size?,
  next: Int,
  deepest: Group?,
) -> Bool {
  is_safe_step(
    follows(grouping, group, previous),
    grouping.contains(group, next),
    leads_to(grouping, group, deepest),
  )
}

// Whether `deepest` is this group or one of its subgroups.
pub spec fn leads_to(grouping: Grouping, group: Int, deepest: Group?) -> Bool {
  deepest is some(inner)
    and overlap(grouping, group, inner)
    and grouping.levels[group] <= grouping.levels[inner]
}

pub spec fn follows(grouping: Grouping, group: Int, previous: Size?) -> Bool {
  previous is some(item) and grouping.contains(group, item)
}

spec fn is_largest_first(groups: [Group], counts: [Size]) -> Bool {
  (every group in groups { group < counts.size })
    and (every group in 0..counts.size { groups.has(group) })
    and every j in 0..groups.size {
      every i in 0..j { counts[groups[i]] >= counts[groups[j]] }
    }
}
