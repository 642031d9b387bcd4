// Turns the caller's nested keys into numbered groups, so that nothing else has to compare keys.

import ./names { group_names, with_groups_of }
import ./numbers { numbers_below }

// A group's or a subgroup's number. A subgroup's is always higher than its parent's.
pub type Group = Size

// All of the keys down to a group's own, so two artists' "Live" albums are different groups.
pub type Name<K: Owned> = List<K> where it.size > 0

// Which items are in which groups. An item is known by its position in the caller's list.
pub type Grouping {
  // For each item, its top-level group and then its subgroups.
  pub readonly paths: List<List<Group>>,
  // For each group, its position in a path, so 0 for a top-level one.
  pub readonly levels: List<Size>,
}
  claim has_levels(@paths, @levels)
  claim is_nested(@paths)
  claim has_no_empty_group(@paths, @levels.size)

// Numbers the groups in the order that they first appear, and also returns each one's name.
pub fn group_by_keys<K: Key + Copy + Owned>(keys: [List<K>]) -> (Grouping, List<Name<K>>) {
  claim result.0.paths.size == keys.size and result.0.levels.size == result.1.size
  claim result.1 == group_names(keys)
  claim every group, name in result.1 {
    every item in 0..keys.size {
      result.0.contains(group, item) == name.is_prefix_of(keys[item])
    }
  }

  claim every item_keys in keys {
    every level in 0..item_keys.size { result.1.has(item_keys[..level + 1]) }
  }

  var numbers = Map<List<K>, Group>(), names = List<Name<K>>(), paths = List<List<Group>>()
  for at, item_keys in keys {
    invariant is_index(numbers, names) and paths.size == at
    invariant every item in 0..at { spells(paths[item], names, keys[item]) }
    invariant names == group_names(keys[..at])
    invariant has_no_empty_group(paths, names.size)

    path = path_of(item_keys, edit numbers, edit names)
    prove every item in 0..at { spells(paths[item], names, keys[item]) }
    paths.push(path)
  }

  levels: List<Size> = names.map(name => name.size - 1)
  proof spelled_paths_nest(paths, names, keys, levels)
  (Grouping { paths, levels }, names)
}

// Looks up the groups of one item, and numbers any that are new.
fn path_of<K: Key + Copy + Owned>(
  keys: [K],
  edit numbers: Map<List<K>, Group>,
  edit names: List<Name<K>>,
) -> List<Group> {
  proved require is_index(numbers, names)
  claim is_index(numbers, names) and (old names).is_prefix_of(names)
  claim spells(result, names, keys)
  claim names == with_groups_of(old names, keys)
  claim every group in (old names).size..names.size { result.has(group) }

  var path = List<Group>()
  for level in 0..keys.size {
    name = keys[..level + 1].list()
    group = numbers.get_or_insert(name, names.size)
    if group == names.size { names.push(name) }
    path.push(group)
  }

  path
}

pub fn Grouping.is_in(self, item: Size, group: Group) -> Bool {
  require item < @paths.size, group < @levels.size
  claim result == @contains(group, item)

  @paths[item].get(@levels[group]) == group
}

// Returns the most keys that any item has.
pub fn Grouping.depth(self) -> Size { @paths.map(path => path.size).max() else 0 }

pub fn Grouping.group_at(self, item: Size, level: Size) -> Group? {
  if item < @paths.size { copy @paths[item].get(level) } else { none }
}

// Counts the keys that two items share.
pub fn Grouping.keys_shared(self, a: Size, b: Size) -> Size {
  if max(a, b) < @paths.size { @paths[a].common_prefix(@paths[b]).size } else { 0 }
}

// Lists the groups that are too large to separate in any order of these items after `previous`.
// Each has most of the items, so each lies inside the one before.
pub fn Grouping.too_large(self, previous: Size?, items: [Size]) -> List<Group> {
  proved require every item in items { item < @paths.size }
  proved require if previous is some(item) { item < @paths.size }
  claim every group in result { group < @levels.size }

  var counts = List<Size>.filled(@levels.size, 0)
  for at, item in items {
    for level, group in @paths[item] {
      invariant every other, count in counts { count <= at + Int(@levels[other] < level) }

      counts[group] += 1
    }
  }

  numbers_below(counts.size).filter(group => {
    follows = previous is some(item) and @is_in(item, group)
    2 * counts[group] + Int(follows) > items.size + 1
  })
}

// Returns the same groups, with each item known by its position in `order`.
pub fn Grouping.renumbered(self, order: [Size]) -> Grouping {
  proved require order.size == @paths.size and every item in order { item < @paths.size }
  proved require every item in 0..@paths.size { order.has(item) }
  claim result.paths.size == @paths.size

  // The same paths in another order still nest, and leave no group empty.
  proof reordered_paths(@paths, @levels, order)
  Grouping { paths: order.map(item => @paths[item]), levels: copy @levels }
}

// Returns the groups as they'd be with no other items than these, which are known by their
// positions in this list.
pub fn Grouping.restricted_to(self, items: [Size]) -> Grouping {
  proved require every item in items { item < @paths.size }
  claim result.paths.size == items.size

  group_by_keys(items.map(item => copy @paths[item])).0
}

// Lists each group's items, in rising order.
pub fn Grouping.members(self) -> List<List<Size>> {
  claim result.size == @levels.size
  claim every group, items in result { items == @members_below(group, @paths.size) }
  claim every items in result { items.size > 0 }

  var members = List.filled(@levels.size, List<Size>())
  for item, path in @paths {
    invariant members.size == @levels.size
    invariant every group, items in members { items == @members_below(group, item) }

    for level, group in path {
      invariant members.size == @levels.size
      invariant every other, items in members {
        items == @members_below(other, item + Int(@levels[other] < level))
      }

      members[group].push(item)
    }
  }

  members
}

// The rest of this file is only for proofs.

pub spec fn Grouping.contains(self, group: Int, item: Int) -> Bool {
  0 <= item < @paths.size
    and 0 <= group < @levels.size
    and @paths[item].get(@levels[group]) == group
}

// Lists a group's members whose numbers are below `limit`.
pub spec fn Grouping.members_below(self, group: Int, limit: Int) -> [Int] {
  decreases max(limit, 0)
  claim result.size <= max(limit, 0)
  claim every item in result { item < limit and @contains(group, item) }
  claim every item in 0..limit {
    if @contains(group, item) { result.size > 0 }
  }

  claim every j in 0..result.size {
    every i in 0..j { result[i] < result[j] }
  }

  if limit <= 0 { return [] }
  before = @members_below(group, limit - 1)
  if @contains(group, limit - 1) { before + [limit - 1] } else { before }
}

// Says which items of an order are in a group.
pub spec fn Grouping.flags(self, group: Int, order: [Int]) -> [Bool] {
  order.map(item => @contains(group, item))
}

spec fn has_levels(paths: [List<Group>], levels: [Size]) -> Bool {
  every path in paths {
    every level, group in path { group < levels.size and levels[group] == level }
  }
}

spec fn has_no_empty_group(paths: [List<Group>], count: Int) -> Bool {
  opaque

  every group in 0..count {
    any path in paths { path.has(group) }
  }
}

// Items that share a subgroup share all of the groups above it.
spec fn is_nested(paths: [List<Group>]) -> Bool {
  opaque

  every a in paths {
    every b in paths {
      every level in 0..min(a.size, b.size) {
        if a[level] == b[level] {
          every above in 0..level { a[above] == b[above] }
        }
      }
    }
  }
}

pub proof fn lies_inside(grouping: Grouping, inner: Int, outer: Int, shared: Int, item: Int) {
  require grouping.contains(inner, shared), grouping.contains(outer, shared)
  require grouping.levels[outer] <= grouping.levels[inner]
  claim if grouping.contains(inner, item) { grouping.contains(outer, item) }
}

spec fn is_index<K: Key>(numbers: Map<List<K>, Group>, names: [List<K>]) -> Bool {
  (every group, name in names { name.size > 0 and numbers.get(name) == group })
    and every name, group in numbers { group < names.size and names[group] == name }
}

spec fn spells<K: Key>(path: [Group], names: [List<K>], keys: [K]) -> Bool {
  path.size == keys.size
    and every level, group in path { group < names.size and names[group] == keys[..level + 1] }
}

proof fn spelled_paths_nest<K: Key>(
  paths: [List<Group>],
  names: [List<K>],
  keys: [List<K>],
  levels: [Size],
) {
  require paths.size == keys.size, levels.size == names.size
  require every item in 0..keys.size { spells(paths[item], names, keys[item]) }
  require every group, name in names { levels[group] == name.size - 1 }
  require every a in 0..names.size {
    every b in 0..names.size {
      if names[a] == names[b] { a == b }
    }
  }

  claim has_levels(paths, levels)
  claim is_nested(paths)
  claim every group, name in names {
    every item in 0..keys.size {
      (paths[item].get(levels[group]) == group) == name.is_prefix_of(keys[item])
    }
  }
}

proof fn reordered_paths(paths: [List<Group>], levels: [Size], order: [Size]) {
  require every item in order { 0 <= item < paths.size }
  require every item in 0..paths.size { order.has(item) }
  require has_levels(paths, levels), is_nested(paths), has_no_empty_group(paths, levels.size)
  claim has_levels(order.map(item => paths[item]), levels)
  claim is_nested(order.map(item => paths[item]))
  claim has_no_empty_group(order.map(item => paths[item]), levels.size)

  moved = order.map(item => paths[item])
  prove every item in 0..paths.size { moved.has(paths[item]) } by {
    if order.find(item) is some(at) { prove moved[at] == paths[item] }
  }
}
