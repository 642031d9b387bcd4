// Turns the caller's nested keys into numbered groups, so that nothing else has to compare keys.

// A group's or a subgroup's number. A subgroup's is always higher than its parent's.
pub type Group = Size

// Which items are in which groups. An item is known by its position in the caller's list.
pub type Grouping {
  // For each item, its top-level group and then its subgroups.
  pub readonly paths: List<List<Group>>,
  // For each group, its position in a path, so 0 for a top-level one.
  pub readonly levels: List<Size>,
}
  claim has_levels(@paths, @levels)
  claim is_nested(@paths)

// Numbers the groups in the order that they first appear, and also returns each one's name. A name
// has all of the keys down to the group's own, so two artists' "Live" albums are different groups.
pub fn group_by_keys<K: Key + Copy + Owned>(keys: [List<K>]) -> (Grouping, List<List<K>>) {
  claim result.0.paths.size == keys.size and result.0.levels.size == result.1.size
  claim every group, name in result.1 {
    every item in 0..keys.size {
      result.0.contains(group, item) == name.is_prefix_of(keys[item])
    }
  }

  claim every item_keys in keys {
    every level in 0..item_keys.size { result.1.has(item_keys[..level + 1]) }
  }

  var numbers = Map<List<K>, Group>(), names = List<List<K>>(), paths = List<List<Group>>()
  for at, item_keys in keys {
    invariant is_index(numbers, names) and paths.size == at
    invariant every item in 0..at { spells(paths[item], names, keys[item]) }

    path = path_of(item_keys, edit numbers, edit names)
    prove every item in 0..at { spells(paths[item], names, keys[item]) }
    paths.push(path)
  }

  levels: List<Size> = names.map(name => name.size - 1)
  proof spelled_paths_nest(paths, names, keys, levels)
  (Grouping { paths, levels }, names)
}

// Looks up the groups of one item, and numbers any that are new.
fn path_of<K: Key + Copy + Owned>(
  keys: [K],
  edit numbers: Map<List<K>, Group>,
  edit names: List<List<K>>,
) -> List<Group> {
  proved require is_index(numbers, names)
  claim is_index(numbers, names) and (old names).is_prefix_of(names)
  claim spells(result, names, keys)

  var path = List<Group>()
  for level in 0..keys.size {
    invariant path.size == level

    name = keys[..level + 1].list()
    group = numbers.get_or_insert(name, names.size)
    if group == names.size { names.push(name) }
    path.push(group)
  }

  path
}

pub fn Grouping.is_in(self, item: Size, group: Group) -> Bool {
  claim result == @contains(group, item)

  @paths[item].get(@levels[group]) == group
}

// Lists each group's items, in rising order.
pub fn Grouping.members(self) -> List<List<Size>> {
  var members = List.filled(@levels.size, List<Size>())
  for item, path in @paths {
    for group in path { members[group].push(item) }
  }

  members
}

// The rest of this file is only for proofs.

pub spec fn Grouping.contains(self, group: Int, item: Int) -> Bool {
  0 <= item < @paths.size
    and 0 <= group < @levels.size
    and @paths[item].get(@levels[group]) == group
}

// Says which items of an order are in a group.
pub spec fn Grouping.flags(self, group: Int, order: [Int]) -> [Bool] {
  order.map(item => @contains(group, item))
}

spec fn has_levels(paths: [List<Group>], levels: [Size]) -> Bool {
  every path in paths {
    every level, group in path { group < levels.size and levels[group] == level }
  }
}

// Items that share a subgroup share all of the groups above it.
spec fn is_nested(paths: [List<Group>]) -> Bool {
  opaque

  every a in paths {
    every b in paths {
      every level in 0..min(a.size, b.size) {
        if a[level] == b[level] {
          every above in 0..level { a[above] == b[above] }
        }
      }
    }
  }
}

pub proof fn lies_inside(grouping: Grouping, inner: Int, outer: Int, shared: Int, item: Int) {
  require grouping.contains(inner, shared), grouping.contains(outer, shared)
  require grouping.levels[outer] <= grouping.levels[inner]
  claim if grouping.contains(inner, item) { grouping.contains(outer, item) }
}

spec fn is_index<K: Key>(numbers: Map<List<K>, Group>, names: [List<K>]) -> Bool {
  (every group, name in names { name.size > 0 and numbers.get(name) == group })
    and every name, group in numbers { group < names.size and names[group] == name }
}

spec fn spells<K: Key>(path: [Group], names: [List<K>], keys: [K]) -> Bool {
  path.size == keys.size
    and every level, group in path { group < names.size and names[group] == keys[..level + 1] }
}

proof fn spelled_paths_nest<K: Key>(
  paths: [List<Group>],
  names: [List<K>],
  keys: [List<K>],
  levels: [Size],
) {
  require paths.size == keys.size, levels.size == names.size
  require every item in 0..keys.size { spells(paths[item], names, keys[item]) }
  require every group, name in names { levels[group] == name.size - 1 }
  require every a in 0..names.size {
    every b in 0..names.size {
      if names[a] == names[b] { a == b }
    }
  }

  claim has_levels(paths, levels)
  claim is_nested(paths)
  claim every group, name in names {
    every item in 0..keys.size {
      (paths[item].get(levels[group]) == group) == name.is_prefix_of(keys[item])
    }
  }
}
