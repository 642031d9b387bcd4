// Turns the caller's nested keys into numbered groups, so that nothing else has to compare keys.

// A group's or a subgroup's number. A subgroup's is always higher than its parent's.
pub type Group = Size

// Which items are in which groups. An item is known by its position in the caller's list.
pub data Grouping {
  paths: List<List<Group>>,  // For each item, its top-level group and then its subgroups.
  levels: List<Size>,        // For each group, its position in a path, so 0 for a top-level one.
}

// Numbers the groups in the order that they first appear, and also returns each one's name. A name
// has all of the keys down to the group's own, so two artists' "Live" albums are different groups.
pub fn group_by_keys<K: Key + Copy + Owned>(keys: [List<K>]) -> (Grouping, List<List<K>>) {
  claim result.0.paths.size == keys.size

  var numbers = Map<List<K>, Group>(), names = List<List<K>>(), paths = List<List<Group>>()
  for item_keys in keys {
    var path = List<Group>()
    for level in 0..item_keys.size {
      name = item_keys[..level + 1].list()
      group = numbers.get_or_insert(name, names.size)
      if group == names.size { names.push(name) }
      path.push(group)
    }

    paths.push(path)
  }

  (Grouping { paths, levels: names.map(name => name.size - 1) }, names)
}

pub fn Grouping.is_in(self, item: Size, group: Group) -> Bool {
  @paths[item].get(@levels[group]) == group
}

// Lists each group's items, in rising order.
pub fn Grouping.members(self) -> List<List<Size>> {
  var members = List.filled(@levels.size, List<Size>())
  for item, path in @paths {
    for group in path { members[group].push(item) }
  }

  members
}
