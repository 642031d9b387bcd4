// Defines groups by their keys alone, for the proofs. A group's name is all of the keys down to its
// own, and its members are the items whose keys begin with that.

// Names each group and subgroup once, in the order that they first appear.
pub spec fn group_names<K: Exact + Equal>(keys: [List<K>]) -> [List<K>] {
  decreases keys.size

  last = keys.last() else return []
  with_groups_of(group_names(keys[..keys.size - 1]), last)
}

// Adds those of one item's groups that aren't named yet, from the widest to the narrowest.
pub spec fn with_groups_of<K: Exact + Equal>(names: [List<K>], item_keys: [K]) -> [List<K>] {
  decreases item_keys.size

  if item_keys.size == 0 { return names }
  wider = with_groups_of(names, item_keys[..item_keys.size - 1])
  if wider.has(item_keys) { wider } else { wider + [item_keys] }
}
