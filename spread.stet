// Shuffles items while spacing out those that share a group or a subgroup.

pub module

part report

import random { Rng }
import ./core/draft { draft_times }
import ./core/grouping { group_by_keys }
import ./core/repair { repair }

// Puts items in a random order that spreads each group and subgroup across the whole of it. Two
// members of one are neighbors only if it's too large to separate, and then as rarely as possible.
//
// `keys_of` gives an item's keys from the widest to the narrowest, as in [artist, album]. Items may
// have different numbers of keys, and one that has none is in no group.
pub fn shuffle<T: Copy + Owned, K: Key + Copy + Owned>(
  items: [T],
  keys_of: pure fn(T) -> List<K>,
  edit rng: Rng,
) -> Order<T, K> {
  (grouping, _) = group_by_keys(items.map(item => keys_of(item)))
  order = repair(grouping, draft_times(grouping, edit rng))
  measure(order.map(item => items[item]), keys_of)
}
