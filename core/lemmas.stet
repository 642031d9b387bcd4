// Facts about lists of item numbers, for the proofs.

import ./fewest { flags_named, has_fewest_after, holds_after, is_spread_after }
import ./grouping { Grouping }
import ./parts { Parts }
import ./subsequence { is_subsequence }

pub proof fn range_has_each_once(count: Int, item: Int) {
  decreases max(count, 0)
  claim range_list(0, count).count_of(item) == Int(0 <= item < count)

  if count > 0 { range_has_each_once(count - 1, item) }
}

pub proof fn each_once_is_permutation(order: [Int], count: Int) {
  require every item in order { 0 <= item < count }
  require every item in 0..count { order.count_of(item) == 1 }
  claim is_permutation(order, range_list(0, count))

  prove every item in order + range_list(0, count) {
    order.count_of(item) == range_list(0, count).count_of(item)
  } by {
    range_has_each_once(count, item)
  }
}

pub proof fn picks_a_permutation<T: Exact>(order: [Int], items: [T]) {
  require is_permutation(order, range_list(0, items.size))
  require every item in order { 0 <= item < items.size }
  claim is_permutation(order.map(item => items[item]), items)

  if items.first() is some(first) {
    permutation_map(order, range_list(0, items.size), item => items.get(item) else first)
    prove identical(order.map(item => items.get(item) else first), order.map(item => items[item]))
  }
}

// Whether the first `limit` items are still in order in `after`, if they can be told from the rest.
pub spec fn keeps_order<T: Exact>(items: [T], limit: Int, after: [T]) -> Bool {
  opaque

  require 0 <= limit <= items.size

  if every item in items[limit..] { items[..limit].count_of(item) == 0 } {
    identical(after.filter(item => items[..limit].count_of(item) > 0), items[..limit])
  } else {
    true
  }
}

// Puts `keeps_order` in terms of two lists that were joined. It's only here to keep the search
// short enough for `stet add`.
pub proof fn leaving_out_added<T: Exact>(items: [T], added: [T], after: [T]) {
  require keeps_order(items + added, items.size, after)
  claim if every item in added { items.count_of(item) == 0 } {
    identical(after.filter(item => items.count_of(item) > 0), items)
  }

  // Cutting the joined list where they meet gives back both.
  prove identical((items + added)[..items.size], items)
    and identical((items + added)[items.size..], added)
}

pub proof fn picks_in_order<T: Exact>(order: [Int], items: [T], limit: Int) {
  require 0 <= limit <= items.size, every item in order { 0 <= item < items.size }
  require order.filter(item => item < limit) == range_list(0, limit)
  claim is_subsequence(items[..limit], order.map(item => items[item]))
  claim keeps_order(items, limit, order.map(item => items[item]))

  subsequence.of_low_numbers(order, items, limit)
  prove identical(order.filter(item => item < limit).map(item => items[item]), items[..limit])
}

// What holds for each numbered group holds for each group that the keys name.
pub proof fn numbers_to_names<K: Exact + Equal>(
  grouping: Grouping,
  names: [List<K>],
  keys: [List<K>],
  order: [Int],
  played: Int,
) {
  require every item in order { 0 <= item < keys.size }
  require every group, name in names {
    every item in 0..keys.size {
      grouping.contains(group, item) == name.is_prefix_of(keys[item])
    }
  }

  require every item_keys in keys {
    every level in 0..item_keys.size { names.has(item_keys[..level + 1]) }
  }

  require names.size == grouping.levels.size, is_spread_after(grouping, order, played)
  claim holds_after(order.map(item => keys[item]), played)

  ordered = order.map(item => keys[item])
  prove every item_keys in ordered {
    every level in 0..item_keys.size {
      has_fewest_after(flags_named(item_keys[..level + 1], ordered), played)
    }
  } by {
    prove names.has(item_keys[..level + 1])
    if names.find(item_keys[..level + 1]) is some(group) {
      prove flags_named(item_keys[..level + 1], ordered) == grouping.flags(group, order)
    }
  }
}

// The same the other way, for the first `limit` items. Some groups may have no members among those.
pub proof fn names_to_numbers<K: Exact + Equal>(
  grouping: Grouping,
  names: [List<K>],
  keys: [List<K>],
  limit: Int,
  played: Int,
) {
  require 0 <= played <= limit <= keys.size, names.size == grouping.levels.size
  require every group, name in names {
    name.size > 0 and every item in 0..keys.size {
      grouping.contains(group, item) == name.is_prefix_of(keys[item])
    }
  }

  require holds_after(keys[..limit], played)
  claim is_spread_after(grouping, range_list(0, limit), played)

  prove every group in 0..names.size {
    has_fewest_after(grouping.flags(group, range_list(0, limit)), played)
  } by {
    name = names[group]
    flags = flags_named(name, keys[..limit])
    prove flags == grouping.flags(group, range_list(0, limit))

    // Either one of these items names the group, or it has no members to collide.
    if flags.find(true) is some(item) {
      prove keys[..limit][item][..(name.size - 1) + 1] == name
    } else {
      fewest.holds_with_no_members(flags, played)
    }
  }
}

pub proof fn has_each_once(items: [Int], from: Int, to: Int) {
  require 0 <= from <= to, is_permutation(items, range_list(from, to))
  claim every item in 0..to { items.count_of(item) == Int(item >= from) }

  prove range_list(0, to) == range_list(0, from) + range_list(from, to)

  // Each number is once in the whole range, so it's in just one of the two parts.
  prove every item in 0..to { items.count_of(item) == Int(item >= from) } by {
    range_has_each_once(to, item)
    range_has_each_once(from, item)
    permutation_count_of(items, range_list(from, to), item)
    count_of_concat(range_list(0, from), range_list(from, to), item)
  }
}

// Whether an order has each item once, and keeps the played part and the queue's order, with all of
// the old items among its first `queued`.
pub spec fn is_merge(order: [Int], parts: Parts, queued: Int) -> Bool {
  order.size == parts.count
    and parts.played <= queued <= order.size
    and is_permutation(order, range_list(0, parts.count))
    and (every item in order { 0 <= item < parts.count })
    and (every i in 0..parts.played { order[i] == i })
    and order.filter(item => item < parts.first_new) == range_list(0, parts.first_new)
    and every i in queued..order.size { order[i] >= parts.first_new }
}

pub proof fn joins_to_a_merge(longer: [Int], rest: [Int], parts: Parts) {
  require longer.size >= parts.played
  require every i in 0..parts.played { longer[i] == i }
  require every item in longer { 0 <= item < parts.count }
  require every item in rest { parts.first_new <= item < parts.count }
  require longer.filter(item => item < parts.first_new) == range_list(0, parts.first_new)
  require every item in 0..parts.count { longer.count_of(item) + rest.count_of(item) == 1 }
  claim is_merge(longer + rest, parts, longer.size)

  each_once_is_permutation(longer + rest, parts.count)

  // The rest has no old item.
  filter_none(rest, item => item < parts.first_new)
}

// `step` reorders the positions of `order`, and treats its first `now.first_new` as the old items.
pub proof fn merges_compose(order: [Int], parts: Parts, step: [Int], now: Parts, queued: Int) {
  require now.played == parts.played, now.count == parts.count
  require is_merge(order, parts, now.first_new), is_merge(step, now, queued)
  claim is_merge(step.map(item => order[item]), parts, queued)

  picks_a_permutation(step, order)

  // Two reorderings make one.
  permutation_transitive(step.map(item => order[item]), order, range_list(0, parts.count))
  only_old_positions_matter(order, step, now.first_new, parts.first_new)
  prove step.filter(item => item < now.first_new).map(item => order[item]) == order[..now.first_new]

  // The old items are all in the first part of the order.
  prove order == order[..now.first_new] + order[now.first_new..]
  filter_none(order[now.first_new..], item => item < parts.first_new)

  // So leaving out the second part loses none.
  filter_join(order[..now.first_new], order[now.first_new..], item => item < parts.first_new)
}

proof fn only_old_positions_matter(order: [Int], step: [Int], queued: Int, limit: Int) {
  require 0 <= queued, every item in step { 0 <= item < order.size }
  require every i in queued..order.size { order[i] >= limit }
  decreases step.size
  claim step.map(item => order[item]).filter(item => item < limit)
    == step.filter(item => item < queued).map(item => order[item]).filter(item => item < limit)

  if step.size > 0 {
    only_old_positions_matter(order, step[..step.size - 1], queued, limit)
  }
}
