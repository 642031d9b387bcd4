// A fresh shuffle has the fewest collisions, in every group and subgroup.

import spread { Collision }
import ./best { collections, collisions_by_level, fewest_by_level }
import ./helpers {
  Keys, UpTo, gap_range, group_names, in_blocks, library, numbered, pairs_in, shuffled, songs,
}

test "no order of a few songs has fewer collisions than their shuffle, at any level" {
  for items in collections(songs("axp axq ay a bx by 1"), each(0..=6)) {
    fewest = fewest_by_level([], items)
    for seed in 0..4 {
      expect collisions_by_level(shuffled(items, seed).items) == fewest
    }
  }
}

test "in a shuffle, a group collides only when the other items can't separate it" (
  kinds: List<(Keys, UpTo<30>)>,
  seed: Int,
) {
  items = numbered(in_blocks(kinds))
  order = shuffled(items, seed).items
  for name in group_names(items) {
    members = items.count(song => song.starts_with(name))
    separators = items.size - members
    expect pairs_in(order, name) == max(members - 1 - separators, 0)
  }
}

test "in a shuffle, a group that only just fits takes every other place" {
  order = shuffled(library([("a", 51), ("b", 30), ("c", 20)]), each(0..10))
  expect order.collisions.is_empty() and gap_range(order, "a") == (2, 2)
}

test "a shuffle keeps one artist's albums apart" {
  order = shuffled(library([("ax", 10), ("ay", 7), ("az", 3)]), each(0..10))
  expect order.collisions.size == 19 and order.collisions.all(pair => pair.keys == ['a'])
}

test "in a shuffle, two albums take turns even when there's no other artist" (seed: Int) {
  order = shuffled(library([("ax", 2), ("ay", 2)]), seed)
  expect order.collisions.map(pair => pair.keys) == [['a'], ['a'], ['a']]
}

test "a shuffle separates two songs that share five keys with one that shares four" {
  shared = "abcd".char_list()
  for seed in 0..1000 {
    order = shuffled(songs("abcdx1 abcdx2 abcdy1"), seed)
    expect order.items[1] == "abcdy1"
    expect order.collisions
      == [Collision { position: 0, keys: shared }, Collision { position: 1, keys: shared }]
  }
}
