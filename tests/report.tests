// The figures and the collisions that describe an order.

import spread { Collision, Gaps, Spacing, measure }
import ./helpers { Keys, group_names, letters, pairs_in, songs, songs_with }

test "each group and subgroup gets its figures" {
  order = measure(songs("ax ay b ax ax"), song => letters(song))
  expect order.items == songs("ax ay b ax ax")
  expect order.groups == [
    Spacing {
      keys: ['a'],
      size: 4,
      collisions: 2,
      gaps: Gaps { smallest: 1, mean: 4.0 / 3.0, largest: 2 },
    },
    Spacing {
      keys: ['a', 'x'],
      size: 3,
      collisions: 1,
      gaps: Gaps { smallest: 1, mean: 2.0, largest: 3 },
    },
    Spacing { keys: ['a', 'y'], size: 1, collisions: 0, gaps: none },
    Spacing { keys: ['b'], size: 1, collisions: 0, gaps: none },
  ]

  expect order.collisions
    == [Collision { position: 0, keys: ['a'] }, Collision { position: 3, keys: ['a', 'x'] }]
}

test "albums with one name by different artists aren't alike" {
  order = measure(songs("ax bx"), song => letters(song))
  expect order.collisions.is_empty() and order.groups.all(group => group.size == 1)
}

test "keys are compared exactly, and an empty one is a key too" {
  artists: List<Text> = ["ABBA", "Abba", "", ""]
  order = measure(artists, artist => [copy artist])
  expect order.groups.map(group => group.size) == [1, 1, 2]
  expect order.collisions.map(pair => pair.position) == [2]
}

test "items with no keys are in no group" {
  order = measure(songs(each("", "1", "1 2")), song => letters(song))
  expect order.groups.is_empty() and order.collisions.is_empty()
}

test "the figures agree with a plain count" (keys: List<Keys>) {
  items = songs_with(keys)
  order = measure(items, song => letters(song))
  names = group_names(items)
  expect order.groups.map(group => group.keys) == names.map(name => name.char_list())

  for i, name in names {
    var distances = List<Int>(), previous: Int? = none
    for position, song in items {
      if not song.starts_with(name) { continue }
      if previous is some(before) { distances.push(position - before) }
      previous = position
    }

    group = order.groups[i]
    expect group.size == items.count(song => song.starts_with(name))
    expect group.collisions == pairs_in(items, name)
    expect group.gaps?.smallest == distances.min() and group.gaps?.largest == distances.max()
    if group.gaps is some(gaps) {
      expect gaps.mean == F64(distances.sum()) / F64(distances.size)
    }
  }
}

test "the collisions are just the neighbors that share a group" (keys: List<Keys>) {
  items = songs_with(keys)
  var expected = List<Collision<Char>>()
  for i in 1..items.size {
    deepest = group_names([items[i]]).last_where(name => items[i - 1].starts_with(name))
    if deepest is some(name) {
      expected.push(Collision { position: i - 1, keys: name.char_list() })
    }
  }

  expect measure(items, song => letters(song)).collisions == expected
}
