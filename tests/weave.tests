// A weave keeps every song, the played part and the queue's order, and refuses a count that's out
// of range.

import spread { Collision, PlayedOutOfRange, measure }
import ./helpers { Keys, letters, shuffled, song_with, songs, songs_with, woven }

test "in a weave into any order, the played part stays and the queue keeps its order" (
  played: List<Keys>,
  queued: List<Keys>,
  new: List<Keys>,
  seed: Int,
) {
  items = songs_with(played + queued)
  added = songs_with(new, first_number: items.size)
  order = woven(items, played.size, added, seed)
  expect order.items[..played.size] == items[..played.size]
  expect order.items.filter(song => not added.has(song)) == items
  expect order.items.sorted() == (items + added).sorted()
  expect order == measure(order.items, song => letters(song))
}

// Whether `order` can be dealt into these two piles, the first in its order and the second in any.
fn is_merge_of(order: [Text], items: [Text], added: [Text]) -> Bool {
  var found = 0, others = List<Text>()
  for song in order {
    if items.get(found) == song { found += 1 } else { others.push(song) }
  }

  found == items.size and others.sorted() == added.sorted()
}

expect is_merge_of(songs("a b a c"), songs("b a c"), songs("a"))
expect not is_merge_of(songs("a b c a"), songs("b a c"), songs("a"))

test "the queue keeps its order when the added songs are copies of old ones" (
  played: List<Keys>,
  queued: List<Keys>,
  new: List<Keys>,
  seed: Int,
) {
  items = (played + queued).map(keys => song_with(keys))
  added = new.map(keys => song_with(keys)) + items
  order = woven(items, played.size, added, seed).items
  expect order[..played.size] == items[..played.size]
  expect is_merge_of(order[played.size..], items[played.size..], added)
}

test "weaving in a song that's there already adds a second copy, apart from the first" {
  expect woven(songs("a1 b1"), 1, songs("a1"), each(0..20)).items == songs("a1 b1 a1")
}

test "a weave refuses a count of played items that's out of range" {
  played = each(-1, 3, Int.min_value(), Int.max_value())
  expect woven(songs("a b"), played, songs("c"), 1) fails PlayedOutOfRange { played, size: 2 }
}

test "weaving into an empty order is a fresh shuffle" (keys: List<Keys>, seed: Int) {
  expect woven([], 0, songs_with(keys), seed) == shuffled(songs_with(keys), seed)
}

test "leaving out two added songs gives back the queue in its old order" (seed: Int) {
  items = songs("a1 b1 a2 c1 b2")
  added = songs("a3 d1")
  expect woven(items, 1, added, seed).items.filter(song => not added.has(song)) == items
}

test "a weave's error says how many were played, and how many there are" {
  for seed in 0..1000 {
    expect woven(songs("a1 b1"), 3, [], seed) fails PlayedOutOfRange { played: 3, size: 2 }
  }

  error = PlayedOutOfRange { played: 3, size: 2 }
  expect "{error}" == "can't have played 3 items of an order that has 2"
}

test "weaving in nothing leaves an order as it is, and reports its collisions" {
  items = songs("ax1 ax2 ay1 bx1 bx2")
  played = each(0..=5)
  for seed in 0..1000 {
    order = woven(items, played, [], seed)
    expect order.items == items
    expect order.collisions == [
      Collision { position: 0, keys: ['a', 'x'] },
      Collision { position: 1, keys: ['a'] },
      Collision { position: 3, keys: ['b', 'x'] },
    ]
  }
}
