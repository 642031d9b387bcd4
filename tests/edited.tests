// Weaves into queues that a listener has edited, so that they have collisions which a shuffle
// wouldn't. An added song has a digit, to tell it from the queued ones.

import ./best {
  collections, collisions_by_level, fewest_in_any_place, fewest_in_any_weave, sequences,
}
import ./helpers { Blocks, Keys, UpTo, in_blocks, numbered, round_after, song_with, songs, woven }

test "a new song doesn't make a third in a row" (seed: Int) {
  expect woven(songs("a a b"), 0, songs("a1"), seed).items == songs("a a b a1")
}

test "a new song separates the only pair" (seed: Int) {
  expect woven(songs("a a b"), 0, songs("b1"), seed).items == songs("a b1 a b")
}

test "a song that could separate either pair leaves one for a song that couldn't" (seed: Int) {
  order = woven(songs("a a b b"), 0, songs("a1 c1"), seed)
  expect order.items == songs("a c1 a b a1 b") and order.collisions.is_empty()
}

test "the last played song and the next are a pair to separate" (seed: Int) {
  order = woven(songs("a a b c c d"), 1, songs("b1 a1"), seed)
  expect order.items == songs("a b1 a b c a1 c d") and order.collisions.is_empty()
}

test "a pair that has been played stays" (seed: Int) {
  order = woven(songs("a a b c d d"), 2, songs("e1"), seed)
  expect order.items == songs("a a b c d e1 d")
  expect order.collisions.map(pair => pair.position) == [0]
}

test "songs that are added to a new round part its pair from one album" (seed: Int) {
  (items, played, added) =
    each(("ay1 ax1 ax2 bx1 ay2 ax3", 1, "cx1 dx1"), ("ay1 ax1 ax2 ax3", 0, "bx1 cx1"))
  expect collisions_by_level(woven(songs(items), played, songs(added), seed).items) == [1, 0, 0]
}

test "pairs from one album have first claim, and the random numbers choose their separators" {
  items = songs("ax1 ax2 ay1 bx1 bx2 by1")
  orders = List.filled_by(1000, seed => woven(items, 0, songs("cx1 dx1"), seed).items.join(" "))
  expect Set.of(orders).keys().sorted()
    == ["ax1 cx1 ax2 ay1 bx1 dx1 bx2 by1", "ax1 dx1 ax2 ay1 bx1 cx1 bx2 by1"]
}

test "a song that has to be next to its own artist parts that artist's album" (seed: Int) {
  expect woven(songs("ax1 ax2 bx1"), 1, songs("ax3 ay1"), seed).items
    == songs("ax1 ay1 ax2 bx1 ax3")

  order = woven(songs("ax1 ax2 ax3 ax4 bx1 cx1"), 1, songs("ay1 ay2 ay3 ax5 ax6"), seed)
  expect collisions_by_level(order.items) == [6, 0, 0]
}

test "in every short queue, no weave has fewer neighbors by one artist" {
  kinds = songs("a b c 1")
  size = each(0..=4)
  for added in collections(kinds, each(0..=3)) {
    for seed, items in sequences(kinds, size) {
      for played in 0..=size {
        order = woven(items, played, added, seed).items
        expect collisions_by_level(order) == fewest_in_any_weave(items, played, added)
      }
    }
  }
}

test "nor has one fewer from one album, and so on, unless it has more by one artist" {
  set_time_limit(120s)
  kinds = songs("axp axq ay bx")
  size = each(2..=4)
  played = each(0, 1)
  for added in collections(kinds + songs("1"), each(2..=4)) {
    for seed, items in sequences(kinds, size) {
      order = woven(items, played, added, seed).items
      expect collisions_by_level(order) == fewest_in_any_weave(items, played, added)
    }
  }
}

test "in a longer queue with albums, none has either" (
  history: Blocks<3, 5>,
  queue: Blocks<8, 5>,
  new: Blocks<3, 5>,
  seed: Int,
) {
  // With a parent, the choice is all among subgroups.
  parent = each("", "a")
  items = in_blocks(history + queue).map(song => parent + song)
  played = in_blocks(history).size
  added = in_blocks(new).map(song => parent + song)
  order = woven(items, played, added, seed).items
  expect collisions_by_level(order) == fewest_in_any_weave(items, played, added)
}

test "one song separates a pair that shares an album before one that doesn't" (seed: Int) {
  expect woven(songs("ax ay bx bx"), 0, songs("cx1"), seed).items == songs("ax ay bx cx1 bx")
}

test "in every short queue, one song takes a best place, from the widest key to the narrowest" {
  kinds = songs("axp axq ay a bx")
  song = each("axp", "ax", "az", "a", "bx", "1")
  for seed, items in sequences(kinds, each(0..=4)) {
    for played in 0..=items.size {
      order = woven(items, played, [song], seed).items
      expect collisions_by_level(order) == fewest_in_any_place(items, played, song)
    }
  }
}

test "in a longer queue, it does too" (
  history: Blocks<3, 5>,
  queue: Blocks<8, 5>,
  new: Keys,
  seed: Int,
) {
  // With a parent, the choice is all among subgroups.
  parent = each("", "p")
  items = in_blocks(history + queue).map(song => parent + song)
  played = in_blocks(history).size
  song = parent + song_with(new)
  order = woven(items, played, [song], seed).items
  expect collisions_by_level(order) == fewest_in_any_place(items, played, song)
}

test "moving an added song never leaves fewer alike neighbors, in an edited queue or a new round" (
  queue: Blocks<8, 5>,
  new: Blocks<8, 5>,
  plays: UpTo<5>,
  seed: Int,
) {
  blocks = in_blocks(queue)
  items = if each(false, true) {
    blocks
  } else {
    round_after(blocks, blocks.size, seed).order.items
  }

  played = min(plays, items.size)
  added = numbered(in_blocks(new))
  order = woven(items, played, added, seed).items
  for song in added {
    others = order.filter(other => other != song)
    expect collisions_by_level(order) == fewest_in_any_place(others, played, song)
  }
}
