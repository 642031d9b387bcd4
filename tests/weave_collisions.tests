// A weave has the fewest collisions, both in a queue that a shuffle gave and in one that was
// edited. Where queued songs have no digits, an added one has a digit to tell it from them.

import random
import spread
import ./best {
  collections, collisions_by_level, fewest_by_level, fewest_in_any_place, fewest_in_any_weave,
  sequences,
}
import ./helpers {
  Blocks, Keys, UpTo, group_names, in_blocks, numbered, orders_from, pairs_in, reshuffled,
  round_after, shuffled, song_with, songs, woven,
}

test "in a weave into a shuffle, not even reordering the queue would leave fewer collisions" {
  kinds = songs("axp axq ay bx by c")
  size = each(1..=5)
  start_size = each(0..size)
  for start in collections(kinds, start_size) {
    for added in collections(kinds, size - start_size) {
      items = shuffled(start, added.size).items
      for played in 0..=items.size {
        fewest = fewest_by_level(items[..played], items[played..] + added)
        expect collisions_by_level(woven(items, played, added, played).items) == fewest
      }
    }
  }
}

data Visit { plays: UpTo<12>, adds: Blocks<5, 12>, seed: Int }

test "however often songs are added, a group collides only when it has to" (visits: List<Visit>) {
  var items = List<Text>(), played = 0
  for visit in visits {
    played = min(played + visit.plays, items.size)
    added = numbered(in_blocks(visit.adds), first_number: items.size)
    items = woven(items, played, added, visit.seed).items

    // The last played song counts as a member. If it isn't one, it's too early to separate any.
    for name in group_names(items) {
      members = items[max(played - 1, 0)..].count(song => song.starts_with(name))
      separators = items[played..].count(song => not song.starts_with(name))
      expect pairs_in(items[max(played - 1, 0)..], name) == max(members - 1 - separators, 0)
    }
  }
}

test "new songs separate queued ones that collided" {
  expect woven(songs("a1 a2 a3"), 1, songs("b b"), each(0..20)).items == songs("a1 b a2 b a3")
}

test "with every song played, a weave gives each of the best endings, and no other" {
  expect orders_from(seed => woven(songs("bx1 ax1"), 2, songs("ax2 ax3 cx1"), seed))
    == ["bx1 ax1 ax2 cx1 ax3", "bx1 ax1 ax3 cx1 ax2", "bx1 ax1 cx1 ax2 ax3", "bx1 ax1 cx1 ax3 ax2"]
}

test "an order doesn't wrap around, so a weave may begin and end with one artist" {
  items = songs("a1 b1 c1")
  expect orders_from(seed => woven(items, 0, songs("c2"), seed)) == ["a1 c2 b1 c1", "c2 a1 b1 c1"]
  for seed in 0..1000 {
    expect woven(items, 0, songs("c2"), seed).collisions.is_empty()
  }
}

fn hundreds_and_tens(number: Int) -> List<Int> { [number / 100, number / 10] }

test "a whole number that's woven in separates the only collision" (seed: Int) {
  var rng = random.new(seed)
  order = spread.shuffle([101, 102, 111, 201], hundreds_and_tens, edit rng)
  expect order.collisions.map(pair => pair.keys) == [[1]]

  longer = spread.weave(order.items, 1, [301], hundreds_and_tens, edit rng)
  expect longer.items[0] == order.items[0] and longer.collisions.is_empty()
}

test "a weave after a reshuffle has the fewest at every level, as in an unedited queue" {
  added = songs(each("ax", "ay b", "ax ax"))
  for seed, items in sequences(songs("ax ay b"), 5) {
    order = woven(reshuffled(items, 2, seed).items, 2, added, seed).items
    expect collisions_by_level(order) == fewest_by_level(items[..2], items[2..] + added)
  }
}

test "a new song doesn't make a third in a row" (seed: Int) {
  expect woven(songs("a a b"), 0, songs("a1"), seed).items == songs("a a b a1")
}

test "a new song separates the only pair" (seed: Int) {
  expect woven(songs("a a b"), 0, songs("b1"), seed).items == songs("a b1 a b")
}

test "a new song that could separate either pair leaves one for a song that couldn't" (seed: Int) {
  order = woven(songs("a a b b"), 0, songs("a1 c1"), seed)
  expect order.items == songs("a c1 a b a1 b") and order.collisions.is_empty()
}

test "the last played song and the next are a pair for a weave to separate" (seed: Int) {
  order = woven(songs("a a b c c d"), 1, songs("b1 a1"), seed)
  expect order.items == songs("a b1 a b c a1 c d") and order.collisions.is_empty()
}

test "a weave leaves a pair that has been played" (seed: Int) {
  order = woven(songs("a a b c d d"), 2, songs("e1"), seed)
  expect order.items == songs("a a b c d e1 d")
  expect order.collisions.map(pair => pair.position) == [0]
}

test "songs that are added to a new round part its pair from one album" (seed: Int) {
  (items, played, added) =
    each(("ay1 ax1 ax2 bx1 ay2 ax3", 1, "cx1 dx1"), ("ay1 ax1 ax2 ax3", 0, "bx1 cx1"))
  expect collisions_by_level(woven(songs(items), played, songs(added), seed).items) == [1, 0, 0]
}

test "pairs from one album have first claim on new songs, and the seed chooses their separators" {
  items = songs("ax1 ax2 ay1 bx1 bx2 by1")
  orders = List.filled_by(1000, seed => woven(items, 0, songs("cx1 dx1"), seed).items.join(" "))
  expect Set.of(orders).keys().sorted()
    == ["ax1 cx1 ax2 ay1 bx1 dx1 bx2 by1", "ax1 dx1 ax2 ay1 bx1 cx1 bx2 by1"]
}

test "a new song that has to be next to its own artist parts that artist's album" (seed: Int) {
  expect woven(songs("ax1 ax2 bx1"), 1, songs("ax3 ay1"), seed).items
    == songs("ax1 ay1 ax2 bx1 ax3")

  order = woven(songs("ax1 ax2 ax3 ax4 bx1 cx1"), 1, songs("ay1 ay2 ay3 ax5 ax6"), seed)
  expect collisions_by_level(order.items) == [6, 0, 0]
}

test "one new song separates a pair that shares an album before one that doesn't" (seed: Int) {
  expect woven(songs("ax ay bx bx"), 0, songs("cx1"), seed).items == songs("ax ay bx cx1 bx")
}

test "in every short queue, no weave has fewer neighbors by one artist" {
  kinds = songs("a b c 1")
  size = each(0..=4)
  for added in collections(kinds, each(0..=3)) {
    for seed, items in sequences(kinds, size) {
      for played in 0..=size {
        order = woven(items, played, added, seed).items
        expect collisions_by_level(order) == fewest_in_any_weave(items, played, added)
      }
    }
  }
}

test "in every short queue, no weave has fewer collisions, counting artists first and then albums" {
  set_time_limit(120s)
  kinds = songs("axp axq ay bx")
  size = each(2..=4)
  played = each(0, 1)
  for added in collections(kinds + songs("1"), each(2..=4)) {
    for seed, items in sequences(kinds, size) {
      order = woven(items, played, added, seed).items
      expect collisions_by_level(order) == fewest_in_any_weave(items, played, added)
    }
  }
}

test "in a longer queue, no weave has fewer collisions, counting artists first and then albums" (
  history: Blocks<3, 5>,
  queue: Blocks<8, 5>,
  new: Blocks<3, 5>,
  seed: Int,
) {
  // With a parent, the choice is all among subgroups.
  parent = each("", "a")
  items = in_blocks(history + queue).map(song => parent + song)
  played = in_blocks(history).size
  added = in_blocks(new).map(song => parent + song)
  order = woven(items, played, added, seed).items
  expect collisions_by_level(order) == fewest_in_any_weave(items, played, added)
}

test "in every short queue, one new song takes a best place, from the widest key to the narrowest" {
  kinds = songs("axp axq ay a bx")
  song = each("axp", "ax", "az", "a", "bx", "1")
  for seed, items in sequences(kinds, each(0..=4)) {
    for played in 0..=items.size {
      order = woven(items, played, [song], seed).items
      expect collisions_by_level(order) == fewest_in_any_place(items, played, song)
    }
  }
}

test "in a longer queue, one new song takes a best place, from the widest key to the narrowest" (
  history: Blocks<3, 5>,
  queue: Blocks<8, 5>,
  new: Keys,
  seed: Int,
) {
  // With a parent, the choice is all among subgroups.
  parent = each("", "p")
  items = in_blocks(history + queue).map(song => parent + song)
  played = in_blocks(history).size
  song = parent + song_with(new)
  order = woven(items, played, [song], seed).items
  expect collisions_by_level(order) == fewest_in_any_place(items, played, song)
}

test "moving an added song never leaves fewer alike neighbors, in an edited queue or a new round" (
  queue: Blocks<8, 5>,
  new: Blocks<8, 5>,
  plays: UpTo<5>,
  seed: Int,
) {
  blocks = in_blocks(queue)
  items = if each(false, true) {
    blocks
  } else {
    round_after(blocks, blocks.size, seed).order.items
  }

  played = min(plays, items.size)
  added = numbered(in_blocks(new))
  order = woven(items, played, added, seed).items
  for song in added {
    others = order.filter(other => other != song)
    expect collisions_by_level(order) == fewest_in_any_place(others, played, song)
  }
}
