// Weaves into a queue that has a group too large to separate, and other groups' blocks too.

import ./best {
  collections, collisions_by_level, fewest_in_any_weave, is_too_large, longest_after, run_lengths,
  runs_of, sequences, shortest_in_any_weave,
}
import ./helpers { Blocks, UpTo, copies, in_blocks, library, loners, songs, woven }

fn three_albums() -> List<Text> { library([("ax", 12), ("ay", 12), ("bx", 12)]) }

test "new songs cut another artist's album too, wherever it is in the queue" {
  items = each(three_albums(), three_albums()[24..] + three_albums()[..24])
  added = each(library([("cx", 10)]), loners(10))
  for seed in 0..1000 {
    order = woven(items, 1, added, seed).items
    expect collisions_by_level(order) == [24, 23, 0] and longest_after(order, 1) == 4
  }
}

test "one of four new songs cuts the smaller album in the middle" {
  for seed in 0..1000 {
    order = woven(library([("ax", 16), ("bx", 10)]), 1, loners(4), seed).items
    expect collisions_by_level(order)[0] == 20 and longest_after(order, 1) == 5
    expect order.last_items(11).map(song => song.starts_with("b")).find(false) == 5
  }
}

test "every block gets the cuts that its length needs" {
  (items, count, pairs, longest) = each(
    (library([("ax", 60), ("bx", 12)]), 40, 30, 2),
    (library([("ax", 36), ("bx", 12), ("dx", 12)]), 10, 47, 6),
  )

  for seed in 0..1000 {
    order = woven(items, 1, loners(count), seed).items
    expect collisions_by_level(order)[0] == pairs and longest_after(order, 1) == longest
  }
}

test "a short block takes nothing that a long one needs" {
  for seed in 0..1000 {
    order = woven(library([("ax", 30), ("bx", 2)]), 1, loners(5), seed).items
    expect runs_of(order, "a") == [5, 5, 5, 5, 5, 5] and order.last_items(2) == songs("bx0 bx1")
  }
}

test "an album's pair comes before a run" {
  for seed in 0..1000 {
    expect woven(songs("ax1 ay1 ax2 ay2 ax3 ay3 bx1 bx2"), 0, songs("cx1"), seed).items
      == songs("ax1 ay1 ax2 ay2 ax3 ay3 bx1 cx1 bx2")
  }
}

test "a too large album shares a new one with its artist's other album" {
  for seed in 0..1000 {
    order = woven(library([("ax", 24), ("ay", 12)]), 1, library([("az", 10)]), seed).items
    expect collisions_by_level(order)[1] == 24 and longest_after(order, 1, "a") <= 4
  }
}

test "another artist's album gets its share when some new songs are by queued artists" {
  (added, pairs) =
    each((library([("cx", 10), ("az", 1)]), 23), (library([("cx", 8), ("by", 2)]), 24))
  var short = 0
  for seed in 0..1000 {
    order = woven(three_albums(), 1, added, seed).items
    expect collisions_by_level(order)[0] == pairs
    if longest_after(order, 1) <= 6 { short += 1 }
  }

  expect short >= 950
}

test "in every short queue, new artists leave the longest run as short as can be" {
  set_time_limit(120s)
  played = each(0..=2)
  added = each(songs("c"), songs("cx 1"))
  for seed, items in sequences(songs("ax ay bx"), each(5..=7)) {
    order = woven(items, played, added, seed).items
    if not is_too_large(order, played) { continue }
    expect longest_after(order, played) == shortest_in_any_weave(items, played, added)
  }
}

// Queues the blocks, and one more among them that makes group a too large, with `spare` songs over.
fn with_large_block(blocks: Blocks<5, 9>, place: UpTo<4>, spare: Int) -> List<Text> {
  items = in_blocks(blocks)
  size = max(items.size - 2 * items.count(song => song.starts_with("a")) + spare + 2, 0)
  at = min(place, blocks.size)
  in_blocks(blocks[..at]) + List.filled(size, "aa") + in_blocks(blocks[at..])
}

// With a parent, the groups are that artist's albums. Group c may be another artist even so.
fn in_parent(items: [Text], parent: Str, of_c: Str) -> List<Text> {
  items.map(song => if song.starts_with("c") { of_c + song } else { parent + song })
}

test "in a longer queue they do too, and so do an artist's new albums" (
  blocks: Blocks<5, 9>,
  place: UpTo<4>,
  played: UpTo<9>,
  new: (UpTo<4>, UpTo<4>),
  seed: Int,
) {
  (parent, of_c) = each(("", ""), ("p", "p"), ("p", ""))
  added = List.filled(new.0, "{parent}xx") + List.filled(new.1, "{parent}1")
  items = in_parent(with_large_block(blocks, place, spare: played + added.size), parent, of_c)
  order = woven(items, played, added, seed).items
  expect is_too_large(order, played, "{parent}a")
  expect longest_after(order, played, parent) == shortest_in_any_weave(items, played, added, parent)
}

test "whatever is added, no block is left longer than the queue's longest run has to be" (
  blocks: Blocks<5, 9>,
  place: UpTo<4>,
  played: UpTo<9>,
  new: Blocks<3, 4>,
  seed: Int,
) {
  (parent, of_c) = each(("", ""), ("p", "p"), ("p", ""))
  added = in_blocks(new).map(song => parent + song)
  items = in_parent(with_large_block(blocks, place, spare: played + added.size), parent, of_c)
  order = woven(items, played, added, seed).items
  expect collisions_by_level(order) == fewest_in_any_weave(items, played, added)

  limit = shortest_in_any_weave(items, played, added, parent)
  for at, run in run_lengths(order, parent) {
    if at >= played and not order[at].starts_with("{parent}a") { expect run <= limit }
  }
}

test "the random numbers choose among blocks that need a song equally" {
  var cut = Set<Text>()
  for seed in 0..100 {
    order = woven(library([("a", 16), ("b", 4), ("d", 4)]), 0, library([("c", 4)]), seed).items
    expect longest_after(order, 0) == 4
    cut.add(order.last_items(9).map(song => song[..1]).join(""))
  }

  expect cut.has("bbcbbdddd") and cut.has("bbbbddcdd")
}

test "each new artist is spread over all of the blocks" (seed: Int) {
  items = library([("a", 80), ("b", 20), ("d", 20)])
  order = woven(items, 1, library([("m", 9), ("n", 9)]), seed).items
  expect order.chunks(46).all(third => 2 <= third.count(song => song.starts_with("m")) <= 4)
}

test "a block whose own artist gives most of the new songs takes all of the others" (seed: Int) {
  // Two cuts would suit b's block, but only one song can go there.
  order = woven(library([("a", 26), ("b", 15)]), 0, library([("by", 6), ("c", 1)]), seed).items
  expect collisions_by_level(order)[0] == 32 and longest_after(order, 0) == 8
}

test "a new artist who's too large has the shortest runs too, though its albums are kept apart" {
  items = songs("ax1 ax2 bx1 bx2 bx3")
  added = library([("cx", 2), ("cy", 6)])
  for seed in 0..200 {
    order = woven(items, 0, added, seed).items
    expect collisions_by_level(order) == [2, 0, 0] and longest_after(order, 0) == 2
  }
}

test "that holds in every short queue, whatever the new artist's albums are" {
  set_time_limit(120s)
  items = copies([("ax", each(0..=2)), ("bx", each(1..=3))])
  played = each(0, 1)
  for added in collections(songs("cx cy cz"), items.size + each(2..=4)) {
    fewest = fewest_in_any_weave(items, played, added)
    shortest = shortest_in_any_weave(items, played, added)
    for seed in 0..5 {
      order = woven(items, played, added, seed).items
      expect collisions_by_level(order) == fewest and longest_after(order, played) == shortest
    }
  }
}

test "a too large album gets its share of a new one, even if that lengthens its artist's run" {
  items = library([("ax", 8)]) + songs("bx1 ay1 ay2 ay3")
  for seed in 0..1000 {
    order = woven(items, 1, songs("az1"), seed).items
    expect order == items[..4] + songs("az1") + items[4..] and longest_after(order, 1) == 9
  }
}

test "a weave evens out runs only while a group is too large, counting the new songs" {
  // Pairs from one album have first claim, so no song goes where the first artist's albums meet.
  (items, longest) = each((three_albums(), 4), (library([("ax", 24), ("bx", 12)]), 3))
  var long = 0
  for seed in 0..1000 {
    expect longest_after(woven(items, 0, loners(10), seed).items, 0) == longest
    if 6 <= longest_after(woven(items, 0, loners(11), seed).items, 0) <= 10 { long += 1 }
  }

  expect long >= 700
}
