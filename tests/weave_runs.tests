// A weave cuts a group that's too large to separate into even runs, and the queue's other blocks
// get their share of the new songs.

import random
import ./best {
  collections, collisions_by_level, fewest_in_any_weave, is_too_large, longest_after, longest_run,
  run_lengths, runs_of, sequences, shortest_in_any_weave,
}
import ./helpers {
  Blocks, Runs, UpTo, copies, in_blocks, in_runs, library, loners, shuffled, songs, woven,
}

test "a weave cuts a large artist's block into short runs" {
  for seed in 0..1000 {
    expect longest_run(woven(library([("ax", 60)]), 1, loners(40), seed).items, "a") <= 3
  }
}

test "in a weave, any of the runs may be the longer one" {
  var counts = [0; 4]
  for seed in 0..400 {
    order = woven(library([("a", 9)]), 0, loners(3), seed)
    counts[runs_of(order.items, "a").find(3) else panic("one run is longer")] += 1
  }

  // Each count should be near 100, with a standard deviation of 9.
  expect counts.all(count => 65 <= count <= 135)
}

test "a weave's runs are as short as the queue's order allows" (
  runs: Runs,
  plays: UpTo<5>,
  new: (UpTo<16>, UpTo<5>),
  seed: Int,
) {
  items = in_runs(runs)
  played = min(plays, items.size)
  added = copies([("a", new.0), ("c", new.1)])
  order = woven(items, played, added, seed).items
  if not is_too_large(order, played) { return }

  expect longest_after(order, played) == shortest_in_any_weave(items, played, added)
}

test "if only other artists are added, runs are as short as can be, whatever the queue's albums" (
  albums: Blocks<8, 5>,
  plays: UpTo<5>,
  count: UpTo<5>,
  seed: Int,
) {
  items = in_blocks(albums).map(song => "a{song}")
  played = min(plays, items.size)
  added = copies([("1", count)])
  order = woven(items, played, added, seed).items
  if not is_too_large(order, played) { return }

  expect longest_after(order, played) == shortest_in_any_weave(items, played, added)
}

test "when more of a large artist's albums are added, its runs are seldom much longer than need be" {
  var lengths = List<Int>()
  for seed in 0..200 {
    var all = library([("ax", 20), ("ay", 20), ("az", 20)]) + loners(14), rng = random.new(seed)
    rng.shuffle(edit all)
    lengths.push(longest_run(woven(shuffled(all[..37], seed).items, 1, all[37..], seed).items, "a"))
  }

  // A fresh shuffle of them all has runs of 4.
  expect lengths.count(length => length == 4) >= 160 and lengths.count(length => length > 5) <= 4
}

test "other artists cut an edited queue evenly, however many of its pairs they have to separate" {
  items = library([("ax", 20), ("az", 20)]) + loners(each(0, 3))
  added = library([("ay", each(0..=45)), ("b", 2), ("c", 2)])
  for seed in 0..5 {
    runs = runs_of(woven(items, 1, added, seed).items, "a").first_items(5)

    // Each of the first five should have a fifth of the two albums, with their separators. A cut
    // that's one pair off adds two songs to a run.
    expect runs.all(run => run <= runs.sum() / 5 + 3)
  }
}

fn three_albums() -> List<Text> { library([("ax", 12), ("ay", 12), ("bx", 12)]) }

test "new songs cut another artist's album too, wherever it is in the queue" {
  items = each(three_albums(), three_albums()[24..] + three_albums()[..24])
  added = each(library([("cx", 10)]), loners(10))
  for seed in 0..1000 {
    order = woven(items, 1, added, seed).items
    expect collisions_by_level(order) == [24, 23, 0] and longest_after(order, 1) == 4
  }
}

test "one of four new songs cuts the smaller album in the middle" {
  for seed in 0..1000 {
    order = woven(library([("ax", 16), ("bx", 10)]), 1, loners(4), seed).items
    expect collisions_by_level(order)[0] == 20 and longest_after(order, 1) == 5
    expect order.last_items(11).map(song => song.starts_with("b")).find(false) == 5
  }
}

test "in a weave, every block gets the cuts that its length needs" {
  (items, count, pairs, longest) = each(
    (library([("ax", 60), ("bx", 12)]), 40, 30, 2),
    (library([("ax", 36), ("bx", 12), ("dx", 12)]), 10, 47, 6),
  )

  for seed in 0..1000 {
    order = woven(items, 1, loners(count), seed).items
    expect collisions_by_level(order)[0] == pairs and longest_after(order, 1) == longest
  }
}

test "a short block takes no new song that a long one needs" {
  for seed in 0..1000 {
    order = woven(library([("ax", 30), ("bx", 2)]), 1, loners(5), seed).items
    expect runs_of(order, "a") == [5, 5, 5, 5, 5, 5] and order.last_items(2) == songs("bx0 bx1")
  }
}

test "a new song parts an album's pair before it cuts a run" {
  for seed in 0..1000 {
    expect woven(songs("ax1 ay1 ax2 ay2 ax3 ay3 bx1 bx2"), 0, songs("cx1"), seed).items
      == songs("ax1 ay1 ax2 ay2 ax3 ay3 bx1 cx1 bx2")
  }
}

test "a too large album shares a new one with its artist's other album" {
  for seed in 0..1000 {
    order = woven(library([("ax", 24), ("ay", 12)]), 1, library([("az", 10)]), seed).items
    expect collisions_by_level(order)[1] == 24 and longest_after(order, 1, "a") <= 4
  }
}

test "a too large album gets its share of a new one, even if that lengthens its artist's run" {
  items = library([("ax", 8)]) + songs("bx1 ay1 ay2 ay3")
  for seed in 0..1000 {
    order = woven(items, 1, songs("az1"), seed).items
    expect order == items[..4] + songs("az1") + items[4..] and longest_after(order, 1) == 9
  }
}

test "another artist's album gets its share when some new songs are by queued artists" {
  (added, pairs) =
    each((library([("cx", 10), ("az", 1)]), 23), (library([("cx", 8), ("by", 2)]), 24))
  var short = 0
  for seed in 0..1000 {
    order = woven(three_albums(), 1, added, seed).items
    expect collisions_by_level(order)[0] == pairs
    if longest_after(order, 1) <= 6 { short += 1 }
  }

  expect short >= 950
}

test "a weave evens out runs only while a group is too large, counting the new songs" {
  // Pairs from one album have first claim, so no song goes where the first artist's albums meet.
  (items, longest) = each((three_albums(), 4), (library([("ax", 24), ("bx", 12)]), 3))
  var long = 0
  for seed in 0..1000 {
    expect longest_after(woven(items, 0, loners(10), seed).items, 0) == longest
    if 6 <= longest_after(woven(items, 0, loners(11), seed).items, 0) <= 10 { long += 1 }
  }

  expect long >= 700
}

test "in every short queue, new artists leave the longest run as short as can be" {
  set_time_limit(120s)
  played = each(0..=2)
  added = each(songs("c"), songs("cx 1"))
  for seed, items in sequences(songs("ax ay bx"), each(5..=7)) {
    order = woven(items, played, added, seed).items
    if not is_too_large(order, played) { continue }
    expect longest_after(order, played) == shortest_in_any_weave(items, played, added)
  }
}

// Queues the blocks, and one more among them that makes group a too large, with `spare` songs over.
fn with_large_block(blocks: Blocks<5, 9>, place: UpTo<4>, spare: Int) -> List<Text> {
  items = in_blocks(blocks)
  size = max(items.size - 2 * items.count(song => song.starts_with("a")) + spare + 2, 0)
  at = min(place, blocks.size)
  in_blocks(blocks[..at]) + List.filled(size, "aa") + in_blocks(blocks[at..])
}

// With a parent, the groups are that artist's albums. Group c may be another artist even so.
fn in_parent(items: [Text], parent: Str, of_c: Str) -> List<Text> {
  items.map(song => if song.starts_with("c") { of_c + song } else { parent + song })
}

test "in a longer queue, new artists or new albums leave the longest run as short as can be" (
  blocks: Blocks<5, 9>,
  place: UpTo<4>,
  played: UpTo<9>,
  new: (UpTo<4>, UpTo<4>),
  seed: Int,
) {
  (parent, of_c) = each(("", ""), ("p", "p"), ("p", ""))
  added = List.filled(new.0, "{parent}xx") + List.filled(new.1, "{parent}1")
  items = in_parent(with_large_block(blocks, place, spare: played + added.size), parent, of_c)
  order = woven(items, played, added, seed).items
  expect is_too_large(order, played, "{parent}a")
  expect longest_after(order, played, parent) == shortest_in_any_weave(items, played, added, parent)
}

test "whatever is added, no block is left longer than the queue's longest run has to be" (
  blocks: Blocks<5, 9>,
  place: UpTo<4>,
  played: UpTo<9>,
  new: Blocks<3, 4>,
  seed: Int,
) {
  (parent, of_c) = each(("", ""), ("p", "p"), ("p", ""))
  added = in_blocks(new).map(song => parent + song)
  items = in_parent(with_large_block(blocks, place, spare: played + added.size), parent, of_c)
  order = woven(items, played, added, seed).items
  expect collisions_by_level(order) == fewest_in_any_weave(items, played, added)

  limit = shortest_in_any_weave(items, played, added, parent)
  for at, run in run_lengths(order, parent) {
    if at >= played and not order[at].starts_with("{parent}a") { expect run <= limit }
  }
}

test "the random numbers choose among blocks that need a new song equally" {
  var cut = Set<Text>()
  for seed in 0..100 {
    order = woven(library([("a", 16), ("b", 4), ("d", 4)]), 0, library([("c", 4)]), seed).items
    expect longest_after(order, 0) == 4
    cut.add(order.last_items(9).map(song => song[..1]).join(""))
  }

  expect cut.has("bbcbbdddd") and cut.has("bbbbddcdd")
}

test "a block whose own artist gives most of the new songs takes all of the others" (seed: Int) {
  // Two cuts would suit b's block, but only one song can go there.
  order = woven(library([("a", 26), ("b", 15)]), 0, library([("by", 6), ("c", 1)]), seed).items
  expect collisions_by_level(order)[0] == 32 and longest_after(order, 0) == 8
}

test "a new artist who's too large has the shortest runs too, though its albums are kept apart" {
  items = songs("ax1 ax2 bx1 bx2 bx3")
  added = library([("cx", 2), ("cy", 6)])
  for seed in 0..200 {
    order = woven(items, 0, added, seed).items
    expect collisions_by_level(order) == [2, 0, 0] and longest_after(order, 0) == 2
  }
}

test "in every short queue, a too large new artist has the shortest runs, whatever its albums" {
  set_time_limit(120s)
  items = copies([("ax", each(0..=2)), ("bx", each(1..=3))])
  played = each(0, 1)
  for added in collections(songs("cx cy cz"), items.size + each(2..=4)) {
    fewest = fewest_in_any_weave(items, played, added)
    shortest = shortest_in_any_weave(items, played, added)
    for seed in 0..5 {
      order = woven(items, played, added, seed).items
      expect collisions_by_level(order) == fewest and longest_after(order, played) == shortest
    }
  }
}
