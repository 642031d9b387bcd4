// Weaves into a queue that has a group too large to separate, and other groups' blocks too.

import ./best { collisions_by_level }
import ./helpers { library, loners, songs, woven }

// Returns the longest run of songs that share their first `keys` keys.
fn longest_run(order: [Text], keys: Int = 1) -> Int {
  runs = order.chunks_by(song => song.first_bytes(keys)).filter(run => run[0][0].is_letter())
  runs.map(run => run.size).max() else 0
}

fn three_albums() -> List<Text> { library([("ax", 12), ("ay", 12), ("bx", 12)]) }

test "new songs cut another artist's album too, wherever it is in the queue" {
  items = each(three_albums(), three_albums()[24..] + three_albums()[..24])
  added = each(library([("cx", 10)]), loners(10))
  for seed in 0..1000 {
    order = woven(items, 1, added, seed).items
    expect collisions_by_level(order) == [24, 23, 0] and longest_run(order) == 4
  }
}

test "one of four new songs cuts the smaller album in the middle" {
  for seed in 0..1000 {
    order = woven(library([("ax", 16), ("bx", 10)]), 1, loners(4), seed).items
    expect collisions_by_level(order)[0] == 20 and longest_run(order) == 5
    expect order.last_items(11).map(song => song.starts_with("b")).find(false) == 5
  }
}

test "every block gets the cuts that its length needs" {
  (items, count, pairs, longest) = each(
    (library([("ax", 60), ("bx", 12)]), 40, 30, 2),
    (library([("ax", 36), ("bx", 12), ("dx", 12)]), 10, 47, 6),
  )

  for seed in 0..1000 {
    order = woven(items, 1, loners(count), seed).items
    expect collisions_by_level(order)[0] == pairs and longest_run(order) == longest
  }
}

test "a short block takes nothing that a long one needs" {
  for seed in 0..1000 {
    order = woven(library([("ax", 30), ("bx", 2)]), 1, loners(5), seed).items
    runs = order.split_where(song => not song.starts_with("a")).map(run => run.size)
    expect runs.first_items(6) == [5, 5, 5, 5, 5, 5] and order.last_items(2) == songs("bx0 bx1")
  }
}

test "an album's pair comes before a run" {
  for seed in 0..1000 {
    expect woven(songs("ax1 ay1 ax2 ay2 ax3 ay3 bx1 bx2"), 0, songs("cx1"), seed).items
      == songs("ax1 ay1 ax2 ay2 ax3 ay3 bx1 cx1 bx2")
  }
}

test "a too large album shares a new one with its artist's other album" {
  for seed in 0..1000 {
    order = woven(library([("ax", 24), ("ay", 12)]), 1, library([("az", 10)]), seed).items
    expect collisions_by_level(order)[1] == 24 and longest_run(order, keys: 2) <= 4
  }
}

test "another artist's album gets its share when some new songs are by queued artists" {
  (added, pairs) =
    each((library([("cx", 10), ("az", 1)]), 23), (library([("cx", 8), ("by", 2)]), 24))
  var short = 0
  for seed in 0..1000 {
    order = woven(three_albums(), 1, added, seed).items
    expect collisions_by_level(order)[0] == pairs
    if longest_run(order) <= 6 { short += 1 }
  }

  expect short >= 950
}
