// Of the orders that keep the rest, a new round has the fewest collisions, counting the join.

import spread { measure }
import ./best { collections, fewest_in_any_round }
import ./helpers { Blocks, group_names, in_blocks, letters, numbered, pairs_in, round_after, songs }

test "a short rest lets two blocks take turns in a new round" (seed: Int) {
  order = round_after(songs("a1 a2 b1 b2"), each(0, 1), seed).order
  expect order.items.map(song => song[..1]).join("") == "abab"
}

test "the rest comes before keeping an artist apart" (seed: Int) {
  order = round_after(songs("a1 a2 b1 b2"), 2, seed).order
  expect order.items.map(song => song[..1]).join("") == "aabb"
  expect order.collisions.map(pair => pair.position) == [0, 2]
}

test "a free song goes in a round's opening, to leave room for its resting like" (seed: Int) {
  items = round_after(songs("b1 c1 d1 a1 a2 a3"), 2, seed).order.items
  expect items[1] == "a1" and [items[3], items[5]].sorted() == songs("a2 a3")
}

test "albums take turns across the join" (seed: Int) {
  round = round_after(songs("ax1 ay1 ax2 ay2"), 1, seed)
  expect round.order.items.map(song => song[1..2]).join("") == "xyxy"
  expect round.join == ['a']
}

// Checks every exact rule of a round.
fn check_round(finished: [Text], rest: Int, seed: Int) {
  round = round_after(finished, rest, seed)
  items = round.order.items
  expect items.sorted() == finished.sorted()
  expect round.order == measure(items, song => letters(song))

  resting = min(rest, finished.size / 2)
  expect not items[..resting].any(song => finished.last_items(resting).has(song))

  joined = finished.last_items(1) + items
  for name in group_names(finished) {
    expect pairs_in(joined, name) == fewest_in_any_round(finished, resting, name)
  }

  pairs = measure(copy joined.first_items(2), song => letters(song)).collisions
  expect round.join == pairs.flat_map(pair => pair.keys)
}

// Only the last song's place matters within the free songs or within the resting ones.
test "no short round that keeps the rest has fewer collisions, in any group" {
  kinds = songs("axp axq ay b 1")
  size = each(2..=7)
  rest = each(1..=size / 2)
  for free in collections(kinds, size - rest) {
    for seed, resting in collections(kinds, rest - 1) {
      for last in kinds { check_round(numbered(free + resting + [last]), rest, seed) }
    }
  }
}

test "no longer round that keeps the rest has fewer collisions, and a seed repeats it" (
  blocks: Blocks<8, 12>,
  seed: Int,
) {
  finished = numbered(in_blocks(blocks))
  for rest in 0..=finished.size / 2 + 1 {
    check_round(finished, rest, seed)
    expect round_after(finished, rest, seed) == round_after(finished, rest, seed)
  }
}
