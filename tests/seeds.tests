// The same random numbers give the same order. A program may store a seed in place of an order, so
// the answers that are written out here mustn't change.

import random
import spread
import ./helpers {
  Keys, letters, library, loners, reshuffled, round_after, shuffled, songs, songs_with, woven,
}

test "a seed repeats its shuffle, and another seed gives another" {
  items = library([("ax", 5), ("ay", 5), ("b", 10), ("c", 10)])
  expect shuffled(items, 1) == shuffled(items, 1)
  expect shuffled(items, 1).items != shuffled(items, 2).items
}

test "the same random numbers repeat a shuffle and a weave" (
  first: List<Keys>,
  new: List<Keys>,
  seed: Int,
) {
  items = songs_with(first)
  added = songs_with(new, first_number: items.size)
  expect shuffled(items, seed) == shuffled(items, seed)
  expect woven(items, items.size / 2, added, seed) == woven(items, items.size / 2, added, seed)
}

test "a generator that's used again gives another order" {
  var rng = random.new(1)
  first = spread.shuffle(loners(20), song => letters(song), edit rng)
  expect spread.shuffle(loners(20), song => letters(song), edit rng).items != first.items
}

test "a seed gives the shuffle that it always has, if that has no alike neighbors" {
  // The first artist only just fits.
  expect shuffled(library([("ax", 4), ("ay", 3), ("bx", 2), ("c", 2)]) + loners(2), 1).items
    == songs("ax3 bx0 ay2 c0 ax1 bx1 ay1 c1 ax2 1 ax0 0 ay0")
  expect shuffled(library([("ax", 5), ("ay", 1), ("bx", 3), ("by", 3)]) + loners(2), 2).items
    == songs("bx1 ax0 by2 ax2 bx2 ax4 by1 ax1 0 bx0 ay0 by0 ax3 1")
  expect shuffled(library([("ax", 3), ("bx", 3), ("by", 2), ("c", 4)]) + loners(3), 3).items
    == songs("c1 bx2 ax2 c3 by0 ax1 c2 bx1 0 2 1 c0 bx0 ax0 by1")
}

test "a seed gives the shuffle, reshuffle and new round that it always has, if a group is too large" {
  items = library([("ax", 7), ("ay", 2), ("bx", 3)])
  expect shuffled(items, 1).items == songs("ax6 ay0 ax5 bx0 ax3 ax1 bx1 ax2 ay1 ax4 bx2 ax0")
  expect reshuffled(items, 2, 2).items == songs("ax0 ax1 bx0 ax2 ay0 ax4 bx1 ax6 bx2 ax3 ay1 ax5")
  expect round_after(items, 3, 3).order.items
    == songs("ax2 ay0 ax4 bx0 ax6 ax1 bx2 ax5 ay1 ax3 bx1 ax0")
}

test "a seed gives the weave that it always has, if no group is too large" {
  // One more song by the first artist would make it too large.
  expect woven(library([("ax", 4), ("ay", 3), ("bx", 4)]), 1, library([("cx", 3)]), 4).items
    == songs("ax0 ax1 ax2 cx0 ax3 ay0 ay1 cx2 ay2 bx0 bx1 cx1 bx2 bx3")
  expect woven(library([("ax", 4), ("bx", 3), ("c", 2)]), 1, songs("ay1 by1") + loners(6), 5).items
    == songs("ax0 by1 ax1 4 ax2 0 ax3 bx0 3 bx1 1 2 bx2 c0 5 ay1 c1")
  expect woven(songs("ax0 bx0 ay0 0 bx1 ax1"), 1, songs("ay1 cx0 cx1"), 6).items
    == songs("ax0 cx1 bx0 ay0 0 cx0 ay1 bx1 ax1")
}
