// A program may store a seed in place of an order, so these answers mustn't change.

import ./helpers { library, loners, shuffled, songs }

test "a seed gives the shuffle that it always has, if that has no alike neighbors" {
  // The first artist only just fits.
  expect shuffled(library([("ax", 4), ("ay", 3), ("bx", 2), ("c", 2)]) + loners(2), 1).items
    == songs("ax3 bx0 ay2 c0 ax1 bx1 ay1 c1 ax2 1 ax0 0 ay0")
  expect shuffled(library([("ax", 5), ("ay", 1), ("bx", 3), ("by", 3)]) + loners(2), 2).items
    == songs("bx1 ax0 by2 ax2 bx2 ax4 by1 ax1 0 bx0 ay0 by0 ax3 1")
  expect shuffled(library([("ax", 3), ("bx", 3), ("by", 2), ("c", 4)]) + loners(3), 3).items
    == songs("c1 bx2 ax2 c3 by0 ax1 c2 bx1 0 2 1 c0 bx0 ax0 by1")
}
