// A program may store a seed in place of an order, so these answers mustn't change.

import ./helpers { library, loners, shuffled, songs, woven }

test "a seed gives the shuffle and the weaves that it always has" {
  items = library([("ax", 5), ("ay", 3), ("bx", 2), ("c", 2)]) + loners(2)
  added = songs("ax9 by9 d9")
  order = shuffled(items, 1).items
  expect order == songs("ay1 ax3 bx1 ax1 c0 ay0 1 ax2 c1 ax4 bx0 ay2 0 ax0")
  expect woven(order, 3, added, 2).items
    == songs("ay1 ax3 bx1 ax1 c0 ay0 by9 1 ax9 d9 ax2 c1 ax4 bx0 ay2 0 ax0")
  expect woven(items, 3, added, 3).items
    == songs("ax0 ax1 ax2 ax3 ax4 by9 ay0 d9 ay1 ay2 bx0 bx1 c0 ax9 c1 0 1")
  expect woven(added, 3, items, 4).items
    == songs("ax9 by9 d9 ay1 ax4 c0 ax0 bx0 ay0 0 ax2 1 ay2 bx1 ax1 c1 ax3")
}
