// Weaves into a queue that has a group too large to separate, and other groups' blocks too.

import ./helpers { library, woven }

test "each new artist is spread over all of the blocks" (seed: Int) {
  items = library([("a", 80), ("b", 20), ("d", 20)])
  order = woven(items, 1, library([("m", 9), ("n", 9)]), seed).items
  expect order.chunks(46).all(third => 2 <= third.count(song => song.starts_with("m")) <= 4)
}
