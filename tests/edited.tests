// Weaves into queues that a listener has edited, so that they have collisions which a shuffle
// wouldn't. An added song has a digit, to tell it from the queued ones.

import ./helpers { songs, woven }

test "a new song doesn't make a third in a row" (seed: Int) {
  expect woven(songs("a a b"), 0, songs("a1"), seed).items == songs("a a b a1")
}

test "a new song separates the only pair" (seed: Int) {
  expect woven(songs("a a b"), 0, songs("b1"), seed).items == songs("a b1 a b")
}

test "a song that could separate either pair leaves one for a song that couldn't" (seed: Int) {
  order = woven(songs("a a b b"), 0, songs("a1 c1"), seed)
  expect order.items == songs("a c1 a b a1 b") and order.collisions.is_empty()
}

test "the last played song and the next are a pair to separate" (seed: Int) {
  order = woven(songs("a a b c c d"), 1, songs("b1 a1"), seed)
  expect order.items == songs("a b1 a b c a1 c d") and order.collisions.is_empty()
}

test "a pair that has been played stays" (seed: Int) {
  order = woven(songs("a a b c d d"), 2, songs("e1"), seed)
  expect order.items == songs("a a b c d e1 d")
  expect order.collisions.map(pair => pair.position) == [0]
}
