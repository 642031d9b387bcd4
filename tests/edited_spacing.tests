// Where new songs go in an edited queue, among the orders that have the fewest collisions.

import ./helpers { library, songs, woven }

fn ten_blocks() -> List<Text> {
  library(songs("a b c d e f g h i j").map(artist => (artist, 10)))
}

test "a new artist is spread over a queue that's all in blocks" (seed: Int) {
  order = woven(ten_blocks(), 0, library([("n", 5)]), seed)
  expect order.collisions.size == 85
  expect order.items.chunks(35).all(third => third.any(song => song.starts_with("n")))
}

test "neither of two pairs has first claim on a song" {
  orders = List.filled_by(100, seed => woven(songs("a a b b"), 0, songs("c"), seed).items)
  expect Set.of(orders) == Set.of([songs("a c a b b"), songs("a a b c b")])
}
