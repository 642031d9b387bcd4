// A new round keeps the rest and reports its join, and a negative rest is refused.

import spread { NegativeRest }
import ./helpers { library, reshuffled, round_after, songs }

test "a rest above half of the round counts as that half" (seed: Int) {
  round = round_after(songs("a1 b1 b2 a2"), each(2, 99, Int.max_value()), seed)
  expect round.order.items == songs("b1 a1 b2 a2")
  expect round.order.collisions.is_empty() and round.join.is_empty()
}

test "a negative rest fails, and the error gives the number" {
  expect round_after(songs(each("a1 b1 b2 a2", "")), -1, 1) fails NegativeRest { rest: -1 }
  error = NegativeRest { rest: -7 }
  expect "{error}" == "can't have a rest of -7 items"
}

test "a lone song follows itself, which only the join reports" (seed: Int) {
  round = round_after(songs("ax1"), 5, seed)
  expect round.order.items == songs("ax1") and round.order.collisions.is_empty()
  expect round.join == ['a', 'x']
}

test "the round after an empty one is empty" {
  round = round_after([], each(0, 3), 1)
  expect round.order.items.is_empty() and round.join.is_empty()
}

test "equal items rest by their places" (seed: Int) {
  expect round_after(songs("a b b a"), 2, seed).order.items == songs("b a b a")
}

test "reshuffling a round's opening, and then what follows it, keeps the rest" {
  finished = library([("a", 5), ("b", 5), ("c", 5), ("d", 5)])
  for seed in 0..1000 {
    // A rest of 15 counts as 10.
    round = round_after(finished, 15, seed).order.items
    opening = reshuffled(round[..10], 1, seed).items
    items = reshuffled(opening + round[10..], 10, seed).items
    expect items[1] != round[1]
    expect not items[..10].any(song => finished.last_items(10).has(song))
  }
}
