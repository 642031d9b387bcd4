// The runs that a group plays in when it's too large to separate.

import ./best { longest_run, runs_of }
import ./helpers { gap_range, library, loners, shuffled, songs, woven }

test "new songs in a genre that's too large still go between their artist's queued ones" {
  seed = each(0..50)
  items = shuffled(library([("pax", 5), ("p", 135)]) + loners(60), seed).items
  order = woven(items, 0, library([("pay", 5)]), seed)

  // Even gaps would be 20.
  expect longest_run(order.items, "p") == 3 and gap_range(order, "pa").0 >= 8
}

test "queued songs are spread over a run that takes all of the new ones" {
  items = library([("a", 100)]) + songs("b") + library([("ax", 2), ("a", 16), ("ay", 2)])
  order = woven(items, 0, library([("az", 40), ("aw", 40)]), each(0..20))

  // Even gaps would be 5.
  expect runs_of(order.items, "a") == [100, 100]
  expect gap_range(order, "ax").0 >= 3 and gap_range(order, "ay").0 >= 3
}
