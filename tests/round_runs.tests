// A new round cuts a group that's too large to separate into even runs.

import ./best { Remainder, is_too_large, longest_after, longest_run, shortest_runs }
import ./helpers { Runs, in_runs, library, loners, round_after, shuffled }

test "a new round keeps a large artist's runs short" {
  for seed in 0..1000 {
    items = shuffled(library([("ax", 60)]) + loners(40), seed).items
    expect longest_run(round_after(items, 5, seed).order.items, "a") <= 3
  }
}

test "a new round's runs are as short as the rest allows" (runs: Runs, seed: Int) {
  items = in_runs(runs)
  for rest in 0..=items.size / 2 {
    order = items + round_after(items, rest, seed).order.items
    if not is_too_large(order, items.size) { continue }

    free = copy items[..items.size - rest]
    expect longest_after(order, items.size)
      == shortest_runs(Remainder { played: items, free, resting: copy items[free.size..], rest })
  }
}

test "in a new round, a group that only the rest makes too large has even runs" (seed: Int) {
  finished = library([("ax", 20), ("ay", 20), ("", 20), ("b", 40)])
  order = round_after(finished, 50, seed).order.items
  expect longest_run(order[..50], "a") == 4 and longest_run(order[50..], "b") == 4
}
