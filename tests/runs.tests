// The runs that a group plays in when it's too large to separate.

import ./best { collisions_by_level }
import ./helpers { library, loners, reshuffled, round_after, shuffled, woven }

// Lists the lengths of a group's runs, from first to last.
fn runs_of(order: [Text], group: Str) -> List<Int> {
  runs = order.split_where(song => not song.starts_with(group))
  runs.filter(run => not run.is_empty()).map(run => run.size)
}

fn longest_run(order: [Text], group: Str) -> Int { runs_of(order, group).max() else 0 }

test "forty songs cut sixty into runs of one or two, and the random numbers choose which" {
  var patterns = Set<List<Int>>()
  for seed in 0..1000 {
    order = shuffled(library([("ax", 60)]) + loners(40), seed)
    expect order.collisions.size == 19 and longest_run(order.items, "a") == 2
    patterns.add(runs_of(order.items, "a"))
  }

  expect patterns.size >= 20
}

test "a large artist's or album's runs are as short as can be" {
  (sizes, group, longest) = each(
    ([("ax", 20), ("ay", 20), ("az", 20), ("", 40)], "a", 2),
    ([("ax", 30), ("ay", 0), ("az", 0), ("", 10)], "a", 3),
    ([("ax", 60), ("a", 40), ("az", 0), ("", 0)], "ax", 2),
  )

  for seed in 0..1000 {
    expect longest_run(shuffled(library(sizes), seed).items, group) == longest
  }
}

test "they're short after a reshuffle, in a new round and after a weave" {
  call = each(0..3)
  for seed in 0..1000 {
    items = shuffled(library([("ax", 60)]) + loners(40), seed).items
    order = match call {
      0 => reshuffled(items, 1, seed).items
      1 => round_after(items, 5, seed).order.items
      else => woven(library([("ax", 60)]), 1, loners(40), seed).items
    }

    expect longest_run(order, "a") <= 3
  }
}

test "keeping an album apart comes before its artist's runs" (seed: Int) {
  order = shuffled(library([("ax", 6), ("ay", 2)]) + loners(3), seed).items
  expect collisions_by_level(order) == [4, 0, 0] and longest_run(order, "a") == 3
}
