// A fresh shuffle cuts a group that's too large to separate into even runs.

import ./best {
  Remainder, collections, collisions_by_level, is_too_large, longest_run, runs_of, shortest_runs,
}
import ./helpers { UpTo, copies, library, loners, shuffled, songs }

test "a shuffle cuts sixty songs with forty into runs of one or two, and its seed chooses which" {
  var patterns = Set<List<Int>>()
  for seed in 0..1000 {
    order = shuffled(library([("ax", 60)]) + loners(40), seed)
    expect order.collisions.size == 19 and longest_run(order.items, "a") == 2
    patterns.add(runs_of(order.items, "a"))
  }

  expect patterns.size >= 20
}

test "in a shuffle, a large artist's or album's runs are as short as can be" {
  (sizes, group, longest) = each(
    ([("ax", 20), ("ay", 20), ("az", 20), ("", 40)], "a", 2),
    ([("ax", 30), ("ay", 0), ("az", 0), ("", 10)], "a", 3),
    ([("ax", 60), ("a", 40), ("az", 0), ("", 0)], "ax", 2),
  )

  for seed in 0..1000 {
    expect longest_run(shuffled(library(sizes), seed).items, group) == longest
  }
}

test "in a shuffle, keeping an album apart comes before its artist's runs" (seed: Int) {
  order = shuffled(library([("ax", 6), ("ay", 2)]) + loners(3), seed).items
  expect collisions_by_level(order) == [4, 0, 0] and longest_run(order, "a") == 3
}

test "in a shuffle, an artist's longer runs are those in which another album cuts its large one" (
  seed: Int,
) {
  order = shuffled(library([("ax", 10), ("ay", 1), ("b", 1)]), seed).items
  expect runs_of(order, "a").sorted() == [5, 6] and runs_of(order, "ax").sorted() == [2, 3, 5]
}

test "in every short shuffle, no order with as few collisions has shorter runs" {
  for seed, items in collections(songs("axp axq ay az b"), each(3..=9)) {
    if not is_too_large(items, 0) { continue }
    expect longest_run(shuffled(items, seed).items, "a")
      == shortest_runs(Remainder { played: [], free: items })
  }
}

test "in a longer shuffle, no order with as few collisions has shorter runs" (
  large: UpTo<16>,
  small: [UpTo<5>; 3],
  seed: Int,
) {
  items = copies([("axp", large), ("axq", small[0]), ("ay", small[1]), ("b", small[2])])
  if not is_too_large(items, 0) { return }
  expect longest_run(shuffled(items, seed).items, "a")
    == shortest_runs(Remainder { played: [], free: items })
}

test "in a shuffle with no album in the way, a group's runs differ by one at most" (
  extra: UpTo<300>,
  others: UpTo<300>,
  seed: Int,
) {
  size = others + 2 + extra
  (sizes, group) = each(
    ([("ax", size), ("ay", 0), ("az", 0), ("", others)], "a"),
    ([("ax", size), ("ay", size), ("az", size), ("", others)], "a"),
    ([("ax", size), ("ay", others / 2), ("az", others - others / 2), ("", 0)], "ax"),
  )

  runs = runs_of(shuffled(library(sizes), seed).items, group).sorted()
  expect runs.size == others + 1 and runs[others] - runs[0] <= 1
}

test "in a shuffle, any of the runs may be the longer one" {
  var counts = [0; 4]
  for seed in 0..400 {
    order = shuffled(library([("a", 9)]) + loners(3), seed)
    counts[runs_of(order.items, "a").find(3) else panic("one run is longer")] += 1
  }

  // Each count should be near 100, with a standard deviation of 9.
  expect counts.all(count => 65 <= count <= 135)
}
