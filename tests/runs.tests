// The runs that a group plays in when it's too large to separate.

import random
import ./best { is_too_large, longest_after, longest_run, runs_of, shortest_in_any_weave }
import ./helpers {
  Blocks, Runs, UpTo, copies, gap_range, in_blocks, in_runs, library, loners, shuffled, songs,
  woven,
}

test "a weave cuts a large artist's block into short runs" {
  for seed in 0..1000 {
    expect longest_run(woven(library([("ax", 60)]), 1, loners(40), seed).items, "a") <= 3
  }
}

test "in a weave, any of the runs may be the longer one" {
  var counts = [0; 4]
  for seed in 0..400 {
    order = woven(library([("a", 9)]), 0, loners(3), seed)
    counts[runs_of(order.items, "a").find(3) else panic("one run is longer")] += 1
  }

  // Each count should be near 100, with a standard deviation of 9.
  expect counts.all(count => 65 <= count <= 135)
}

test "a weave's runs are as short as the queue's order allows" (
  runs: Runs,
  plays: UpTo<5>,
  new: (UpTo<16>, UpTo<5>),
  seed: Int,
) {
  items = in_runs(runs)
  played = min(plays, items.size)
  added = copies([("a", new.0), ("c", new.1)])
  order = woven(items, played, added, seed).items
  if not is_too_large(order, played) { return }

  expect longest_after(order, played) == shortest_in_any_weave(items, played, added)
}

test "if only other artists are added, that holds whatever albums the queue has" (
  albums: Blocks<8, 5>,
  plays: UpTo<5>,
  count: UpTo<5>,
  seed: Int,
) {
  items = in_blocks(albums).map(song => "a{song}")
  played = min(plays, items.size)
  added = copies([("1", count)])
  order = woven(items, played, added, seed).items
  if not is_too_large(order, played) { return }

  expect longest_after(order, played) == shortest_in_any_weave(items, played, added)
}

test "when more of a large artist's albums are added, its runs are seldom much longer than need be" {
  var lengths = List<Int>()
  for seed in 0..200 {
    var all = library([("ax", 20), ("ay", 20), ("az", 20)]) + loners(14), rng = random.new(seed)
    rng.shuffle(edit all)
    lengths.push(longest_run(woven(shuffled(all[..37], seed).items, 1, all[37..], seed).items, "a"))
  }

  // A fresh shuffle of them all has runs of 4.
  expect lengths.count(length => length == 4) >= 160 and lengths.count(length => length > 5) <= 4
}

test "other artists cut an edited queue evenly, however many of its pairs they have to separate" {
  items = library([("ax", 20), ("az", 20)]) + loners(each(0, 3))
  added = library([("ay", each(0..=45)), ("b", 2), ("c", 2)])
  for seed in 0..5 {
    runs = runs_of(woven(items, 1, added, seed).items, "a").first_items(5)

    // Each of the first five should have a fifth of the two albums, with their separators. A cut
    // that's one pair off adds two songs to a run.
    expect runs.all(run => run <= runs.sum() / 5 + 3)
  }
}

test "new songs in a genre that's too large still go between their artist's queued ones" {
  seed = each(0..50)
  items = shuffled(library([("pax", 5), ("p", 135)]) + loners(60), seed).items
  order = woven(items, 0, library([("pay", 5)]), seed)

  // Even gaps would be 20.
  expect longest_run(order.items, "p") == 3 and gap_range(order, "pa").0 >= 8
}

test "queued songs are spread over a run that takes all of the new ones" {
  items = library([("a", 100)]) + songs("b") + library([("ax", 2), ("a", 16), ("ay", 2)])
  order = woven(items, 0, library([("az", 40), ("aw", 40)]), each(0..20))

  // Even gaps would be 5.
  expect runs_of(order.items, "a") == [100, 100]
  expect gap_range(order, "ax").0 >= 3 and gap_range(order, "ay").0 >= 3
}
