// A reshuffle cuts a group that's too large to separate into even runs.

import ./best { Remainder, is_too_large, longest_after, longest_run, shortest_runs }
import ./helpers { Runs, UpTo, in_runs, library, loners, reshuffled, shuffled }

test "a reshuffle keeps a large artist's runs short" {
  for seed in 0..1000 {
    items = shuffled(library([("ax", 60)]) + loners(40), seed).items
    expect longest_run(reshuffled(items, 1, seed).items, "a") <= 3
  }
}

test "a reshuffle's runs are as short as the played part allows" (
  runs: Runs,
  plays: UpTo<16>,
  seed: Int,
) {
  items = in_runs(runs)
  played = min(plays, items.size)

  // If the only song that could cut a run is next already, then Shuffle has to put it off.
  if not is_too_large(items, played) or items[played..].find_last("1") == 0 { return }
  expect longest_after(reshuffled(items, played, seed).items, played)
    == shortest_runs(Remainder { played: copy items[..played], free: copy items[played..] })
}
