// A reshuffle has the fewest collisions after the played part, in every group and subgroup.

import ./best { collisions_by_level, fewest_by_level, sequences }
import ./helpers { reshuffled, songs }

test "a reshuffle gives each of the best orders, and no other" {
  var seen = Set<Text>()
  for seed in 0..200 {
    seen.add(reshuffled(songs("a1 a2 a3 b1 b2"), 1, seed).items.join(" "))
  }

  expect seen.keys().sorted()
    == ["a1 b1 a2 b2 a3", "a1 b1 a3 b2 a2", "a1 b2 a2 b1 a3", "a1 b2 a3 b1 a2"]
}

test "a reshuffle leaves the album that's playing" (seed: Int) {
  expect reshuffled(songs("ax1 ax2 ay1"), 1, seed).items == songs("ax1 ay1 ax2")
}

test "no ending of a short order has fewer collisions than its reshuffle, at any level" {
  for seed, items in sequences(songs("axp axq ay b 1"), each(0..=5)) {
    for played in 0..=items.size {
      expect collisions_by_level(reshuffled(items, played, seed).items)
        == fewest_by_level(items[..played], items[played..])
    }
  }
}
