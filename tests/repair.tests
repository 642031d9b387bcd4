// The repair by itself, apart from the calls that use it.

import ../core/grouping { group_by_keys }
import ../core/parts { Parts }
import ../core/repair { repair }
import ./best { collections, collisions_by_level, fewest_by_level, merges }
import ./helpers { letters, shuffled, songs }

// The draft does the spreading, so any needless departure from it can bunch some songs.
test "the repair follows every short draft that has the fewest collisions" {
  kinds = songs("axp axq ay b 1")
  size = each(2..=6)
  first_new = each(max(size - 3, 1)..size)
  for seed, start in collections(kinds, first_new) {
    for added in collections(kinds, size - first_new) {
      items = shuffled(start, seed).items + added
      grouping = group_by_keys(items.map(song => letters(song))).0
      parts = Parts { played: seed % 2, first_new, count: size }
      fewest = fewest_by_level(items[..parts.played], items[parts.played..])
      for draft in merges(parts.played, first_new, size) {
        if collisions_by_level(draft.map(item => items[item])) != fewest { continue }

        var times = List.filled(size, 0.0)
        for place, item in draft { times[item] = F64(place) }
        expect repair(grouping, parts, times) == draft
      }
    }
  }
}
