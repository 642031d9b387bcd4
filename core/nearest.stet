// Matches times that are wanted with the nearest of those on offer, and keeps the choices apart.

import ./numbers { numbers_below }

// Brings forward an entry of `offers` for each wanted time, the nearest that leaves room for the
// later ones. `offered` has their times, and both lists of times rise.
pub fn choose(edit offers: [Size], offered: [F64], wanted: [F64]) {
  proved require wanted.size <= offered.size and offered.size == offers.size
  claim is_permutation(offers, old offers)

  // Choices stay at least this part of their wanted distance apart. It starts at a half, and
  // shrinks until they fit. After 50 tries it's under a millionth.
  var share = 0.5
  for _ in 0..50 {
    if last_choices(offered, wanted, share).1 { break }
    share *= 0.75
  }

  last = last_choices(offered, wanted, share).0
  var at: Size = 0, earliest = -F64.infinity()
  for rank, time in wanted {
    invariant rank <= at <= offered.size - (wanted.size - rank)

    while at < last[rank]
        and (offered[at] < earliest or offered[at] + offered[at + 1] < 2.0 * time) {
      decreases last[rank] - at

      at += 1
    }

    if rank + 1 < wanted.size { earliest = offered[at] + share * (wanted[rank + 1] - time) }
    offers.swap(rank, at)
    at += 1
  }
}

// Returns the last offer that each wanted time could take, and whether those are far enough apart.
fn last_choices(offered: [F64], wanted: [F64], share: F64) -> (List<Size>, Bool) {
  proved require wanted.size <= offered.size
  claim result.0.size == wanted.size
  claim every rank, at in result.0 { at <= offered.size - (wanted.size - rank) }

  var last = List<Size>.filled(wanted.size, 0), fits = true
  var at = offered.size, latest = F64.infinity()
  for rank in reverse 0..wanted.size {
    at -= 1
    while at > rank and offered[at] > latest {
      decreases at

      at -= 1
    }

    if offered[at] > latest { fits = false }
    if rank > 0 {
      latest = offered[at] - share * (wanted[rank] - wanted[rank - 1])
    }

    last[rank] = at
  }

  (last, fits)
}

// Returns the drafted times that are left when each of `taken` has used up one that's near it.
pub fn left_after(drafted: [F64], taken: [F64]) -> List<F64> {
  var items = numbers_below(drafted.size)
  used = taken.first_items(drafted.size)
  choose(edit items, drafted, used)
  items[used.size..].sorted().map(item => drafted[item])
}
