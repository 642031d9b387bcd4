// Makes the first draft of an order, by giving each item a time from 0 to 1. It spreads each group
// by itself, so alike items may still end up side by side.

import random { Rng }
import ./grouping { Grouping }

// How far a member may stray from even spacing, as a part of its group's step. Without this, groups
// of one size would take turns in the same order throughout.
const jitter = 0.2

// Returns a time for each item.
pub fn draft_times(grouping: Grouping, edit rng: Rng) -> List<F64> {
  var times = List.filled_by(grouping.paths.size, _ => rng.float())

  // Subgroups go first. Their parent then gives its members new times but keeps them in the same
  // order, so an artist's albums take turns.
  for _, members in reverse grouping.members() {
    slots = even_slots(members.size, edit rng)
    for rank, item in members.sorted_by(member => times[member]) { times[item] = slots[rank] }
  }

  times
}

// Returns rising times, one in each of `count` equal steps, at about the same random offset in
// each.
fn even_slots(count: Size, edit rng: Rng) -> List<F64> {
  offset = rng.float()
  List.filled_by(count, step => {
    strayed = offset + jitter * (2.0 * rng.float() - 1.0)
    (F64(step) + reflect(strayed)) / F64(count)
  })
}

// Folds a number that's just outside 0 to 1 back in. Clamping would favor the ends of the order.
fn reflect(x: F64) -> F64 {
  if x > 1.0 { 2.0 - x } else { x.abs() }
}
