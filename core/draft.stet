// Makes the first draft of an order, by giving each item a time from 0 to 1. It spreads each group
// by itself, so alike items may still end up side by side.

import random { Rng }
import ./grouping { Grouping }
import ./parts { Parts }

// The furthest that a member strays from even spacing, as a part of its group's step. Without this,
// groups of one size would take turns in the same order throughout.
const max_jitter = 0.2

// Returns a time for each item. Queued items are evenly spaced, and played ones are before 0.
pub fn draft_times(grouping: Grouping, parts: Parts, edit rng: Rng) -> List<F64> {
  var times = List.filled_by(parts.count, item => {
    if item < parts.played {
      return F64(item - parts.played) / F64(parts.count - parts.played)
    }

    if item >= parts.first_new { return rng.float() }
    (F64(item - parts.played) + 0.5) / F64(parts.first_new - parts.played)
  })

  // Subgroups go first. Their parent then gives its members new times but keeps them in the same
  // order, so an artist's albums take turns.
  members = grouping.members()
  for group in reverse 0..members.size {
    level = grouping.levels[group]
    path = grouping.paths[members[group][0]]
    parent_size = if level == 0 { parts.count } else { members[path[level - 1]].size }
    spread_group(
      members[group],
      jitter_for(members[group].size, parent_size),
      parts,
      edit times,
      edit rng,
    )
  }

  times
}

// The more of its parent a group fills, the less it can stray without passing its siblings and
// coming up twice in a row. One that fills half has no room at all.
fn jitter_for(size: Size, parent_size: Size) -> F64 {
  max_jitter * max(1.0 - 2.0 * F64(size) / F64(parent_size), 0.0)
}

// Gives a group's new members times that keep them away from its other members and from each other.
fn spread_group(members: [Size], jitter: F64, parts: Parts, edit times: [F64], edit rng: Rng) {
  played = members[..members.partition_point(item => item < parts.played)]
  new = members[members.partition_point(item => item < parts.first_new)..]
  queued = members[played.size..members.size - new.size]
  if new.is_empty() { return }

  // Slots stay half a step inside these fences, so they keep clear of a member that was just
  // played.
  step = 1.0 / F64(queued.size + new.size)
  low = if played.last() is some(last) { max(times[last], -step / 2.0) } else { -step / 2.0 }
  high = 1.0 + step / 2.0
  slots = if queued.is_empty() {
    start = low + step / 2.0
    even_slots(new.size, jitter, edit rng).map(slot => start + slot * (1.0 - start))
  } else {
    slots_between([low] + queued.map(item => times[item]) + [high], step)
  }

  move_to_slots(new.sorted_by(item => times[item]), slots, edit times)
}

// Spaces slots evenly in each hole between two fences, one for each whole step of its width. Each
// hole loses less than one slot by rounding down, which leaves enough for a group's new members.
fn slots_between(fences: [F64], step: F64) -> List<F64> {
  var slots = List<F64>()
  for i in 1..fences.size {
    width = fences[i] - fences[i - 1]
    count = (width / step).floor().to_int() else panic("a hole's width is finite")
    for n in 1..=count { slots.push(fences[i - 1] + width * F64(n) / F64(count + 1)) }
  }

  slots
}

// Moves each item to the nearest slot that leaves enough for the later ones. Both lists are in
// order of time. Staying near is what keeps the spacing that a subgroup has already been given.
fn move_to_slots(items: [Size], slots: [F64], edit times: [F64]) {
  var at = 0
  for rank, item in items {
    last_choice = slots.size - (items.size - rank)
    while at < last_choice and (slots[at] + slots[at + 1]) / 2.0 < times[item] { at += 1 }
    times[item] = slots[at]
    at += 1
  }
}

// Returns rising times, one in each of `count` equal steps, at about the same random offset in
// each.
fn even_slots(count: Size, jitter: F64, edit rng: Rng) -> List<F64> {
  offset = rng.float()
  List.filled_by(count, step => {
    strayed = offset + jitter * (2.0 * rng.float() - 1.0)
    (F64(step) + reflect(strayed)) / F64(count)
  })
}

// Folds a number that's just outside 0 to 1 back in. Clamping would favor the ends of the order.
fn reflect(x: F64) -> F64 {
  if x > 1.0 { 2.0 - x } else { x.abs() }
}
