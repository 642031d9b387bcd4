// Makes the first draft of an order, by giving each item a time from 0 to 1. It spreads each group
// by itself, so alike items may still end up side by side.

import random { Rng }
import ./grouping { Grouping }
import ./parts { Parts }

// The furthest that a member strays from even spacing, as a part of its group's step. Without this,
// groups of one size would take turns in the same order throughout.
pub const max_jitter = 0.2

// Returns a time for each item. Queued items are evenly spaced, and played ones are before 0.
//
// Where a group has more spaces than new members, they take random ones, or the widest if `evenly`
// is set.
pub fn draft_times(
  grouping: Grouping,
  parts: Parts,
  edit rng: Rng,
  evenly: Bool = false,
) -> List<F64> {
  require parts.count == grouping.paths.size
  claim result.size == parts.count

  var times = List.filled(parts.count, 0.0)
  for item in 0..parts.count {
    invariant every i in 0..min(item, parts.first_new) { is_in_range(times[i], i, parts) }

    times[item] = if item < parts.first_new { fixed_time(item, parts) } else { rng.float() }
  }

  members = grouping.members()
  if evenly { spread_new_members(members, parts, edit times) }

  // Subgroups go first. Their parent then gives its members new times but keeps them in the same
  // order, so an artist's albums take turns.
  for group in reverse 0..members.size {
    level = grouping.levels[group]
    path = grouping.paths[members[group][0]]
    parent_size = if level == 0 { parts.count } else { members[path[level - 1]].size }
    spread_group(
      members[group],
      jitter_for(members[group].size, parent_size),
      parts,
      edit times,
      edit rng,
    )
  }

  times
}

// Starts each group's new members off in the widest holes between its queued ones.
fn spread_new_members(members: [List<Size>], parts: Parts, edit times: [F64]) {
  proved require every items in members {
    every item in items { item < times.size }
  }

  proved require times.size == parts.count and has_fixed_times(times, parts)
  claim has_fixed_times(times, parts)

  for group in reverse 0..members.size {
    items = members[group]
    new = items.filter(item => item >= parts.first_new)
    queued = items.filter(item => parts.played <= item < parts.first_new)
    if new.is_empty() or queued.is_empty() { continue }

    edge = 0.5 / F64(queued.size + new.size)
    var slots = widest_slots([-edge] + queued.map(item => times[item]) + [1.0 + edge], new.size)
    slots.grow_to(new.size, 1.0)
    move_to_slots(new.sorted_by(item => times[item]), slots, edit times)
  }
}

// Returns about `count` slots between the fences, with the longest step that leaves room for them.
fn widest_slots(fences: [F64], count: Size) -> List<F64> {
  var step = 0.0, too_long = 4.0
  for _ in 0..40 {
    middle = (step + too_long) / 2.0
    var room = 0.0
    for i in 1..fences.size { room += ((fences[i] - fences[i - 1]) / middle).floor() }
    if room >= F64(count) { step = middle } else { too_long = middle }
  }

  var slots = List<F64>()
  for i in 1..fences.size {
    width = fences[i] - fences[i - 1]
    here = (width / step).floor()
    for n in 0..count {
      if F64(n) >= here { break }
      slots.push(fences[i - 1] + width * F64(n + 1) / (here + 1.0))
    }
  }

  slots
}

fn fixed_time(item: Size, parts: Parts) -> F64 {
  require item < parts.first_new
  claim is_in_range(result, item, parts)

  if item < parts.played {
    return F64(item - parts.played) / F64(parts.count - parts.played)
  }

  rank = F64(item - parts.played)
  queue_size = F64(parts.first_new - parts.played)
  prove 0.0 <= rank <= 1e17 and 1.0 <= queue_size <= 1e17
  prove rank <= queue_size
  (rank + 0.5) / queue_size
}

// The more of its parent a group fills, the less it can stray without passing its siblings and
// coming up twice in a row. One that fills half has no room at all.
pub fn jitter_for(size: Size, parent_size: Size) -> F64 {
  max_jitter * max(1.0 - 2.0 * F64(size) / F64(parent_size), 0.0)
}

// Gives a group's new members times that keep them away from its other members and from each other.
fn spread_group(members: [Size], jitter: F64, parts: Parts, edit times: [F64], edit rng: Rng) {
  proved require every item in members { item < times.size }
  proved require every j in 0..members.size {
    every i in 0..j { members[i] < members[j] }
  }

  proved require times.size == parts.count and has_fixed_times(times, parts)
  claim has_fixed_times(times, parts)

  played = members[..members.partition_point(item => item < parts.played)]
  unplayed = members[played.size..]
  queued = unplayed[..unplayed.partition_point(item => item < parts.first_new)]
  new = unplayed[queued.size..]
  prove every item in played { item < parts.played }
  prove every item in queued { parts.played <= item < parts.first_new }
  prove every item in new { parts.first_new <= item < times.size }
  if new.is_empty() { return }

  // Slots stay half a step inside these fences, so they keep clear of a member that was just
  // played.
  step = 1.0 / F64(queued.size + new.size)
  low = if played.last() is some(last) { max(times[last], -step / 2.0) } else { -step / 2.0 }
  high = 1.0 + step / 2.0
  prove 1e-18 <= step <= 2.0
  prove -2.0 <= low <= 2.0
  prove -3.0 <= high <= 3.0
  var slots = if queued.is_empty() {
    start = low + step / 2.0
    even_slots(new.size, jitter, edit rng).map(slot => start + slot * (1.0 - start))
  } else {
    slots_between([low] + queued.map(item => times[item]) + [high], step)
  }

  // There are enough already, unless rounding errors add up to half a step. That would take far
  // more items than memory holds, and would then only send one of them to the end.
  slots.grow_to(new.size, F64.infinity())
  move_to_slots(new.sorted_by(item => times[item]), slots, edit times)
}

// Spaces slots evenly in each hole between two fences, one for each whole step of its width. Each
// hole loses less than one slot by rounding down, which leaves enough for a group's new members.
fn slots_between(fences: [F64], step: F64) -> List<F64> {
  proved require 1e-18 <= step <= 2.0 and every fence in fences { -3.0 <= fence <= 3.0 }

  var slots = List<F64>()
  for i in 1..fences.size {
    width = fences[i] - fences[i - 1]
    count = (width / step).floor().to_int() else never
    for n in 1..=count { slots.push(fences[i - 1] + width * F64(n) / F64(count + 1)) }
  }

  slots
}

// Moves each item to the nearest slot that leaves enough for the later ones. Both lists are in
// order of time. Staying near is what keeps the spacing that a subgroup has already been given.
fn move_to_slots(items: [Size], slots: [F64], edit times: [F64]) {
  proved require items.size <= slots.size and every item in items { item < times.size }
  claim every item in 0..times.size { items.has(item) or identical(times[item], (old times)[item]) }

  var at = 0
  for rank, item in items {
    last_choice = slots.size - (items.size - rank)
    while at < last_choice and (slots[at] + slots[at + 1]) / 2.0 < times[item] { at += 1 }
    times[item] = slots[at]
    at += 1
  }
}

// Returns rising times, one in each of `count` equal steps, at about the same random offset in
// each. `least` is the smallest offset, as a part of a step.
pub fn even_slots(count: Size, jitter: F64, edit rng: Rng, least: F64 = 0.0) -> List<F64> {
  offset = rng.float()
  List.filled_by(count, step => {
    strayed = offset + jitter * (2.0 * rng.float() - 1.0)
    (F64(step) + least + (1.0 - least) * reflect(strayed)) / F64(count)
  })
}

// Folds a number that's just outside 0 to 1 back in. Clamping would favor the ends of the order.
fn reflect(x: F64) -> F64 {
  if x > 1.0 { 2.0 - x } else { x.abs() }
}

// The rest of this file is only for proofs.

// Whether the played and queued items have times that can serve as fences.
spec fn has_fixed_times(times: [F64], parts: Parts) -> Bool {
  every item in 0..min(parts.first_new, times.size) { is_in_range(times[item], item, parts) }
}

spec fn is_in_range(time: F64, item: Int, parts: Parts) -> Bool {
  if item >= parts.played { return 0.0 <= time <= 2.0 }
  parts.played == parts.count or -1e18 <= time <= 0.0
}
