// Proposes which new items should go in which of a queue's gaps, so that they stay spread out and
// near their drafted times. It only reorders the two lists, to put an item and its gap at the same
// position. The number of collisions doesn't depend on how well it does.

import random { Rng }
import ./grouping { Grouping }
import ./nearest { choose }
import ./numbers { are_below, move_to_front }
import ./queue { Label, Queue, is_same_group, outside }

// Proposes separators for the pairs that have these gaps. Some may be in their pair's own group.
// The items choose in three turns, each among the gaps that the turns before have left.
pub fn propose_separators(
  grouping: Grouping,
  queue: Queue,
  times: [F64],
  edit gaps: [Size],
  edit items: [Size],
  edit rng: Rng,
) {
  proved require times.size == queue.groups.size and are_below(items, times.size)
  claim is_permutation(gaps, old gaps) and is_permutation(items, old items)

  // First go the parent's outsiders that its pairs can't do without. They cut it into runs, and
  // would otherwise get the gaps that were left, however close together.
  var paired: Size = 0
  if queue.has_parent {
    needed = needed_outsiders(queue, times, gaps, edit items)
    paired = pair_up_group(queue, outside, times, edit gaps, edit items[..needed])
  }

  // Next goes the largest group, if it would compete for other groups' pairs.
  competing = competing_group(queue, gaps[paired..], items[paired..])
  paired += pair_up_group(queue, competing, times, edit gaps[paired..], edit items[paired..])

  // Without this step the search is too long for `stet add`.
  prove is_permutation(gaps, old gaps)

  // Last go the items that aren't in that group.
  others =
    move_to_front(edit items[paired..], item => not is_same_group(queue.group_of(item), competing))
  pair_up_willing(
    grouping,
    queue,
    times,
    edit gaps[paired..],
    edit items[paired..paired + others],
    edit rng,
  )
}

// Brings forward the parent's outsiders, with those nearest to a gap first. Returns how many of
// them the gaps need, on top of all the other items.
fn needed_outsiders(queue: Queue, times: [F64], gaps: [Size], edit items: [Size]) -> Size {
  proved require are_below(items, times.size)
  claim is_permutation(items, old items) and result <= items.size

  places = gaps.sorted().map(gap => queue.time_of(gap, times))
  items.sort_by(item => distance_to(places, times[item]))
  outsiders = move_to_front(edit items, item => queue.group_of(item) == outside)
  (gaps.size - (items.size - outsiders)).clamp(0, outsiders)
}

// Returns the largest group, unless there are items to spare, and enough that aren't in it to
// separate all of its pairs.
fn competing_group(queue: Queue, gaps: [Size], items: [Size]) -> Label? {
  (largest, size) = largest_group(queue, gaps, items)
  if size > items.size or gaps.size >= items.size { largest } else { none }
}

// Pairs a group's items with gaps that aren't its own. Returns how many pairs that is.
fn pair_up_group(
  queue: Queue,
  group: Label?,
  times: [F64],
  edit gaps: [Size],
  edit items: [Size],
) -> Size {
  proved require are_below(items, times.size)
  claim is_permutation(gaps, old gaps) and is_permutation(items, old items)
  claim result <= min(gaps.size, items.size)

  if group is none { return 0 }

  usable = move_to_front(edit gaps, gap => queue.group_of_pair(gap) != group)
  members = move_to_front(edit items, item => queue.group_of(item) == group)
  pair_up(queue, times, edit gaps[..usable], edit items[..members])
}

// Pairs the gaps with the items that are most willing to move to them.
fn pair_up_willing(
  grouping: Grouping,
  queue: Queue,
  times: [F64],
  edit gaps: [Size],
  edit items: [Size],
  edit rng: Rng,
) {
  proved require are_below(items, times.size)
  claim is_permutation(gaps, old gaps) and is_permutation(items, old items)

  willing = most_willing(grouping, queue, times, gaps, edit items)
  paired = pair_up(queue, times, edit gaps, edit items[..willing])

  // These stand in for any that clash, so they mustn't all come from the start of the queue.
  rng.shuffle(edit gaps[paired..])
  rng.shuffle(edit items[paired..])
}

// Returns the group of new items that has the most items and pairs together, and that number.
pub fn largest_group(queue: Queue, gaps: [Size], items: [Size]) -> (Label?, Int) {
  pairs = gaps.filter_map(gap => queue.group_of_pair(gap)).sorted()
  var largest: Label? = none, most = 0
  new = items.filter_map(item => queue.group_of(item)).sorted()
  for group in new {
    size = copies_in(new, group) + copies_in(pairs, group)
    if size > most {
      largest = group
      most = size
    }
  }

  (largest, most)
}

fn copies_in(sorted: [Label], group: Label) -> Int {
  sorted.partition_point(other => other <= group) - sorted.partition_point(other => other < group)
}

// Brings forward the items that are within about half of their group's step of a gap, or are its
// only member, and enough others to fill the gaps. The groups share those others. Returns how many
// that is.
fn most_willing(
  grouping: Grouping,
  queue: Queue,
  times: [F64],
  gaps: [Size],
  edit items: [Size],
) -> Size {
  proved require are_below(items, times.size)
  claim is_permutation(items, old items) and result <= items.size

  if items.size <= gaps.size { return items.size }

  places = gaps.sorted().map(gap => queue.time_of(gap, times))
  groups = queue.groups[queue.parts.played..].filter_map(group => group).sorted()
  distances = times.map(time => distance_to(places, time))
  willing = Set.of(items.filter(item => {
    group = queue.group_of(item) else return true

    // The parent's outsiders are needed to cut it into even runs.
    group != outside and distances[item] * (F64(copies_in(groups, group)) - 1.0) <= 0.5
  }))

  items.sort_by(item => distances[item])
  if willing.size < gaps.size {
    // Wider groups go last, so that their shares count most.
    for level in reverse 0..grouping.depth() {
      take_turns(edit items, item => grouping.group_at(item, level))
    }

    take_turns(edit items, item => queue.group_of(item))
  }

  max(gaps.size, move_to_front(edit items, item => willing.has(item)))
}

// Reorders items so that every group gives one, and then each gives more at a rate that suits its
// number of them. A group's own items keep their order.
fn take_turns(edit items: [Size], group_of: pure fn(Size) -> Label?) {
  claim is_permutation(items, old items)

  var turns = Map<Size, F64>()
  for group, members in items.group_by(item => group_of(item)) {
    if group is none { continue }
    for i, item in members { turns[item] = F64(i) / F64(members.size) }
  }

  // An item that's in no group goes with the first of each.
  items.sort_by(item => turns.get(item) else 0.0)
}

fn distance_to(places: [F64], time: F64) -> F64 {
  next = places.partition_point(place => place < time)
  before = if next > 0 { time - places[next - 1] } else { F64.infinity() }
  if next < places.size { min(before, places[next] - time) } else { before }
}

// Gives each entry of the shorter list a partner in the longer one. Returns how many pairs that is.
pub fn pair_up(queue: Queue, times: [F64], edit gaps: [Size], edit items: [Size]) -> Size {
  proved require are_below(items, times.size)
  claim is_permutation(gaps, old gaps) and is_permutation(items, old items)
  claim result == min(gaps.size, items.size)

  gaps.sort()
  items.sort_by(item => times[item])
  places = gaps.map(gap => queue.time_of(gap, times))
  drafted = items.map(item => times[item])

  // Squeezing could only bring a single item nearer to its like, or make the parent's runs uneven.
  is_single = items.size == 1 and queue.has_old_member(queue.group_of(items[0]))
  are_outsiders = items.all(item => queue.group_of(item) == outside)
  if items.size <= gaps.size and (is_single or are_outsiders) {
    choose(edit gaps, places, drafted)
  } else if items.size <= gaps.size {
    choose(edit gaps, places, squeezed(drafted, places))
  } else {
    choose(edit items, drafted, places)
  }

  min(gaps.size, items.size)
}

// Scales drafted times to fit from the first place to the last, so they don't pile up at the ends.
fn squeezed(drafted: [F64], places: [F64]) -> List<F64> {
  claim result.size == drafted.size

  if drafted.is_empty() or places.size < 2 { return drafted.list() }

  first = places[0]
  last = places[places.size - 1]

  // The draft may have left out a part of the queue, where the items' own group is.
  step = 1.0 / F64(drafted.size)
  from = min(first, max(drafted[0] - step, 0.0))
  to = max(last, min(drafted[drafted.size - 1] + step, 1.0))
  drafted.map(time => first + (time - from) / (to - from) * (last - first))
}
