// Uses new items to separate the alike neighbors in a queue that was edited, so as to leave the
// fewest that share one key, then the fewest that share two, and so on.
//
// A group overflows if it's too large to separate, and has a new member for every gap that has none
// beside it. The best orders fill each of those gaps with a member, and put every new outsider
// between two members. They differ only in how well they separate its subgroups. So just one level
// has to be looked at, which is the one inside the narrowest group that overflows, or else the top.
//
// There, each item can separate one pair, unless it's in that pair's group. So either the items or
// the pairs run out, or else all that are left of both are in one group, which is called crowded
// here. That one doesn't overflow, so it has free gaps enough for its other items.

part blocks

import random { Rng }
import ./cuts { choose_cuts, playing_run }
import ./grouping { Group, Grouping }
import ./lemmas { is_merge }
import ./numbers { are_below, move_to_front }
import ./pairing { largest_group, pair_up, propose_separators }
import ./parts { Parts }
import ./queue { Label, Queue, is_same_group, outside }
import ./runs { even_runs }

// Returns the longer queue, and the items that aren't in it yet. If there are any, then the longer
// queue has no collision that it could have avoided.
pub fn separate(
  grouping: Grouping,
  parts: Parts,
  draft: [F64],
  edit rng: Rng,
) -> (List<Size>, List<Size>) {
  proved require draft.size == parts.count and draft.size == grouping.paths.size
  claim never panics
  claim terminates
  claim is_merge(result.0 + result.1, parts, result.0.size)

  (queue, large) = queue_to_look_at(grouping, parts)
  even = even_runs(grouping, parts, draft, edit rng)
  (pairs, times) = if has_to_share(queue, large) {
    (pairs_for_sharing(grouping, queue, draft, edit rng), times_for_sharing(queue, draft, even))
  } else {
    (queue.pairs(), even)
  }

  (gaps, items, crowded) = match_up(grouping, queue, times, pairs, edit rng)
  var in_gap = List<Size?>.filled(queue.parts.first_new + 1, none)
  var left_over = queue.fill(edit in_gap, gaps, items)

  // The crowded group's other items can at least go where they add no collision.
  if crowded is some(group) {
    left_over = fill_free_gaps(queue, group, times, edit in_gap, left_over)
  }

  (longer_queue(queue, in_gap, left_over), left_over)
}

// Returns the queue at the level inside the narrowest group that overflows, or else at the top.
// Also returns the group at that level that's too large to separate, if there is one.
fn queue_to_look_at(grouping: Grouping, parts: Parts) -> (Queue, Group?) {
  proved require parts.count == grouping.paths.size
  claim result.0.parts == parts

  too_large = grouping.too_large(Size.of(parts.played - 1), parts.unplayed())
  for level, parent in reverse too_large {
    queue = Queue(grouping, parent, parts)
    if parent_overflows(queue) { return (queue, copy too_large.get(level + 1)) }
  }

  (Queue(grouping, none, parts), copy too_large.first())
}

fn parent_overflows(queue: Queue) -> Bool {
  free_gaps = queue.pairs().count(gap => queue.group_of_pair(gap) == outside)
  queue.new_items().count(item => queue.group_of(item) != outside) >= free_gaps
}

fn longer_queue(queue: Queue, in_gap: [Size?], left_over: [Size]) -> List<Size> {
  proved require queue.is_filling(in_gap) and queue.are_new(left_over)
  proved require every item in 0..queue.parts.count {
    in_gap.count_of(item) + left_over.count_of(item) == Int(item >= queue.parts.first_new)
  }

  claim is_merge(result + left_over, queue.parts, result.size)

  longer = queue.merged_with(in_gap)
  proof lemmas.joins_to_a_merge(longer, left_over, queue.parts)
  longer
}

// Chooses among the pairs that have these gaps. Lists the gaps of those to separate, and the new
// items with a separator for each of them first. Also returns the crowded group, if some pairs and
// some items are left.
fn match_up(
  grouping: Grouping,
  queue: Queue,
  times: [F64],
  take gaps: List<Size>,
  edit rng: Rng,
) -> (List<Size>, List<Size>, Label?) {
  proved require times.size == queue.groups.size and times.size == grouping.paths.size
  proved require every gap in gaps { queue.parts.played <= gap <= queue.parts.first_new }
  claim every gap in result.0 { queue.parts.played <= gap <= queue.parts.first_new }
  claim queue.are_new(result.1)
  claim every item in 0..queue.parts.count {
    result.1.count_of(item) == Int(item >= queue.parts.first_new)
  }

  var items = queue.new_items()
  chosen = choose_pairs(grouping, queue, times, edit gaps, edit items, edit rng)
  crowded = if chosen < min(gaps.size, items.size) {
    queue.group_of_pair(gaps[chosen])
  } else {
    none
  }

  gaps.truncate(chosen)
  untangle(queue, gaps, edit items)
  proof lemmas.has_each_once(items, queue.parts.first_new, queue.parts.count)
  (gaps, items, crowded)
}

// Brings forward as many pairs as can be separated, with an item proposed for each, and returns how
// many that is. Those that share the most keys have first claim, and the draft chooses among
// equals.
fn choose_pairs(
  grouping: Grouping,
  queue: Queue,
  times: [F64],
  edit gaps: [Size],
  edit items: [Size],
  edit rng: Rng,
) -> Size {
  proved require times.size == queue.groups.size and are_below(items, times.size)
  claim is_permutation(gaps, old gaps) and is_permutation(items, old items)
  claim result <= gaps.size

  var tally = Tally.new(queue, items)
  for rank in reverse Set.of(gaps.map(gap => rank_of(grouping, queue, gap))).keys().sorted() {
    invariant is_permutation(gaps, old gaps) and is_permutation(items, old items)
    invariant tally.chosen <= min(gaps.size, items.size) and tally.items == items.size

    from = tally.chosen
    to = from + move_to_front(edit gaps[from..], gap => {
      rank_of(grouping, queue, gap) == rank and tally.has_separator(queue.group_of_pair(gap))
    })

    propose_separators(grouping, queue, times, edit gaps[from..to], edit items[from..], edit rng)
    for at in from..to {
      invariant is_permutation(gaps, old gaps)
      invariant tally.chosen <= min(at, items.size) and tally.items == items.size

      group = queue.group_of_pair(gaps[at])
      if tally.has_separator(group) {
        gaps.swap(tally.chosen, at)
        tally.add(group)
      }
    }
  }

  tally.chosen
}

// A gap outside the parent ranks highest, since leaving it empty would cost the parent a collision.
fn rank_of(grouping: Grouping, queue: Queue, gap: Size) -> Size {
  if gap == 0 or queue.group_of_pair(gap) == outside { return Size.largest() }
  grouping.keys_shared(gap - 1, gap)
}

// Counts the pairs that have been chosen. They can all be separated, so long as they don't
// outnumber the new items, and those in each group don't outnumber the new items outside it.
type Tally {
  items: Size,
  chosen: Size = 0,
  taken: Map<Label?, Int> = Map(),  // For each group, its new items and its chosen pairs.
}

fn Tally.new(queue: Queue, items: [Size]) -> Tally {
  var tally = Tally { items: items.size }
  for item in items { tally.taken.increment(queue.group_of(item)) }
  tally
}

fn Tally.has_separator(self, group: Label?) -> Bool {
  max(@chosen, @taken.get(group) else 0) < @items
}

fn Tally.add(edit self, group: Label?) {
  require @has_separator(group)

  @chosen += 1
  @taken.increment(group)
}

// Puts a group's items in gaps that aren't next to a member. Returns those that are left over.
fn fill_free_gaps(
  queue: Queue,
  group: Label,
  times: [F64],
  edit in_gap: [Size?],
  take items: List<Size>,
) -> List<Size> {
  proved require times.size == queue.groups.size
    and queue.is_filling(in_gap)
    and queue.are_new(items)
  claim queue.is_filling(in_gap) and queue.are_new(result)
  claim every item in 0..queue.parts.count {
    in_gap.count_of(item) + result.count_of(item)
      == (old in_gap).count_of(item) + (old items).count_of(item)
  }

  var gaps = queue.gaps().filter(gap => queue.has_room(gap, group) and not queue.is_in_pair(gap))
  _ = pair_up(queue, times, edit gaps, edit items)
  queue.fill(edit in_gap, gaps, items)
}

// Reorders the items so that none is in the group of the gap at the same position.
fn untangle(queue: Queue, gaps: [Size], edit items: [Size]) {
  claim is_permutation(items, old items)

  // A swap with any position that lacks the group mends a clash. So those that wait are all of one
  // group, and the second lap is for any that the first couldn't mend.
  var clashes = List<Size>(), group: Label? = none
  for lap in 0..2 {
    for at in 0..items.size {
      here = queue.group_of(items[at])
      opposite = if at < gaps.size { queue.group_of_pair(gaps[at]) } else { none }
      if here != group and opposite != group and clashes.pop() is some(clash) {
        items.swap(at, clash)
      } else if lap == 0 and is_same_group(here, opposite) {
        clashes.push(at)
        group = here
      }
    }
  }
}
