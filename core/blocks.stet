// Shares the new items between a group that's too large to separate and the queue's other blocks,
// so that the longest run is as short as it can be, whichever group it's in. runs.stet says how
// this fits in.

part of separate

// Whether there's a `large` group, and it's left open how many of the other groups' pairs get a
// separator. It isn't if the large group's own new members are enough for them all, since those can
// separate no others.
fn has_to_share(queue: Queue, large: Group?) -> Bool {
  group = large else return false
  others = queue.pairs().filter(gap => queue.group_of_pair(gap) != group)
  others.any(gap => queue.group_of_pair(gap) != outside)
    and others.size > queue.new_items().count(item => queue.group_of(item) == group)
}

// Evening out the large group's runs put nearly all of the new items among its members. That's
// right for the parent's outsiders, whose runs come first. But the others have every block to
// spread over, so they go back to their times in the draft.
fn times_for_sharing(queue: Queue, draft: [F64], even: [F64]) -> List<F64> {
  proved require draft.size == queue.groups.size and even.size == draft.size
  claim result.size == draft.size

  List.filled_by(draft.size, item => {
    is_new = item >= queue.parts.first_new
    if is_new and queue.group_of(item) != outside { draft[item] } else { even[item] }
  })
}

// Lists the gaps of just those pairs that should be separated, which is one for each new item.
fn pairs_for_sharing(grouping: Grouping, queue: Queue, draft: [F64], edit rng: Rng) -> List<Size> {
  proved require draft.size == queue.groups.size
  claim never panics
  claim terminates
  claim every gap in result { queue.parts.played <= gap <= queue.parts.first_new }

  cuts = choose_shared_cuts(grouping, queue, draft, edit rng)
  queue.pairs().filter(gap => cuts.has(gap))
}

// Chooses a pair for every new item to separate, and returns their gaps.
fn choose_shared_cuts(grouping: Grouping, queue: Queue, draft: [F64], edit rng: Rng) -> Set<Int> {
  proved require draft.size == queue.groups.size

  items = queue.new_items()
  cuts = cuts_among(grouping, queue, _ => true, items.map(item => draft[item]), edit rng)
  (largest, size) = largest_group(queue, queue.pairs().filter(gap => cuts.has(gap)), items)
  if size <= items.size { return cuts }

  // That group got more cuts than there are items outside it, which only one can. So it takes all
  // of those, and its own items cut the others.
  own = items.filter(item => queue.group_of(item) == largest).map(item => draft[item])
  others = items.filter(item => queue.group_of(item) != largest).map(item => draft[item])
  inside = cuts_among(grouping, queue, group => group == largest, others, edit rng)
  inside.union(cuts_among(grouping, queue, group => group != largest, own, edit rng))
}

// Returns a gap for each drafted time, in the runs of the groups that are `to_cut`.
fn cuts_among(
  grouping: Grouping,
  queue: Queue,
  to_cut: pure fn(Label?) -> Bool,
  drafted: [F64],
  edit rng: Rng,
) -> Set<Int> {
  ranks = queue.gaps().map(gap => {
    is_offered = queue.is_in_pair(gap) and to_cut(queue.group_of_pair(gap))
    if is_offered { rank_of(grouping, queue, gap) } else { 0 }
  })

  playing = queue.around(queue.parts.played).0
  lead = playing_run(queue.groups[..queue.parts.played], group => is_same_group(group, playing))

  // One new group's draft is so even that it would break a tie the same way for every seed.
  cuts = choose_cuts(ranks, lead, drafted.sorted(), :at_random, edit rng)
  Set.of(cuts.map(cut => cut + queue.parts.played))
}
