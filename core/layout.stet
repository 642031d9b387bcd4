// Lays out a draft again, so that each group that's too large to separate has even runs. The widest
// is cut first: its outsiders make the runs, and its members are dealt to those. Then each run is
// cut in the same way for the next group. runs.stet explains the terms.

part want, subgroups

import random { Rng }
import ./cuts { Place, choose_cuts, playing_run }
import ./deal { Height, Ties, deal }
import ./grouping { Group, Grouping }
import ./numbers { are_below, numbers_below }
import ./parts { Parts }
import ./repair { repair }

data Entry {
  item: Size,
  depth: Size,  // How many of the layout's groups it's in.
  time: F64,
  is_queued: Bool,
}

// The run that's playing.
data Lead { size: Size = 0, depth: Size = 0 }  // `depth` is that of the last played item.

pub type Layout {
  entries: List<Entry>,
  previous: Size?,  // The last played item.
  leads: List<Lead>,  // One for each group, from the widest to the narrowest.
  too_large: Size,  // How many of those groups are. If there's one more, it's the tight subgroup.
  pub readonly count: Size,  // How many items there are, in the layout or not.
}
  claim has_items_below(@entries, @count)
    and if @previous is some(item) { item < @count } else { true }
  claim @too_large <= @leads.size

// Returns none if no group is too large to separate, or there's nothing to cut one with. The items
// below `first_new` keep their order.
pub fn Layout.of(
  grouping: Grouping,
  played: [Size],
  items: [Size],
  first_new: Size,
  times: [F64],
) -> Layout? {
  proved require times.size == grouping.paths.size
  proved require every item in played { item < times.size }
  proved require every item in items { item < times.size }
  claim if result is some(layout) { layout.count == times.size }

  var groups = grouping.too_large(played.last(), items)
  too_large = groups.size
  narrowest = try groups.last()
  members = items.filter(item => grouping.is_in(item, narrowest))
  if members.size == items.size { return none }

  new = members.filter(item => item >= first_new)
  if grouping.too_large(played.last(), new).get(too_large) is some(group) { groups.push(group) }

  entries = items.map(item => Entry {
    item,
    depth: depth_of(grouping, groups, item),
    time: times[item],
    is_queued: item < first_new,
  })

  Layout {
    entries: entries.sorted_by(entry => entry.time),
    previous: copy played.last(),
    leads: leads_of(grouping, groups, played),
    too_large,
    count: times.size,
  }
}

fn leads_of(grouping: Grouping, groups: [Group], played: [Size]) -> List<Lead> {
  proved require are_below(played, grouping.paths.size)
  claim result.size == groups.size

  depth = if played.last() is some(last) { depth_of(grouping, groups, last) } else { 0 }
  List.filled_by(groups.size, level => {
    // `is_in` would leave a guard that `stet add` can't prove.
    size = playing_run(played, item => grouping.group_at(item, level) == groups[level])
    Lead { size, depth }
  })
}

fn depth_of(grouping: Grouping, groups: [Group], item: Size) -> Size {
  proved require item < grouping.paths.size

  grouping.paths[item].common_prefix(groups).size
}

fn Layout.has_tight_subgroup(self) -> Bool { @leads.size > @too_large }

// Moves any of the new items, to make each too large group's runs even.
pub fn Layout.even_out(edit self, grouping: Grouping, edit rng: Rng) {
  proved require @count == grouping.paths.size
  claim @count == old @count

  for level in 0..@leads.size { @cut_all(grouping, level, moves_members: true, edit rng) }

  if @entries.any(entry => entry.is_queued and entry.depth >= @too_large) {
    @avoid_queued(grouping)
  } else if not @has_tight_subgroup() {
    @part_subgroups(grouping)
  }
}

// Moves just the new items that are between two members of a too large group. They go between the
// two that share the most keys, so this never adds a collision.
pub fn Layout.recut(edit self, grouping: Grouping, edit rng: Rng) {
  claim @count == old @count

  for level in 0..@too_large { @cut_all(grouping, level, moves_members: false, edit rng) }
}

fn Layout.cut_all(edit self, grouping: Grouping, level: Size, moves_members: Bool, edit rng: Rng) {
  proved require level < @leads.size
  claim @count == old @count and @leads == old @leads and @too_large == old @too_large

  var entries = List<Entry>()
  for stretch in @entries.chunks_by(entry => entry.depth >= level) {
    if stretch.any(entry => entry.depth < level) {
      entries.extend(stretch)
      continue
    }

    lead = if entries.is_empty() { @leads[level] } else { Lead {} }
    moves = List.filled_by(stretch.size, i => {
      not stretch[i].is_queued and (moves_members or is_cut(stretch, i, level, lead))
    })

    entries.append(@cut(grouping, stretch, moves, level, lead, edit rng))
  }

  @entries = entries
}

// Whether an entry is an outsider between two members of the group at this level.
fn is_cut(stretch: [Entry], i: Size, level: Size, lead: Lead) -> Bool {
  before = stretch.get(i - 1)?.depth else lead.depth
  before > level and stretch.get(i)?.depth == level and (stretch.get(i + 1)?.depth else 0) > level
}

// Cuts one run of a group's parent into runs of the group. `moves` says which entries may move.
fn Layout.cut(
  self,
  grouping: Grouping,
  stretch: [Entry],
  moves: [Bool],
  level: Size,
  lead: Lead,
  edit rng: Rng,
) -> List<Entry> {
  proved require moves.size == stretch.size and has_items_below(stretch, @count)
  claim has_items_below(result, @count)

  var fixed = List<Entry>()
  for i, entry in stretch {
    if not moves[i] { fixed.push(entry) }
  }

  (cuts, cut_times) = moving_at(stretch, moves, level)
  gaps = choose_cuts(
    @gap_ranks(grouping, fixed, level, lead),
    lead.size,
    cut_times,
    :near_draft,
    edit rng,
  )
  prove has_items_below(fixed, @count) and has_items_below(cuts, @count)
  frame = with_cuts(fixed, cuts, gaps)
  var runs = split_runs(frame, level)
  ties: Ties = if fixed.is_empty() { :at_random } else { :near_draft }
  for depth in level + 1..=@leads.size {
    invariant every run in runs { run.is_below(@count) }

    (new, drafted) = moving_at(stretch, moves, depth)
    wants = @wants_of(runs, lead, level, depth)
    bins = deal_to_runs(drafted, runs, wants, lead.size + stretch.size, ties, edit rng)
    for i, bin in bins {
      runs[bin].members.push(new[i])
      runs[bin].has_new = true
    }
  }

  span = (stretch.last()?.time else 0.0) - (stretch.first()?.time else 0.0)
  joined(runs, span / F64(fixed.size))
}

data Run {
  members: List<Entry>,
  outsider: Entry?,       // The one that ends it.
  has_new: Bool = false,  // Whether members have been dealt to it, so that it's out of order.
}

fn split_runs(entries: [Entry], level: Size) -> List<Run> {
  claim every count: Int {
    if has_items_below(entries, count) {
      every run in result { run.is_below(count) }
    }
  }

  var runs = List<Run>(), members = List<Entry>()
  for entry in entries {
    if entry.depth > level {
      members.push(entry)
    } else {
      runs.push(Run { members: replace(edit members, []), outsider: entry })
    }
  }

  runs.push(Run { members, outsider: none })
  runs
}

// `step` is the usual time from one queued entry to the next.
fn joined(runs: [Run], step: F64) -> List<Entry> {
  claim every count: Int {
    if every run in runs { run.is_below(count) } { has_items_below(result, count) }
  }

  var entries = List<Entry>()
  for run in runs {
    if run.has_new {
      entries.append(in_order(run.members, step))
    } else {
      entries.extend(run.members)
    }

    if run.outsider is some(entry) { entries.push(entry) }
  }

  entries
}

// Returns the entries of one depth that may move, and how far through the stretch each is.
fn moving_at(stretch: [Entry], moves: [Bool], depth: Size) -> (List<Entry>, List<F64>) {
  proved require moves.size == stretch.size
  claim result.0.size == result.1.size
  claim every count: Int {
    if has_items_below(stretch, count) { has_items_below(result.0, count) }
  }

  var entries = List<Entry>(), parts = List<F64>()
  for i, entry in stretch {
    if not moves[i] or entry.depth != depth { continue }
    entries.push(entry)
    parts.push((F64(i) + 0.5) / F64(stretch.size))
  }

  (entries, parts)
}

// Ranks each gap between two members by how many keys they share. The other gaps rank 0.
fn Layout.gap_ranks(
  self,
  grouping: Grouping,
  fixed: [Entry],
  level: Size,
  lead: Lead,
) -> List<Size> {
  members = fixed.map(entry => if entry.depth > level { entry.item } else { none })
  List.filled_by(fixed.size + 1, gap => {
    before = if gap > 0 { members[gap - 1] } else if lead.depth > level { @previous } else { none }
    after = if gap < members.size { members[gap] } else { none }
    grouping.keys_shared(before else return 0, after else return 0)
  })
}

// Puts each cut before the fixed entry that its gap gives the position of.
fn with_cuts(fixed: [Entry], cuts: [Entry], gaps: [Place]) -> List<Entry> {
  claim every count: Int {
    if has_items_below(fixed, count) and has_items_below(cuts, count) {
      has_items_below(result, count)
    }
  }

  var entries = List<Entry>(), done: Size = 0
  for i, entry in fixed {
    while done < min(cuts.size, gaps.size) and gaps[done] <= i {
      decreases cuts.size - done

      entries.push(cuts[done])
      done += 1
    }

    entries.push(entry)
  }

  entries + cuts[done..]
}

// Sorts a run by time. New entries may have come from far away, so their times are first scaled to
// lie within half a step of the queued ones'.
fn in_order(take run: List<Entry>, step: F64) -> List<Entry> {
  claim every count: Int {
    if has_items_below(old run, count) { has_items_below(result, count) }
  }

  queued = run.filter(entry => entry.is_queued).map(entry => entry.time)
  if queued.first() is some(first) and queued.last() is some(last) {
    (start, end) = (first - step / 2.0, last + step / 2.0)
    var from = start, to = end
    for entry in run { (from, to) = (min(from, entry.time), max(to, entry.time)) }
    for edit entry in run {
      if not entry.is_queued {
        entry.time = start + (entry.time - from) / (to - from) * (end - start)
      }
    }
  }

  run.sorted_by(entry => entry.time)
}

// Reorders the items of each depth among their places, so that those in the first `count` places
// pass a test, if enough do.
pub fn Layout.put_first(edit self, count: Size, passes: pure fn(Size) -> Bool) {
  claim @count == old @count

  for depth in 0..=@leads.size {
    places = @places_of(depth)
    items = places.map(place => @entries[place].item)
    first =
      Set.of(items.filter(item => passes(item)).first_items(places.count(place => place < count)))
    for i, item in items.sorted_by(item => not first.has(item)) { @entries[places[i]].item = item }
  }
}

fn Layout.places_of(self, depth: Size) -> List<Size> {
  claim every place in result { place < @entries.size }

  numbers_below(@entries.size).filter(place => @entries[place].depth == depth)
}

pub fn Layout.items(self) -> List<Size> {
  claim every item in result { item < @count }

  @entries.map(entry => entry.item)
}

// The rest of this file is only for proofs.

spec fn has_items_below(entries: [Entry], count: Int) -> Bool {
  every entry in entries { entry.item < count }
}

spec fn Run.is_below(self, count: Int) -> Bool {
  has_items_below(@members, count)
    and if @outsider is some(entry) { entry.item < count } else { true }
}
