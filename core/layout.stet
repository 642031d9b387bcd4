// Lays out a draft again, so that each group that's too large to separate has even runs.
//
// Such groups lie one inside another, and the widest is cut first. Its outsiders make the runs, and
// its members are dealt to those. Then each run is cut in the same way for the next group.
//
// The narrowest may have a subgroup that needs every other place in it. That one limits how long
// each run can be, so it's dealt too, as a last group whose runs have one member at most.

import random { Rng }
import ./deal { Level, deal }
import ./grouping { Group, Grouping, group_by_keys }
import ./parts { Parts }
import ./repair { repair }

data Entry {
  item: Size,
  depth: Size,  // How many of the layout's groups it's in.
  time: F64,
}

// The run that the played part ends in.
data Lead { size: Size = 0, depth: Size = 0 }  // `depth` is that of the last played item.

pub type Layout {
  entries: List<Entry>,
  previous: Size?,    // The last played item.
  leads: List<Lead>,  // One for each group, from the widest to the narrowest.
  too_large: Size,    // How many of those groups are. That's all of them, or all but the last.
}

// Returns none if no group is too large to separate, or there's nothing to cut one with.
pub fn Layout.of(grouping: Grouping, played: [Size], items: [Size], times: [F64]) -> Layout? {
  proved require times.size == grouping.paths.size
  proved require every item in played + items { item < times.size }

  var groups = grouping.too_large(played.last(), items)
  too_large = groups.size
  narrowest = try groups.last()
  members = items.filter(item => grouping.is_in(item, narrowest))
  if members.size == items.size { return none }

  if grouping.too_large(played.last(), members).get(too_large) is some(group) { groups.push(group) }

  entries =
    items.map(item => Entry { item, depth: depth_of(grouping, groups, item), time: times[item] })
  leads = groups.map(group => {
    before = played.find_last_where(item => not grouping.is_in(item, group)) else -1
    depth = if played.last() is some(last) { depth_of(grouping, groups, last) } else { 0 }
    Lead { size: played.size - 1 - before, depth }
  })

  Layout {
    entries: entries.sorted_by(entry => entry.time),
    previous: copy played.last(),
    leads,
    too_large,
  }
}

fn depth_of(grouping: Grouping, groups: [Group], item: Size) -> Size {
  proved require item < grouping.paths.size

  grouping.paths[item].common_prefix(groups).size
}

pub fn Layout.even_out(edit self, grouping: Grouping, edit rng: Rng) {
  for level, lead in copy @leads {
    var entries = List<Entry>()
    for stretch in @entries.chunks_by(entry => entry.depth >= level) {
      if stretch.any(entry => entry.depth < level) {
        entries.extend(stretch)
      } else {
        entries.append(
          @cut(stretch, level, if entries.is_empty() { lead } else { Lead {} }, edit rng)
        )
      }
    }

    @entries = entries
  }

  if @leads.size == @too_large { @part_subgroups(grouping) }
}

// Cuts one run of a group's parent into runs of the group.
fn Layout.cut(self, stretch: [Entry], level: Size, lead: Lead, edit rng: Rng) -> List<Entry> {
  cuts = stretch.filter(entry => entry.depth == level)
  var runs = List.filled(cuts.size + 1, List<Entry>())
  for depth in level + 1..=@leads.size {
    var new = List<Entry>(), drafted = List<F64>()
    for i, entry in stretch {
      if entry.depth != depth { continue }
      new.push(entry)
      drafted.push((F64(i) + 0.5) / F64(stretch.size))
    }

    wants = List.filled_by(runs.size, i => {
      is_between = (i > 0 or lead.depth >= level) and i + 1 < runs.size
      @want_of(runs[i], if i == 0 { lead } else { Lead {} }, level, depth, is_between)
    })

    full = lead.size + stretch.size
    bins = deal(drafted, centers_of(runs), 6 * full + 6, (i, at) => wants[i].share(at), edit rng)
    for i, bin in bins { runs[bin].push(new[i]) }
  }

  var entries = List<Entry>()
  for i, run in runs {
    entries.append(run.sorted_by(entry => entry.time))
    if cuts.get(i) is some(cut) { entries.push(cut) }
  }

  entries
}

// Returns the middle of each run, from 0 to 1.
fn centers_of(runs: [List<Entry>]) -> List<F64> {
  var centers = List<F64>(), total = 0.0
  for run in runs {
    centers.push(total + (F64(run.size) + 1.0) / 2.0)
    total += F64(run.size) + 1.0
  }

  centers.map(center => center / total)
}

type Amount = Int where -(1 << 59) <= it <= 1 << 59

// How many entries of one depth a run takes, as all of the runs are filled to a level.
data Want {
  length: Amount,  // How long the run counts as, without any.
  cost: Int = 1,   // How much longer each one makes it.
  least: Amount = 0,
  most: Amount = 1 << 59,
} where 1 <= cost <= 2

fn Want.share(self, level: Level) -> Int { min(max((level - @length) / @cost, @least), @most) }

fn Layout.want_of(
  self,
  run: [Entry],
  lead: Lead,
  level: Size,
  depth: Size,
  is_between: Bool,
) -> Want {
  length = lead.size + run.size
  deepest = @leads.size

  // The narrowest too large group needs a member at each end of the run, and between its outsiders.
  outsiders = run.count(entry => entry.depth < @too_large)
  members = run.size - outsiders
  missing = outsiders + 1 - members - Int(lead.depth >= @too_large)
  if depth < @too_large { return Want { length: length + missing, cost: 2 } }
  if deepest == @too_large { return Want { length, least: missing } }

  // Its subgroup has room for one between each two others, and they need one if they're both
  // members.
  room = run.size + 1 - Int(lead.depth == deepest)
  if depth < deepest { return Want { length: length + room, cost: 2 } }
  if level == @too_large { return Want { length, least: Int(is_between), most: room } }

  crowding = members + Int(lead.depth == @too_large) - 1 - outsiders
  Want { length, least: max(missing, crowding), most: room }
}

// Reorders the items of each depth among their places, so that those in the first `count` places
// pass a test, if enough do.
pub fn Layout.put_first(edit self, count: Size, passes: pure fn(Size) -> Bool) {
  for depth in 0..=@leads.size {
    places = @places_of(depth)
    items = places.map(place => @entries[place].item)
    first =
      Set.of(items.filter(item => passes(item)).first_items(places.count(place => place < count)))
    for i, item in items.sorted_by(item => not first.has(item)) { @entries[places[i]].item = item }
  }
}

// Reorders the narrowest group's members among their places, as though nothing came between them.
// If no subgroup needs every other place, then none collides, wherever the cuts are.
fn Layout.part_subgroups(edit self, grouping: Grouping) {
  places = @places_of(@too_large)
  var items = places.map(place => @entries[place].item)
  if @previous is some(item) { items.insert(0, item) }
  played = items.size - places.size
  alone = group_by_keys(items.map(item => copy grouping.paths[item])).0
  parts = Parts { played, first_new: played, count: items.size }
  order = repair(alone, parts, List.filled_by(items.size, i => F64(i)))
  for i, place in places { @entries[place].item = items[order[played + i]] }
}

fn Layout.places_of(self, depth: Size) -> List<Size> {
  claim every place in result { place < @entries.size }

  all = List<Size>.filled_by(@entries.size, place => place)
  all.filter(place => @entries[place].depth == depth)
}

pub fn Layout.items(self) -> List<Size> { @entries.map(entry => entry.item) }
