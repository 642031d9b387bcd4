// Says how many members each run should be dealt, so that the runs end up even and no subgroup is
// forced to collide.

part of layout

type Amount = Int where -(1 << 59) <= it <= 1 << 59

// How many entries of one depth a run takes, as all of the runs are filled to a height.
data Want {
  length: Amount,     // How long the run is without any.
  first: Amount = 0,  // It takes this many before any run takes more than its own first ones.
  delay: Amount = 0,  // How much longer it waits, as for deeper entries that it's sure to get.
  cost: Int = 1,      // How much height each one takes. One that brings a deeper one takes two.
  most: Amount = 1 << 59,
} where 1 <= cost <= 2

// All runs have had their first ones by the height `full`.
fn Want.share(self, height: Height, full: Amount) -> Int {
  early = min(height - @length, @first)
  min(max(early, (height - full - @length - @delay) / @cost), @most)
}

fn Layout.wants_of(self, runs: [Run], lead: Lead, level: Size, depth: Size) -> List<Want> {
  claim result.size == runs.size

  fullest = runs.map(run => @outsiders_in(run.members)).max() else 0
  List.filled_by(runs.size, i => {
    is_between = (i > 0 or lead.depth >= level) and i + 1 < runs.size
    @want_of(
      runs[i].members,
      if i == 0 { lead } else { Lead {} },
      level,
      depth,
      is_between,
      fullest,
    )
  })
}

fn Layout.want_of(
  self,
  run: [Entry],
  lead: Lead,
  level: Size,
  depth: Size,
  is_between: Bool,
  fullest: Size,
) -> Want {
  length = lead.size + run.size
  deepest = @leads.size

  // The narrowest too large group needs a member at each end of the run, and between its outsiders.
  outsiders = @outsiders_in(run)
  members = run.size - outsiders
  missing = outsiders + 1 - members - Int(lead.depth >= @too_large)
  if depth < @too_large {
    return Want { length, first: -missing, delay: missing, cost: 2 }
  }

  // Doubling the heights lets a tie go to a run with the most outsiders to cut the group's own
  // runs.
  if deepest == @too_large {
    return Want { length, first: missing, delay: length + Int(outsiders < fullest), cost: 2 }
  }

  // Its subgroup has room for a member between each two others.
  inner = run.count(entry => entry.depth == deepest)
  room = run.size - 2 * inner + 1 - Int(lead.depth == deepest)
  if depth < deepest { return Want { length, delay: min(room, 1), cost: 2 } }

  if level == @too_large { return Want { length, first: Int(is_between), most: room } }

  // It has to part the new ones among those others, since they may share a subgroup too.
  new = run.count(entry => entry.depth == @too_large and not entry.is_queued)
  unparted = new + Int(lead.depth == @too_large) - 1 - (run.size - new)
  Want { length, first: max(missing, unparted), most: room }
}

fn Layout.outsiders_in(self, run: [Entry]) -> Size { run.count(entry => entry.depth < @too_large) }
