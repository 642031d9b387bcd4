// Deals a layout's members to its runs. Each run says how many it wants, so that the runs end up
// even and no subgroup is forced to collide. runs.stet explains the terms.

part of layout

type Amount = Int where -(1 << 59) <= it <= 1 << 59

// How many entries of one depth a run takes, as all of the runs are filled to a height. The height
// rises through two stages. In the first, the runs take what they need to avoid a collision, and in
// the second they take the rest. In both, the shortest runs take theirs soonest.
data Want {
  length: Amount,     // How long the run is without any.
  first: Amount = 0,  // How many it takes in the first stage.
  delay: Amount = 0,  // How long it puts off the second, as for deeper entries that it will get.
  cost: Int = 1,      // How much height each one then takes. It's 2 if each brings a deeper one.
  most: Amount = 1 << 59,
} where 1 <= cost <= 2

fn Want.share(self, height: Height, second_stage: Amount) -> Int {
  early = min(height - @length, @first)
  min(max(early, (height - second_stage - @length - @delay) / @cost), @most)
}

// Returns a run for each drafted time, in rising order. `size` counts all of the entries that are
// being laid out, with the lead's.
fn deal_to_runs(
  drafted: [F64],
  runs: [Run],
  wants: [Want],
  size: Int,
  ties: Ties,
  edit rng: Rng,
) -> List<Size> {
  // As a `proved require`, this would leave a guard on `wants[i]` that `stet add` can't prove.
  require wants.size == runs.size
  proved require 0 <= size < 1 << 57
  claim result.size <= drafted.size and are_below(result, runs.size)

  // No want's `length`, `first` or `delay` is above this.
  bound = size + 1

  // A run has its first ones by the height `length + first`, so by here every run does.
  second_stage = 2 * bound

  // A run then waits for `length + delay`, and takes all that it can within `cost * size` more.
  // Neither is above `second_stage`, so this height is past both, with some to spare.
  top = 4 * second_stage
  deal(drafted, centers_of(runs), top, (i, at) => wants[i].share(at, second_stage), ties, edit rng)
}

// Says what each run of the group at `level` wants of the entries of one depth.
fn Layout.wants_of(self, runs: [Run], lead: Lead, level: Size, depth: Size) -> List<Want> {
  claim result.size == runs.size

  most_outsiders = runs.map(run => @outsiders_in(run.members)).max() else 0
  List.filled_by(runs.size, i => {
    run = runs[i].members
    own_lead = if i == 0 { lead } else { Lead {} }
    if depth < @too_large {
      @outsiders_wanted(run, own_lead)
    } else if not @has_tight_subgroup() {
      @members_wanted(run, own_lead, most_outsiders)
    } else if depth == @too_large {
      @loose_members_wanted(run, own_lead)
    } else if level < @too_large {
      @tight_members_wanted(run, own_lead)
    } else {
      is_between = (i > 0 or lead.depth >= level) and i + 1 < runs.size
      @tight_member_wanted_in_gap(run, own_lead, is_between)
    }
  })
}

// The narrowest too large group's outsiders go first to the runs that have its members to spare. In
// any other run, each will bring a member with it.
fn Layout.outsiders_wanted(self, run: [Entry], lead: Lead) -> Want {
  missing = @members_missing(run, lead)
  Want { length: lead.size + run.size, first: -missing, delay: missing, cost: 2 }
}

// With no tight subgroup, that group's members go first where they're missing. Then they go to the
// shortest runs. Doubling the heights lets a tie go to a run with the most outsiders, which can cut
// the group's own runs.
fn Layout.members_wanted(self, run: [Entry], lead: Lead, most_outsiders: Size) -> Want {
  length = lead.size + run.size
  loses_ties = @outsiders_in(run) < most_outsiders
  Want { length, first: @members_missing(run, lead), delay: length + Int(loses_ties), cost: 2 }
}

// Each loose member will bring a tight one with it. They go soonest to a run whose tight members
// collide, and latest to one that has room for another already.
fn Layout.loose_members_wanted(self, run: [Entry], lead: Lead) -> Want {
  Want { length: lead.size + run.size, delay: min(@tight_room(run, lead), 1), cost: 2 }
}

// Tight members go only where there's room. They go first where members are missing, or to part the
// new loose ones, since those may share a subgroup too.
fn Layout.tight_members_wanted(self, run: [Entry], lead: Lead) -> Want {
  new = run.count(entry => entry.depth == @too_large and not entry.is_queued)
  unparted = new + Int(lead.depth == @too_large) - 1 - (run.size - new)
  Want {
    length: lead.size + run.size,
    first: max(@members_missing(run, lead), unparted),
    most: @tight_room(run, lead),
  }
}

// When it's the tight subgroup that's being cut, each run is a gap that has room for one member.
// Those between two loose members are filled first.
fn Layout.tight_member_wanted_in_gap(self, run: [Entry], lead: Lead, is_between: Bool) -> Want {
  Want { length: lead.size + run.size, first: Int(is_between), most: @tight_room(run, lead) }
}

// The narrowest too large group needs a member at each end of a run, and between its outsiders.
// Returns how many more that takes, which is below 0 if the run has some to spare.
fn Layout.members_missing(self, run: [Entry], lead: Lead) -> Int {
  outsiders = @outsiders_in(run)
  members = run.size - outsiders
  outsiders + 1 - members - Int(lead.depth >= @too_large)
}

// The tight subgroup has room for a member at each end of a run, and between each two others.
// Returns how many more that allows, which is below 0 if it has too many.
fn Layout.tight_room(self, run: [Entry], lead: Lead) -> Int {
  tight = run.count(entry => entry.depth == @leads.size)
  run.size - 2 * tight + 1 - Int(lead.depth == @leads.size)
}

fn Layout.outsiders_in(self, run: [Entry]) -> Size { run.count(entry => entry.depth < @too_large) }

// Returns the middle of each run, from 0 to 1.
fn centers_of(runs: [Run]) -> List<F64> {
  claim result.size == runs.size

  var centers = List<F64>(), total = 0.0
  for run in runs {
    centers.push(total + (F64(run.members.size) + 1.0) / 2.0)
    total += F64(run.members.size) + 1.0
  }

  centers.map(center => center / total)
}
