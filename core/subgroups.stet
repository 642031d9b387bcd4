// Keeps the narrowest too large group's subgroups apart in a layout, and leaves its runs as they
// are. runs.stet says how this fits in.

part of layout

// How many new members on each side one may swap with. More would upset their spacing.
const swap_reach = 8

// Reorders the narrowest group's members among their places, as though nothing came between them.
// If no subgroup needs every other place, then none collides, wherever the cuts are.
fn Layout.part_subgroups(edit self, grouping: Grouping) {
  proved require @count == grouping.paths.size
  claim @count == old @count

  places = @places_of(@too_large)
  members = parted(grouping, @previous, places.map(place => @entries[place].item))
  for i, place in places { @entries[place].item = members[i] }
}

// Changes the order of these items no more than it takes to leave the fewest collisions, if they
// were to play straight after `previous`.
fn parted(grouping: Grouping, previous: Size?, items: [Size]) -> List<Size> {
  proved require are_below(items, grouping.paths.size)
  proved require if previous is some(item) { item < grouping.paths.size }
  claim result.size == items.size and are_below(result, grouping.paths.size)

  all = if previous is some(item) { [item] + items } else { items.list() }
  played = all.size - items.size
  parts = Parts { played, first_new: played, count: all.size }
  order = repair(grouping.restricted_to(all), parts, List.filled_by(all.size, place => F64(place)))
  order[played..].map(place => all[place])
}

// A new member may have been dealt a place beside a queued one from its subgroup. The repair would
// then change the runs, so this first tries a swap with a queued neighbor, or a nearby new member.
fn Layout.avoid_queued(edit self, grouping: Grouping) {
  for place in 1..@entries.size {
    (before, after) = (@entries[place - 1], @entries[place])
    if min(before.depth, after.depth) >= @too_large and before.is_queued != after.is_queued {
      @swap_if_better(grouping, place - 1, place)
    }
  }

  new = numbers_below(@entries.size).filter(place => {
    @entries[place].depth >= @too_large and not @entries[place].is_queued
  })

  for i, place in new {
    for distance in 1..=swap_reach {
      if @clashes_at(grouping, place) == 0 { break }
      for j in [i + distance, i - distance] {
        if new.get(j) is some(other) { @swap_if_better(grouping, place, other) }
      }
    }
  }
}

fn Layout.swap_if_better(edit self, grouping: Grouping, a: Size, b: Size) {
  proved require max(a, b) < @entries.size
  claim @count == old @count
  claim @entries.size == (old @entries).size

  before = @clashes_at(grouping, a) + @clashes_at(grouping, b)
  @entries.swap(a, b)
  if @clashes_at(grouping, a) + @clashes_at(grouping, b) >= before { @entries.swap(a, b) }
}

// Counts an entry's neighbors that share a subgroup of the narrowest too large group with it.
fn Layout.clashes_at(self, grouping: Grouping, place: Size) -> Int {
  proved require place < @entries.size
  claim 0 <= result <= 2

  item = @entries[place].item
  before = if place > 0 { @entries[place - 1].item } else { @previous }
  after = @entries.get(place + 1)?.item
  [before, after].count(
    side => side is some(other) and grouping.keys_shared(item, other) > @too_large
  )
}
