// Describes how well an order keeps alike items apart.

part of spread

// Items in the order to play them, with figures for the whole of that order.
pub data Order<T: Owned, K: Owned> {
  items: List<T>,
  groups: List<Spacing<K>>,        // Every group and subgroup, in the order that they first appear.
  collisions: List<Collision<K>>,  // Every pair of alike neighbors, from first to last.
}

// How one group or subgroup is spread.
pub data Spacing<K: Owned> {
  keys: List<K>,  // Such as [artist] for a group, or [artist, album] for a subgroup.
  size: Size,
  collisions: Size,  // How many times one member comes straight after another.
  gaps: Gaps?,       // This is none if the group has only one member.
}

// The distances from each member of a group to the next. Neighbors are 1 apart.
pub data Gaps { smallest: Size, mean: F64, largest: Size }

// The items at `position` and `position + 1` are alike, and `keys` is all the keys that they share.
pub data Collision<K: Owned> { position: Size, keys: List<K> }

// Reports on items in the order that they're in, such as a queue that was edited by hand.
pub fn measure<T: Copy + Owned, K: Key + Copy + Owned>(
  take items: List<T>,
  keys_of: pure fn(T) -> List<K>,
) -> Order<T, K> uses nothing {
  claim never panics
  claim terminates
  claim identical(result.items, old items)
  claim describes_groups(result.groups, result.items.map(item => keys_of(item)))
  claim lists_collisions(result.collisions, result.items.map(item => keys_of(item)))

  keys = items.map(item => keys_of(item))
  (grouping, names) = group_by_keys(keys)
  members = grouping.members()
  groups = List.filled_by(names.size, group => spacing_of(names[group], members[group]))
  prove every group, spacing in groups { is_spacing_in(spacing, keys) } by {
    members_by_name(grouping, group, names[group], keys, keys.size)
    neighbors_are_one_apart(fewest.flags_named(names[group], keys))
  }

  Order { items, groups, collisions: collisions_of(keys) }
}

fn spacing_of<K: Copy + Owned>(keys: [K], positions: [Size]) -> Spacing<K> {
  proved require is_rising(positions)
  claim identical(result.keys, keys) and result.size == positions.size
  claim result.collisions == distances_between(positions).count_of(1)
  claim are_gaps_of(result.gaps, distances_between(positions))

  distances = distances_of(positions)
  Spacing {
    keys: keys.list(),
    size: positions.size,
    collisions: distances.count(distance => distance == 1),
    gaps: gaps_of(distances, span_of(positions)),
  }
}

// These three functions have no guard that takes a claim to prove. A user's program that says
// `must not panic` would be refused for one, as slow/add.sh shows.

fn distances_of(positions: [Size]) -> List<Size> {
  proved require is_rising(positions)
  claim result == distances_between(positions)
  claim result.sum() == span_of(positions)

  var distances = List<Size>()
  for i in 1..positions.size { distances.push((positions[i] - positions[i - 1]).abs()) }

  distances
}

fn span_of(positions: [Size]) -> Int {
  if positions.is_empty() { 0 } else { positions[positions.size - 1] - positions[0] }
}

fn gaps_of(distances: [Size], span: Int) -> Gaps? {
  proved require span == distances.sum()
  claim are_gaps_of(result, distances)

  Gaps {
    smallest: try distances.min(),
    largest: try distances.max(),
    mean: F64(span) / F64(distances.size),
  }
}

fn collisions_of<K: Key + Copy + Owned>(keys: [List<K>]) -> List<Collision<K>> {
  claim lists_collisions(result, keys)

  var collisions = List<Collision<K>>()
  for next in 1..keys.size {
    shared = keys[next - 1].common_prefix(keys[next])
    if not shared.is_empty() {
      collisions.push(Collision { position: next - 1, keys: shared.list() })
    }
  }

  collisions
}

// Returns the keys that a finished round's last item shares with the next round's first.
fn join_of<T: Copy + Owned, K: Key + Copy + Owned>(
  finished: [T],
  round: [T],
  keys_of: pure fn(T) -> List<K>,
) -> List<K> {
  claim is_join(result, finished.map(item => keys_of(item)), round.map(item => keys_of(item)))

  last = finished.last() else return []
  first = round.first() else return []
  keys_of(last).common_prefix(keys_of(first)).list()
}

// Whether these are the figures of each group and subgroup, given each item's keys.
pub spec fn describes_groups<K: Key + Owned>(groups: [Spacing<K>], keys: [List<K>]) -> Bool {
  opaque

  groups.map(group => group.keys) == group_names(keys)
    and every group in groups { is_spacing_in(group, keys) }
}

spec fn is_spacing_in<K: Key + Owned>(group: Spacing<K>, keys: [List<K>]) -> Bool {
  flags = fewest.flags_named(group.keys, keys)
  group.size == flags.count_of(true)
    and group.collisions == fewest.collisions(flags)
    and are_gaps_of(group.gaps, distances_between(positions_of(flags)))
}

spec fn are_gaps_of(found: Gaps?, distances: [Int]) -> Bool {
  gaps = found else return distances.size == 0
  total = distances.sum()
  distances.has(gaps.smallest)
    and distances.has(gaps.largest)
    and (every distance in distances { gaps.smallest <= distance <= gaps.largest })
    and fits_an_int(total)
    and fits_an_int(distances.size)
    and identical(gaps.mean, F64(total) / F64(distances.size))
}

spec fn is_rising(positions: [Int]) -> Bool {
  every i in 1..positions.size { positions[i - 1] < positions[i] }
}

// A proof's numbers have no limit, and only those that fit can be made into floats.
spec fn fits_an_int(number: Int) -> Bool { Int.min_value() <= number <= Int.max_value() }

spec fn positions_of(flags: [Bool]) -> [Int] {
  decreases flags.size
  claim result.size == flags.count_of(true)

  last = flags.last() else return []
  before = positions_of(flags[..flags.size - 1])
  if last { before + [flags.size - 1] } else { before }
}

spec fn distances_between(positions: [Int]) -> [Int] {
  decreases positions.size
  claim result.size == max(positions.size - 1, 0)
  claim every i, distance in result { distance == positions[i + 1] - positions[i] }

  last = positions.size - 1
  if last < 1 { return [] }
  distances_between(positions[..last]) + [positions[last] - positions[last - 1]]
}

// Whether these are all the alike neighbors and no others, in order, given each item's keys.
pub spec fn lists_collisions<K: Key + Owned>(collisions: [Collision<K>], keys: [List<K>]) -> Bool {
  opaque

  (every collision in collisions { is_true_of(collision, keys) })
    and (every i in 1..collisions.size { collisions[i - 1].position < collisions[i].position })
    and every at in 0..keys.size - 1 {
      if are_alike(keys[at], keys[at + 1]) {
        any collision in collisions { collision.position == at }
      }
    }
}

spec fn is_true_of<K: Key + Owned>(collision: Collision<K>, keys: [List<K>]) -> Bool {
  if collision.position + 1 >= keys.size { return false }
  first = keys[collision.position]
  second = keys[collision.position + 1]
  depth = collision.keys.size
  depth > 0
    and collision.keys.is_prefix_of(first)
    and collision.keys.is_prefix_of(second)
    and not are_alike(first[depth..], second[depth..])
}

// Whether these are all the keys that are shared across a join, given each item's keys.
pub spec fn is_join<K: Key + Owned>(shared: [K], finished: [List<K>], round: [List<K>]) -> Bool {
  opaque

  last = finished.last() else return shared.size == 0
  first = round.first() else return shared.size == 0
  shared.is_prefix_of(last)
    and shared.is_prefix_of(first)
    and not are_alike(last[shared.size..], first[shared.size..])
}

spec fn are_alike<K: Key>(a: [K], b: [K]) -> Bool { a.size > 0 and b.size > 0 and a[0] == b[0] }
