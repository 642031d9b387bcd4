// The drafts by themselves, apart from the calls that use them.

import random
import ../core/draft { draft_times }
import ../core/grouping { group_by_keys }
import ../core/parts { Parts }
import ../core/round_draft { draft_round }
import ./helpers { Keys, UpTo, letters, repeated, songs_with }

// Drafts times for an order and some new items, which are all in the group that the flags mark.
fn times_of_new_members(is_member: [Bool], played: Size, added: Size, seed: Int) -> List<F64> {
  keys = (is_member + List.filled(added, true)).map(flag => List.filled(Int(flag), 0))
  parts = Parts { played, first_new: is_member.size, count: keys.size }
  var rng = random.new(seed)
  copy draft_times(group_by_keys(keys).0, parts, edit rng)[is_member.size..]
}

// Slots lie from 0 to 1, but for rounding. A member that had none would get an infinite time, and
// the order would still be a valid one, so no other test would be sure to notice.
fn each_has_its_own_slot(times: [F64]) -> Bool {
  rising = times.sorted()
  rising.all(time => -1e-9 <= time <= 1.0 + 1e-9)
    and rising.chunks_by(time => time.bits()).size == times.size
}

test "in every small order, the holes between a group's members have a slot for each new one" {
  size = each(0..=8)
  for pattern in 0..(1 << size) {
    is_member = List.filled_by(size, i => ((pattern >> i) & 1) == 1)
    for played in 0..=size {
      for added in 1..=6 {
        expect each_has_its_own_slot(times_of_new_members(is_member, played, added, pattern))
      }
    }
  }
}

test "in a long order, the holes between a group's members have a slot for each new one" (
  runs: List<(Bool, UpTo<300>)>,
  played: UpTo<300>,
  added: UpTo<300>,
) {
  is_member = repeated(runs)
  expect each_has_its_own_slot(
    times_of_new_members(is_member, min(played, is_member.size), added, 1)
  )
}

test "a group's drafted times are as likely to be in one part of their steps as in another" {
  // The group is a small part of the order, so it gets nearly the most jitter.
  keys = List.filled(4, List.filled(1, 0)) + List.filled(36, List<Int>())
  grouping = group_by_keys(keys).0
  var rng = random.new(1), counts = [0; 20]
  for _ in 0..10_000 {
    times = draft_times(grouping, Parts { played: 0, first_new: 0, count: keys.size }, edit rng)
    for step, time in times[..4].sorted() {
      part = ((time * 4.0 - F64(step)) * 20.0).floor().to_int() else panic("a time is finite")
      expect 0 <= part < 20
      counts[part] += 1
    }
  }

  // Each count should be near 2,000, with a standard deviation of about 60.
  expect counts.all(count => 1750 <= count <= 2250)
}

// The repair would hide a draft that broke the rest, by bringing those songs back as it ends.
test "a round's draft keeps the rest by itself, and gives each song a place of its own" (
  keys: List<Keys>,
  seed: Int,
) {
  grouping = group_by_keys(songs_with(keys).map(song => letters(song))).0
  var rng = random.new(seed)
  for rest in 0..=keys.size / 2 {
    places = draft_round(grouping, rest, edit rng)
    expect places.sorted() == List.filled_by(keys.size, place => F64(place))
    expect places.last_items(rest).all(place => place >= F64(rest))
  }
}
