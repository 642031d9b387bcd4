// Chooses where to cut the runs of a group whose members can't move. A gap has the number of the
// item that comes after it.

import random { Rng }
import ./deal { deal, left_after }

// Returns a gap for each cut, in rising order. The pairs that share the most keys have first claim.
// Among equals, the cuts leave the longest run as short as it can be, and the others about as long.
//
// `shared` says for each gap how many keys its two sides share, or 0 unless both are members.
// `lead` members come before the first gap, and `drafted` has the cuts' times, from 0 to 1.
pub fn choose_cuts(shared: [Size], lead: Size, drafted: [F64], edit rng: Rng) -> List<Size> {
  claim result.size <= drafted.size and every gap in result { gap < shared.size }

  if drafted.is_empty() { return [] }

  // The last cut goes to a pair that shares this many keys, so all that share more are cut.
  least = shared.sorted_by(keys => -keys).get(drafted.size - 1) else 0
  all = List<Size>.filled_by(shared.size, gap => gap)
  certain = all.filter(gap => shared[gap] > least)
  size = F64(shared.size)
  left = left_after(drafted, certain.map(gap => (F64(gap) + 0.5) / size))

  // Once every pair is cut, the others make room for new members, so any gap will do.
  if least == 0 {
    centers = all.map(gap => (F64(gap) + 0.5) / size)
    return (
      certain + deal(left, centers, left.size, (_, level) => level, :near_draft, edit rng)
    ).sorted()
  }

  runs = runs_between(shared, least, lead)
  centers = runs.map(run => F64(max(run.start, 0) + run.end + 1) / 2.0 / size)
  longest = lead + shared.size
  shares = deal(
    left,
    centers,
    longest,
    (i, level) => runs[i].cuts_for(longest - level).size,
    :near_draft,
    edit rng,
  )
  var chosen = certain
  for share in shares.chunks_by(i => i) { chosen.append(runs[share[0]].cut(share.size, edit rng)) }
  chosen.sorted()
}

// The members from one gap to another, and the gaps between that may be cut.
data Run { start: Int, end: Int, offers: List<Int> }

// Lists the runs that are left when the pairs that share more than `least` keys have been cut.
fn runs_between(shared: [Size], least: Size, lead: Size) -> List<Run> {
  var runs = List<Run>(), start = -lead, offers = List<Int>()
  for gap, keys in shared {
    if keys == least { offers.push(gap) }
    if keys == 0 or keys > least {
      runs.push(Run { start, end: gap, offers: replace(edit offers, []) })
      start = gap
    }
  }

  runs.filter(run => not run.offers.is_empty())
}

// Returns the fewest cuts that leave no piece longer than `limit`, each as late as it can be. If
// two offers are further apart than that, both are cut.
fn Run.cuts_for(self, limit: Int) -> List<Int> {
  var cuts = List<Int>(), from = @start
  for i, offer in @offers {
    if (@offers.get(i + 1) else @end) - from > limit {
      cuts.push(offer)
      from = offer
    }
  }

  cuts
}

// Returns `count` cuts. Each is near an even share of what's left, which is rounded at random.
fn Run.cut(self, count: Size, edit rng: Rng) -> List<Size> {
  limits = List.filled_by(@end - @start, limit => limit)
  limit = limits.partition_point(limit => @cuts_for(limit).size > count)

  // Cutting from the other end finds how early the last cut can be, and the one before, and so on.
  mirrored = Run { start: -@end, end: -@start, offers: @offers.reversed().map(offer => -offer) }
  earliest = mirrored.cuts_for(limit).map(offer => -offer)

  var cuts = List<Size>(), from = @start, at = 0
  for later in reverse 0..count {
    wanted = F64(from) + F64(@end - from) / F64(later + 2) + rng.float() - 0.5
    while at + 1 + later < @offers.size {
      (here, next) = (@offers[at], @offers[at + 1])
      is_too_early = earliest.get(later) is some(gap) and here < gap
      if not is_too_early and (next - from > limit or F64(here + next) > 2.0 * wanted) { break }
      at += 1
    }

    from = @offers[at]
    cuts.push(from)
    at += 1
  }

  cuts
}
