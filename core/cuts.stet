// Chooses where to cut runs whose members can't move. A gap has the number of the item that comes
// after it. runs.stet says how this fits in.

import random { Rng }
import ./deal { Ties, deal, lowest }
import ./nearest { left_after }
import ./numbers { numbers_below }

// A gap's number. Those in the played part are below 0.
pub type Place = Int where -(1 << 56) <= it <= 1 << 56

// Counts the members that the played part ends with. They count toward the first run.
pub fn playing_run<T>(played: [T], is_member: pure fn(T) -> Bool) -> Size {
  before = played.find_last_where(item => not is_member(item)) else -1
  played.size - 1 - before
}

// Returns a gap for each cut, in rising order. The pairs that share the most keys have first claim.
// Among equals, the cuts leave the longest run as short as it can be, and the others about as long.
//
// `shared` says for each gap how many keys its two sides share, or 0 unless both are in one run.
// `lead` is the playing run's length, and `drafted` has the cuts' times, from 0 to 1.
pub fn choose_cuts(
  shared: [Size],
  lead: Size,
  drafted: [F64],
  ties: Ties,
  edit rng: Rng,
) -> List<Place> {
  if drafted.is_empty() { return [] }

  // The last cut goes to a pair that shares this many keys, so all that share more are cut.
  least = shared.sorted_by(keys => -keys).get(drafted.size - 1) else 0
  all = numbers_below(shared.size)
  certain = all.filter(gap => shared[gap] > least)
  size = F64(shared.size)
  left = left_after(drafted, certain.map(gap => (F64(gap) + 0.5) / size))

  // Once every pair is cut, the others make room for new members, so any gap will do.
  if least == 0 {
    centers = all.map(gap => (F64(gap) + 0.5) / size)
    others = deal(left, centers, left.size, (_, height) => height, ties, edit rng)
    return (certain + others).sorted().map(gap => Place(gap))
  }

  runs = runs_between(shared, least, lead)
  centers = runs.map(run => F64(max(run.start, 0) + run.end + 1) / 2.0 / size)
  longest = lead + shared.size
  shares = deal(
    left,
    centers,
    longest,
    (i, height) => runs[i].cuts_for(longest - height).size,
    ties,
    edit rng,
  )
  var chosen = certain.map(gap => Place(gap))
  for i, run in runs {
    count = shares.partition_point(other => other <= i) - shares.partition_point(other => other < i)
    if count > 0 { chosen.append(run.cut(count, edit rng)) }
  }

  chosen.sorted()
}

// Where a run lies, from one gap to another, and the gaps between that may be cut.
data Span { start: Place, end: Place, offers: List<Place> }

// Lists the runs that are left when the pairs that share more than `least` keys have been cut.
fn runs_between(shared: [Size], least: Size, lead: Size) -> List<Span> {
  var runs = List<Span>(), start: Place = -lead, offers = List<Place>()
  for gap, keys in shared {
    if keys == least { offers.push(gap) }
    if keys == 0 or keys > least {
      runs.push(Span { start, end: gap, offers: replace(edit offers, []) })
      start = gap
    }
  }

  runs.push(Span { start, end: shared.size, offers })
  runs.filter(run => not run.offers.is_empty())
}

// Returns the fewest cuts that leave no piece longer than `limit`, each as late as it can be. If
// two offers are further apart than that, both are cut.
fn Span.cuts_for(self, limit: Int) -> List<Place> {
  var cuts = List<Place>(), from = @start
  for i, offer in @offers {
    if (@offers.get(i + 1) else @end) - from > limit {
      cuts.push(offer)
      from = offer
    }
  }

  cuts
}

// Returns `count` cuts. Each is near an even share of what's left, which is rounded at random.
fn Span.cut(self, count: Size, edit rng: Rng) -> List<Place> {
  limit = lowest((@end - @start).abs(), limit => @cuts_for(limit).size <= count)

  // Cutting from the other end finds how early the last cut can be, and the one before, and so on.
  mirrored = Span { start: -@end, end: -@start, offers: @offers.reversed().map(offer => -offer) }
  earliest = mirrored.cuts_for(limit).map(offer => -offer)

  var cuts = List<Place>(), from = @start, at: Size = 0
  for later in reverse 0..count {
    wanted = F64(from) + F64(@end - from) / F64(later + 2) + rng.float() - 0.5
    while at + 1 + later < @offers.size {
      decreases @offers.size - at

      (here, next) = (@offers[at], @offers[at + 1])
      is_too_early = earliest.get(later) is some(gap) and here < gap
      if not is_too_early and (next - from > limit or F64(here + next) > 2.0 * wanted) { break }
      at += 1
    }

    from = @offers.get(at) else break
    cuts.push(from)
    at += 1
  }

  cuts
}
