// Shuffles items while spacing out those that share a group or a subgroup.

pub module

must not panic

part report, core/proofs/report

import random { Rng }
import ./core/best_round { is_best_round }
import ./core/best_weave { is_best_weave }
import ./core/fewest
import ./core/grouping { Grouping, group_by_keys }
import ./core/lemmas
import ./core/names { group_names }
import ./core/parts { Parts }
import ./core/plan { plan }
import ./core/rest { keeps_rest, picks_keep_rest }
import ./core/round { is_best_by_name, repair_round }
import ./core/round_draft { draft_round }
import ./core/round_runs { even_round }
import ./core/subsequence { is_subsequence }
import ./core/up_next { can_change_next, has_choice_by_name, has_new_next, plan_reshuffle }

// `weave` or `reshuffle` was told that `played` of an order's `size` items had been played.
pub data PlayedOutOfRange { played: Int, size: Size }

PlayedOutOfRange is Shown {
  fn text(self) -> Text {
    "can't have played {@played} items of an order that has {@size}"
  }
}

// `next_round` was asked for a rest of less than 0.
pub data NegativeRest { rest: Int }

NegativeRest is Shown {
  fn text(self) -> Text { "can't have a rest of {@rest} items" }
}

// One round of a list on repeat.
pub data Round<T: Owned, K: Owned> {
  order: Order<T, K>,  // Its figures describe this round alone.
  join: List<K>,       // The keys that its first item shares with the last one of the round before.
}

// Puts items in a random order that spreads each group and subgroup across the whole of it. Two
// members of one are neighbors only if it's too large to separate, and then as rarely as possible.
//
// `keys_of` gives an item's keys from the widest to the narrowest, as in [artist, album]. Items may
// have different numbers of keys, and one that has none is in no group.
pub fn shuffle<T: Copy + Owned, K: Key + Copy + Owned>(
  items: [T],
  keys_of: pure fn(T) -> List<K>,
  edit rng: Rng,
) -> Order<T, K> uses nothing {
  claim never panics
  claim terminates
  claim is_permutation(result.items, items)
  claim fewest.holds_for_every_group(result.items.map(item => keys_of(item)))
  claim describes_groups(result.groups, result.items.map(item => keys_of(item)))
  claim lists_collisions(result.collisions, result.items.map(item => keys_of(item)))

  arrange(items, Parts { played: 0, first_new: 0, count: items.size }, keys_of, edit rng)
}

// Adds items to an order whose first `played` items have been played, or are playing now. Those
// stay where they are, and the rest keep their order. The new ones go between them, away from their
// like, and leave as few neighbors that share their widest key as they can, then as few that share
// two keys, and so on.
pub fn weave<T: Copy + Owned, K: Key + Copy + Owned>(
  items: [T],
  played: Int,
  added: [T],
  keys_of: pure fn(T) -> List<K>,
  edit rng: Rng,
) -> Order<T, K> fails PlayedOutOfRange uses nothing {
  claim never panics
  claim terminates
  claim fails == (played < 0 or played > items.size)
  claim if succeeds { is_permutation(result.items, items + added) }
  claim if succeeds { identical(result.items[..played], items[..played]) }
  claim if succeeds {
    describes_groups(result.groups, result.items.map(item => keys_of(item)))
  }

  claim if succeeds {
    lists_collisions(result.collisions, result.items.map(item => keys_of(item)))
  }

  // Leaving out the added items gives back the order as it was. If one equals an old item, then
  // there's a choice of copies to leave out that does.
  claim if succeeds { is_subsequence(items, result.items) }
  claim if succeeds and every item in added { items.count_of(item) == 0 } {
    identical(result.items.filter(item => items.count_of(item) > 0), items)
  }

  // Whatever order the old items were in, no other way to add these has fewer alike neighbors.
  tested claim if succeeds {
    is_best_weave(items.map(item => keys_of(item)), played, result.items.map(item => keys_of(item)))
  }

  // If no order of the old items had fewer collisions after the played part, then none of all the
  // items has fewer than this one. proved.stet shows that `shuffle` and `weave` leave such an
  // order.
  claim if succeeds and fewest.holds_after(items.map(item => keys_of(item)), played) {
    fewest.holds_after(result.items.map(item => keys_of(item)), played)
  }

  if not (0 <= played <= items.size) { fail PlayedOutOfRange { played, size: items.size } }

  all = items + added
  order = arrange(all, Parts { played, first_new: items.size, count: all.size }, keys_of, edit rng)

  // Without this step the search is too long for `stet add`.
  proof lemmas.leaving_out_added(items, added, order.items)
  order
}

// Gives a new order to all but the first `played` items, which have been played or are playing now.
// The others are spread as in a fresh shuffle, and away from their like that were just played.
//
// A different item comes next, unless that would cost a collision, which it only can if there are
// just two to order. Items count by their places, so an equal copy is a different item.
pub fn reshuffle<T: Copy + Owned, K: Key + Copy + Owned>(
  items: [T],
  played: Int,
  keys_of: pure fn(T) -> List<K>,
  edit rng: Rng,
) -> Order<T, K> fails PlayedOutOfRange uses nothing {
  claim never panics
  claim terminates
  claim fails == (played < 0 or played > items.size)
  claim if succeeds { is_permutation(result.items, items) }
  claim if succeeds { identical(result.items[..played], items[..played]) }
  claim if succeeds {
    describes_groups(result.groups, result.items.map(item => keys_of(item)))
  }

  claim if succeeds {
    lists_collisions(result.collisions, result.items.map(item => keys_of(item)))
  }

  // With three or more unplayed items, the next one can always change.
  claim if succeeds and can_change_next(items.map(item => keys_of(item)), played) {
    has_new_next(items, played, result.items)
  }

  claim if succeeds and items.size - played <= 1 { identical(result.items, items) }

  // This holds whatever order the items were in, and it's what `weave` asks of an unedited queue.
  claim if succeeds {
    fewest.holds_after(result.items.map(item => keys_of(item)), played)
  }

  if not (0 <= played <= items.size) { fail PlayedOutOfRange { played, size: items.size } }

  keys = items.map(item => keys_of(item))
  (grouping, names) = group_by_keys(keys)
  proof has_choice_by_name(grouping, names, keys, played)
  order = plan_reshuffle(grouping, Parts { played, first_new: played, count: items.size }, edit rng)
  proof fewest.holds_with_all_played(keys[..played])
  proof lemmas.names_to_numbers(grouping, names, keys, played, played)
  proof lemmas.numbers_to_names(grouping, names, keys, order, played)
  measure(pick(items, order), keys_of)
}

// Makes the round that follows `finished`, for a list on repeat. None of that round's last `rest`
// items is among this one's first `rest`. A rest above half of the items counts as that half.
//
// Among the orders that keep the rest, this has the fewest collisions for every group and subgroup,
// counting the finished round's last item and the new round's first as neighbors.
pub fn next_round<T: Copy + Owned, K: Key + Copy + Owned>(
  finished: [T],
  rest: Int,
  keys_of: pure fn(T) -> List<K>,
  edit rng: Rng,
) -> Round<T, K> fails NegativeRest uses nothing {
  claim never panics
  claim terminates
  claim fails == (rest < 0)
  claim if succeeds { is_permutation(result.order.items, finished) }
  claim if succeeds {
    keeps_rest(finished, min(rest, finished.size / 2), result.order.items)
  }

  claim if succeeds {
    describes_groups(result.order.groups, result.order.items.map(item => keys_of(item)))
  }

  claim if succeeds {
    lists_collisions(result.order.collisions, result.order.items.map(item => keys_of(item)))
  }

  claim if succeeds {
    is_join(
      result.join,
      finished.map(item => keys_of(item)),
      result.order.items.map(item => keys_of(item)),
    )
  }

  claim if succeeds {
    is_best_round(
      finished.map(item => keys_of(item)),
      min(rest, finished.size / 2),
      result.order.items.map(item => keys_of(item)),
    )
  }

  if rest < 0 { fail NegativeRest { rest } }

  resting = min(rest, finished.size / 2)
  keys = finished.map(item => keys_of(item))
  (grouping, names) = group_by_keys(keys)
  times = even_round(grouping, resting, draft_round(grouping, resting, edit rng), edit rng)
  places = repair_round(grouping, resting, times)
  proof picks_keep_rest(finished, resting, places)
  order = measure(pick(finished, places), keys_of)
  proof is_best_by_name(grouping, names, keys, resting, places, places.map(item => keys[item]))
  join = join_of(finished, order.items, keys_of)
  Round { order, join }
}

// Orders and measures the items of a shuffle or a weave, which are numbered as `parts` says.
fn arrange<T: Copy + Owned, K: Key + Copy + Owned>(
  items: [T],
  parts: Parts,
  keys_of: pure fn(T) -> List<K>,
  edit rng: Rng,
) -> Order<T, K> {
  require parts.count == items.size
  claim is_permutation(result.items, items)
  claim identical(result.items[..parts.played], items[..parts.played])
  claim describes_groups(result.groups, result.items.map(item => keys_of(item)))
  claim lists_collisions(result.collisions, result.items.map(item => keys_of(item)))
  claim is_subsequence(items[..parts.first_new], result.items)
  claim lemmas.keeps_order(items, parts.first_new, result.items)
  claim if fewest.holds_after(items[..parts.first_new].map(item => keys_of(item)), parts.played) {
    fewest.holds_after(result.items.map(item => keys_of(item)), parts.played)
  }

  claim if parts.first_new == 0 {
    fewest.holds_for_every_group(result.items.map(item => keys_of(item)))
  }

  keys = items.map(item => keys_of(item))
  (grouping, names) = group_by_keys(keys)
  spec numbered = grouping
  order = plan(grouping, parts, edit rng)
  picked = pick(items, order)
  proof lemmas.picks_in_order(order, items, parts.first_new)
  prove keys[..parts.first_new] == items[..parts.first_new].map(item => keys_of(item))
  prove if parts.first_new == 0 { fewest.holds_after(keys[..parts.first_new], parts.played) }
  proof if fewest.holds_after(keys[..parts.first_new], parts.played) {
    lemmas.names_to_numbers(numbered, names, keys, parts.first_new, parts.played)
    lemmas.numbers_to_names(numbered, names, keys, order, parts.played)
    fewest.holds_from_the_start(order.map(item => keys[item]))
  }

  measure(picked, keys_of)
}

// Returns the items that `order` gives the positions of.
fn pick<T: Copy + Owned>(items: [T], order: [Size]) -> List<T> {
  proved require is_permutation(order, range_list(0, items.size))
  proved require every item in order { item < items.size }
  claim is_permutation(result, items)
  claim identical(result, order.map(item => items[item]))

  // This skips nothing, as the claims say. An index would leave a guard that `stet add` can't
  // prove.
  var picked = List<T>()
  for at, item in order {
    invariant identical(picked, order[..at].map(done => items[done]))

    if item < items.size { picked.push(items[item]) }
  }

  // Picking each position once gives each item once.
  proof lemmas.picks_a_permutation(order, items)
  picked
}
