// Defines the rest between two rounds, for the proofs.

import ./lemmas

// Whether a round's first `rest` items can all be found before the finished round's last `rest`.
// They're counted, so that one early copy of an item doesn't let a later one off its rest.
pub spec fn keeps_rest<T: Exact>(finished: [T], rest: Int, round: [T]) -> Bool {
  opaque

  0 <= rest <= min(finished.size, round.size)
    and are_among(round[..rest], finished[..finished.size - rest])
}

spec fn are_among<T: Exact>(few: [T], all: [T]) -> Bool {
  every item in few { few.count_of(item) <= all.count_of(item) }
}

// An order of places that keeps the rest picks items that do.
pub proof fn picks_keep_rest<T: Exact>(finished: [T], rest: Int, order: [Int]) {
  require 0 <= rest <= finished.size, is_permutation(order, range_list(0, finished.size))
  require every item in order { 0 <= item < finished.size }
  require every i in 0..rest { order[i] < finished.size - rest }
  claim keeps_rest(finished, rest, order.map(item => finished[item]))

  if finished.first() is some(first) {
    free = range_list(0, finished.size - rest)

    // The opening has each free place once at most.
    prove every item in order[..rest] { order[..rest].count_of(item) <= free.count_of(item) } by {
      lemmas.range_has_each_once(finished.size, item)
    }

    maps_are_among(order[..rest], free, item => finished.get(item) else first)
  }
}

pub proof fn maps_keep_rest<T: Exact + Equal, U: Exact>(
  finished: [T],
  rest: Int,
  round: [T],
  f: fn(T) -> U,
) {
  require keeps_rest(finished, rest, round)
  claim keeps_rest(finished.map(f), rest, round.map(f))

  maps_are_among(round[..rest], finished[..finished.size - rest], f)
}

proof fn maps_are_among<T: Exact + Equal, U: Exact>(few: [T], all: [T], f: fn(T) -> U) {
  require are_among(few, all)
  claim are_among(few.map(f), all.map(f))

  prove every value in few.map(f) { few.map(f).count_of(value) <= all.map(f).count_of(value) } by {
    maps_to_no_more(few, all, f, value)
  }
}

proof fn maps_to_no_more<T: Exact + Equal, U: Exact>(few: [T], all: [T], f: fn(T) -> U, value: U) {
  require are_among(few, all)
  decreases few.size
  claim few.map(f).count_of(value) <= all.map(f).count_of(value)

  // Take one copy of the last item out of both lists.
  if few.last() is some(last) {
    prove all.has(last)
    if all.find(last) is some(at) {
      fewer = few[..few.size - 1]
      others = all[..at] + all[at + 1..]
      prove identical(few, fewer + [last])
      prove identical(all, all[..at] + [last] + all[at + 1..])
      prove is_permutation(all, others + [last])
      permutation_map(all, others + [last], f)
      maps_to_no_more(fewer, others, f, value)
    }
  }
}
