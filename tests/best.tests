// A slow, plain judge of orders. It tries them all, and calls none of the package's code.

// Counts the neighbors that share an artist, that share an album too, and that share a third key.
pub fn collisions_by_level(order: [Text]) -> List<Int> {
  List.filled_by(3, level => {
    var pairs = 0
    for i in 1..order.size {
      if common_keys(order[i - 1], order[i]) > level { pairs += 1 }
    }

    pairs
  })
}

fn common_keys(a: Str, b: Str) -> Int { a.bytes.common_prefix(b.bytes).count(c => c.is_letter()) }

// Returns the fewest collisions at each level, over every order of `rest` after `played`. Each
// level is judged alone, so they may come from different orders.
pub fn fewest_by_level(played: [Text], rest: [Text]) -> List<Int> {
  if rest.is_empty() { return collisions_by_level(played) }

  var fewest = List.filled(3, Int.max_value())
  for i, song in rest {
    if rest[..i].has(song) { continue }
    found = fewest_by_level(played + [song], rest[..i] + rest[i + 1..])
    for level in 0..3 { fewest[level] = min(fewest[level], found[level]) }
  }

  fewest
}

// Returns every collection of `size` songs of these kinds, with repeats.
pub fn collections(kinds: [Text], size: Int) -> List<List<Text>> {
  if size == 0 { return [[]] }
  [first, ..] = kinds else return []
  collections(kinds, size - 1).map(rest => rest + [first]) + collections(kinds[1..], size)
}

expect collisions_by_level(["ax", "ax", "ay", "by"]) == [2, 1, 0]
expect fewest_by_level([], ["ax", "ax", "ay", "b"]) == [1, 0, 0]
expect fewest_by_level(["ax"], ["ax", "ax", "b"]) == [1, 1, 0]
expect collections(["a", "b", "c"], 2).size == 6

// Returns the collisions by level of the best order that keeps the played part and the queue's
// order. Lists compare from the front, so that puts artists first, then albums, and then third
// keys.
pub fn fewest_in_any_weave(items: [Text], played: Int, added: [Text]) -> List<Int> {
  var known = Map<Ending, List<Int>>()
  ending = Ending {
    previous: copy items[..played].last() else "",
    queue: copy items[played..],
    added: added.sorted(),
  }

  sum_by_level(collisions_by_level(items[..played]), fewest_in(ending, edit known))
}

fn sum_by_level(a: [Int], b: [Int]) -> List<Int> { List.filled_by(3, level => a[level] + b[level]) }

// What's left to arrange after the song `previous`.
data Ending { previous: Text, queue: List<Text>, added: List<Text> }

fn fewest_in(ending: Ending, edit known: Map<Ending, List<Int>>) -> List<Int> {
  if known.get(ending) is some(fewest) { return fewest }

  var choices = List<Ending>()
  if ending.queue.first() is some(head) {
    choices.push(Ending { previous: head, queue: copy ending.queue[1..], added: ending.added })
  }

  for i, song in ending.added {
    added = ending.added[..i] + ending.added[i + 1..]
    choices.push_unique(Ending { previous: song, queue: ending.queue, added })
  }

  var totals = List<List<Int>>()
  for next in choices {
    step = collisions_by_level([ending.previous, next.previous])
    totals.push(sum_by_level(step, fewest_in(next, edit known)))
  }

  fewest = if totals.is_empty() { List.filled(3, 0) } else { totals.sorted()[0] }
  known[ending] = fewest
  fewest
}

// Does the same for one song, by trying each place for it.
pub fn fewest_in_any_place(items: [Text], played: Int, song: Text) -> List<Int> {
  var totals = List<List<Int>>()
  for at in played..=items.size {
    totals.push(collisions_by_level(items[..at] + [song] + items[at..]))
  }

  totals.sorted()[0]
}

// Returns every list of `size` songs of these kinds, with repeats.
pub fn sequences(kinds: [Text], size: Int) -> List<List<Text>> {
  if size == 0 { return [[]] }
  sequences(kinds, size - 1).flat_map(rest => kinds.map(kind => rest + [kind]))
}

expect fewest_in_any_weave(["a", "a", "b"], 0, ["a"]) == [1, 0, 0]
expect fewest_in_any_weave(["a", "a", "b", "b"], 0, ["a", "c"]) == [0, 0, 0]
expect fewest_in_any_weave(["a", "a", "b", "b"], 2, ["c", "c"]) == [1, 0, 0]
expect fewest_in_any_weave(["ax", "ax", "b"], 1, ["ay"]) == [1, 1, 0]
expect sequences(["a", "b", "c"], 2).size == 9

// Returns every order of the numbers below `count` that begins with those below `played`, and keeps
// those below `first_new` in order.
pub fn merges(played: Size, first_new: Size, count: Size) -> List<List<Size>> {
  if count <= first_new { return [List<Size>.filled_by(count, item => item)] }

  last: Size = count - 1
  merges(played, first_new, last).flat_map(order => {
    List.filled_by(count - played, i => order[..played + i] + [last] + order[played + i..])
  })
}

expect merges(1, 2, 3) == [[0, 2, 1], [0, 1, 2]]
expect merges(0, 1, 3).size == 6

// Returns the fewest neighbors in one group, counting the join, over every round that keeps the
// rest. It tries each way to give the places to members and outsiders.
pub fn fewest_in_any_round(finished: [Text], rest: Int, group: Str) -> Int {
  is_member = finished.map(song => song.starts_with(group))
  var fewest = Map.of_pairs([(Beginning { members: 0, ends_inside: is_member.last() == true }, 0)])
  for size in 1..=finished.size {
    allowed = if size <= rest { is_member[..finished.size - rest] } else { is_member[..] }
    most_members = allowed.count(flag => flag)
    var longer = Map<Beginning, Int>()
    for beginning, pairs in fewest {
      for ends_inside in [false, true] {
        members = beginning.members + Int(ends_inside)
        if members > most_members or size - members > allowed.size - most_members { continue }
        total = pairs + Int(beginning.ends_inside and ends_inside)
        edit best = longer.get_or_insert(Beginning { members, ends_inside }, total)
        best = min(best, total)
      }
    }

    fewest = longer
  }

  fewest.values().min() else panic("some round keeps the rest")
}

// What matters about a round's first places, to one group.
data Beginning { members: Int, ends_inside: Bool }

expect fewest_in_any_round(["a", "a", "b", "b"], 1, "a") == 0
expect fewest_in_any_round(["a", "a", "b", "b"], 2, "a") == 1
expect fewest_in_any_round(["a", "b", "a"], 0, "a") == 1

// Whether a group is too large to separate in what follows the played part.
pub fn is_too_large(order: [Text], played: Int, group: Str = "a") -> Bool {
  members = order[max(played - 1, 0)..].count(song => song.starts_with(group))
  members - 1 > order[played..].count(song => not song.starts_with(group))
}

// What's left to arrange, for `shortest_runs`.
pub data Remainder {
  played: List<Text>,
  queue: List<Text> = [],    // These keep their order.
  free: List<Text> = [],     // These can go anywhere.
  resting: List<Text> = [],  // These can't go in the next `rest` places.
  rest: Int = 0,
}

// Of the orders with the fewest collisions, returns the least length of the longest run, whichever
// artist it's by. With a `parent`, it's the runs of that group's subgroups that count.
pub fn shortest_runs(remainder: Remainder, parent: Str = "") -> Int {
  var known = Map<(Remainder, Int), (List<Int>, Int)>()
  run = run_lengths(remainder.played, parent).last() else 0
  best_runs(remainder, parent, run, edit known).1
}

// Does the same for the orders that a weave may give.
pub fn shortest_in_any_weave(items: [Text], played: Int, added: [Text], parent: Str = "") -> Int {
  left = Remainder { played: copy items[..played], queue: copy items[played..], free: copy added }
  shortest_runs(left, parent)
}

// Returns the longest run. One counts, with any songs of it that were played, unless all of them
// were.
pub fn longest_after(order: [Text], played: Int, parent: Str = "") -> Int {
  run_lengths(order, parent)[played..].max() else 0
}

// Says for each song how long its run is so far.
pub fn run_lengths(order: [Text], parent: Str) -> List<Int> {
  var lengths = List<Int>()
  for i, song in order {
    lengths.push(run_with(song, order[..i].last() else "", lengths.last() else 0, parent))
  }

  lengths
}

// Lists the lengths of one group's runs, from first to last.
pub fn runs_of(order: [Text], group: Str) -> List<Int> {
  lengths = run_lengths(order, group[..group.size - 1])
  var runs = List<Int>()
  for i, song in order {
    is_last_of_run = i + 1 == order.size or lengths[i + 1] == 1
    if is_last_of_run and song.starts_with(group) { runs.push(lengths[i]) }
  }

  runs
}

pub fn longest_run(order: [Text], group: Str) -> Int { runs_of(order, group).max() else 0 }

fn run_with(song: Str, previous: Str, run: Int, parent: Str) -> Int {
  if song.starts_with(parent) and common_keys(previous, song) > parent.size { run + 1 } else { 1 }
}

// Returns the collisions by level, and the longest run.
fn best_runs(
  left: Remainder,
  parent: Str,
  run: Int,
  edit known: Map<(Remainder, Int), (List<Int>, Int)>,
) -> (List<Int>, Int) {
  if known.get((left, run)) is some(best) { return best }

  var choices = List<Remainder>()
  later = Remainder { ..left, rest: max(left.rest - 1, 0) }
  if left.queue.first() is some(head) {
    choices.push(Remainder { ..later, played: [head], queue: copy left.queue[1..] })
  }

  for song in Set.of(left.free) {
    choices.push(Remainder { ..later, played: [song], free: without(left.free, song) })
  }

  for song in Set.of(left.resting) {
    if left.rest > 0 { break }
    choices.push(Remainder { ..later, played: [song], resting: without(left.resting, song) })
  }

  var totals = List<(List<Int>, Int)>()
  for next in choices {
    longer = run_with(next.played[0], left.played.last() else "", run, parent)
    (collisions, longest) = best_runs(next, parent, longer, edit known)
    step = collisions_by_level(left.played.last_items(1) + next.played)
    totals.push((sum_by_level(step, collisions), max(longer, longest)))
  }

  best = if totals.is_empty() { (List.filled(3, 0), 0) } else { totals.sorted()[0] }
  known[(left, run)] = best
  best
}

fn without(songs: [Text], song: Text) -> List<Text> {
  at = songs.find(song) else panic("the song is there")
  songs[..at] + songs[at + 1..]
}

expect shortest_runs(Remainder { played: [], free: ["a", "a", "a", "a", "b"] }) == 2
expect shortest_runs(Remainder { played: [], free: ["ax", "ax", "ax", "ay", "b"] }) == 3
expect shortest_runs(Remainder { played: ["a", "a"], free: ["a", "a", "b"] }) == 2
expect shortest_runs(Remainder { played: [], queue: ["a", "a", "a", "b"], free: ["a"] }) == 3
expect shortest_runs(Remainder { played: ["b"], queue: ["b", "b", "a", "a"], free: ["c"] }) == 2
expect shortest_runs(Remainder { played: [], queue: ["ax", "ax", "ay", "b", "b", "b"] }, "a") == 2
expect runs_of(["ax", "ax", "ay", "b", "b", "ax"], "a") == [3, 1]
expect runs_of(["ax", "ax", "ay", "bx", "bx", "ax"], "ax") == [2, 1]
expect longest_after(["a", "a", "a", "a", "b", "b", "b", "a"], 5) == 3

expect shortest_runs(Remainder { played: ["b"], free: ["a", "a", "a"], resting: ["b"], rest: 3 })
  == 3
