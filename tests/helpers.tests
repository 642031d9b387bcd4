// In these tests a song is a word such as "ax1". Its letters are its keys (artist a, album x), and
// its digits only tell it from other songs.

import random
import spread { Order, Round }

pub fn letters(song: Str) -> List<Char> { song.char_list().filter(c => not c.is_digit()) }

pub fn songs(words: Str) -> List<Text> { words.words().map(word => "{word}") }

// There are few keys, so that generated songs are often alike.
pub type Letter = a | b | c
pub type Keys = List<Letter> where it.size <= 3

pub fn song_with(keys: Keys) -> Text { keys.map(key => "{key.name}").join("") }

// Gives each song a number of its own.
pub fn numbered(kinds: [Text], first_number: Int = 0) -> List<Text> {
  List.filled_by(kinds.size, i => "{kinds[i]}{first_number + i}")
}

// Makes a different song for each list of keys.
pub fn songs_with(keys: [Keys], first_number: Int = 0) -> List<Text> {
  numbered(keys.map(item_keys => song_with(item_keys)), first_number)
}

pub type UpTo<most> = Int where 0 <= it <= most

// Up to `count` blocks, each of up to `length` songs that have the same keys.
pub type Blocks<count, length> = List<(Keys, UpTo<length>)> where it.size <= count

// Lists each value as many times as it says.
pub fn repeated<T: Copy, length>(blocks: [(T, UpTo<length>)]) -> List<T> {
  blocks.flat_map(((value, count)) => List.filled(count, value))
}

// Makes the songs of each block, which are equal unless they're then `numbered`.
pub fn in_blocks<length>(blocks: [(Keys, UpTo<length>)]) -> List<Text> {
  repeated(blocks).map(keys => song_with(keys))
}

// Names each group and subgroup of these songs, in the order that they first appear.
pub fn group_names(order: [Text]) -> List<Text> {
  var names = List<Text>()
  for song in order {
    for size in 1..=letters(song).size { names.push_unique(song[..size]) }
  }

  names
}

// Counts the neighbors that are both in a group.
pub fn pairs_in(order: [Text], group: Str) -> Int {
  var pairs = 0
  for i in 1..order.size {
    if order[i - 1].starts_with(group) and order[i].starts_with(group) { pairs += 1 }
  }

  pairs
}

// Makes `count` songs with each of the given keys.
pub fn library(sizes: [(Str, Int)]) -> List<Text> {
  sizes.flat_map(((keys, count)) => List.filled_by(count, i => "{keys}{i}"))
}

// Makes equal songs, which a search of every order needn't tell apart.
pub fn copies(sizes: [(Str, Int)]) -> List<Text> {
  sizes.flat_map(((song, count)) => List.filled(count, "{song}"))
}

// Makes songs that are in no group.
pub fn loners(count: Int) -> List<Text> { List.filled_by(count, i => "{i}") }

pub fn position_of_first(order: Order<Text, Char>, prefix: Str) -> Int {
  order.items.find_where(song => song.starts_with(prefix)) else panic("the order has such a song")
}

pub fn shuffled(items: [Text], seed: Int) -> Order<Text, Char> {
  var rng = random.new(seed)
  spread.shuffle(items, song => letters(song), edit rng)
}

pub fn woven(items: [Text], played: Int, added: [Text], seed: Int) -> Order<Text, Char> {
  var rng = random.new(seed)
  spread.weave(items, played, added, song => letters(song), edit rng)
}

pub fn reshuffled(items: [Text], played: Int, seed: Int) -> Order<Text, Char> {
  var rng = random.new(seed)
  spread.reshuffle(items, played, song => letters(song), edit rng)
}

pub fn round_after(finished: [Text], rest: Int, seed: Int) -> Round<Text, Char> {
  var rng = random.new(seed)
  spread.next_round(finished, rest, song => letters(song), edit rng)
}

// Whether an artist is both in the last two places of `before` and in the first two of `after`.
pub fn comes_straight_back(before: [Text], after: [Text]) -> Bool {
  after[..2].any(song => before.last_items(2).any(heard => heard[0] == song[0]))
}

// Queues a block of ten songs by each of ten artists.
pub fn ten_artists() -> List<Text> {
  library("a b c d e f g h i j".words().map(artist => (artist, 10)))
}

// Returns the smallest and the largest distance between one member of a group and the next.
pub fn gap_range(order: Order<Text, Char>, name: Str) -> (Int, Int) {
  group = order.groups.first_where(group => group.keys == name.char_list())
  gaps = group?.gaps else panic("the group has at least two members")
  (gaps.smallest, gaps.largest)
}

// Lists the different orders that seeds 0 to 999 give, each as one text.
pub fn orders_from(order_for: fn(Int) -> Order<Text, Char>) -> List<Text> {
  var seen = Set<Text>()
  for seed in 0..1000 { seen.add(order_for(seed).items.join(" ")) }
  seen.keys().sorted()
}

// Some runs of artist a, with a song that has no keys between each and the next.
pub type Runs = List<UpTo<5>> where 1 <= it.size <= 6

pub fn in_runs(runs: Runs) -> List<Text> {
  runs.map(size => copies([("a", size)])).join(songs("1"))
}
