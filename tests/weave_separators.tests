// Which new songs separate which of an edited queue's pairs, among the orders that have the fewest
// collisions, and where the others go.

import ./helpers {
  UpTo, gap_range, library, loners, position_of_first, shuffled, songs, ten_artists, woven,
}

test "a new artist is spread over a queue that's all in blocks" (seed: Int) {
  order = woven(ten_artists(), 0, library([("n", 5)]), seed)
  expect order.collisions.size == 85
  expect order.items.chunks(35).all(third => third.any(song => song.starts_with("n")))
}

test "neither of two equal pairs has first claim on a new song" {
  orders = List.filled_by(100, seed => woven(songs("a a b b"), 0, songs("c"), seed).items)
  expect Set.of(orders) == Set.of([songs("a c a b b"), songs("a a b c b")])
}

// Whether a group has a song in each third of a run of places.
fn is_in_each_third(run: [Text], group: Str) -> Bool {
  run.chunks(run.size.ceil_div(3)).all(third => third.any(song => song.starts_with(group)))
}

type BlockSize = Int where 2 <= it <= 10
type Others = Int where 0 <= it <= 150

test "with pairs all through the queue, a new group is in every third, whatever else is added" (
  block_size: BlockSize,
  percent_played: UpTo<50>,
  others: (Others, Others),
  seed: Int,
) {
  // With a parent, the artists are subgroups.
  parent = each("", "p")
  artists = songs("a b c d e")
  items = List.filled_by(200, i => "{parent}{artists[i / block_size % 5]}{i}")
  added = library([("n", 8), ("a", others.0 / 3)]) + loners(others.1)
  played = items.size * percent_played / 100
  order = woven(items, played, added.map(song => parent + song), seed)
  expect is_in_each_third(order.items[played..], "{parent}n")
}

type Place = Int where 0 <= it <= 200

// Queues 31 songs by one artist, somewhere among 200 others.
fn with_album_at(place: Place) -> List<Text> {
  loners(200)[..place] + library([("a", 31)]) + loners(200)[place..]
}

test "new songs that are all needed in one album are spread over it" (place: Place, seed: Int) {
  order = woven(with_album_at(place), 0, library([("n", 5), ("a", each(0, 3, 60))]), seed)

  // Even gaps would be 7.
  expect order.collisions.size == 25 and gap_range(order, "n").0 >= 3
}

test "new songs that an album doesn't need are spread over the rest of the queue" (
  place: Place,
  seed: Int,
) {
  order = woven(with_album_at(place), 0, library([("n", 40)]), seed)

  // Even gaps would be 21 outside of the album.
  expect order.collisions.is_empty() and gap_range(order, "n").1 <= 42
}

test "an artist isn't used up on an album that single songs could separate" (
  place: Place,
  seed: Int,
) {
  order = woven(with_album_at(place), 0, library([("n", 5)]) + loners(30), seed)
  expect order.collisions.is_empty()
  expect order.items[place..place + 61].count(song => song.starts_with("n")) <= 3
}

test "an artist isn't used up on an album that queued artists' new songs could separate" {
  set_time_limit(120s)
  artists = songs("a b c d e f g h i j")
  added = library([("nx", 12)]) + artists.flat_map(artist => library([("{artist}y", 2)]))
  queued = artists.flat_map(artist => library([("{artist}x", 30)]))
  var shared = 0
  for seed in 0..1000 {
    order = woven(library([("px", 12)]) + shuffled(queued, seed).items, 1, added, seed)
    expect order.collisions.is_empty()

    album = order.items[..position_of_first(order, "px11")]
    if album.count(song => song.starts_with("n")) <= 3 { shared += 1 }
  }

  expect shared >= 950
}

type Count = Int where 1 <= it <= 12
type Queued = Int where 0 <= it <= 30

test "the new groups share an album's separating, whatever the queue has of each" (
  pairs: Count,
  new: [Count; 8],
  queued: [Queued; 8],
  place: Place,
  seed: Int,
) {
  // With a parent, the artists are subgroups, and the album may be in it too.
  (parent, of_artists) = each(("", ""), ("p", "p"), ("", "p"))
  artists = songs("b c d e f g h i").map(artist => of_artists + artist)
  others = library(List.filled_by(8, i => (artists[i][..], queued[i])))
  shuffle = shuffled(others + library([(parent, 200)]), seed).items
  items = shuffle[..place] + library([("{parent}a", pairs + 1)]) + shuffle[place..]
  added = library(List.filled_by(8, i => (artists[i][..], new[i])))
  order = woven(items, 0, added, seed)
  album = order.items[position_of_first(order, "{parent}a")..].first_items(2 * pairs)

  // Each can give one, and a part of the others that suits its size. Two more may be due there
  // anyway.
  for i, artist in artists {
    share = 1 + (max(pairs - 8, 0) * new[i]).ceil_div(new.sum())
    expect album.count(song => song.starts_with(artist)) <= share + 2
  }
}

test "an artist's new songs are spread over the pairs that they can separate" (seed: Int) {
  order = woven(library([("ax", 50), ("b", 50)]), 0, library([("ay", 6)]), seed)
  expect order.collisions.size == 92 and is_in_each_third(order.items[50..], "ay")
}

test "in an edited queue, new songs still go in the spaces between their artist's queued ones" (
  place: Place,
) {
  items = shuffled(library([("ax", 5)]) + loners(195), 1).items
  edited = items[..place] + songs("b b") + items[place..]
  order = woven(edited, 0, library([("ay", 5), ("n", 20)]), place)

  // Even gaps would be 22.
  expect order.collisions.is_empty() and gap_range(order, "a").0 >= 8
}

test "a new song separates a pair that's far from the one by its artist that was just played" {
  items = songs("a b b") + loners(40) + songs("c c") + loners(60)
  expect gap_range(woven(items, 1, songs("a"), each(0..50)), "a").0 == 44
}

test "any pair may be the one that a new song separates, even if they're all at the start" {
  items = library([("a", 6)]) + loners(200)
  orders = List.filled_by(100, seed => woven(items, 0, songs("n"), seed).items)
  expect Set.of(orders).size == 5
}

test "new songs that no pair needed go back to the part of the queue that their group lacks" {
  artists = songs("a b c d e")
  items = List.filled_by(200, i => "p{artists[i / 10 % 5]}{i}")
  added = (library([("n", 8), ("a", 5)]) + loners(135)).map(song => "p{song}")
  expect is_in_each_third(woven(items, 64, added, each(0..20)).items[64..], "pn")
}

test "each new artist is spread over all of a queue's blocks" (seed: Int) {
  items = library([("a", 80), ("b", 20), ("d", 20)])
  order = woven(items, 1, library([("m", 9), ("n", 9)]), seed).items
  expect order.chunks(46).all(third => 2 <= third.count(song => song.starts_with("m")) <= 4)
}
