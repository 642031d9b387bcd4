// A reshuffle changes the next song whenever that costs no collision, and spreads the old one.

import random
import spread { PlayedOutOfRange }
import ./best { collisions_by_level, fewest_by_level, sequences }
import ./helpers { Keys, gap_range, library, numbered, orders_from, reshuffled, songs, songs_with }

test "when two unplayed songs are reshuffled, the other comes next" (seed: Int) {
  expect reshuffled(songs("a1 b1 c1"), 1, seed).items == songs("a1 c1 b1")
  expect reshuffled(songs("a1 b1"), 0, seed).items == songs("b1 a1")
}

// For about one seed in a thousand here, every draft leaves the same song next.
test "a reshuffle changes the next song however its drafts fall" {
  for seed in 0..10_000 {
    expect reshuffled(songs("a1 b1"), 0, seed).items == songs("b1 a1")
  }
}

test "a reshuffle gives each order that has another song next, and no other" {
  var seen = Set<Text>()
  for seed in 0..200 {
    seen.add(reshuffled(songs("a1 b1 c1 d1"), 1, seed).items.join(" "))
  }

  expect seen.keys().sorted() == ["a1 c1 b1 d1", "a1 c1 d1 b1", "a1 d1 b1 c1", "a1 d1 c1 b1"]
}

test "a reshuffle's next song may be from the old one's artist or album" (seed: Int) {
  expect reshuffled(songs("a1 b1 a2 b2"), 1, seed).items == songs("a1 b2 a2 b1")
  expect reshuffled(songs("ax1 ay1 ax2 ay2"), 1, seed).items == songs("ax1 ay2 ax2 ay1")
}

test "with one unplayed song or none, a reshuffle leaves the order as it is" (seed: Int) {
  items = songs("a1 b1 c1")
  expect reshuffled(items, 2, seed).items == items
  expect reshuffled(items, 3, seed).items == items
  expect reshuffled(items, 4, seed) fails PlayedOutOfRange { played: 4, size: 3 }
  expect reshuffled(items, -1, seed) fails PlayedOutOfRange { played: -1, size: 3 }
  expect reshuffled([], 0, seed).items.is_empty()
}

test "in a reshuffle, an equal copy counts as a different next song" {
  var next = Set<Text>()
  for seed in 0..200 {
    expect reshuffled(songs("a1 b1 b1"), 1, seed).items == songs("a1 b1 b1")
    next.add(reshuffled(songs("a1 b1 c1 b1 c2"), 1, seed).items[1])
  }

  expect next.keys().sorted() == ["b1", "c1", "c2"]
}

test "a reshuffle keeps the next song if the only other would cost a collision" (seed: Int) {
  items = songs(each("a1 b1 a2", "ax1 ay1 ax2"))
  expect reshuffled(items, 1, seed).items == items
}

test "a reshuffle changes the next song exactly when one of the best endings begins with another" {
  for seed, kinds in sequences(["axp", "axq", "ay", "b", ""], each(1..=5)) {
    items = numbered(kinds)
    for played in 0..items.size {
      fewest = fewest_by_level(kinds[..played], kinds[played..])
      var can_change = false
      for other in played + 1..items.size {
        others = kinds[played..other] + kinds[other + 1..]
        can_change =
          can_change or fewest_by_level(kinds[..played] + [kinds[other]], others) == fewest
      }

      order = reshuffled(items, played, seed).items
      expect (order[played] != items[played]) == can_change
      expect collisions_by_level(order) == fewest
    }
  }
}

test "with three or more unplayed, a reshuffle always changes the next song" (
  history: List<Keys>,
  three: [Keys; 3],
  more: List<Keys>,
  seed: Int,
) {
  items = songs_with(history + three + more)
  expect reshuffled(items, history.size, seed).items[history.size] != items[history.size]
}

test "a reshuffle spreads the song that was next over a long queue" {
  items = List<Int>.filled_by(100, artist => artist)
  var places = List<Int>()
  for seed in 0..1000 {
    var rng = random.new(seed)
    order = spread.reshuffle(items, 10, own_artist, edit rng)
    places.push(order.items.find(10) else panic("no song is lost"))
  }

  expect not places.has(10)
  expect places.count(place => 11 <= place <= 19) <= 170
  expect places.count(place => 91 <= place <= 99) <= 170
  expect Set.of(places).size >= 70
}

fn own_artist(song: Int) -> List<Int> { [song] }

test "a reshuffle favors no place in a short queue for the song that was next" {
  var landings = [0; 4]
  for seed in 0..1200 {
    order = reshuffled(songs("a1 b1 c1 d1"), 0, seed).items
    landings[order.find("a1") else panic("no song is lost")] += 1
  }

  // An even share is 400. Just passing over the song would put it second about 600 times.
  expect landings[0] == 0 and landings[1..].all(count => 340 <= count <= 460)
}

test "a reshuffle still spreads the artist of the song that was next evenly" {
  items = library([("a", 5), ("b", 5), ("c", 5), ("d", 5)])
  for seed in 0..500 {
    // Even gaps would be 4.
    (smallest, largest) = gap_range(reshuffled(items, 0, seed), "a")
    expect 2 <= smallest and largest <= 7
  }
}

test "a reshuffle changes the next song even if that lengthens the run that's playing" {
  expect orders_from(seed => reshuffled(songs("a1 a2 b1 a3 a4"), 2, seed))
    == ["a1 a2 a3 b1 a4", "a1 a2 a4 b1 a3"]
}
