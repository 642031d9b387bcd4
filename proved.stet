// This file is only here for its proofs, and the package's users can't import it. A generic
// function is proved for the types that it's called with, so these call the package as a music
// player would.
import random { Rng }
import ./core/fewest
import ./spread { Order, Round }

pub data Song { title: Text, keys: List<Text> }

pub fn measure_songs(take songs: List<Song>) -> Order<Song, Text> {
  spread.measure(songs, song => song.keys)
}

pub fn shuffle_songs(songs: [Song], edit rng: Rng) -> Order<Song, Text> {
  spread.shuffle(songs, song => song.keys, edit rng)
}

pub fn weave_songs(songs: [Song], played: Int, added: [Song], edit rng: Rng) -> Order<Song, Text> {
  spread.weave(songs, played, added, song => song.keys, edit rng)
}

pub fn reshuffle_songs(songs: [Song], played: Int, edit rng: Rng) -> Order<Song, Text> {
  spread.reshuffle(songs, played, song => song.keys, edit rng)
}

pub fn repeat_songs(finished: [Song], rest: Int, edit rng: Rng) -> Round<Song, Text> {
  spread.next_round(finished, rest, song => song.keys, edit rng)
}

// The listener plays some more songs, or as many as are left, and then adds some.
pub data Visit { plays: Size, added: List<Song> }

// However often songs are added to a shuffle, no other order of those that are still to come would
// have fewer collisions. This returns the last order, and how much of it has been played.
pub fn listen(songs: [Song], visits: [Visit], edit rng: Rng) -> (List<Song>, Size) {
  claim succeeds and fewest.holds_after(result.0.map(song => song.keys), result.1)
  claim succeeds and result.0.size == songs.size + visits.sum(visit => visit.added.size)
  claim succeeds and result.1 <= visits.sum(visit => visit.plays)

  var order = shuffle_songs(songs, edit rng).items, played: Size = 0

  // A fresh shuffle has the fewest collisions after a played part that's empty.
  proof fewest.holds_from_the_start(order.map(song => song.keys))
  for at, visit in visits {
    invariant fewest.holds_after(order.map(song => song.keys), played) and played <= order.size
    invariant order.size == songs.size + visits[..at].sum(done => done.added.size)

    later = min(played + visit.plays, order.size)
    proof fewest.holds_as_play_goes_on(order.map(song => song.keys), played, later)
    played = later
    order = weave_songs(order, played, visit.added, edit rng).items
  }

  (order, played)
}
