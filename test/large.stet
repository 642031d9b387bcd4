// Shuffles and weaves large libraries of awkward shapes. Any step that took quadratic time would
// keep this from finishing. A number on the command line sets their size.
import random
import spread { Order }

type Shape =
  | loners
  | many_artists
  | two_artists
  | just_fits
  | too_large
  | one_album_too_large
  | runs

data Song { id: Int, artist: Int, album: Int }

fn keys(song: Song) -> List<Int> { [song.artist, song.album] }

fn song_of(shape: Shape, id: Int, size: Int) -> Song {
  (artist, album) = match shape {
    :loners => (id, 0)
    :many_artists => (id % 5000, id % 7)
    :two_artists => (id % 2, id % 1001)
    :just_fits => (if id % 2 == 0 { 0 } else { id }, id % 1001)
    :too_large => (if id % 5 > 0 { 0 } else { id }, id)
    :one_album_too_large => (0, if id % 3 > 0 { 0 } else { id })
    :runs => (id * 2 / size, id % 3)  // The added songs are by other artists than the first ones.
  }

  Song { id, artist, album }
}

fn check_fresh(order: Order<Song, Int>) {
  for group in order.groups {
    separators = order.items.size - group.size
    if group.collisions != max(group.size - 1 - separators, 0) { panic("a needless collision") }
  }
}

fn check_has_each_song_once(songs: [Song], size: Int) {
  if songs.map(song => song.id).sorted() != List.filled_by(size, id => id) { panic("a lost song") }
}

fn main() {
  size = Env.args().first()?.to_int() else 100_000
  var rng = random.new(1)
  for shape in Shape.all {
    started = Clock.monotonic()
    order = spread.shuffle(List.filled_by(size, id => song_of(shape, id, size)), keys, edit rng)
    shuffled = Clock.monotonic()
    added = List.filled_by(size, i => song_of(shape, size + i, size))
    longer = spread.weave(order.items, size / 10, added, keys, edit rng)
    Console.print(
      "{shape.name}: shuffle {shuffled - started}, weave {Clock.monotonic() - shuffled}"
    )

    check_fresh(order)
    check_has_each_song_once(order.items, size)
    check_has_each_song_once(longer.items, 2 * size)
    if not longer.items.starts_with(order.items[..size / 10]) { panic("the played part changed") }
    if longer.items.filter(song => song.id < size) != order.items { panic("the queue changed") }
  }
}
