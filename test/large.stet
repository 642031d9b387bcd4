// Makes each call on large libraries of awkward shapes, and fails if one takes far longer than a
// library with no alike songs does. A number on the command line sets their size.
import random
import spread { Order, Round }

type Shape =
  | loners
  | many_artists
  | two_artists
  | just_fits
  | too_large
  | one_album_too_large
  | both_too_large
  | album_just_fits
  | one_other
  | runs
  | one_new_artist

// Shapes differ by a few times at most. At the default size, a step that takes quadratic time makes
// one take about a hundred times as long.
const max_slowdown = 20

data Song { id: Int, artist: Int, album: Int }

fn keys(song: Song) -> List<Int> { [song.artist, song.album] }

fn song_of(shape: Shape, id: Int, size: Int) -> Song {
  (artist, album) = match shape {
    :loners => (id, 0)
    :many_artists => (id % 5000, id % 7)
    :two_artists => (id % 2, id % 1001)
    :just_fits => (if id % 2 == 0 { 0 } else { id }, id % 1001)
    :too_large => (if id % 5 > 0 { 0 } else { id }, id)
    :one_album_too_large => (0, if id % 3 > 0 { 0 } else { id })
    :both_too_large => (if id % 7 > 0 { 0 } else { id }, if id % 9 > 0 { 0 } else { id })
    :album_just_fits => (if id % 5 > 0 { 0 } else { id }, if id % 12 < 7 { 0 } else { id % 2 + 1 })
    :one_other => (Int(id == size / 2), id % 3)
    :runs => (id * 2 / size, id % 3)  // The added songs are by other artists than the first ones.
    :one_new_artist => (min(id, size), 0)
  }

  Song { id, artist, album }
}

fn songs_of(shape: Shape, size: Int) -> List<Song> {
  List.filled_by(size, id => song_of(shape, id, size))
}

// Makes `count` more songs for a library of `size`.
fn songs_to_add(shape: Shape, size: Int, count: Int) -> List<Song> {
  List.filled_by(count, i => song_of(shape, size + i, size))
}

fn check_fresh(order: Order<Song, Int>) {
  for group in order.groups {
    separators = order.items.size - group.size
    if group.collisions != max(group.size - 1 - separators, 0) { panic("a needless collision") }
  }
}

// Only for shapes in which no album has to be kept apart by uneven runs.
fn check_even_runs(songs: [Song]) {
  runs = songs.split_where(song => song.artist != 0).map(run => run.size)
  if (runs.max() else 0) - (runs.min() else 0) > 1 { panic("uneven runs") }
}

fn check_has_each_song_once(songs: [Song], size: Int) {
  if songs.map(song => song.id).sorted() != List.filled_by(size, id => id) { panic("a lost song") }
}

fn check_woven(woven: [Song], items: [Song], played: Int, added: Int) {
  check_has_each_song_once(woven, items.size + added)
  if not woven.starts_with(items[..played]) { panic("the played part changed") }
  if woven.filter(song => song.id < items.size) != items { panic("the queue changed") }
}

fn timed_weave(items: [Song], added: [Song], edit rng: random.Rng) -> (Order<Song, Int>, Duration) {
  started = Clock.monotonic()
  order = spread.weave(items, 0, added, keys, edit rng)
  took = Clock.monotonic() - started
  check_woven(order.items, items, 0, added.size)
  (order, took)
}

// Shuffles a library, and weaves more songs into it. Returns how long the two took.
fn check_shuffle_and_weave(shape: Shape, size: Int, edit rng: random.Rng) -> Duration {
  started = Clock.monotonic()
  order = spread.shuffle(songs_of(shape, size), keys, edit rng)
  shuffled = Clock.monotonic()

  // The new artist has to be in a minority, so that each of its songs is followed by a search for a
  // new one by someone else.
  added = songs_to_add(shape, size, if shape is :one_new_artist { size * 4 / 5 } else { size })
  longer = spread.weave(order.items, size / 10, added, keys, edit rng)
  ended = Clock.monotonic()
  Console.print("{shape.name}: shuffle {shuffled - started}, weave {ended - shuffled}")

  check_fresh(order)
  if shape is :too_large | :both_too_large | :one_other { check_even_runs(order.items) }
  check_has_each_song_once(order.items, size)
  check_woven(longer.items, order.items, size / 10, added.size)
  ended - started
}

// Sorts the queue into blocks, and adds fewer songs than it has pairs, and then more.
fn check_edited(shape: Shape, size: Int, limit: Duration, edit rng: random.Rng) {
  items = songs_of(shape, size).sorted_by(song => keys(song))
  for count in [size / 3, size] {
    took = timed_weave(items, songs_to_add(shape, size, count), edit rng).1
    Console.print("{shape.name}: weave {count} into blocks {took}")
    if took > limit { panic("far too slow") }
  }
}

// Adds 10,000 artists to 20,000 that are queued in blocks. Each has 10 songs.
fn check_blocks_of_ten(edit rng: random.Rng) {
  all = List.filled_by(300_000, id => Song { id, artist: id / 10, album: 0 })
  (order, took) = timed_weave(all[..200_000], all[200_000..], edit rng)
  Console.print("blocks of ten: weave {took}")
  if order.collisions.size != 80_000 { panic("a needless collision") }
  if took > 10s { panic("far too slow") }
}

// Adds 100,000 songs to one block of 600,000 and 3,000 blocks of 100. The blocks are artists, or
// else one artist's albums.
fn check_large_block_and_others(edit rng: random.Rng, are_albums: Bool) {
  all = List.filled_by(1_000_000, id => {
    block = if id < 600_000 { 0 } else if id < 900_000 { id / 100 } else { id }
    if are_albums {
      Song { id, artist: 0, album: block }
    } else {
      Song { id, artist: block, album: 0 }
    }
  })

  (order, took) = timed_weave(all[..900_000], all[900_000..], edit rng)
  Console.print("a large block and others: weave {took}")

  // Runs of 9 take 99,666 cuts, and runs of 8 would take 110,999.
  if order.items.chunks_by(song => keys(song)).map(run => run.size).max() != 9 {
    panic("a long run")
  }

  if took > 30s { panic("far too slow") }
}

fn timed_round(items: [Song], rest: Int, edit rng: random.Rng) -> (Round<Song, Int>, Duration) {
  started = Clock.monotonic()
  round = spread.next_round(items, rest, keys, edit rng)
  took = Clock.monotonic() - started
  check_has_each_song_once(round.order.items, items.size)
  resting = Set.of(items.last_items(rest).map(song => song.id))
  if round.order.items[..rest].any(song => resting.has(song.id)) { panic("a song had no rest") }
  (round, took)
}

// Reshuffles a library that's sorted into blocks, and makes the rounds that could follow it.
fn check_again(shape: Shape, size: Int, limit: Duration, edit rng: random.Rng) {
  items = songs_of(shape, size).sorted_by(song => keys(song))
  started = Clock.monotonic()
  order = spread.reshuffle(items, size / 3, keys, edit rng)
  var times: List<Duration> = [Clock.monotonic() - started]
  check_has_each_song_once(order.items, size)
  if not order.items.starts_with(items[..size / 3]) { panic("the played part changed") }
  if order.items[size / 3] == items[size / 3] { panic("the same song is next") }

  times.push(timed_round(items, size / 2, edit rng).1)
  times.push(timed_round(items.reversed(), size / 3, edit rng).1)
  Console.print("{shape.name}: reshuffle {times[0]}, next rounds {times[1]} and {times[2]}")
  if times.any(took => took > limit) { panic("far too slow") }
}

// Reshuffles 100,000 artists who each have a block of 10 songs.
fn check_reshuffle_of_blocks(edit rng: random.Rng, played: Int) {
  items = List.filled_by(1_000_000, id => Song { id, artist: id / 10, album: 0 })
  started = Clock.monotonic()
  order = spread.reshuffle(items, played, keys, edit rng)
  took = Clock.monotonic() - started
  Console.print("blocks of ten: reshuffle after {played} {took}")
  check_has_each_song_once(order.items, items.size)
  if order.items[played] == items[played] { panic("the same song is next") }
  if took > 10s { panic("far too slow") }
}

// Makes the round after artists who each have one block of songs.
fn check_round_after_blocks(
  edit rng: random.Rng,
  artists: Int,
  block: Int,
  rest: Int,
  collisions: Int,
) {
  items = List.filled_by(artists * block, id => Song { id, artist: id / block, album: 0 })
  (round, took) = timed_round(items, rest, edit rng)
  Console.print("{artists} blocks: next round {took}")
  if round.order.collisions.size != collisions or not round.join.is_empty() {
    panic("a needless collision")
  }

  if took > 10s { panic("far too slow") }
}

// The first shape has no alike songs, so it sets the time limit for them all.
fn check_every_shape(size: Int, edit rng: random.Rng) {
  var limit = 0s
  for shape in Shape.all {
    took = check_shuffle_and_weave(shape, size, edit rng)
    if shape is :loners { limit = took * max_slowdown }
    if took > limit { panic("far too slow") }

    check_edited(shape, size, limit, edit rng)
    check_again(shape, size, limit, edit rng)
  }
}

// These have sizes and time limits of their own.
fn check_largest_libraries(edit rng: random.Rng) {
  check_blocks_of_ten(edit rng)
  for are_albums in [false, true] { check_large_block_and_others(edit rng, are_albums) }
  check_reshuffle_of_blocks(edit rng, played: 10)
  check_reshuffle_of_blocks(edit rng, played: 999_998)  // This is likeliest to be drafted again.
  check_round_after_blocks(edit rng, artists: 100_000, block: 10, rest: 500_000, collisions: 0)
  check_round_after_blocks(edit rng, artists: 2, block: 200_000, rest: 150_000, collisions: 99_998)
}

fn main() {
  size = Env.args().first()?.to_int() else 200_000
  var rng = random.new(1)
  check_every_shape(size, edit rng)
  check_largest_libraries(edit rng)
}
