// Shuffles a small library, plays some of it, and then adds an album. A number on the command line
// sets the seed.
import random
import spread { Order }

data Song { artist: Text, album: Text, track: Int }

fn keys(song: Song) -> List<Text> { [song.artist, song.album] }

fn album(artist: Str, title: Str, tracks: Int) -> List<Song> {
  List.filled_by(tracks, i => Song { artist, album: title, track: i + 1 })
}

fn show(heading: Str, order: Order<Song, Text>) {
  Console.print(heading)
  Console.print("  {order.items.map(song => "{song.artist.first_bytes(1)}").join(" ")}")
  for group in order.groups.sorted_by(group => copy group.keys) {
    gaps = group.gaps else continue
    name = group.keys.join(" / ").pad_end(16)
    Console.print("  {name} {group.size} songs, {gaps.smallest} to {gaps.largest} apart")
  }

  Console.print("  {order.collisions.size.with_noun("pair", "pairs")} of alike neighbors\n")
}

fn main() -> u8 {
  seed = match Env.args() {
    [] => Random.below(1_000_000)
    [word] if word.to_int() is some(number) => number
    else => {
      Log.line("usage: demo [SEED]")
      return 2
    }
  }

  var rng = random.new(seed)
  var songs = album("Ada", "Dawn", 4)
    + album("Ada", "Dusk", 4)
    + album("Bo", "Live", 5)
    + album("Cy", "Live", 4)
    + album("Dee", "Hits", 3)

  rng.shuffle(edit songs)
  show("A uniform shuffle", spread.measure(songs, keys))

  order = spread.shuffle(songs, keys, edit rng)
  show("A spread shuffle", order)

  longer = spread.weave(order.items, 6, album("Eve", "Debut", 4), keys, edit rng)
  show("With Eve's album added after six songs", longer)
  0
}
