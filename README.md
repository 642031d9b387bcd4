# spread
A Stet package that shuffles the way that listeners expect. It spreads each artist's songs across the whole order, lets their albums take turns, and reports the neighbors that it couldn't keep apart. It can also weave new songs into the part that hasn't been played. The items and their keys can be of your own types.

Add it to your program with `stet add DIR music/spread`, where DIR is this folder. That redoes many of the package's proofs on your machine, which takes about a minute the first time.

```stet
import music/spread
import random

data Song { artist: Text, album: Text, title: Text }

// An item's keys go from the widest to the narrowest.
fn keys(song: Song) -> List<Text> { [song.artist, song.album] }

fn main() {
  songs = [
    Song { artist: "Ada", album: "Dawn", title: "Lark" },
    Song { artist: "Ada", album: "Dawn", title: "Dew" },
    Song { artist: "Ada", album: "Dusk", title: "Owl" },
    Song { artist: "Bo", album: "Live", title: "Encore" },
  ]

  var rng = random.new(Random.bytes(8).load_le64(0))  // A fixed seed repeats an order.
  order = spread.shuffle(songs, keys, edit rng)
  Console.print(order.items.map(song => song.title).join(", "))

  // Bo's one song can't separate all three of Ada's, so this prints one line.
  for pair in order.collisions {
    Console.print("{pair.keys.join(" / ")} plays twice from position {pair.position}")
  }

  // The first song is playing, so it stays where it is.
  added = [Song { artist: "Cy", album: "Hits", title: "Radio" }]
  longer = spread.weave(order.items, 1, added, keys, edit rng)
  Console.print(longer.items.map(song => song.title).join(", "))
}
```

demo/main.stet is a longer program, which prints the spacing figures of a uniform shuffle beside this one's. Build it with `stet build demo/main.stet -o tmp/demo`, and run `tmp/demo`, with a seed if you like.

## The calls
| Call | What it does |
|-|-|
| `shuffle(items, keys_of, edit rng)` | Makes a fresh order. |
| `weave(items, played, added, keys_of, edit rng)` | Adds items to an order, after its first `played`. Count the one that's playing now as played. The queued items keep their order, and the new ones go between them, where they leave the fewest neighbors that share their widest key. That holds for a queue that you edited too. It fails with `PlayedOutOfRange` unless `played` is from 0 to `items.size`. |
| `measure(items, keys_of)` | Reports on an order without changing it. |

Each returns an `Order`, which is plain data. The package keeps no state, so you can save or edit the list between calls.

| Field | What it holds |
|-|-|
| `items` | The items, in order. |
| `groups` | For each group and subgroup: its `keys`, its `size`, its number of `collisions`, and its `gaps`, which are the `smallest`, `mean` and `largest` distance from one member to the next. Neighbors are 1 apart, and a group of one has no gaps. |
| `collisions` | For each pair of alike neighbors: the first one's `position`, counted from 0, and the `keys` that they share. |

Keys can nest to any depth. An item may have fewer than others do, and one with none is in no group. Two artists' "Live" albums are different subgroups.

A call takes about linear time in all of the items, played ones too, so add many in one call. With two keys each, a million items take one or two seconds. An item's cost grows with the square of its number of keys, which matters only if it has hundreds.

## How it works
First each subgroup, and then each group, is spaced evenly from a random offset, with a little jitter (core/draft.stet). In a weave, new members go in the holes between their group's queued ones. Then one pass follows that draft, and departs from it only where it would cost a collision, then or later (core/repair.stet).

If the queue has a collision that it could have avoided, because you edited it or lowered `played`, a weave first uses new items to separate as many of its pairs as it can (core/separate.stet). It picks pairs near the items' drafted times (core/pairing.stet). Those items then count as queued, and the others are woven in as usual (core/plan.stet).

## What's proved
- `shuffle`, `weave` and `measure` never panic, and always finish. The only failure is `weave`'s, exactly when `played` is out of range.
- Every item comes out of `shuffle` and `weave` exactly once.
- In a fresh shuffle, a group of `m` items among `k` others has exactly `max(m - 1 - k, 0)` collisions, and no order has fewer. That holds for every group and subgroup at once.
- `weave` leaves the played part as it was.
- Leaving the added items out of a woven order gives back the order that you passed in. If an added item equals an old one, there's a choice of which copy to leave out that does.
- A weave has the fewest collisions possible after the played part, for every group and subgroup, as if the queue could have been reordered. This needs an order that had the fewest after its played part already. Any that `shuffle` returned does, and so does one that was then woven any number of times, as long as `played` never goes down.
- `collisions` lists every pair of alike neighbors and no other, in order, with all of the keys that they share.
- `groups` lists each group and subgroup once, in the order that they first appear, and each one's size, collisions and gaps are those of the order in `items`.

The compiler also checks that the calls use no port, so they can't read a clock, or any random numbers but yours.

## Where the proofs stop
- When several items are added to an edited queue, the fewest collisions for subgroups isn't promised. A weave may separate two songs by one artist, and leave together two from one album.
- The claims are proved for records with Text keys and with Int keys, and for the `keys_of` functions in this project. If yours panics or never returns, so does the call.
- They assume that memory doesn't run out, and that Stet's own libraries do as their claims say.
- A build keeps some checks of indexes and counts even though they're proved to pass, so your release's report may still count places where this package can panic. A program that says `must not panic` can still use it.

## What's only tested
- That in any queue, however it was edited, a weave has as few neighbors that share their widest key as any order that keeps the played part and the queue's order.
- That when one item is added and several places tie on that count, it takes one with the fewest neighbors that share two keys, then three, and so on.
- That in an edited queue, new items are spread over the pairs that they separate, and the others over the unplayed part. Having the fewest comes first, so if all of the pairs are in one album, the items that they need go there.
- That groups are spread evenly from a random offset, that albums take turns, and that a weave puts new items in the spaces that their group has. The proofs count only neighbors, so an order that wasn't random at all could meet them.
- That a weave spreads a new group over the whole of the unplayed part, whatever else is added. If one group fills half of the queue or more, keeping it apart comes first, and the new items can be uneven.
- That the same random numbers repeat an order.
- That no call takes quadratic time on a large library.
- That the package can be added to a new program (test/add.sh), even one that says `must not panic` (slow/add.sh, which is run by hand). `stet add` doesn't use saved proofs, so test/no_long_proofs.sh checks that none is needed.
