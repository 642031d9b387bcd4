# spread
A Stet package that shuffles the way that listeners expect. It spreads each artist's songs across the whole order, lets their albums take turns, cuts an artist who's too large to separate into even runs, and reports the neighbors that it couldn't keep apart. It can also weave new songs into the part that hasn't been played, shuffle that part again, and make the next round of a list on repeat. The items and their keys can be of your own types.

Add it to your program with `stet add DIR music/spread`, where DIR is this folder. That redoes many of the package's proofs on your machine, which takes about two minutes the first time.

```stet
import music/spread
import random

data Song { artist: Text, album: Text, title: Text }

// An item's keys go from the widest to the narrowest.
fn keys(song: Song) -> List<Text> { [song.artist, song.album] }

fn main() {
  songs = [
    Song { artist: "Ada", album: "Dawn", title: "Lark" },
    Song { artist: "Ada", album: "Dawn", title: "Dew" },
    Song { artist: "Ada", album: "Dusk", title: "Owl" },
    Song { artist: "Bo", album: "Live", title: "Encore" },
  ]

  var rng = random.new(Random.bytes(8).load_le64(0))  // A fixed seed repeats an order.
  order = spread.shuffle(songs, keys, edit rng)
  Console.print(order.items.map(song => song.title).join(", "))

  // Bo's one song can't separate all three of Ada's, so this prints one line.
  for pair in order.collisions {
    Console.print("{pair.keys.join(" / ")} plays twice from position {pair.position}")
  }

  // The first song is playing, so it stays where it is.
  added = [Song { artist: "Cy", album: "Hits", title: "Radio" }]
  longer = spread.weave(order.items, 1, added, keys, edit rng)
  Console.print(longer.items.map(song => song.title).join(", "))

  // The listener presses Shuffle during the second song.
  var playing = spread.reshuffle(longer.items, 2, keys, edit rng).items
  Console.print(playing.map(song => song.title).join(", "))

  // On repeat, each round is made from the one before.
  rest = 1  // At least this many other songs play before a song comes back.
  for number in 2..=4 {
    round = spread.next_round(playing, rest, keys, edit rng)
    if not round.join.is_empty() {
      Console.print("{round.join.join(" / ")} plays twice across the join")
    }

    playing = round.order.items
    Console.print("Round {number}: {playing.map(song => song.title).join(", ")}")
  }
}
```

A reshuffle changes the next song, which is the first unplayed one, whenever another can go there without costing a collision:
- With three or more unplayed, it always changes.
- With two, they swap, unless the later one shares more keys with the last played song than the next one does. So if Ada is playing, with Bo and then Ada to come, Bo stays next.
- With one or none, the order stays as it is.

The random numbers choose the new next song, which may be by the same artist, and the old one is spread like any other. Items count by their places, so an equal copy from further down the queue counts as a different song.

A rest of half the list keeps the same songs in each half for ever, so a smaller one gives more variety. (If the list's size is odd, one song a round can cross through the middle place.)

The rest is promised for each round as `next_round` makes it. Pressing Shuffle is the listener's own choice: `reshuffle` and `weave` don't know about the round before, so a reshuffle within a round's first `rest` places can bring a resting song forward. To keep the rest there, reshuffle just those first `rest` songs, and then reshuffle the whole round with `rest` as `played`. That may leave a collision that one call could have avoided.

For the same reason, adding songs to a new round with none played can make an alike join, which isn't reported.

demo/main.stet is a longer program, which prints the spacing figures of a uniform shuffle beside this one's. Build it with `stet build demo/main.stet -o tmp/demo`, and run `tmp/demo`, with a seed if you like.

## The calls
| Call | What it does |
|-|-|
| `shuffle(items, keys_of, edit rng)` | Makes a fresh order. |
| `weave(items, played, added, keys_of, edit rng)` | Adds items to an order, after its first `played`. Count the one that's playing now as played. The queued items keep their order, and the new ones go between them, where they leave the fewest neighbors that share their widest key, then the fewest that share two keys, and so on. That holds for a queue that you edited too, and for a new round. It fails with `PlayedOutOfRange` unless `played` is from 0 to `items.size`. |
| `reshuffle(items, played, keys_of, edit rng)` | Gives a new order to all but the first `played` items, away from their like that were just played, and with a different item next if another can go there. It fails as `weave` does, and a later weave counts its result as unedited. |
| `next_round(finished, rest, keys_of, edit rng)` | Makes a new round of the same items, in which none of the last `rest` of `finished` is among the first `rest`. A rest above half of the items, rounded down, counts as that half. The rest comes before keeping groups apart. It fails with `NegativeRest` if `rest` is below 0. |
| `measure(items, keys_of)` | Reports on an order without changing it. |

`next_round` returns a `Round`. Its `order` is an `Order` for the new round alone, and its `join` is the keys that the finished round's last item shares with the new round's first. The other calls return an `Order`. Both are plain data. The package keeps no state, so you can save or edit the list between calls.

| Field | What it holds |
|-|-|
| `items` | The items, in order. |
| `groups` | For each group and subgroup: its `keys`, its `size`, its number of `collisions`, and its `gaps`, which are the `smallest`, `mean` and `largest` distance from one member to the next. Neighbors are 1 apart, and a group of one has no gaps. |
| `collisions` | For each pair of alike neighbors: the first one's `position`, counted from 0, and the `keys` that they share. |

Keys can nest to any depth. An item may have fewer than others do, and one with none is in no group. Two artists' "Live" albums are different subgroups.

A call takes about linear time in all of the items, played ones too, so add many in one call. With two keys each, a million items take one to four seconds. An item's cost grows with the square of its number of keys, which matters only if it has hundreds.

## How it works
First each subgroup, and then each group, is spaced evenly from a random offset, with a little jitter (core/draft.stet). In a weave, new members go in the holes between their group's queued ones. Then one pass follows that draft, and departs from it only where it would cost a collision, then or later (core/repair.stet).

If a group is too large to separate, the draft is laid out again before that pass (core/runs.stet). The other items cut the group into runs, and its members are dealt to the shortest (core/layout.stet). A weave ends by cutting the new outsiders in again, where they leave the runs most even (core/cuts.stet).

If the queue has a collision that it could have avoided, because you edited it or lowered `played`, or because it's a new round, a weave first uses new items to separate as many of its pairs as it can, beginning with those that share the most keys (core/separate.stet). It picks pairs near the items' drafted times, and shares any others among the new groups (core/pairing.stet). If a too large group has to share them with other groups' blocks, the pairs are chosen first, to leave the longest run as short as can be (core/blocks.stet). Those items then count as queued, and the others are woven in as usual (core/plan.stet).

A reshuffle treats all of the unplayed items as new. If its draft would leave the same one next, it drafts again, and after ten drafts it puts another item ahead of that one (core/up_next.stet).

A new round has its own draft, which gives each group a fair share of the first `rest` places, and spreads it evenly over those and over the others (core/round_draft.stet). Its repair also looks ahead to where the rest ends (core/round.stet).

## What's proved
A group's collisions are the times that one of its members comes straight after another. Below, "the fewest collisions" means the fewest possible for every group and subgroup at once.

Every call:
- It finishes, and doesn't panic. `weave` and `reshuffle` fail exactly when `played` is out of range, and `next_round` exactly when `rest` is negative. Nothing else fails.
- Every item comes out exactly once.
- `collisions` lists every pair of alike neighbors and no other, in order, with all of the keys that they share.
- `groups` lists each group and subgroup once, in the order that they first appear, and each one's size, collisions and gaps are those of the order in `items`.

`shuffle`:
- It has the fewest collisions. For a group of `m` items among `k` others, that's `max(m - 1 - k, 0)`.

`weave`:
- The played part stays as it was, and the queued items keep their order.
- If the queue had the fewest collisions after the played part, it still does with the new items in it. That covers any order from `shuffle` or `reshuffle`, woven any number of times, as long as `played` never goes down.

`reshuffle`:
- The played part stays as it was, and what follows has the fewest collisions, whatever the old order was.
- With three or more unplayed, the next item is one from further down the old queue. With two, they swap, unless the later one shares more keys with the last played item than the earlier does. With one or none, the order is unchanged.

`next_round`:
- It keeps the rest: none of the finished round's last `rest` items is among the new round's first `rest`. A rest above half of the items, rounded down, counts as that half. An equal copy from earlier in the finished round doesn't rest.
- Of the orders that keep the rest, it has the fewest collisions, counting the join.
- `join` is all of the keys that the join's two items share, and is empty for an empty round.

The compiler also checks that the calls can't read a clock, or any random numbers but yours.

## Where the proofs stop
- A weave's fewest collisions aren't proved for a queue that you edited or went back in, or for one from `next_round`, where the rest or the join may have forced a collision. There, the fewest by artist and the fewest by album can clash, and artists come first.
- Nothing is proved about the length of a run. The proofs count pairs of neighbors, and even runs have as many as uneven ones.
- The claims are proved for records with Text keys and with Int keys, and for the `keys_of` functions in this project. If yours panics or never returns, so does the call.
- They assume that memory doesn't run out, and that Stet's own libraries do as their claims say.
- A build keeps some checks of indexes and counts even though they're proved to pass, so your release's report may still count places where this package can panic. A program that says `must not panic` can still use it.

## What's only tested
- That in any queue, however it was edited, a weave has as few neighbors that share their widest key as any order that keeps the played part and the queue's order. Of those orders, it has the fewest that share two keys, then three, and so on. So moving an added item never leaves fewer.
- That in a fresh shuffle, a top-level group that's too large to separate has no run longer than the fewest collisions allow. Where no subgroup is in the way, its runs differ by one at most.
- That such a group's longest run is as short as the played part, the rest and the queue's order allow, if it has no subgroups, or if a weave adds only outsiders. But changing the next song comes first, and in an edited queue it shares the new items with other groups' blocks. With subgroups to keep apart too, a run can be longer than need be. That's rare in a reshuffle or a round. It's commonest when a weave adds more of that artist's songs, and most of all if one album has half of them or more.
- That when an artist is too large to separate, and a weave adds only songs by artists who aren't in the queue, no order with as few collisions has a shorter longest run, by any artist. The run that's playing counts with its played songs. If some of the new songs are by queued artists, the other artists' blocks still get their share. When a weave adds only an artist's own songs, its too large album and its other albums' blocks share them in the same way. If it adds other artists' too, those cut the artist's runs evenly, and an album's can be longer than need be.
- That queued items are spread over the room that new ones make.
- That in an edited queue, new items are spread over the pairs that they separate, and the others over the unplayed part. Having the fewest comes first, so if all of the pairs are in one album, the items that they need go there, and the new groups share that job.
- That groups are spread evenly from a random offset, that albums take turns, and that a weave puts new items in the spaces that their group has. The proofs count only neighbors, so an order that wasn't random at all could meet them.
- That a weave spreads a new group over the whole of the unplayed part, whatever else is added. If one group fills half of the queue or more, keeping it apart and its runs even comes first, and the new items can be uneven.
- That a reshuffle and a new round spread their groups, and keep away from those that were just played, and that rested items are spread over the places open to them.
- That the random numbers choose a reshuffle's next item, and that the old one is spread like any other.
- That the same random numbers repeat an order.
- That no call takes quadratic time on a large library.
- That the package can be added to a new program (test/add.sh), even with an empty cache, or if it says `must not panic` (slow/add.sh, which is run by hand). `stet add` doesn't use saved proofs, so test/no_long_proofs.sh checks that none is needed.
