# spread
A truly random shuffle often puts three songs by one artist together, and listeners think that it's broken. This Stet package shuffles the way that they expect. It spreads each artist's songs across the whole order, lets their albums take turns, and reports the neighbors that it couldn't keep apart.

It can also weave new songs into the part that hasn't been played, shuffle that part again, and make the next round of a list on repeat. This page speaks of songs, but the items and their keys can be of your own types.

## Try it
Make a program and add the package to it, where DIR is this folder's full path. Adding it redoes many of its proofs on your machine, which takes about two minutes the first time.

```sh
stet new player tool empty
cd player
stet add DIR music/spread
```

Put this in src/main.stet, and run it with `stet run`.

```stet
import music/spread
import random

data Song { artist: Text, album: Text, title: Text }

// An item's keys go from the widest to the narrowest.
fn keys(song: Song) -> List<Text> { [song.artist, song.album] }

fn main() {
  songs = [
    Song { artist: "Ada", album: "Dawn", title: "Lark" },
    Song { artist: "Ada", album: "Dawn", title: "Dew" },
    Song { artist: "Ada", album: "Dusk", title: "Owl" },
    Song { artist: "Bo", album: "Live", title: "Encore" },
  ]

  var rng = random.new(Random.bytes(8).load_le64(0))  // A fixed seed repeats an order.
  order = spread.shuffle(songs, keys, edit rng)
  Console.print(order.items.map(song => song.title).join(", "))

  // Bo's one song can't separate all three of Ada's, so this prints one line.
  for pair in order.collisions {
    Console.print("{pair.keys.join(" / ")} plays twice from position {pair.position}")
  }

  // The first song is playing, so it stays where it is.
  added = [Song { artist: "Cy", album: "Hits", title: "Radio" }]
  longer = spread.weave(order.items, 1, added, keys, edit rng)
  Console.print(longer.items.map(song => song.title).join(", "))

  // The listener presses Shuffle during the second song.
  var playing = spread.reshuffle(longer.items, 2, keys, edit rng).items
  Console.print(playing.map(song => song.title).join(", "))

  // On repeat, each round is made from the one before.
  rest = 1  // At least this many other songs play before a song comes back.
  for number in 2..=4 {
    round = spread.next_round(playing, rest, keys, edit rng)
    if not round.join.is_empty() {
      Console.print("{round.join.join(" / ")} plays twice across the join")
    }

    playing = round.order.items
    Console.print("Round {number}: {playing.map(song => song.title).join(", ")}")
  }
}
```

The order is different each time, but it prints something like this:

```text
Lark, Owl, Encore, Dew
Ada plays twice from position 0
Lark, Radio, Owl, Encore, Dew
Lark, Radio, Dew, Encore, Owl
Round 2: Encore, Dew, Radio, Owl, Lark
Round 3: Encore, Dew, Owl, Radio, Lark
Round 4: Encore, Dew, Radio, Owl, Lark
```

demo/main.stet is a longer program, which prints the spacing figures of a uniform shuffle beside this one's. In the package's folder, build it with `stet build demo/main.stet -o tmp/demo`, and run `tmp/demo`, with a seed if you like.

## The calls
| Call | What it does |
|-|-|
| `shuffle(items, keys_of, edit rng)` | It makes a fresh order. |
| `weave(items, played, added, keys_of, edit rng)` | It adds items to an order, after its first `played`. The queued items keep their order, and the new ones go between them. |
| `reshuffle(items, played, keys_of, edit rng)` | It gives a new order to all but the first `played` items, with a different item next if another can go there. |
| `next_round(finished, rest, keys_of, edit rng)` | It makes a new round of the same items, in which none of the last `rest` of `finished` is among the first `rest`. |
| `measure(items, keys_of)` | It reports on an order without changing it. |

`keys_of` gives an item's keys, from the widest to the narrowest. Items that share their first key are a *group*, and those that share more are a *subgroup*, so two artists' "Live" albums are different subgroups. Keys can nest to any depth. An item may have fewer than others do, and one with none is in no group.

Count the song that's playing now in `played`. The items after those are the *queue*. `weave` and `reshuffle` fail with `PlayedOutOfRange` unless `played` is from 0 to `items.size`, and `next_round` fails with `NegativeRest` if `rest` is below 0.

### What they return
Every call but `next_round` returns an `Order`, which has these fields.

| Field | What it holds |
|-|-|
| `items` | The items, in order. |
| `groups` | For each group and subgroup: its `keys`, its `size`, its number of `collisions`, and its `gaps`, which are the `smallest`, `mean` and `largest` distance from one member to the next. Neighbors are 1 apart, and a group of one has no gaps. |
| `collisions` | For each pair of alike neighbors: the first one's `position`, counted from 0, and the `keys` that they share. |

`next_round` returns a `Round`. Its `order` is an `Order` for the new round alone, and its `join` is the keys that the finished round's last item shares with the new round's first.

Both are plain data. The package keeps no state, so you can save or edit the list between calls.

### Collisions and runs
A *collision* is one member of a group or subgroup straight after another. Every call leaves as few as it can. That holds for a weave into a queue that you edited too, where it leaves the fewest neighbors that share their widest key, then the fewest that share two keys, and so on.

A group is *too large to separate* if no order of the unplayed songs could keep it apart. Its songs then have to play in *runs*, of several in a row, and the other songs cut it into runs as even as can be.

### The next song after a reshuffle
A reshuffle changes the next song, which is the first unplayed one, whenever another can go there without costing a collision:
- With three or more unplayed, it always changes.
- With two, they swap, unless the later one shares more keys with the last played song than the next one does. So if Ada is playing, with Bo and then Ada to come, Bo stays next.
- With one or none, the order stays as it is.

The random numbers choose the new next song, which may be by the same artist, and the old one is spread like any other. Items count by their places, so an equal copy from further down the queue counts as a different song.

### The rest between rounds
Keeping the rest comes before keeping groups apart. A rest above half of the items, rounded down, counts as that half. Items rest by their places, so an equal copy from earlier in the finished round doesn't rest.

## What's proved
The compiler proves these for every input. "The fewest collisions" means the fewest possible for every group and subgroup at once.

Every call:
- It finishes, and doesn't panic. `weave` and `reshuffle` fail exactly when `played` is out of range, and `next_round` exactly when `rest` is negative. Nothing else fails.
- Every item comes out exactly once.
- `collisions` lists every pair of alike neighbors and no other, in order, with all of the keys that they share.
- `groups` lists each group and subgroup once, in the order that they first appear, and each one's size, collisions and gaps are those of the order in `items`.

`shuffle`:
- It has the fewest collisions. For a group of `m` items among `k` others, that's `max(m - 1 - k, 0)`.

`weave`:
- The played part stays as it was, and the queued items keep their order.
- If the queue had the fewest collisions after the played part, it still does with the new items in it. That covers any order from `shuffle` or `reshuffle`, woven any number of times, as long as `played` never goes down.

`reshuffle`:
- The played part stays as it was, and what follows has the fewest collisions, whatever the old order was.
- With three or more unplayed, the next item is one from further down the old queue. With two, they swap, unless the later one shares more keys with the last played item than the earlier does. With one or none, the order is unchanged.

`next_round`:
- It keeps the rest: none of the finished round's last `rest` items is among the new round's first `rest`. A rest above half of the items, rounded down, counts as that half.
- Of the orders that keep the rest, it has the fewest collisions, counting the join.
- `join` is all of the keys that the join's two items share, and is empty for an empty round.

The compiler also checks that the calls can't read a clock, or any random numbers but yours.

The proofs have these conditions:
- They're made for records with Text keys and with Int keys, and for the `keys_of` functions in this project. If yours panics or never returns, so does the call.
- They assume that memory doesn't run out, and that Stet's own libraries do as their claims say.

## What's only tested
The proofs count only pairs of neighbors. So they say nothing about the length of a run, and an order that wasn't random at all could meet them.

Collisions are tested against a search of every order:
- A weave has the fewest collisions in a queue that you edited or went back in, or that came from `next_round`. There, the fewest by artist and the fewest by album can clash, and artists come first. So moving an added item never leaves fewer.

Runs are tested against such a search too. Each of these is about an artist who's too large to separate, and compares orders that have the fewest collisions:
- In a fresh shuffle, the artist's longest run is as short as can be. Where no album is in the way, the runs differ by one at most.
- If the artist has no albums to keep apart, then in the other calls that run is as short as the played part, the rest and the queue's order allow. But a reshuffle changes the next song first, and in an edited queue other artists' blocks share the new songs.
- If a weave adds only songs by artists who aren't in the queue, the longest run by any artist is as short as can be. The run that's playing counts with its played songs.
- If some of the new songs are by queued artists, the other artists' blocks still get their share.
- If a weave adds only the artist's own songs, a too large album shares them with the artist's other albums in the same way.

Spacing is tested on samples:
- Groups are spread evenly from a random offset, and albums take turns.
- A weave spreads a new group over the whole of the unplayed part, and puts an old group's new items in the spaces that it has. Queued items are spread over the room that new ones make.
- In an edited queue, new items are spread over the pairs that they separate, and the others over the unplayed part.
- A reshuffle and a new round spread their groups, and keep away from those that were just played. Rested items are spread over the places open to them.
- The random numbers choose a reshuffle's next item, and the old one is spread like any other.

These are tested too:
- The same random numbers repeat an order.
- No call takes quadratic time on a large library (test/large.stet).
- The package can be added to a new program, and the example above runs (test/add.sh). It can also be added with an empty cache, or to a program that says `must not panic` (slow/add.sh, which is run by hand).

## Limits
### On repeat
- A rest of half the list keeps the same songs in each half for ever, so a smaller one gives more variety. If the list's size is odd, one song a round can cross through the middle place.
- `reshuffle` doesn't know about the round before, so pressing Shuffle within a round's first `rest` places can bring a resting song forward. To keep the rest, reshuffle just those first `rest` songs, and then reshuffle the whole round with `rest` as `played`. That may leave a collision that one call could have avoided.
- That way of keeping the rest needs the rest as it's counted, which is at most half of the round. So for 20 songs and a rest of 15, use 10.
- `weave` doesn't know about the round before either. Adding songs to a new round with none played can make an alike join, which isn't reported.

### Runs
- Runs are evened only while a group is too large to separate, counting the new songs. Say that the queue is a block of 24 songs by one artist, from two albums of 12, and then a block of 12 by another. Ten singles added to it leave a longest run of 4, but eleven usually leave 6 to 10.
- Changing the next song comes before even runs, so a reshuffle can lengthen the run that's playing.
- If a too large artist has albums to keep apart, a run can be longer than need be. That's rare in a reshuffle or a round. It's commonest when a weave adds more of that artist's songs, and most of all if one album has half of them or more.
- If an album is too large, and a weave adds other artists' songs as well as its own artist's, those cut the artist's runs evenly first. An album's run can then be longer than need be.

### Spacing
- If one group fills half of the queue or more, keeping it apart and its runs even comes first, and a weave's new items can be uneven.
- If all of an edited queue's pairs are in one album, the new items that they need go there. The new groups share that job.

### Speed and panics
- A call takes about linear time in all of the items, played ones too, so add many in one call. With two keys each, a million items take one to four seconds.
- An item's cost grows with the square of its number of keys, which matters only if it has hundreds.
- A build keeps some checks of indexes and counts even though they're proved to pass, so your release's report may still count places where this package can panic. A program that says `must not panic` can still use it.

## How it works
A shuffle has three steps.
1. The *draft* spaces each subgroup, and then each group, evenly from a random offset, with a little jitter (core/draft.stet).
2. If a group is too large to separate, the draft is laid out again so that its runs are even. core/runs.stet explains how.
3. The *repair* follows the draft, and departs from it only where it would cost a collision, then or later (core/repair.stet).

A weave takes the same steps, and drafts new members into the holes between their group's queued ones (core/plan.stet). If the queue has a collision that it could have avoided, some new items first go in as separators (core/separate.stet), near their drafted times (core/pairing.stet). Those then count as queued, and the others are woven in as usual.

A reshuffle treats all of the unplayed items as new. If its draft would leave the same one next, it drafts again, and after ten drafts it puts another item ahead of that one (core/up_next.stet).

A new round has its own draft, which gives each group a fair share of the first `rest` places (core/round_draft.stet). Its repair also looks ahead to where the rest ends (core/round.stet).
