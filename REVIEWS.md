# Reviews

## 2027-01-07, at c43d2a6
A capital letter is an artist, a small one is an album, and a digit tells songs apart. Places count
from 0. "Seed N" is a new `random.new(N)` for that call, and counts are over seeds 0 to 999.

### What I tried
I called the package from a program of my own, with Text keys.
- 20,000 short weaves into edited queues, and 6,000 short reshuffles, against a search of every
  order. All had the fewest collisions promised, and the next song changed exactly when it could.
- 60,000 short weaves into new rounds, against the same search. That found bug 2.
- The gaps left by each call in 3,000 random libraries. That found bug 1.
- Where Shuffle sends the old next song and which one it picks, 2,000 presses in a row, and 1,000
  rounds in a row at several rests. Nothing stuck or drifted.
- Empty lists, empty and Unicode keys, items with no keys, and the largest rest.
- A million songs, which took about 3 s in each call, and 13 awkward shapes at two sizes. None was
  quadratic. README.md's example also adds, builds and runs (test/add.sh).

### Bugs
Neither loses a song or changes the played part.

**1. A weave bunches an artist's queued songs, however many new ones could go between them.**
- Input: weave 96 songs by 96 other artists into `Ax1 Ay1 Ax2 Ax3`, with 1 played. `shuffle` gives
  that queue, so it's unedited.
- Right answer: A's songs about 25 apart. That keeps the queue's order and has no collision, and
  SPEC.md and README.md say that each group is spread across the whole order. With `Ax1 Ay1 Ax2 Ay2`
  or `Ax1 Ax2 Ax3 Ax4` as the queue, seed 0 puts them at 0, 21, 46 and 83.
- What it did: for all 1,000 seeds, two of A's songs have just one song between them. Seed 0 puts
  them at 0, **2**, 46 and 83.
- A listener meets it by playing two albums of one artist and then adding a library. Shuffle 12 `Ax`
  and 8 `Ay` with seed 1, play one, and add 380 songs by 380 others. Even gaps would be 20, but every
  seed leaves 7 gaps of 2. Seed 0 begins 0, 2, 28, 30, 77, 79, 117, 143, 145. Adding 10,000 still
  leaves those 7: 0, 2, 738, 740, 1849, 1851. Albums of 12 and 10 leave 4 such gaps. With 10 and 10,
  one seed in 1,000 leaves one, and a fresh shuffle of the 400 songs has no gap under 5.
- README.md's limit for a group that fills half of the queue doesn't cover this. It says that the
  *new* items can be uneven, because keeping that group apart comes first. Here the group's own
  queued songs are pushed together, and no collision is saved by it.

**2. Adding songs to a new round can leave two from one album together, though nobody edited it.**
- Input: the round after `Ax1 Ay1 Ax2 Ay2 Bx1 Ax3`, which `shuffle` can give, with a rest of 3 and
  seed 57, is `Ay1 Ax1 Ax2 Bx1 Ay2 Ax3`. Weave `Cx1 Dx1` into that, with 1 played.
- Right answer: one pair by A and none from one album, as in `Ay1 Ax1 Cx1 Ax2 Bx1 Ay2 Dx1 Ax3`.
  NOTES.md's rule 7 promises the fewest for albums "if I haven't edited the queue or gone back in it".
- What it did: seed 57 gives `Ay1 Dx1 Ax1 Ax2 Bx1 Ay2 Cx1 Ax3`, with `Ax1 Ax2` still together. So do
  230 seeds of 1,000.
- It doesn't take a long rest. With a rest of 0, `Ax1 Ay1 Ax2 Ax3` can be followed by
  `Ay1 Ax1 Ax2 Ax3`. Weaving `Bx1 Cx1` into that, with none played, leaves a needless pair from one
  album for 603 seeds. The count of pairs by one artist was right in each case above.

### Gaps that the documents name, for the owner to decide
- **Shuffle can still seem broken with two songs left.** `A1 B1 A2`, 1 played, keeps `B1` next. This
  is the open question in NOTES.md.
- **In an edited queue, albums usually lose out.** Weaving `Cx1 Dx1` into `Ax1 Ax2 Ay1 Bx1 Bx2 By1`,
  with none played, leaves a pair from one album for 899 seeds, though the two could separate both.
- **A weave doesn't know the join.** If `A1 B1 C1` follows a round that ended with C, adding `C2` with
  none played puts it first for 291 seeds. So C plays twice, and nothing reports it.
- **Shuffle can end a rest early,** which you've accepted. With 20 songs, a rest of 5 and 1 played, a
  given five are next for 266 seeds. README.md's way around it needs the rest as it was counted, so
  at most half of the round, and doesn't say so.

## 2027-01-07, at e55ba30
The notation is as above. The code hasn't changed since that review, so its two bugs are still open.

### What I tried
I called the package from programs of my own, and looked where the review above didn't.
- The spacing that a weave leaves in thousands of edited queues: sorted into blocks, with an album
  played first, with a song doubled, and after going back. That found bug 3.
- 120,000 short weaves of two to four songs, looking for a new song that could have separated an
  album at no cost. That found bug 4.
- 120,000 weaves of one song, with up to four keys and some missing, against every place for it.
  NOTES.md's rule 8 held in all of them.
- The spacing from each call with genre, artist and album as keys. Also sessions that mix the calls,
  an album added a song at a time, and a library built an album at a time.
- About 1,000 random shapes of 60,000 songs with two to four keys. No call took a second.
- Keys that are optionals, tuples and lists, items that are Frozen or hold a Map, a Set or a NaN, a
  closure as `keys_of`, and an `Order` and a `Round` as JSON. That program builds, tests and releases,
  with `must not panic` too. slow/add.sh passes, in 5 minutes.

### Bugs
Both are in `weave`, on an edited queue. Neither loses a song or changes the played part, and the
count of pairs by one artist is right in both.

**3. A new artist is used up on a queued album, though other new songs could separate it.**
- Input: a listener plays an album ahead of a shuffled library. So the queue is 12 `Px`, and then a
  shuffle (seed 1) of ten artists who have one album of 30 songs each. With 1 played, add 12 songs by
  a new artist N, and then 2 songs from a new album by each of the ten.
- Right answer: N's songs about 29 apart. P's 11 pairs need 11 separators, and the ten artists can
  give one each. Such an order has N at 1, 27, 54, 107, 133, 166, 194, 221, 247, 275, 303 and 330. It
  has no collision, and the ten artists' smallest gap is 6, as it is in the package's order. SPEC.md
  spreads each group across the whole order, and README.md says that a weave spreads a new group
  "over the whole of the unplayed part, whatever else is added".
- What it did: seed 0 puts N at **1, 5, 7, 11, 13, 16, 18, 20, 22**, 105, 191 and 273, of 344 places.
  For 873 seeds of 1,000, six or more of N's 12 songs are inside P's album, which ends by place 27.
- If the 20 other songs are by 20 new artists, no seed puts more than one of N's there.
- README.md allows that the songs which an album needs go there. But this one needs at most one of
  N's, and no group is near half of the queue.

**4. A new song goes next to its own artist, and leaves an album's pair that it could have separated.**
- Input: weave `Ax3 Ay1` into `Ax1 Ax2 Bx1`, with 1 played.
- Right answer: `Ax1 Ay1 Ax2 Bx1 Ax3`, which has two pairs by A and none from one album. NOTES.md says
  that new songs which have to be next to their own artist in an edited queue "still separate that
  artist's albums where they can".
- What it did: seed 2 gives `Ax1 Ax2 Bx1 Ax3 Ay1`. That has the same two pairs by A, and `Ay1` is in
  one of them, yet `Ax1 Ax2` is still together. 508 seeds of 1,000 leave a pair from one album.
- Weaving `Ay1 Ay2 Ay3 Ax5 Ax6` into `Ax1 Ax2 Ax3 Ax4 Bx1 Cx1`, with 1 played, leaves one or two for
  958 seeds. `Ax1 Ay1 Ax2 Ay2 Ax3 Ay3 Ax4 Bx1 Ax5 Cx1 Ax6` has none, and as few pairs by A.
- This isn't the gap above about albums in an edited queue, where the new songs are by other artists.
  I didn't see it when all of the added songs were from albums that the queue didn't have.

### For the owner to decide
- **An artist who is too large to separate can play many times in a row.** Shuffle 60 songs by one
  artist and 40 by 40 others. No run need be longer than 2, but every seed has one of 3 or more, 770
  have one of 5 or more, and the longest is 13. If the 40 are by one artist, the longest in 300 seeds
  is 2. The number of pairs is the fewest, which is all that's promised, but SPEC.md begins with the
  complaint of three in a row.
