# Reviews

## 2027-01-07, at c43d2a6
A capital letter is an artist, a small one is an album, and a digit tells songs apart. Places count
from 0. "Seed N" is a new `random.new(N)` for that call, and counts are over seeds 0 to 999.

### What I tried
I called the package from a program of my own, with Text keys.
- 20,000 short weaves into edited queues, and 6,000 short reshuffles, against a search of every
  order. All had the fewest collisions promised, and the next song changed exactly when it could.
- 60,000 short weaves into new rounds, against the same search. That found bug 2.
- The gaps left by each call in 3,000 random libraries. That found bug 1.
- Where Shuffle sends the old next song and which one it picks, 2,000 presses in a row, and 1,000
  rounds in a row at several rests. Nothing stuck or drifted.
- Empty lists, empty and Unicode keys, items with no keys, and the largest rest.
- A million songs, which took about 3 s in each call, and 13 awkward shapes at two sizes. None was
  quadratic. README.md's example also adds, builds and runs (test/add.sh).

### Bugs
Neither loses a song or changes the played part.

**1. A weave bunches an artist's queued songs, however many new ones could go between them.**
- Input: weave 96 songs by 96 other artists into `Ax1 Ay1 Ax2 Ax3`, with 1 played. `shuffle` gives
  that queue, so it's unedited.
- Right answer: A's songs about 25 apart. That keeps the queue's order and has no collision, and
  SPEC.md and README.md say that each group is spread across the whole order. With `Ax1 Ay1 Ax2 Ay2`
  or `Ax1 Ax2 Ax3 Ax4` as the queue, seed 0 puts them at 0, 21, 46 and 83.
- What it did: for all 1,000 seeds, two of A's songs have just one song between them. Seed 0 puts
  them at 0, **2**, 46 and 83.
- A listener meets it by playing two albums of one artist and then adding a library. Shuffle 12 `Ax`
  and 8 `Ay` with seed 1, play one, and add 380 songs by 380 others. Even gaps would be 20, but every
  seed leaves 7 gaps of 2. Seed 0 begins 0, 2, 28, 30, 77, 79, 117, 143, 145. Adding 10,000 still
  leaves those 7: 0, 2, 738, 740, 1849, 1851. Albums of 12 and 10 leave 4 such gaps. With 10 and 10,
  one seed in 1,000 leaves one, and a fresh shuffle of the 400 songs has no gap under 5.
- README.md's limit for a group that fills half of the queue doesn't cover this. It says that the
  *new* items can be uneven, because keeping that group apart comes first. Here the group's own
  queued songs are pushed together, and no collision is saved by it.

**2. Adding songs to a new round can leave two from one album together, though nobody edited it.**
- Input: the round after `Ax1 Ay1 Ax2 Ay2 Bx1 Ax3`, which `shuffle` can give, with a rest of 3 and
  seed 57, is `Ay1 Ax1 Ax2 Bx1 Ay2 Ax3`. Weave `Cx1 Dx1` into that, with 1 played.
- Right answer: one pair by A and none from one album, as in `Ay1 Ax1 Cx1 Ax2 Bx1 Ay2 Dx1 Ax3`.
  NOTES.md's rule 7 promises the fewest for albums "if I haven't edited the queue or gone back in it".
- What it did: seed 57 gives `Ay1 Dx1 Ax1 Ax2 Bx1 Ay2 Cx1 Ax3`, with `Ax1 Ax2` still together. So do
  230 seeds of 1,000.
- It doesn't take a long rest. With a rest of 0, `Ax1 Ay1 Ax2 Ax3` can be followed by
  `Ay1 Ax1 Ax2 Ax3`. Weaving `Bx1 Cx1` into that, with none played, leaves a needless pair from one
  album for 603 seeds. The count of pairs by one artist was right in each case above.

### Gaps that the documents name, for the owner to decide
- **Shuffle can still seem broken with two songs left.** `A1 B1 A2`, 1 played, keeps `B1` next. This
  is the open question in NOTES.md.
- **In an edited queue, albums usually lose out.** Weaving `Cx1 Dx1` into `Ax1 Ax2 Ay1 Bx1 Bx2 By1`,
  with none played, leaves a pair from one album for 899 seeds, though the two could separate both.
- **A weave doesn't know the join.** If `A1 B1 C1` follows a round that ended with C, adding `C2` with
  none played puts it first for 291 seeds. So C plays twice, and nothing reports it.
- **Shuffle can end a rest early,** which you've accepted. With 20 songs, a rest of 5 and 1 played, a
  given five are next for 266 seeds. README.md's way around it needs the rest as it was counted, so
  at most half of the round, and doesn't say so.
