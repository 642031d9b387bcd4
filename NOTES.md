# Notes

## Open questions about the spec
There are none.

## Rules that must always hold
1. Every item that I put in comes out exactly once.
2. Adding songs or reshuffling never changes what I've already played, and adding songs never
   reorders what's coming up.
3. On repeat, each round keeps the rest as it's made. With a rest of R, none of the finished round's
   last R songs is among the new round's first R. A rest above half of the round, rounded down,
   counts as that half. Pressing Shuffle afterward is my own choice, and may bring a resting song
   back early.
4. Every call leaves the fewest collisions. No other order that keeps rules 2 and 3 has fewer alike
   neighbors, in any group or subgroup. On repeat that counts the join, which is the finished round's
   last song and the new round's first. The exception is adding songs to a new round, or to a queue
   that I've edited or gone back in, where artists and albums can clash. Then no order has fewer
   neighbors by one artist, and moving a new song to another unplayed place never leaves fewer alike
   neighbors, counting artists first, then albums, and so on.
5. When I press Shuffle, a different song is up next, if there's another that can go there without
   breaking rule 4. The next song is the first unplayed one.
6. When an artist is too large to separate, no order with as few collisions has a shorter longest
   run, by any artist. That holds for a fresh shuffle, and when I add only songs by artists who
   aren't in the queue.
7. The report names every pair of alike neighbors and no other pair, and its figures describe the
   order that I was given. On repeat, I'm also told which keys the join's two songs share.
8. The same items and the same random numbers give me the same order.
9. I always get an order, unless I say that I've played more songs than there are, or fewer than
   none, or I ask for a negative rest.
10. I can add a clean copy of the package to a new program as README.md says. It ends with exit
    status 0 and reports nothing as not proved, even on a machine that has never proved anything.

## Other rules that a user would notice
- Items that are equal are still separate items, so weaving in a song that's there already adds a
  second copy.
- Keys are compared exactly, so "ABBA" and "Abba" are different artists, and an empty text is a key
  like any other.
- After a weave or a reshuffle, the figures and the collisions cover the played part too.
- An order doesn't wrap around, so its last item and its first aren't neighbors.
- A new song is drafted away from one by its artist that was just played, and an artist who closed a
  round is kept from the next one's opening where there's room.
- New songs on a queued album take random ones of its free spaces, with a slight lean toward the
  end. So they needn't be evenly spaced among themselves, unless the queue needed separators first.
- Where the queue's pairs need more separators than are due there, each new group gives one, and then
  more in proportion to its new songs.
- When there are too few new songs to separate every pair, those that share the most keys have first
  claim. Among equals, the longest runs are cut first if a group is too large, whichever group they're
  in, so a short block takes nothing that a long one needs. Otherwise the songs are spread over the
  pairs. The random numbers choose among equally good places.
- A fresh shuffle begins and ends with a group that's too large to separate, and the random numbers
  choose which of its runs are the longer. In every call, the run that's playing counts with its
  played songs, and so does one that crosses the join. The fewest collisions come first, then an
  artist's runs, then an album's, and then spreading the new songs. So a too large artist's new songs
  go to its shortest runs, unless they're needed to separate a pair. But if its album is too large
  and another of its albums has a block, the albums share the new songs, even where that lengthens
  the artist's run.
