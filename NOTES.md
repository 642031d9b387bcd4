# Notes

## Open questions about the spec
- When other artists' songs split a too large album's artist into several runs, should the artist's
  new albums shorten the longest album run, or go to the artist's shortest runs? For now the albums
  share them if another of its albums has a block, which can lengthen the artist's longest run.
  Otherwise they go to the shortest runs.

## Rules that must always hold
1. Every item that I put in comes out exactly once.
2. In a fresh shuffle, two songs by one artist are neighbors only if that artist has too many to
   keep apart, and then no other order would have fewer such neighbors. The same goes for an album,
   and for subgroups at every depth.
3. Adding songs or reshuffling never changes what I've already played.
4. A weave keeps the order of the queued items, so adding songs never reorders what's coming up.
5. The report names every pair of alike neighbors and no other pair, and its figures describe the
   order that I was given. On repeat, I'm also told which keys the join's two songs share.
6. The same items and the same random numbers give me the same order.
7. Whatever I did to the queue, adding songs leaves as few neighbors by one artist as any order
   could that keeps the played part and the queue's order. If the queue is from a shuffle or a
   reshuffle, and I haven't edited it or gone back in it, the same goes for albums, and for subgroups
   at every depth.
8. After I add songs, moving one of them to another unplayed place never leaves fewer alike
   neighbors, counting artists first, then albums, and so on.
9. I always get an order, unless I say that I've played more songs than there are, or fewer than
   none, or I ask for a negative rest.
10. I can add a clean copy of the package to a new program as README.md says. It ends with exit
    status 0 and reports nothing as not proved, even on a machine that has never proved anything.
11. On repeat, each round keeps the rest as it's made. With a rest of R, none of the finished
    round's last R songs is among the new round's first R. A rest above half of the round, rounded
    down, counts as that half. Pressing Shuffle afterward is my own choice, and may bring a resting
    song back early.
12. After a reshuffle, no other order that keeps the played part has fewer alike neighbors, in any
    group or subgroup. The same goes for a new round and the orders that keep the rest, counting the
    join: the finished round's last song and the new round's first.
13. When I press Shuffle, a different song is up next, if there's another that can go there without
    breaking rule 12. The next song is the first unplayed one. Shuffle never pays a collision to
    change it.
14. In a fresh shuffle, an artist who's too large to separate has no run longer than need be, unless
    that keeps an album apart.
15. When one artist is too large to separate, and I add only songs by artists who aren't in the
    queue, no order with as few alike neighbors has a shorter longest run, by any artist.

## Other rules that a user would notice
- Items that are equal are still separate items, so weaving in a song that's there already adds a
  second copy. They rest by their places too, so a copy from before the last R doesn't rest. And a
  reshuffle may put a copy from further down the queue next, in place of its equal.
- After a reshuffle, the next song is a random one, which may be by the old one's artist. The old one
  is spread like any other.
- Keys are compared exactly, so "ABBA" and "Abba" are different artists, and an empty text is a key
  like any other.
- After a weave or a reshuffle, the figures and the collisions cover the whole order, including the
  played part. A new round's cover that round alone, without the join.
- An order doesn't wrap around, so its last item and its first aren't neighbors.
- A group is too large to separate if no order of the unplayed songs could keep it apart. In a weave
  that counts the new songs, so adding enough others leaves no group too large.
- When a group is too large to separate, a fresh shuffle begins and ends with it. The other songs cut
  it into runs as even as can be, and the random numbers choose which are the longer. The fewest
  collisions come first, then an artist's runs, and then an album's.
- A reshuffle, a new round and a weave even out such runs too. The run that's playing counts with its
  played songs, and so does one that crosses the join. Changing the next song comes before even runs.
- A too large artist has no first claim on new songs. Other artists' blocks get their share, even if
  some of the new songs are by queued artists, and a short block takes nothing that a long one
  needs. A too large album and its artist's other albums share in the same way.
- In a weave, even runs come before spreading the new songs. So a too large artist's new songs go to
  its shortest runs, unless they're needed to separate a pair.
- Queued songs are spread evenly over the room that new ones make.
- A new or reshuffled song is drafted away from one by its artist that was just played, and an
  artist who closed a round is kept from the next one's opening where there's room.
- Rested songs are spread over the places open to them, and don't all return as their rest ends.
- New songs on a queued album take random ones of its free spaces, with a slight lean toward the
  end. So they needn't be evenly spaced among themselves, unless the queue needed separators first.
- Where the queue's pairs need more separators than are due there, each new group gives one, and then
  more in proportion to its new songs.
- When there are too few new songs to separate every pair, those that share the most keys have first
  claim. Among equals, the longest runs are cut first if a group is too large. Otherwise the songs
  are spread over the pairs. The random numbers choose among equally good places.
