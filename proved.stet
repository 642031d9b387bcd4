// This file is only here for its proofs, and the package's users can't import it. A generic
// function is proved for the types that it's called with, so these call the package as a music
// player would.
import random { Rng }
import ./spread { Order }

pub data Song { title: Text, keys: List<Text> }

pub fn measure_songs(take songs: List<Song>) -> Order<Song, Text> {
  spread.measure(songs, song => song.keys)
}

pub fn shuffle_songs(songs: [Song], edit rng: Rng) -> Order<Song, Text> {
  spread.shuffle(songs, song => song.keys, edit rng)
}

pub fn weave_songs(songs: [Song], played: Int, added: [Song], edit rng: Rng) -> Order<Song, Text> {
  spread.weave(songs, played, added, song => song.keys, edit rng)
}
