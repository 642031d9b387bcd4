import ./numbers { numbers_in }

// Items are numbered in three runs: `0..played` have been played, `played..first_new` are queued in
// that order, and `first_new..count` are new. In a fresh shuffle, they're all new, and in a
// reshuffle none is queued.
pub data Parts { played: Size, first_new: Size, count: Size } where played <= first_new <= count

pub fn Parts.unplayed(self) -> List<Size> {
  claim result == range_list(@played, @count)

  numbers_in(@played, @count)
}
