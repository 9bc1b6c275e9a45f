// The set of buckets that hold timers, kept as bits so that the wheel can skip all the empty ones.

import ./buckets { Bucket }

const word_count = (buckets.count + 63) / 64

pub type Occupancy {
  words: [u64; word_count],
  used_words: u64,  // This has a bit for each word that isn't 0.
}

pub fn Occupancy.new() -> Occupancy { Occupancy { words: [0; word_count], used_words: 0 } }

fn bit(position: Int) -> u64 { u64(1) << position }

pub fn Occupancy.add(edit self, bucket: Bucket) {
  @words[bucket / 64] |= bit(bucket % 64)
  @used_words |= bit(bucket / 64)
}

pub fn Occupancy.remove(edit self, bucket: Bucket) {
  @words[bucket / 64] &= ~bit(bucket % 64)
  if @words[bucket / 64] == 0 { @used_words &= ~bit(bucket / 64) }
}

pub fn Occupancy.lowest(self) -> Bucket? {
  if @used_words == 0 { return none }
  word = @used_words.trailing_zeros()
  word * 64 + @words[word].trailing_zeros()
}
