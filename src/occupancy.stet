// The set of buckets that hold timers, kept as bits so that the wheel can skip all the empty ones.

import ./buckets { Bucket }

const word_count = (buckets.count + 63) / 64

pub type Occupancy { words: [u64; word_count], used_words: u64 }
  claim @used_words < 1 << word_count
  claim every word in 0..word_count { has_bit(@used_words, word) == (@words[word] != 0) }
  claim @words[word_count - 1] < 1 << (buckets.count % 64)

spec fn has_bit(word: u64, position: Int) -> Bool { ((word >> position) & 1) == 1 }

pub spec fn Occupancy.has(self, bucket: Bucket) -> Bool {
  has_bit(@words[bucket / 64], bucket % 64)
}

pub fn Occupancy.new() -> Occupancy {
  claim every bucket: Bucket { not result.has(bucket) }

  Occupancy { words: [0; word_count], used_words: 0 }
}

fn bit(position: Int) -> u64 { u64(1) << position }

pub fn Occupancy.add(edit self, bucket: Bucket) {
  claim every other: Bucket { @has(other) == (other == bucket or (old self).has(other)) }

  @words[bucket / 64] |= bit(bucket % 64)
  @used_words |= bit(bucket / 64)
}

pub fn Occupancy.remove(edit self, bucket: Bucket) {
  claim every other: Bucket { @has(other) == (other != bucket and (old self).has(other)) }

  @words[bucket / 64] &= ~bit(bucket % 64)
  if @words[bucket / 64] == 0 { @used_words &= ~bit(bucket / 64) }
}

pub fn Occupancy.lowest(self) -> Bucket? {
  claim if result is some(lowest) { @has(lowest) }
  claim every bucket: Bucket {
    if @has(bucket) { result is some(lowest) and lowest <= bucket }
  }

  if @used_words == 0 { return none }
  word = @used_words.trailing_zeros()
  word * 64 + @words[word].trailing_zeros()
}
