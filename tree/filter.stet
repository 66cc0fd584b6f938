// A Bloom filter that keeps each key's bits in one cache line. It's built in memory and never
// saved.

// With 16 bits for each key, it's wrong about 1 absent key in 750.
const keys_per_bucket = 16

// Odd multipliers, each of which picks a key's bit in one word of its bucket.
const salts: [u32; 8] = [
  0x47b6_137b, 0x4497_4d91, 0x8824_ad5b, 0xa2b7_289d,
  0x7054_95c7, 0x2df1_424b, 0x9efc_4947, 0x5c6b_fb31,
]

type Bucket = [u32; 8]

pub type Filter { buckets: List<Bucket> } where buckets.size > 0

pub simd fn Filter.of(hashes: [u64]) -> Filter {
  // A key that's there is never ruled out, or a merge could drop the marker that hides it.
  claim every hash in hashes { result.may_hold(hash) }

  var filter = Filter { buckets: List.filled(hashes.size / keys_per_bucket + 1, [u32(0); 8]) }
  for hash in hashes { filter.add(hash) }
  filter
}

pub fn Filter.add(edit self, hash: u64) {
  claim @may_hold(hash)
  claim every other: u64 {
    if (old self).may_hold(other) { @may_hold(other) }
  }

  at = bucket_index(hash, @buckets.size)
  @buckets[at] = with_bits(@buckets[at], hash)
}

pub fn Filter.may_hold(self, hash: u64) -> Bool {
  has_bits(@buckets[bucket_index(hash, @buckets.size)], hash)
}

fn with_bits(bucket: Bucket, hash: u64) -> Bucket {
  claim every word in 0..8 { result[word] == bucket[word] | bit(hash, word) }

  var words = bucket
  for word in 0..8 { words[word] |= bit(hash, word) }
  words
}

fn has_bits(bucket: Bucket, hash: u64) -> Bool {
  claim result == every word in 0..8 { (bit(hash, word) & ~bucket[word]) == 0 }

  var missing: u32 = 0
  for word in 0..8 {
    invariant (missing == 0) == every i in 0..word { (bit(hash, i) & ~bucket[i]) == 0 }

    missing |= if (bit(hash, word) & ~bucket[word]) == 0 { 0 } else { u32(1) << word }
  }

  missing == 0
}

fn bucket_index(hash: u64, count: Size) -> Int { Int(hash.mul_high(u64(count))) }

fn bit(hash: u64, word: Int) -> u32 {
  require 0 <= word < 8
  claim never panics

  u32(1) << ((u32.wrap(hash) *% salts[word]) >> 27)
}
