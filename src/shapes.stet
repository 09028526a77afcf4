// The sizes of the simulated tables, and how each picks a bucket.

import ./keys { HashBits }

// How a table turns a hash into a bucket. The first two have a power of two buckets.
pub table Indexing | title: Str {
  low_bits         | "low bits"
  high_bits        | "high bits"
  prime_modulo     | "prime modulo"
}

pub type BucketCount = Int where 2 <= it <= 1 << 56

pub data Shape { indexing: Indexing, buckets: BucketCount, hash_bits: HashBits }

Shape is Shown {
  fn text(self) -> Text { "{@buckets.with_commas()} buckets by {@indexing.title}" }
}

pub fn Shape.bucket_of(self, hash: u64) -> Int {
  claim 0 <= result < @buckets
  claim if @indexing is not :high_bits { result == hash % @buckets }

  // The buckets take equal shares of the hash's range, in order.
  claim if @indexing is :high_bits and hash < 1 << @hash_bits {
    result == hash * @buckets / (1 << @hash_bits)
  }

  match @indexing {
    :low_bits | :prime_modulo => Int(hash % u64(@buckets))
    :high_bits => Int((hash <<% (64 - @hash_bits)).mul_high(u64(@buckets)))
  }
}

// For each bucket, how many of these hashes pick it.
pub spec fn Shape.counts_of(self, hashes: [u64]) -> [Int] {
  range_list(0, @buckets).map(bucket => hashes.count(hash => @bucket_of(hash) == bucket))
}

// Lists the tables that a growing map might keep these keys in. For each indexing, those are the
// smallest that's at most three quarters full, and the next two sizes.
pub fn shapes_for(key_count: Size, indexings: [Indexing], hash_bits: HashBits) -> List<Shape> {
  // No list is longer than this.
  require key_count <= 1 << 48
  claim every shape in result { key_count < shape.buckets and shape.hash_bits == hash_bits }
  claim every indexing in indexings {
    any shape in result { shape.indexing == indexing }
  }

  var smallest = 1
  while 3 << smallest < 4 * key_count { smallest += 1 }

  var shapes = List<Shape>()
  for indexing in indexings {
    for power in smallest..smallest + 3 {
      gap = if indexing is :prime_modulo { prime_gaps[power] } else { 0 }
      shapes.push(Shape { indexing, buckets: (1 << power) + Int(gap), hash_bits })
    }
  }

  shapes
}

// How far it is from each power of two to the next prime. A search for that prime couldn't be
// proved to end.
const prime_gaps: [u8; 52] = [
  1, 0, 1, 3, 1, 5, 3, 3, 1, 9, 7, 5, 3, 17, 27, 3, 1, 29, 3, 21, 7, 17, 15, 9, 43, 35, 15, 29, 3,
  11, 3, 11, 15, 17, 25, 53, 31, 9, 7, 23, 15, 27, 15, 29, 7, 59, 15, 5, 21, 69, 55, 21,
]
