// The sizes of the simulated tables, and how each picks a bucket.

import ./keys { HashBits }

// How a table turns a hash into a bucket. The first two have a power of two buckets.
pub table Indexing | title: Str {
  low_bits         | "low bits"
  high_bits        | "high bits"
  prime_modulo     | "prime modulo"
}

pub type BucketCount = Int where 2 <= it <= 1 << 56

pub data Shape { indexing: Indexing, buckets: BucketCount, hash_bits: HashBits }

Shape is Shown {
  fn text(self) -> Text { "{@buckets.with_commas()} buckets by {@indexing.title}" }
}

pub fn Shape.bucket_of(self, hash: u64) -> Int {
  claim 0 <= result < @buckets
  claim if @indexing is not :high_bits { result == hash % @buckets }

  // The buckets take equal shares of the hash's range, in order.
  claim if @indexing is :high_bits and hash < 1 << @hash_bits {
    result == hash * @buckets / (1 << @hash_bits)
  }

  match @indexing {
    :low_bits | :prime_modulo => Int(hash % u64(@buckets))
    :high_bits => Int((hash <<% (64 - @hash_bits)).mul_high(u64(@buckets)))
  }
}

// For each bucket, how many of these hashes pick it.
pub spec fn Shape.counts_of(self, hashes: [u64]) -> [Int] {
  range_list(0, @buckets).map(bucket => hashes.count(hash => @bucket_of(hash) == bucket))
}

// Lists the tables that a growing map might keep these keys in. For each indexing, those are the
// smallest that's at most three quarters full, and the next two sizes.
pub fn shapes_for(key_count: Size, indexings: [Indexing], hash_bits: HashBits) -> List<Shape> {
  var smallest = 2
  while 3 * smallest < 4 * key_count { smallest *= 2 }

  var shapes = List<Shape>()
  for indexing in indexings {
    for power in [smallest, 2 * smallest, 4 * smallest] {
      buckets = if indexing is :prime_modulo { next_prime(power) } else { power }
      shapes.push(Shape { indexing, buckets, hash_bits })
    }
  }

  shapes
}

fn next_prime(at_least: Int) -> Int {
  var candidate = at_least
  while not is_prime(candidate) { candidate += 1 }
  candidate
}

fn is_prime(number: Int) -> Bool {
  require number >= 2

  for divisor in 2..=number.isqrt() {
    if number % divisor == 0 { return false }
  }

  true
}
