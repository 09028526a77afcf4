fn sizes(key_count: Size, indexing: Indexing) -> List<Int> {
  shapes_for(key_count, [indexing], 64).map(shape => Int(shape.buckets))
}

test sizes {
  0, :low_bits        => [2, 4, 8]
  0, :prime_modulo    => [2, 5, 11]
  96, :low_bits       => [128, 256, 512]
  97, :high_bits      => [256, 512, 1024]
  3072, :prime_modulo => [4099, 8209, 16411]
}

fn bucket(indexing: Indexing, buckets: BucketCount, hash_bits: HashBits, hash: u64) -> Int {
  Shape { indexing, buckets, hash_bits }.bucket_of(hash)
}

test bucket {
  :low_bits, 256, 64, 0xabcd_0000_0000_1234  => 0x34
  :high_bits, 256, 64, 0xabcd_0000_0000_1234 => 0xab
  :high_bits, 256, 32, 0xabcd_1234           => 0xab
  :high_bits, 256, 4, 0xf                    => 0xf0
  :prime_modulo, 11, 64, 100                 => 1
}

fn is_prime(number: Int) -> Bool {
  if number < 3 or number % 2 == 0 { return number == 2 }
  for divisor in 3..=number.isqrt() by 2 {
    if number % divisor == 0 { return false }
  }

  true
}

test "each gap leads to the first prime from its power of two" {
  power = each(0..prime_gaps.size)
  var gap = 0
  while not is_prime((1 << power) + gap) { gap += 1 }
  expect prime_gaps[power] == gap
}
