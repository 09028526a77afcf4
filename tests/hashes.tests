// Hashes for the tests to examine.

// SplitMix64's finalizer, which passes for random.
pub fn mix(value: u64) -> u64 {
  var state = value +% 0x9e37_79b9_7f4a_7c15
  state = (state ^ (state >> 30)) *% 0xbf58_476d_1ce4_e5b9
  state = (state ^ (state >> 27)) *% 0x94d0_49bb_1331_11eb
  state ^ (state >> 31)
}

pub fn mix_int(value: Int) -> u64 { mix(u64.wrap(value)) }

// A sound hash of any number of fields. Each seed gives a different one.
pub fn sound(values: [Int], seed: u64 = 0) -> u64 {
  var state = mix(seed)
  for value in values { state = mix(state ^ u64.wrap(value)) }
  state
}

pub fn chained(first: Int, second: Int) -> u64 { mix(mix_int(first) ^ u64.wrap(second)) }

// A sound hash of k * a + b and any other fields. The total has 128 bits, so that it never wraps.
pub fn hash_of_total(k: Int, a: Int, b: Int, others: [Int] = []) -> u64 {
  total = i128(k) * a + b
  sound([Int.wrap(total), Int.wrap(total >> 64)] + others)
}
