// Keys with their hashes. This is the only module that calls the user's hash, and the only one that
// can make a Pair, so no other code can pass off equal keys as a collision.

pub type HashBits = Int where 1 <= it <= 64
pub type Bit = Int where 0 <= it < 64

pub fn has_bit(word: u64, bit: Bit) -> Bool { (word >> bit) & 1 == 1 }

// The hash returned a number with more bits than it was said to have. Dropping the extra bits would
// show collisions between keys whose hashes differ.
pub data HashTooWide { hash: u64, hash_bits: HashBits }

HashTooWide is Shown {
  fn text(self) -> Text {
    "the hash 0x{@hash.hex(1)} is wider than hash_bits, which is {@hash_bits}"
  }
}

pub data Hashed<K: Key + Copy + Owned> { key: K, hash: u64 }

// Two unequal keys, with their hashes.
pub type Pair<K: Key + Copy + Owned> {
  pub readonly first: Hashed<K>,
  pub readonly second: Hashed<K>,
}
  claim @first.key != @second.key

// Keys that all differ, in the order that they were first seen.
pub type DistinctKeys<K: Key + Copy + Owned> { pub readonly items: List<Hashed<K>> }
  claim every i in 0..@items.size {
    every j in 0..i { @items[j].key != @items[i].key }
  }

// Whether a hash is never too wide, for any key.
pub spec fn always_fits<K: Key + Copy + Owned>(
  hash: pure fn(K) -> u64,
  hash_bits: HashBits,
) -> Bool {
  every key: K { hash(key) < 1 << hash_bits }
}

pub fn hashed<K: Key + Copy + Owned>(
  key: K,
  hash: pure fn(K) -> u64,
  hash_bits: HashBits,
) -> Hashed<K> {
  claim succeeds == (hash(key) < 1 << hash_bits)

  value = hash(key)
  if hash_bits < 64 and value >> hash_bits != 0 { fail HashTooWide { hash: value, hash_bits } }
  Hashed { key, hash: value }
}

pub fn Pair.has_same_hash(self) -> Bool { @first.hash == @second.hash }

// Whether the pair's hashes are the ones that this function gives its keys.
pub spec fn Pair.is_hashed_by(self, hash: pure fn(K) -> u64) -> Bool {
  @first.hash == hash(@first.key) and @second.hash == hash(@second.key)
}

pub fn Pair.fits(self, hash_bits: HashBits) -> Bool {
  hash_bits == 64 or (@first.hash >> hash_bits == 0 and @second.hash >> hash_bits == 0)
}

pub fn distinct<K: Key + Copy + Owned>(
  keys: [K],
  hash: pure fn(K) -> u64,
  hash_bits: HashBits,
) -> DistinctKeys<K> {
  claim if always_fits(hash, hash_bits) { succeeds }
  claim if succeeds { result.items.size == Set.of(keys).size }
  claim if succeeds { result.hashes() == hashes_of(Set.of(keys), hash) }
  claim if succeeds {
    every item in result.items { keys.has(item.key) and item.hash == hash(item.key) }
  }

  DistinctKeys { items: Set.of(keys).keys().map(key => hashed(key, hash, hash_bits)) }
}

pub spec fn DistinctKeys.hashes(self) -> [u64] { @items.map(item => item.hash) }

// One hash for each distinct key, so a hash only repeats if two unequal keys have it.
pub spec fn hashes_of<K: Key + Copy + Owned>(keys: Set<K>, hash: pure fn(K) -> u64) -> [u64] {
  keys.keys().map(key => hash(key))
}

// Whether each of these hashes has a bit set, or if not `is_set`, has it clear.
pub spec fn all_have(hashes: [u64], bit: Bit, is_set: Bool) -> Bool {
  opaque

  every hash in hashes { has_bit(hash, bit) == is_set }
}

// Whether an example, if there is one, was taken from these keys.
pub spec fn DistinctKeys.has_pair(self, example: Pair<K>?) -> Bool {
  if example is some(pair) { @items.has(pair.first) and @items.has(pair.second) }
}

// Returns the first two keys whose hashes pass a test, if there are two.
pub fn DistinctKeys.pair_where(self, matches: pure fn(u64) -> Bool) -> Pair<K>? {
  claim if result is some(pair) { matches(pair.first.hash) and matches(pair.second.hash) }
  claim @has_pair(result)
  claim (result is none) == (@hashes().count(hash => matches(hash)) < 2)

  first = try @items.find_where(item => matches(item.hash))
  gap = try @items[first + 1..].find_where(item => matches(item.hash))
  Pair { first: @items[first], second: @items[first + 1 + gap] }
}

// How many of these hashes are the same as an earlier one.
pub spec fn repeats_in(hashes: [u64]) -> Int {
  claim 0 <= result <= hashes.size

  last = hashes.last() else return 0
  earlier = hashes[..hashes.size - 1]
  repeats_in(earlier) + Int(earlier.has(last))
}

// Counts the keys whose hash an earlier key already has, and finds two keys with the same hash.
pub fn DistinctKeys.hash_collisions(self) -> (Int, Pair<K>?) {
  claim if result.1 is some(pair) { pair.first.hash == pair.second.hash }
  claim @has_pair(result.1)
  claim (result.1 is none) == @hashes().all_distinct(hash => hash)
  claim (result.1 is none) == (result.0 == 0)
  claim result.0 == repeats_in(@hashes())

  var seen = Set<u64>(), first_repeat: u64? = none
  for at, item in @items {
    invariant every hash: u64 { seen.has(hash) == @hashes()[..at].has(hash) }
    invariant at - seen.size == repeats_in(@hashes()[..at])
    invariant if first_repeat is some(repeated) {
      seen.size < at and @hashes()[..at].count(hash => hash == repeated) >= 2
    } else {
      seen.size == at and @hashes()[..at].all_distinct(hash => hash)
    }

    if not seen.add(item.hash) and first_repeat is none { first_repeat = item.hash }
  }

  repeated = first_repeat else return (0, none)
  (@items.size - seen.size, @pair_where(hash => hash == repeated))
}

// Returns two keys as a pair if their hashes differ, or none if the keys are equal or collide.
pub fn told_apart<K: Key + Copy + Owned>(
  first: K,
  second: K,
  hash: pure fn(K) -> u64,
  hash_bits: HashBits,
) -> Pair<K>? {
  claim if always_fits(hash, hash_bits) { succeeds }
  claim if succeeds {
    (result is none) == (first == second or hash(first) == hash(second))
  }

  claim if succeeds and result is some(pair) {
    pair.is_hashed_by(hash) and pair.fits(hash_bits) and not pair.has_same_hash()
  }

  if first == second { return none }
  pair = Pair { first: hashed(first, hash, hash_bits), second: hashed(second, hash, hash_bits) }
  if pair.has_same_hash() { none } else { pair }
}

// Hashes pairs of keys, leaving out each pair that's equal or reuses a key of an earlier pair. That
// makes the pairs independent trials, even if the user has only a few different keys.
pub fn disjoint_pairs<K: Key + Copy + Owned>(
  candidates: [(K, K)],
  hash: pure fn(K) -> u64,
  hash_bits: HashBits,
) -> List<Pair<K>> {
  claim if always_fits(hash, hash_bits) { succeeds }
  claim if succeeds {
    every pair in result { pair.is_hashed_by(hash) and pair.fits(hash_bits) }
  }

  var used = Set<K>(), pairs = List<Pair<K>>()
  used.reserve(2 * candidates.size)
  for (first, second) in candidates {
    if first == second or used.has(second) { continue }
    if not used.add(first) { continue }
    used.add(second)
    pairs.push(Pair {
      first: hashed(first, hash, hash_bits),
      second: hashed(second, hash, hash_bits),
    })
  }

  pairs
}
