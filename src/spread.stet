// Measures and grades how one set of keys spreads.

import ./baseline { Measure }
import ./keys { DistinctKeys, Pair, all_have, has_bit, repeats_in }
import ./options { Options }
import ./shapes
import ./tables { Table }

const poor_slowdown = 3.0

// `good` is no worse than random placement, `fair` is measurably worse, and `poor` is bad enough to
// make a map crawl.
pub type Grade = good | fair | poor

pub type Spread<K: Key + Copy + Owned> {
  // The number of distinct keys.
  pub readonly key_count: Size,
  // The keys whose whole hash an earlier key already had.
  pub readonly hash_collisions: Measure,
  // Two keys with the same hash, if there are any.
  pub readonly example: Pair<K>?,
  // The hash bits that are 1 for some key, and those that are 1 for every key.
  pub readonly sometimes_set: u64,
  pub readonly always_set: u64,
  pub readonly tables: List<Table<K>>,
  // This is none if there are too few keys to judge by.
  pub readonly grade: Grade?,
}
  claim if @example is some(pair) { pair.first.hash == pair.second.hash }
  claim if @example is none { not @hash_collisions.is_excessive() }
  claim @grade is none or @grade == grade_of(@hash_collisions, @tables)
  claim every filled in @tables { filled.key_count == @key_count }

pub spec fn Spread.is_hashed_by(self, hash: pure fn(K) -> u64) -> Bool {
  (if @example is some(pair) { pair.is_hashed_by(hash) }) and every one in @tables {
    if one.example is some(pair) { pair.is_hashed_by(hash) }
  }
}

// Whether this is the spread of distinct keys that have these hashes.
pub spec fn Spread.describes(self, hashes: [u64]) -> Bool {
  @key_count == hashes.size
    and @counts_repeats_in(hashes)
    and @knows_bits_of(hashes)
    and (@example is none) == hashes.all_distinct(hash => hash)
    and every filled in @tables { filled.describes(hashes) }
}

// Whether the count of keys that repeat a hash is exact.
spec fn Spread.counts_repeats_in(self, hashes: [u64]) -> Bool {
  opaque

  @hash_collisions.observed == F64(repeats_in(hashes))
}

// Whether every key's hash has this bit set, or if not `is_set`, has it clear.
pub fn Spread.always_has(self, bit: Int, is_set: Bool) -> Bool {
  require 0 <= bit < 64

  if is_set { has_bit(@always_set, bit) } else { not has_bit(@sometimes_set, bit) }
}

// Whether `always_has` is only said of bits that these hashes all agree on.
spec fn Spread.knows_bits_of(self, hashes: [u64]) -> Bool {
  every bit in 0..64 {
    (if @always_has(bit, false) { all_have(hashes, bit, false) })
      and if @always_has(bit, true) { all_have(hashes, bit, true) }
  }
}

// Whether each of the indexings was tried, for a hash of the right width.
pub fn Spread.has_tables_for(self, options: Options) -> Bool {
  (@tables.all(filled => filled.shape.hash_bits == options.hash_bits))
    and options.indexings.all(indexing => {
      @tables.any(filled => filled.shape.indexing == indexing)
    })
}

// Returns the crowded table that slows lookups the most, if any table is crowded.
pub fn Spread.worst_table(self) -> Table<K>? { worst_of(@tables) }

fn worst_of<K: Key + Copy + Owned>(filled: [Table<K>]) -> Table<K>? {
  filled.filter(one => one.is_crowded()).max_by(one => one.slowdown())
}

pub fn measure<K: Key + Copy + Owned>(distinct: DistinctKeys<K>, options: Options) -> Spread<K> {
  claim result.key_count == distinct.items.size
  claim (result.grade is none) == (distinct.items.size < options.min_keys)
  claim distinct.has_pair(result.example)
  claim result.describes(distinct.hashes())
  claim result.has_tables_for(options)
  claim every one in result.tables { distinct.has_pair(one.example) }

  key_count = distinct.items.size
  (repeats, example) = distinct.hash_collisions()
  hash_collisions = baseline.collisions(repeats, key_count, 2.0.powi(options.hash_bits))
  wanted = shapes.shapes_for(key_count, options.indexings, options.hash_bits)
  var filled = List<Table<K>>()
  for at, shape in wanted {
    invariant filled.size == at and every done in 0..at { filled[done].shape == wanted[done] }

    filled.push(tables.fill(distinct, shape))
  }

  grade: Grade? = if key_count < options.min_keys {
    none
  } else {
    grade_of(hash_collisions, filled)
  }

  (sometimes_set, always_set) = set_bits(distinct)
  Spread { key_count, hash_collisions, example, sometimes_set, always_set, tables: filled, grade }
}

// Returns the OR and the AND of the keys' hashes.
fn set_bits<K: Key + Copy + Owned>(distinct: DistinctKeys<K>) -> (u64, u64) {
  claim every hash in distinct.hashes() { lies_between(hash, result.1, result.0) }

  var sometimes: u64 = 0, always = u64.max_value()
  for item in distinct.items {
    sometimes |= item.hash
    always &= item.hash
  }

  (sometimes, always)
}

// Whether a word has each bit that `least` has, and no bit that `most` doesn't.
spec fn lies_between(word: u64, least: u64, most: u64) -> Bool {
  every bit in 0..64 {
    if has_bit(word, bit) { has_bit(most, bit) } else { not has_bit(least, bit) }
  }
}

fn grade_of<K: Key + Copy + Owned>(hash_collisions: Measure, filled: [Table<K>]) -> Grade {
  if worst_of(filled) is some(worst) {
    return if worst.slowdown() >= poor_slowdown { :poor } else { :fair }
  }

  if hash_collisions.is_excessive() { :fair } else { :good }
}
