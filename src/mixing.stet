// Measures how each bit of a key affects each bit of its hash.

import random
import ./baseline
import ./fields { Field, random_values }
import ./keys { HashBits, Pair }
import ./options { Options }

// What flipping one bit of one field did to the hashes of random keys. Bit 0 is the lowest.
pub type InputBit<K: Key + Copy + Owned> {
  pub readonly field: Text,
  pub readonly bit: Int,
  // How many pairs of unequal keys were tried. It's 0 if the key builder drops this bit.
  pub readonly pairs: Size,
  // How many independent trials those pairs are worth. It's fewer if they repeat the same hashes.
  pub readonly independent_pairs: Int,
  // For each bit of the hash, how many pairs differed in it. A random hash gives about half.
  pub readonly flips: List<Int>,
  // A few of the pairs, which between them show all that any hash bit was seen to do.
  pub readonly examples: List<Pair<K>>,
}

// Whether flipping this bit never changed the hash, in more pairs than luck explains.
pub fn InputBit.is_ignored(self) -> Bool {
  @flips.all(count => count == 0)
    and baseline.colliding_pairs(@pairs, @pairs, @flips.size).is_excessive()
}

// Whether enough independent pairs were tried for even the plainest bias to show.
pub fn InputBit.has_enough_pairs(self) -> Bool { baseline.can_show_bias(@independent_pairs) }

// Whether this bit flips a bit of the hash too seldom or too often.
pub fn InputBit.is_biased(self, hash_bit: Int) -> Bool {
  baseline.is_biased(@flips[hash_bit], @pairs, @independent_pairs)
}

// Returns two keys that differ in this bit, and do to a hash bit what most of the pairs did.
pub fn InputBit.typical_pair(self, hash_bit: Int) -> Pair<K>? {
  usual: u64 = if 2 * @flips[hash_bit] > @pairs { 1 } else { 0 }
  @examples.first_where(pair => (flipped_bits(pair) >> hash_bit) & 1 == usual)
}

pub fn measure_mixing<K: Key + Copy + Owned>(
  fields: [Field],
  build: pure fn([Int]) -> K,
  hash: pure fn(K) -> u64,
  options: Options,
) -> List<InputBit<K>> {
  claim if succeeds {
    every input in result {
      every pair in input.examples { pair.is_hashed_by(hash) }
    }
  }

  var rng = random.new(options.seed), results = List<InputBit<K>>()
  for at, field in fields {
    for bit in 0..field.width.bits {
      candidates = List.filled_by(options.trials, _ => {
        var row = random_values(fields, edit rng)
        before = build(row)
        row[at] = field.width.wrap(u64.wrap(row[at]) ^ (1 << bit))
        (before, build(row))
      })

      pairs = keys.disjoint_pairs(candidates, hash, options.hash_bits)
      results.push(InputBit {
        field: field.name,
        bit,
        pairs: pairs.size,
        independent_pairs: count_independent(pairs),
        flips: count_flips(pairs, options.hash_bits),
        examples: examples_from(pairs),
      })
    }
  }

  results
}

fn flipped_bits<K: Key + Copy + Owned>(pair: Pair<K>) -> u64 { pair.first.hash ^ pair.second.hash }

// A hash that drops part of a key gives many pairs the same two hashes, and so the same flips.
// Counting each as a trial would make luck look like bias. So each different pair of hashes is one
// trial, weighted by its repeats. Hoeffding's bound for those is the bound for this many equal
// ones.
fn count_independent<K: Key + Copy + Owned>(pairs: [Pair<K>]) -> Int {
  if pairs.is_empty() { return 0 }
  var repeats = Map<(u64, u64), F64>(), colliding = 0.0
  repeats.reserve(pairs.size)
  for pair in pairs {
    // Equal hashes flip nothing, however lucky their value, so each such pair counts by itself.
    if pair.has_same_hash() {
      colliding += 1.0
    } else {
      hashes = (min(pair.first.hash, pair.second.hash), max(pair.first.hash, pair.second.hash))
      repeats.get_or_insert(hashes, 0.0) += 1.0
    }
  }

  squares = colliding + repeats.values().sum(weight => weight * weight)
  (F64(pairs.size) * (F64(pairs.size) / squares)).to_int_clamped(1, pairs.size)
}

fn count_flips<K: Key + Copy + Owned>(pairs: [Pair<K>], hash_bits: HashBits) -> List<Int> {
  var flips = [0; 64]
  for pair in pairs {
    flipped = flipped_bits(pair)
    for hash_bit in 0..64 { flips[hash_bit] += Int((flipped >> hash_bit) & 1) }
  }

  flips[..hash_bits]
}

// Keeps each pair that's the first to flip some hash bit, or the first to leave one alone.
fn examples_from<K: Key + Copy + Owned>(pairs: [Pair<K>]) -> List<Pair<K>> {
  claim every pair in result { pairs.has(pair) }

  var examples = List<Pair<K>>(), never_flipped = u64.max_value(), always_flipped = u64.max_value()
  for pair in pairs {
    flipped = flipped_bits(pair)
    if flipped & never_flipped != 0 or ~flipped & always_flipped != 0 { examples.push(pair) }
    never_flipped &= ~flipped
    always_flipped &= flipped
  }

  examples
}
