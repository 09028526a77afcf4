// What the experiments on pairs of keys have in common: those on patterns, multipliers and bits.

import ./fields { Field }
import ./keys { HashBits }
import ./options { Count, Options }

// The user's key builder and hash are passed beside this, since a record can't hold a closure.
pub data Setup<K: Key + Copy + Owned> {
  fields: [Field],
  // The shared keys whose pairs are left out. shared_keys.stet says which those are, and why.
  shared_keys: Set<K>,
  hash_bits: HashBits,
  trials: Count,
  seed: u64,
}

pub fn Setup.new(fields: [Field], take shared_keys: Set<K>, options: Options) -> Setup<K> {
  Options { hash_bits, trials, seed, .. } = options
  Setup { fields, shared_keys, hash_bits, trials, seed }
}

// Whether two built keys count as a pair. Equal keys say nothing about a hash, and a shared key may
// not have the values that it was built from.
pub fn Setup.is_pair(self, first: K, second: K) -> Bool {
  first != second and not @has_shared_key(first, second)
}

pub fn Setup.has_shared_key(self, first: K, second: K) -> Bool {
  not @shared_keys.is_empty() and (@shared_keys.has(first) or @shared_keys.has(second))
}
