// Builds each family's keys, and measures how they spread.

import ./families { Family, families_for, rows_for }
import ./fields { Field }
import ./key_space { has_range }
import ./keys
import ./options { Options }
import ./spread { Spread, measure }

pub data FamilySpread<K: Key + Copy + Owned> { family: Family, spread: Spread<K> }

// Whether the spread is that of the distinct keys that are built from the family's rows.
pub spec fn FamilySpread.describes_its_keys(
  self,
  fields: [Field],
  build: pure fn([Int]) -> K,
  hash: pure fn(K) -> u64,
  options: Options,
) -> Bool {
  rows = rows_for(@family, fields, options)
  built = rows.map(row => build(row))

  // A caller's proof knows nothing of the rows or their set unless these calls are known to return.
  rows_for(@family, fields, options) returns _
    and Set.of(built) returns _
    and @spread.describes(keys.hashes_of(Set.of(built), hash))
}

// Whether the spread, if it's that of the listed keys, is what measuring just those keys gives.
pub spec fn FamilySpread.is_as_on_its_own(
  self,
  build: pure fn([Int]) -> K,
  hash: pure fn(K) -> u64,
  options: Options,
) -> Bool {
  opaque

  if @family is :listed_keys {
    keys.distinct(
      options.listed_rows.map(row => build(row)),
      hash,
      options.hash_bits,
    ) returns distinct
      and measure(distinct, options) returns _
      and identical(@spread, measure(distinct, options))
  }
}

pub fn spread_families<K: Key + Copy + Owned>(
  fields: [Field],
  build: pure fn([Int]) -> K,
  hash: pure fn(K) -> u64,
  options: Options,
) -> List<FamilySpread<K>> {
  claim if keys.always_fits(hash, options.hash_bits) { succeeds }
  claim if succeeds {
    every one in result {
      one.spread.is_hashed_by(hash)
        and one.spread.has_tables_for(options)
        and (one.spread.grade is none) == (one.spread.key_count < options.min_keys)
    }
  }

  claim if succeeds {
    every one in result { one.describes_its_keys(fields, build, hash, options) }
  }

  claim if succeeds {
    families_for(fields, options) returns _
      and result.map(one => one.family) == families_for(fields, options)
  }

  claim if succeeds {
    every one in result { one.is_as_on_its_own(build, hash, options) }
  }

  claim if succeeds and has_range(fields) {
    any one in result { one.family == :whole_key_space }
  }

  // A proof knows nothing of that family's rows unless this call is known to return.
  claim if succeeds and has_range(fields) { rows_for(:whole_key_space, fields, options) returns _ }

  families = families_for(fields, options)
  var results = List<FamilySpread<K>>()
  for at, family in families {
    invariant results.map(one => one.family) == families[..at]
    invariant if families[..at].has(:whole_key_space) {
      rows_for(:whole_key_space, fields, options) returns _
    }

    built = rows_for(family, fields, options).map(row => build(row))
    distinct = keys.distinct(built, hash, options.hash_bits)
    one = FamilySpread { family, spread: measure(distinct, options) }
    results.push(one)
  }

  results
}
