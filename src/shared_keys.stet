// A key is shared if several combinations of values build it, as 30 April is if a builder gives it
// for 31 April too. It may not have the values that it was built from, so a pair that holds one may
// not be related as its values are.

import ./family_spreads { FamilySpread }
import ./fields { Field }
import ./key_space { all_rows, combinations_of }
import ./options { Count }

// Finds the keys to leave out in judging patterns, multipliers and bits. There are none unless the
// families have tried every key, and at most a tenth of the combinations build shared keys.
pub fn find_shared_keys<K: Key + Copy + Owned>(
  families: [FamilySpread<K>],
  fields: [Field],
  build: pure fn([Int]) -> K,
  key_space_limit: Count,
) -> Set<K> {
  whole = families.first_where(one => one.family is :whole_key_space) else return Set()
  combinations = combinations_of(fields, key_space_limit) else return Set()
  most_sharing = combinations / 10

  // The count often settles it, with no need to build every key again.
  repeats = combinations - whole.spread.key_count
  if repeats == 0 or repeats > most_sharing { return Set() }

  var seen = Set<K>(), keys = Set<K>()
  for row in all_rows(fields) {
    key = build(row)
    if not seen.add(key) { keys.add(key) }
  }

  // Each shared key is built once, and then once for each of its repeats.
  if keys.size + repeats <= most_sharing { keys } else { Set() }
}
