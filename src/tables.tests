type FewKeys = List<u8> where 1 <= it.size <= 15

const sixteen = Shape { indexing: :low_bits, buckets: 16, hash_bits: 8 }

test "a table agrees with inserting the keys one by one" (given: FewKeys) {
  var chains = List.filled(16, List<u8>()), slots = List.filled(16, false)
  var key_count = 0, repeats = 0, chained = 0, linear = 0
  for key in given {
    var at = Int(key) % 16
    if chains[at].has(key) { continue }
    key_count += 1
    if not chains[at].is_empty() { repeats += 1 }
    chains[at].push(key)
    chained += chains[at].size
    linear += 1
    while slots[at] {
      at = (at + 1) % 16
      linear += 1
    }

    slots[at] = true
  }

  filled = fill(keys.distinct(given, key => u64(key), 8), sixteen)
  sizes = chains.map(chain => chain.size).sorted()
  expect filled.occupancy.flat_map(row => List.filled(row.buckets, row.keys)) == sizes
  expect filled.collisions.observed == F64(repeats)
  expect filled.fullest_bucket.observed == F64(sizes[15])
  expect filled.chained_probes.observed.is_near(F64(chained) / F64(key_count), 1e-9)
  expect filled.linear_probes.observed.is_near(F64(linear) / F64(key_count), 1e-9)
  expect (filled.example is none) == (repeats == 0)
  if filled.example is some(pair) {
    chain = chains[pair.first.key % 16]
    expect chain.size == sizes[15] and chain.has(pair.second.key)
  }
}

fn displacement_of(counts: [Size]) -> i128 { displacement(Counts { counts }) }

test displacement_of {
  [1, 1, 1, 0]    => 0
  [3, 0, 0, 0]    => 3
  [1, 0, 0, 0, 3] => 5
}

fn filled_with(hash: pure fn(Int) -> u64) -> Table<Int> {
  shape = Shape { indexing: :low_bits, buckets: 4096, hash_bits: 64 }
  fill(keys.distinct(List.filled_by(2000, i => i), hash, 64), shape)
}

test "a table that's more even than random isn't crowded" {
  filled = filled_with(key => u64(key))
  expect not filled.is_crowded() and filled.slowdown() < 1.0 and filled.example is none
}

test "one overloaded bucket is noticed among even ones" {
  filled = filled_with(key => if key < 20 { 0 } else { u64(2 * key) })
  expect filled.is_crowded() and filled.fullest_bucket.observed == 20.0
  expect not filled.collisions.is_excessive() and not filled.linear_probes.is_excessive()
}

test "a long run of full buckets is noticed, though few keys collide" {
  filled = filled_with(key => u64(key % 1900))
  expect filled.is_crowded() and filled.slowdown() > 50.0
  expect not filled.collisions.is_excessive() and not filled.fullest_bucket.is_excessive()
}

test "any one excessive measure makes a table crowded" {
  excess = Measure { observed: 9.0, expected: 2.0, chance: 0.0 }
  var filled = filled_with(key => u64(max(key, 1) * 2))
  expect not filled.is_crowded()
  match each(0..4) {
    0 => filled.collisions = excess
    1 => filled.fullest_bucket = excess
    2 => filled.chained_probes = excess
    else => filled.linear_probes = excess
  }

  expect filled.is_crowded()
}
