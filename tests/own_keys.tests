import keyspread { Grade, Options, examine_keys }
import ./hashes { mix_int, sound }

fn multiples(count: Size, step: Int) -> List<Int> { List.filled_by(count, i => i * step) }

test "a sound hash is good at any width, on any number of keys" (seed: u64, extra: u8) {
  hash_bits = each(16, 32, 64)
  sample = multiples(64 + Int(extra), 1024)
  spread =
    examine_keys(sample, key => sound([key], seed) >> (64 - hash_bits), Options { hash_bits })
  expect spread.grade == :good and spread.worst_table() is none
}

test "aligned addresses crowd a table that masks, and not one with a prime size" {
  addresses = multiples(1000, 4096)
  masked = examine_keys(addresses, key => u64(key), Options { indexings: [:low_bits] })
  expect masked.grade == :poor and masked.example is none
  expect masked.tables.map(filled => filled.fullest_bucket.observed) == [1000.0, 1000.0, 500.0]
  expect masked.worst_table()?.shape.buckets == 4096

  prime = examine_keys(addresses, key => u64(key), Options { indexings: [:prime_modulo] })
  expect prime.grade == :good
}

test "a hash that uses half of the buckets is fair" {
  spread = examine_keys(multiples(2000, 1), key => mix_int(key) & ~u64(1))
  expect spread.grade == :fair and spread.worst_table()?.shape.indexing == :low_bits
}

test "a few equal hashes are fair, though no table is crowded" {
  spread = examine_keys(multiples(1000, 1), key => mix_int(key % 995))
  expect spread.grade == :fair and spread.worst_table() is none
  expect spread.hash_collisions.observed == 5.0
  expect spread.example is some(pair) and pair.first.key == 0 and pair.second.key == 995
}

test "a grade takes 64 distinct keys, however often they're repeated" {
  expect examine_keys(multiples(63, 1).repeat(10), _ => 0).grade is none
  expect examine_keys(multiples(64, 1), _ => 0).grade == :poor
  expect examine_keys(multiples(64, 1).repeat(10), mix_int).grade == :good
  expect examine_keys(multiples(64, 1), mix_int, Options { min_keys: 65 }).grade is none
}

test "no keys give empty tables and no grade" {
  spread = examine_keys(multiples(0, 1), mix_int)
  expect spread.key_count == 0 and spread.grade is none and spread.tables.size == 9
  expect spread.tables.all(filled => filled.example is none and filled.slowdown() == 1.0)
}

test "a crowded table is poor once it takes three times the probes" {
  (piled, slowdown, grade) = each((84, 2.99, Grade.fair), (85, 3.04, Grade.poor))
  options = Options { indexings: [:low_bits] }
  spread = examine_keys(multiples(1500, 1), key => if key < piled { 0 } else { u64(key) }, options)
  worst = spread.worst_table() else panic("a bucket is overloaded")
  expect worst.slowdown().is_near(slowdown, 0.005) and spread.grade == grade
}

test "a few keys that take four times the probes are poor" {
  options = Options { indexings: [:low_bits] }
  spread = examine_keys(multiples(64, 1), key => u64(((key / 60) << 32) | (key % 60)), options)
  expect spread.tables.any(filled => filled.slowdown() > 4.0) and spread.grade == :poor
}

test "one pair of equal hashes is fair for 64 bits, and luck for 32" {
  (hash_bits, grade) = each((64, Grade.fair), (32, Grade.good))
  options = Options { hash_bits }
  spread = examine_keys(multiples(1000, 1), key => mix_int(key % 999) >> (64 - hash_bits), options)
  expect spread.hash_collisions.observed == 1.0 and spread.grade == grade
}

test "a spread says which hash bits all of its keys agree on" {
  spread = examine_keys([4, 5, 6, 6], key => u64(key), Options { hash_bits: 3 })
  expect spread.key_count == 3 and spread.sometimes_set == 7 and spread.always_set == 4
  expect spread.always_has(2, true) and spread.always_has(3, false)
  expect not spread.always_has(0, true) and not spread.always_has(0, false)
}
