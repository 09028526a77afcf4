test "equal keys are counted once, and don't collide" {
  keys = distinct([7, 7, 9, 7, 9], key => u64(key), 64)
  expect keys.items.map(item => item.key) == [7, 9]
  expect keys.hash_collisions() is (0, none)
}

test "collisions agree with comparing every two keys" (given: List<u8>) {
  var unique = List<u8>(), repeats = 0
  for key in given {
    if unique.has(key) { continue }
    if unique.any(other => other % 16 == key % 16) { repeats += 1 }
    unique.push(key)
  }

  keys = distinct(given, key => u64(key % 16), 4)
  (count, example) = keys.hash_collisions()
  expect keys.items.map(item => item.key) == unique
  expect count == repeats
  expect (example is none) == (repeats == 0)
  if example is some(pair) {
    expect pair.first.key != pair.second.key and pair.first.key % 16 == pair.second.key % 16
  }
}

test "a hash that's wider than it was said to be is refused" {
  expect distinct([255], key => u64(key), 8) succeeds
  expect distinct([255, 256], key => u64(key), 8) fails HashTooWide { hash: 256, hash_bits: 8 }
  expect distinct([0], _ => u64.max_value(), 64) succeeds
}

test "no key is paired with itself, or used twice" {
  pairs = disjoint_pairs([(1, 1), (1, 2), (2, 1), (3, 2), (1, 4), (3, 4)], _ => 0, 64)
  expect pairs.map(pair => (pair.first.key, pair.second.key)) == [(1, 2), (3, 4)]
}
