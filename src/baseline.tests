import random

// Places keys at random, one at a time, and returns each measure of the table.
fn random_table(keys: Size, buckets: Size, edit rng: random.Rng) -> List<Measure> {
  var counts = List.filled(buckets, 0), is_taken = List.filled(buckets, false)
  var repeats = 0, pairs = 0, displacement = 0, fullest = 0
  for _ in 0..keys {
    var at = rng.below(buckets)
    if counts[at] > 0 { repeats += 1 }
    pairs += counts[at]
    counts[at] += 1
    fullest = max(fullest, counts[at])
    while is_taken[at] {
      at = (at + 1) % buckets
      displacement += 1
    }

    is_taken[at] = true
  }

  [
    collisions(repeats, keys, F64(buckets)),
    fullest_bucket(fullest, keys, buckets),
    chained_probes(F64(pairs), keys, buckets),
    linear_probes(displacement, keys, buckets),
  ]
}

test "random tables average what's expected, and are unlucky no more often than the chance says" {
  (keys, buckets) = each((64, 512), (64, 128), (96, 128), (768, 1024), (768, 4096))
  var rng = random.new(1)
  tables = List.filled_by(1000, _ => random_table(keys, buckets, edit rng))
  for kind in 0..4 {
    measures = tables.map(measured => measured[kind])
    mean = measures.sum(measure => measure.observed) / 1000.0
    expect mean.is_near(measures[0].expected, 0.04 * mean)
    expect measures.count(measure => measure.chance <= 0.1) <= 100
    expect measures.count(measure => measure.chance <= 0.01) <= 10
  }
}

test "three keys in four buckets give what can be worked out by hand" {
  expect collisions(0, 3, 4.0).expected == 11.0 / 16.0
  expect chained_probes(0.0, 3, 4).expected == 1.25
  expect linear_probes(0, 3, 4).expected == 1.3125
}

test "one collision is too many for 64 bits, and is luck for 32" {
  wide = collisions(1, 3000, 2.0.powi(64))
  expect wide.expected.is_near(3000.0 * 2999.0 / 2.0.powi(65), 1e-20) and wide.is_excessive()
  expect not collisions(1, 3000, 2.0.powi(32)).is_excessive()
}

test "a slight excess isn't excessive, however many keys show it" {
  measure = event_count(1_100_000, 1e6)
  expect measure.chance < false_alarm_chance and not measure.is_excessive()
}

test "a table with no keys, or one, is just as expected" {
  keys = each(0, 1)
  var rng = random.new(1)
  for measure in random_table(keys, 2, edit rng) {
    expect measure.observed == measure.expected and measure.chance == 1.0
  }
}

test is_biased {
  0, 0, 0                       => false
  0, 42, 42                     => false
  0, 43, 43                     => true
  43, 43, 43                    => true
  420, 1024, 1024               => false
  400, 1024, 1024               => true
  400, 1024, 512                => false
  0, 1024, 42                   => false
  490_000, 1_000_000, 1_000_000 => false
  400_001, 1_000_000, 1_000_000 => false
  400_000, 1_000_000, 1_000_000 => true
  599_999, 1_000_000, 1_000_000 => false
  600_000, 1_000_000, 1_000_000 => true
}

fn is_excessive(observed: F64, chance: F64) -> Bool {
  Measure { observed, expected: 100.0, chance }.is_excessive()
}

test is_excessive {
  149.9, 0.0     => false
  150.0, 0.0     => true
  150.0, 0.99e-9 => true
  150.0, 1e-9    => false
}

// The chance that at least `count` of some tries succeed, worked out one try at a time.
fn exact_chance(count: Size, tries: Size, each_chance: F64) -> F64 {
  var at_least = List.filled_by(count + 1, successes => if successes == 0 { 1.0 } else { 0.0 })
  for _ in 0..tries {
    for successes in reverse 1..count + 1 {
      at_least[successes] =
        each_chance * at_least[successes - 1] + (1.0 - each_chance) * at_least[successes]
    }
  }

  at_least[count]
}

type UpTo64 = Int where 1 <= it <= 64

test "the chance of colliding pairs or stuck bits is a close upper bound" (
  tries: UpTo64,
  halvings: UpTo64,
) {
  // The least chances are left out, since an F64 can't hold them.
  for count in 0..=min(tries, 1000 / halvings) {
    exact = exact_chance(count, tries, 0.5.powi(halvings))
    slack = if count == tries { 1.001 } else { F64(tries + 1) }
    for measure in [colliding_pairs(count, tries, halvings), stuck_bits(count, halvings, tries)] {
      expect 0.999 * exact <= measure.chance <= slack * exact
    }
  }
}

// Adds a multiple of the product of two polynomials to a third.
fn add_product(edit sum: List<F64>, factor: F64, left: [F64], right: [F64]) {
  sum.grow_to(left.size + right.size - 1, 0.0)
  for i, a in left {
    for j, b in right { sum[i + j] += factor * a * b }
  }
}

// The exact chance of each total displacement in a random table that's at most half full (Knuth,
// "Linear probing and graphs", 1998). Item d of `runs[n]` or `tables[n]` weighs the ways for n keys
// to be displaced by d in all.
fn displacement_chances(keys: Size, buckets: Size) -> List<F64> {
  var runs: List<List<F64>> = [[1.0]], tables: List<List<F64>> = [[1.0]]
  for n in 1..=keys {
    // The last key joins two runs, after passing any number of the first one's keys.
    var run = List<F64>()
    for first in 0..n {
      var passed = List<F64>()
      add_product(edit passed, 1.0, runs[first], List.filled(first + 1, 1.0))
      add_product(edit run, 1.0 / F64(n), passed, runs[n - 1 - first])
    }

    runs.push(run)

    // A table has a run before each free bucket, so its series is a power of the runs'.
    var whole = List<F64>()
    for size in 1..=n {
      factor = F64((buckets - keys + 1) * size - n) / F64(n)
      add_product(edit whole, factor, runs[size], tables[n - size])
    }

    tables.push(whole)
  }

  total = tables[keys].sum()
  tables[keys].map(weight => weight / total)
}

test "linear probes are excessive only beyond luck, and always far beyond it" {
  // These are the two larger tables of a family, where a long run stands out the most.
  (keys, buckets) = each((13, 128), (25, 256), (48, 256), (49, 512), (64, 256), (64, 512))
  chances = displacement_chances(keys, buckets)
  var at_least = 0.0, mean = 0.0
  for displacement, chance in reverse chances {
    at_least += chance
    mean += chance * F64(displacement)
    if linear_probes(displacement, keys, buckets).is_excessive() {
      expect at_least < 1e-9
    } else {
      expect at_least > 1e-12
    }
  }

  expect linear_probes(0, keys, buckets).expected.is_near(1.0 + mean / F64(keys), 1e-9)
}

test "the fullest bucket of thirty million keys is about 5.5, in a prime table too" {
  buckets = each(1 << 28, (1 << 28) + 3)
  expect fullest_bucket(0, 30_000_000, buckets).expected.is_near(5.49, 0.01)
}

type ManyKeys = Int where 10_000 <= it <= 1 << 47

test "doubling a table and its keys adds a little to the fullest bucket" (keys: ManyKeys, gap: u8) {
  buckets = keys * each(4, 8, 32) / 3 + Int(gap)
  growth =
    fullest_bucket(0, 2 * keys, 2 * buckets).expected - fullest_bucket(0, keys, buckets).expected
  expect 0.0 < growth < 0.5
}
