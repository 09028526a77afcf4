// Fills a simulated table with keys, and compares it with random placement.

import ./baseline { Measure }
import ./keys { DistinctKeys, Hashed, Pair }
import ./shapes { Shape }

// Says that `buckets` of a table's buckets hold exactly `keys` keys each.
pub data Occupancy { keys: Int, buckets: Int }

pub type Table<K: Key + Copy + Owned> {
  pub readonly shape: Shape,
  pub readonly key_count: Size,
  // The bucket counts, from the emptiest buckets to the fullest.
  pub readonly occupancy: List<Occupancy>,
  // The keys that went to a bucket which already had one.
  pub readonly collisions: Measure,
  pub readonly fullest_bucket: Measure,
  // The mean number of probes to find a key, with chaining and with linear probing.
  pub readonly chained_probes: Measure,
  pub readonly linear_probes: Measure,
  // Two keys from the fullest bucket, unless every key has a bucket to itself.
  pub readonly example: Pair<K>?,
}
  claim @occupancy.sum(row => row.keys * row.buckets) == @key_count
  claim @occupancy.sum(row => row.buckets) == @shape.buckets
  claim every at in 1..@occupancy.size { @occupancy[at - 1].keys < @occupancy[at].keys }
  claim if @example is none {
    every measure in [@collisions, @fullest_bucket, @chained_probes, @linear_probes] {
      not measure.is_excessive()
    }
  }
  claim if @example is some(pair) {
    @shape.bucket_of(pair.first.hash) == @shape.bucket_of(pair.second.hash)
  }

// Whether the bucket counts are those of keys with these hashes, and there's an example just when
// two of them pick the same bucket.
pub spec fn Table.describes(self, hashes: [u64]) -> Bool {
  counts = @shape.counts_of(hashes)
  (every row in @occupancy { row.buckets == counts.count(count => count == row.keys) })
    and (@example is none) == every count in counts { count <= 1 }
}

pub fn Table.is_crowded(self) -> Bool {
  [@collisions, @fullest_bucket, @chained_probes, @linear_probes].any(
    measure => measure.is_excessive()
  )
}

// How many times as many linear probes a lookup takes as it would under random placement.
pub fn Table.slowdown(self) -> F64 {
  if @key_count == 0 { 1.0 } else { @linear_probes.observed / @linear_probes.expected }
}

pub fn fill<K: Key + Copy + Owned>(distinct: DistinctKeys<K>, shape: Shape) -> Table<K> {
  require distinct.items.size < shape.buckets
  claim result.key_count == distinct.items.size and result.shape == shape
  claim distinct.has_pair(result.example)
  claim result.describes(distinct.hashes())

  key_count = distinct.items.size
  counts = bucket_counts(distinct.items, shape)
  occupancy = tally(counts)
  fullest = counts.find_max_by(count => count) else panic("a table has buckets")
  example = pair_in_bucket(distinct, shape, fullest)
  empty = occupancy.first_where(row => row.keys == 0)?.buckets else 0
  repeats = key_count - (shape.buckets - empty)

  // If there's no example, no bucket holds two keys, and so no measure is excessive.
  prove (example is none) == every count in counts { count <= 1 }
  prove empty == counts.count(count => count == 0)
  prove if example is none {
    counts.count(count => count == 0) + counts.sum() == counts.size
  }

  Table {
    shape,
    key_count,
    occupancy,
    collisions: baseline.collisions(repeats, key_count, F64(shape.buckets)),
    fullest_bucket: baseline.fullest_bucket(counts[fullest], key_count, shape.buckets),
    chained_probes: baseline.chained_probes(sharing_pairs(occupancy), key_count, shape.buckets),
    linear_probes: baseline.linear_probes(
      displacement(Counts { counts }),
      key_count,
      shape.buckets,
    ),
    example,
  }
}

fn pair_in_bucket<K: Key + Copy + Owned>(
  distinct: DistinctKeys<K>,
  shape: Shape,
  bucket: Int,
) -> Pair<K>? {
  claim if 0 <= bucket < shape.buckets {
    (result is none) == (shape.counts_of(distinct.hashes())[bucket] <= 1)
  }

  distinct.pair_where(hash => shape.bucket_of(hash) == bucket)
}

fn bucket_counts<K: Key + Copy + Owned>(items: [Hashed<K>], shape: Shape) -> List<Size> {
  claim result.size == shape.buckets and result.sum() == items.size
  claim result == shape.counts_of(items.map(item => item.hash))

  var counts = List.filled(shape.buckets, Size(0))
  for item in items { counts[shape.bucket_of(item.hash)] += 1 }
  counts
}

fn tally(counts: [Size]) -> List<Occupancy> {
  claim result.sum(row => row.keys * row.buckets) == counts.sum()
  claim result.sum(row => row.buckets) == counts.size
  claim every row in result { row.buckets == counts.count(count => count == row.keys) }
  claim every row in result { counts.has(row.keys) and row.buckets >= 1 }
  claim every count in counts {
    any row in result { row.keys == count }
  }

  claim every at in 1..result.size { result[at - 1].keys < result[at].keys }

  most = counts.max() else return []
  var rows = List.filled_by(most + 1, count => Occupancy { keys: count, buckets: 0 })
  for at, count in counts {
    invariant rows.sum(row => row.keys * row.buckets) == counts[..at].sum()
    invariant rows.sum(row => row.buckets) == at
    invariant every size, row in rows {
      row.keys == size and row.buckets == counts[..at].count(earlier => earlier == size)
    }

    rows[count].buckets += 1
  }

  prove every count in counts {
    count < rows.size and rows[count].keys == count and rows[count].buckets > 0
  }

  rows.filter(row => row.buckets != 0)
}

// Counts the pairs of keys that share a bucket. There may be too many for an Int.
fn sharing_pairs(occupancy: [Occupancy]) -> F64 {
  claim if every row in occupancy { row.keys <= 1 } { result == 0.0 }

  var pairs = 0.0
  for row in occupancy {
    if row.keys >= 2 {
      pairs += F64(row.buckets) * F64(row.keys) * F64(row.keys - 1) / 2.0
    }
  }

  pairs
}

// A claim keeps the total from overflowing, since a `require` would cost another pass over a table.
type Counts { counts: [Size] }
  claim @counts.sum() <= 1 << 48

// Returns the total distance that linear probing pushes the keys past their own buckets. That total
// is the same in any order of insertion, so it's enough to count the keys that spill over each
// bucket. Inserting them one by one would take quadratic time on just the hashes that matter.
fn displacement(buckets: Counts) -> i128 {
  spec is_even = every count in buckets.counts { count <= 1 }

  claim if is_even { result == 0 }

  counts = buckets.counts

  // The first lap finds how many keys wrap around from the last bucket to the first.
  var spilled = 0, total = i128(0)
  for at, count in counts {
    invariant 0 <= spilled <= counts[..at].sum()
    invariant if is_even { spilled == 0 }

    spilled = max(spilled + count - 1, 0)
  }

  for at, count in counts {
    invariant 0 <= spilled <= counts.sum() + counts[..at].sum() and 0 <= total <= at * (1 << 49)
    invariant if is_even { spilled == 0 and total == 0 }

    spilled = max(spilled + count - 1, 0)
    total += spilled
  }

  total
}
