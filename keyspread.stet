// Examines how well a table hash spreads structured keys.

pub module

import ./src/baseline
import ./src/keys
import ./src/options
import ./src/shapes
import ./src/spread
import ./src/tables

// What a caller provides.
pub type Options = options.Options
pub type Count = options.Count
pub type HashBits = keys.HashBits
pub type Indexing = shapes.Indexing
pub type Indexings = options.Indexings

// What a caller gets back.
pub type Grade = spread.Grade
pub type Pair<K: Key + Copy + Owned> = keys.Pair<K>
pub type Hashed<K: Key + Copy + Owned> = keys.Hashed<K>
pub type Spread<K: Key + Copy + Owned> = spread.Spread<K>
pub type Table<K: Key + Copy + Owned> = tables.Table<K>
pub type Shape = shapes.Shape
pub type BucketCount = shapes.BucketCount
pub type Occupancy = tables.Occupancy
pub type Measure = baseline.Measure

// Why a call may fail.
pub type HashTooWide = keys.HashTooWide

// Measures how a hash spreads keys of your own, such as a sample of real ones.
pub fn examine_keys<K: Key + Copy + Owned>(
  sample: [K],
  hash: pure fn(K) -> u64,
  options: Options = Options {},
) -> Spread<K> fails HashTooWide {
  spread.measure(keys.distinct(sample, hash, options.hash_bits), options)
}
