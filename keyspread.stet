// Examines how well a table hash spreads structured keys. It measures bit mixing, collisions and
// probe lengths against random placement, and finds patterns of keys that always collide.

pub module

import ./src/baseline
import ./src/families
import ./src/family_spreads
import ./src/fields { validate }
import ./src/findings
import ./src/key_space
import ./src/keys
import ./src/listed_rows { validate_rows }
import ./src/mixing
import ./src/options
import ./src/patterns
import ./src/ranges
import ./src/report
import ./src/shapes
import ./src/spread
import ./src/tables
import ./src/weighted_sums

// What a caller provides.
pub type Field = fields.Field
pub type Width = fields.Width
pub type FieldBits = fields.FieldBits
pub type Range = ranges.Range
pub type CutBits = ranges.CutBits
pub type Options = options.Options
pub type Count = options.Count
pub type Stride = options.Stride
pub type HashBits = keys.HashBits
pub type Indexing = shapes.Indexing
pub type Indexings = options.Indexings

// What a caller gets back.
pub type Report<K: Key + Copy + Owned> = report.Report<K>
pub type Grade = spread.Grade
pub type Finding<K: Key + Copy + Owned> = findings.Finding<K>
pub type Flaw = findings.Flaw
pub type Pair<K: Key + Copy + Owned> = keys.Pair<K>
pub type Hashed<K: Key + Copy + Owned> = keys.Hashed<K>
pub type Family = families.Family
pub type FamilySpread<K: Key + Copy + Owned> = family_spreads.FamilySpread<K>
pub type Coverage = key_space.Coverage
pub type Spread<K: Key + Copy + Owned> = spread.Spread<K>
pub type Table<K: Key + Copy + Owned> = tables.Table<K>
pub type Shape = shapes.Shape
pub type BucketCount = shapes.BucketCount
pub type Occupancy = tables.Occupancy
pub type Pattern = patterns.Pattern
pub type Factor = weighted_sums.Factor
pub type PatternResult<K: Key + Copy + Owned> = patterns.PatternResult<K>
pub type InputBit<K: Key + Copy + Owned> = mixing.InputBit<K>
pub type Measure = baseline.Measure

// Why a call may fail.
pub type HashTooWide = keys.HashTooWide
pub type InvalidFields = fields.InvalidFields
pub type InvalidRow = listed_rows.InvalidRow

// Examines a hash on structured keys. `build` makes a key from one value for each field, in the
// order of `fields`. It may build equal keys from different values.
pub fn examine<K: Key + Copy + Owned>(
  fields: [Field],
  build: pure fn([Int]) -> K,
  hash: pure fn(K) -> u64,
  options: Options = Options {},
) -> Report<K> fails InvalidFields | InvalidRow | HashTooWide {
  validate(fields)
  validate_rows(options.listed_rows, fields)
  report.examine(fields, build, hash, options)
}

// Measures how a hash spreads keys of your own, such as a sample of real ones.
pub fn examine_keys<K: Key + Copy + Owned>(
  sample: [K],
  hash: pure fn(K) -> u64,
  options: Options = Options {},
) -> Spread<K> fails HashTooWide {
  spread.measure(keys.distinct(sample, hash, options.hash_bits), options)
}
