// The whole key space, which is every combination of the fields' values.

import random
import ./fields { Field, fits, random_values }
import ./options { Count }
import ./ranges { Range }

// How much of the whole key space was tried.
pub type Coverage = every_key | sample

// Whether a key gets the family of the whole key space.
pub fn has_range(fields: [Field]) -> Bool { fields.any(field => field.range is not none) }

// Every key is tried if the fields' values have no more than `limit` combinations.
pub fn coverage_of(fields: [Field], limit: Count) -> Coverage {
  if combinations_of(fields, limit) is none { :sample } else { :every_key }
}

// Counts the combinations of the fields' values, or returns none if there are more than `limit`.
pub fn combinations_of(fields: [Field], limit: Count) -> Count? {
  var combinations: Count = 1
  for field in fields {
    more = (i128(field.values().span()) + 1) * combinations
    if more > limit { return none }
    combinations = Int(more)
  }

  combinations
}

// Whether no combination of the fields' values is missing from these rows.
pub spec fn has_every_row(rows: [List<Int>], fields: [Field]) -> Bool {
  every row: List<Int> {
    if fits(row, fields) { rows.has(row) }
  }
}

// Returns every combination of the fields' values, or else `limit` of them, which may repeat.
pub fn key_space_rows(fields: [Field], limit: Count, seed: u64) -> List<List<Int>> {
  claim every row in result { fits(row, fields) }
  claim if coverage_of(fields, limit) is :every_key { has_every_row(result, fields) }

  if coverage_of(fields, limit) is :every_key { return all_rows(fields) }
  var rng = random.new(seed)
  List.filled_by(limit, _ => random_values(fields, edit rng))
}

pub fn all_rows(fields: [Field]) -> List<List<Int>> {
  claim every row in result { fits(row, fields) }
  claim has_every_row(result, fields)

  var rows: List<List<Int>> = [[]]
  for at, field in fields {
    // The rows so far have every combination of the earlier fields.
    invariant has_every_row(rows, fields[..at])

    rows = with_each_value(rows, field.values())
  }

  rows
}

// Returns each row followed by each value of a range.
fn with_each_value(rows: [List<Int>], values: Range) -> List<List<Int>> {
  claim every row: List<Int> {
    result.has(row)
      == (row.size > 0 and rows.has(row[..row.size - 1]) and values.holds(row[row.size - 1]))
  }

  var longer = List<List<Int>>()
  for row in rows {
    for value in values.least..=values.greatest { longer.push(row + [value]) }
  }

  longer
}
