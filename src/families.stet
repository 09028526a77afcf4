// The families of structured keys. Each is a list of rows, with one value for each field.

import random
import ./fields { Field, field_pairs, fits, position_of, random_values, resting_row }
import ./key_space { coverage_of, has_every_row, has_range, key_space_rows }
import ./options { Count, Options, Stride }
import ./ranges { Range }

// A case's text is the name of a field.
pub type Family =
  // One field counts outward from its resting value, and the others stay at theirs.
  | counter(Text)
  // One field counts in steps of this size, and the others are at rest.
  | stride(Text, Stride)
  // Every combination of a few small values of each field.
  | grid
  // No more than two bits differ from the resting key's, in all the fields together.
  | sparse_bits
  // Random keys, each with a twin that has two of its fields exchanged.
  | swapped_fields
  // Two fields, or all of them, count together, and the others are at rest.
  | repeated_fields
  // Every combination of the fields' values, or an even sample of them.
  | whole_key_space
  // The rows that the user listed.
  | listed_keys

Family is Shown {
  fn text(self) -> Text {
    match self {
      :counter(name) => "counter in {name}"
      :stride(name, step) => "stride {step_text(step)} in {name}"
      :grid => "grid of counters"
      :sparse_bits => "sparse bits"
      :swapped_fields => "swapped fields"
      :repeated_fields => "repeated fields"
      :whole_key_space => "whole key space"
      :listed_keys => "listed keys"
    }
  }
}

fn step_text(step: Stride) -> Text {
  if step > 4096 and step.count_ones() == 1 { "2^{step.trailing_zeros()}" } else { "{step}" }
}

pub inline fn Family.applies_to(self, fields: [Field]) -> Bool {
  match self {
    :counter(name) | :stride(name, _) => fields.any(field => field.name == name)
    else => true
  }
}

// Lists the families that make sense for these fields and options.
pub fn families_for(fields: [Field], options: Options) -> List<Family> {
  claim every family in result { family.applies_to(fields) }
  claim if has_range(fields) { result.has(:whole_key_space) }
  claim not result.is_empty()
  claim every at, family in result {
    (family is :listed_keys) == (at == result.size - 1 and not options.listed_rows.is_empty())
  }

  var families = List<Family>()
  for field in fields {
    families.push(:counter(field.name))
    for step in Set.of(options.strides) {
      if has_stride(field, step) { families.push(:stride(field.name, step)) }
    }
  }

  families.push(:sparse_bits)
  if fields.size >= 2 { families.extend([:grid, :swapped_fields, :repeated_fields]) }
  if has_range(fields) { families.push(:whole_key_space) }
  if not options.listed_rows.is_empty() { families.push(:listed_keys) }
  families
}

fn has_stride(field: Field, step: Stride) -> Bool {
  if field.range is some(range) {
    range.nth(1, step) is not none
  } else {
    step <= field.width.largest()
  }
}

// The most rows that are generated for a family. It doesn't apply to listed rows.
pub fn Family.limit(self, options: Options) -> Count {
  if self is :whole_key_space { options.key_space_limit } else { options.keys_per_family }
}

// Returns `count` rows, or fewer if the family runs out. Rows may repeat. The listed keys get all
// of `listed_rows`, whatever the count.
pub fn Family.rows(
  self,
  fields: [Field],
  count: Count,
  seed: u64,
  listed_rows: [List<Int>] = [],
) -> List<List<Int>> {
  require @applies_to(fields)
  claim if self is :listed_keys {
    result == listed_rows
  } else {
    every row in result { fits(row, fields) }
  }

  claim if self is :whole_key_space and coverage_of(fields, count) is :every_key {
    has_every_row(result, fields)
  }

  match self {
    :counter(name) => stride_rows(fields, position_of(fields, name), 1, count)
    :stride(name, step) => stride_rows(fields, position_of(fields, name), step, count)
    :grid => grid_rows(fields, count)
    :sparse_bits => sparse_rows(fields, count)
    :swapped_fields => swapped_rows(fields, count, seed)
    :repeated_fields => repeated_rows(fields, count)
    :whole_key_space => key_space_rows(fields, count, seed)
    :listed_keys => listed_rows
  }
}

// The rows that a report builds a family's keys from.
pub fn rows_for(family: Family, fields: [Field], options: Options) -> List<List<Int>> {
  require family.applies_to(fields)
  claim if family is :whole_key_space
      and coverage_of(fields, options.key_space_limit) is :every_key {
    has_every_row(result, fields)
  }

  family.rows(fields, family.limit(options), options.seed, options.listed_rows)
}

// Returns a row that has a value in some fields, and the others at rest.
fn row_with(fields: [Field], positions: [Int], value: Int) -> List<Int> {
  claim result.size == fields.size
  claim if every at in 0..fields.size {
    not positions.has(at) or fields[at].values().holds(value)
  } {
    fits(result, fields)
  }

  List.filled_by(fields.size, at => if positions.has(at) {
    value
  } else {
    fields[at].values().resting()
  })
}

fn stride_rows(fields: [Field], at: Int, step: Stride, count: Count) -> List<List<Int>> {
  require 0 <= at < fields.size
  claim every row in result { fits(row, fields) }

  var rows = List<List<Int>>()
  for position in 0..count {
    value = fields[at].values().nth(position, step) else break
    rows.push(row_with(fields, [at], value))
  }

  rows
}

fn grid_rows(fields: [Field], count: Count) -> List<List<Int>> {
  claim every row in result { fits(row, fields) }

  // The fields take turns to gain a value, so that wide ones make up for narrow ones.
  var axes = fields.map(field => List.filled(1, field.values().resting())), cells = 1
  for position in 1..count {
    invariant axes_fit(axes, fields)
    invariant every axis in axes { axis.size > 0 }

    for at, field in fields {
      invariant axes_fit(axes, fields)
      invariant every axis in axes { axis.size > 0 }

      if cells < count and field.values().nth(position) is some(value) {
        cells += cells / axes[at].size
        axes[at].push(value)
      }
    }
  }

  List.filled_by(min(cells, count), cell => {
    var rest = cell, row = List<Int>()
    for at, axis in axes {
      invariant fits(row, fields[..at])

      row.push(axis[rest % axis.size])
      rest /= axis.size
    }

    row
  })
}

spec fn axes_fit(axes: [List<Int>], fields: [Field]) -> Bool {
  axes.size == fields.size and every at in 0..fields.size {
    every value in axes[at] { fields[at].values().holds(value) }
  }
}

fn sparse_rows(fields: [Field], count: Count) -> List<List<Int>> {
  claim every row in result { fits(row, fields) }

  // There may not be room for every two bits, so near ones in this order are paired first. That
  // favors the same bit of different fields, which is what most often cancels out.
  var singles = List<Flip>()
  for bit in 0..64 {
    for at, field in fields {
      if bit < field.width.bits and not field.values().is_constant() {
        singles.push(Flip { at, mask: 1 << bit })
      }
    }
  }

  var rows: List<List<Int>> = [resting_row(fields)]
  rows.extend(singles.filter_map(single => flipped_row(fields, [single])).first_items(count - 1))

  // Two flips may stay in range where neither would alone, as from 1 to 2.
  for distance in 1..singles.size {
    for first in 0..singles.size - distance {
      if rows.size == count { return rows }
      both = [singles[first], singles[first + distance]]
      if flipped_row(fields, both) is some(row) { rows.push(row) }
    }
  }

  rows
}

// One bit of the field at a position.
data Flip { at: Int, mask: u64 }

// Returns the resting row with some bits flipped, or none if that takes a field out of its range.
fn flipped_row(fields: [Field], flips: [Flip]) -> List<Int>? {
  claim if result is some(row) { fits(row, fields) }

  var row = resting_row(fields)
  for at, field in fields {
    var raw = u64.wrap(row[at])
    for flip in flips {
      if flip.at == at { raw ^= flip.mask }
    }

    value = field.width.wrap(raw)
    if not field.values().can_hold(value) { return none }
    row[at] = value
  }

  row
}

fn swapped_rows(fields: [Field], count: Count, seed: u64) -> List<List<Int>> {
  claim every row in result { fits(row, fields) }

  pairs = field_pairs(fields).filter_map(((first, second)) => {
    fields[first].values().overlap(fields[second].values()).map(overlap => (first, second, overlap))
  })

  if pairs.is_empty() { return [] }
  var rng = random.new(seed), rows = List<List<Int>>()
  for _ in 0..count / 2 {
    (first, second, overlap) = pairs[rng.below(pairs.size)]
    var row = random_values(fields, edit rng)
    for at in [first, second] { row[at] = overlap.draw(edit rng) }
    rows.push(row)
    row.swap(first, second)
    rows.push(row)
  }

  rows
}

fn repeated_rows(fields: [Field], count: Count) -> List<List<Int>> {
  claim every row in result { fits(row, fields) }

  var positions = List<List<Int>>()
  if fields.size > 2 { positions.push(List.filled_by(fields.size, at => at)) }
  for (first, second) in field_pairs(fields) { positions.push([first, second]) }
  var groups = positions.filter_map(members => group_of(fields, members))

  // Many groups may start from the same row.
  var rows = Set<List<Int>>()
  for distance in 0..count {
    invariant every group in groups { group.is_held_by(fields) }
    invariant every row in rows { fits(row, fields) }

    // Values may reach one further than their radius.
    groups.retain(group => distance - 1 <= group.overlap.radius())
    for offset in [-distance, distance] {
      for group in groups {
        if rows.size == count { return rows.keys() }
        value = group.overlap.resting().checked_add(offset) else continue
        if group.overlap.can_hold(value) { rows.add(row_with(fields, group.positions, value)) }
      }
    }
  }

  rows.keys()
}

// Some fields that count together, and the values that all of them hold.
data Group { positions: List<Int>, overlap: Range }

spec fn Group.is_held_by(self, fields: [Field]) -> Bool {
  every at in 0..fields.size {
    if @positions.has(at) { fields[at].values().includes(@overlap) }
  }
}

// Returns none if the fields at these positions share no value.
fn group_of(fields: [Field], positions: [Int]) -> Group? {
  require every at in positions { 0 <= at < fields.size }
  claim if result is some(group) { group.is_held_by(fields) }

  var overlap = Range(Int.min_value(), Int.max_value())
  for at in positions { overlap = try overlap.overlap(fields[at].values()) }
  Group { positions, overlap }
}
