// The families of structured keys. Each is a list of rows, with one value for each field.

import random
import ./fields { Field, field_pairs, fits, position_of, random_values, resting_row }
import ./options { Count, Stride }

// A case's text is the name of a field.
pub type Family =
  // One field counts outward from its resting value, and the others stay at theirs.
  | counter(Text)
  // One field counts in steps of this size, and the others are at rest.
  | stride(Text, Stride)
  // Every combination of a few small values of each field.
  | grid
  // No more than two bits differ from the resting key's, in all the fields together.
  | sparse_bits
  // Random keys, each with a twin that has two of its fields exchanged.
  | swapped_fields
  // Two fields, or all of them, count together, and the others are at rest.
  | repeated_fields

Family is Shown {
  fn text(self) -> Text {
    match self {
      :counter(name) => "counter in {name}"
      :stride(name, step) => "stride {step_text(step)} in {name}"
      :grid => "grid of counters"
      :sparse_bits => "sparse bits"
      :swapped_fields => "swapped fields"
      :repeated_fields => "repeated fields"
    }
  }
}

fn step_text(step: Stride) -> Text {
  if step > 4096 and step.count_ones() == 1 { "2^{step.trailing_zeros()}" } else { "{step}" }
}

pub inline fn Family.applies_to(self, fields: [Field]) -> Bool {
  match self {
    :counter(name) | :stride(name, _) => fields.any(field => field.name == name)
    else => true
  }
}

// Lists the families that make sense for these fields.
pub fn families_for(fields: [Field], strides: [Stride]) -> List<Family> {
  claim every family in result { family.applies_to(fields) }

  var families = List<Family>()
  for field in fields {
    families.push(:counter(field.name))
    for step in Set.of(strides) {
      if step <= field.width.largest() { families.push(:stride(field.name, step)) }
    }
  }

  families.push(:sparse_bits)
  if fields.size >= 2 { families.extend([:grid, :swapped_fields, :repeated_fields]) }
  families
}

// Returns `count` rows, or fewer if the family runs out. Rows may repeat.
pub fn Family.rows(self, fields: [Field], count: Count, seed: u64) -> List<List<Int>> {
  require @applies_to(fields)
  claim every row in result { fits(row, fields) }

  match self {
    :counter(name) => stride_rows(fields, position_of(fields, name), 1, count)
    :stride(name, step) => stride_rows(fields, position_of(fields, name), step, count)
    :grid => grid_rows(fields, count)
    :sparse_bits => sparse_rows(fields, count)
    :swapped_fields => swapped_rows(fields, count, seed)
    :repeated_fields => repeated_rows(fields, count)
  }
}

// Returns a row that has a value in some fields, and the others at rest.
fn row_with(fields: [Field], positions: [Int], value: Int) -> List<Int> {
  claim result.size == fields.size
  claim if every at in 0..fields.size {
    not positions.has(at) or fields[at].values().holds(value)
  } {
    fits(result, fields)
  }

  List.filled_by(fields.size, at => if positions.has(at) {
    value
  } else {
    fields[at].values().resting()
  })
}

fn stride_rows(fields: [Field], at: Int, step: Stride, count: Count) -> List<List<Int>> {
  require 0 <= at < fields.size
  claim every row in result { fits(row, fields) }

  var rows = List<List<Int>>()
  for position in 0..count {
    value = fields[at].values().nth(position, step) else break
    rows.push(row_with(fields, [at], value))
  }

  rows
}

fn grid_rows(fields: [Field], count: Count) -> List<List<Int>> {
  claim every row in result { fits(row, fields) }

  // The fields take turns to gain a value, so that wide ones make up for narrow ones.
  var axes = fields.map(field => List.filled(1, field.values().resting())), cells = 1
  for position in 1..count {
    invariant axes_fit(axes, fields)
    invariant every axis in axes { axis.size > 0 }

    for at, field in fields {
      invariant axes_fit(axes, fields)
      invariant every axis in axes { axis.size > 0 }

      if cells < count and field.values().nth(position) is some(value) {
        cells += cells / axes[at].size
        axes[at].push(value)
      }
    }
  }

  List.filled_by(min(cells, count), cell => {
    var rest = cell, row = List<Int>()
    for at, axis in axes {
      invariant fits(row, fields[..at])

      row.push(axis[rest % axis.size])
      rest /= axis.size
    }

    row
  })
}

spec fn axes_fit(axes: [List<Int>], fields: [Field]) -> Bool {
  axes.size == fields.size and every at in 0..fields.size {
    every value in axes[at] { fields[at].values().holds(value) }
  }
}

fn sparse_rows(fields: [Field], count: Count) -> List<List<Int>> {
  claim every row in result { fits(row, fields) }

  // There may not be room for every two bits, so near ones in this order are paired first. That
  // favors the same bit of different fields, which is what most often cancels out.
  var singles = List<List<Int>>()
  for bit in 0..64 {
    invariant every single in singles { single.size == fields.size }

    for at, field in fields {
      invariant every single in singles { single.size == fields.size }

      if bit < field.width.bits {
        singles.push(row_with(fields, [at], field.width.wrap(1 << bit)))
      }
    }
  }

  var rows: List<List<Int>> = [resting_row(fields)]
  rows.extend(singles.first_items(count - 1))
  for distance in 1..singles.size {
    for first in 0..singles.size - distance {
      if rows.size == count { return rows }
      rows.push(with_bits_of_both(fields, singles[first], singles[first + distance]))
    }
  }

  rows
}

fn with_bits_of_both(fields: [Field], a: [Int], b: [Int]) -> List<Int> {
  require a.size == fields.size and b.size == fields.size
  claim fits(result, fields)

  List.filled_by(fields.size, at => fields[at].width.wrap(u64.wrap(a[at] | b[at])))
}

fn swapped_rows(fields: [Field], count: Count, seed: u64) -> List<List<Int>> {
  claim every row in result { fits(row, fields) }

  pairs = field_pairs(fields).filter_map(((first, second)) => {
    fields[first].values().overlap(fields[second].values()).map(shared => (first, second, shared))
  })

  if pairs.is_empty() { return [] }
  var rng = random.new(seed), rows = List<List<Int>>()
  for _ in 0..count / 2 {
    (first, second, shared) = pairs[rng.below(pairs.size)]
    var row = random_values(fields, edit rng)
    for at in [first, second] { row[at] = shared.draw(edit rng) }
    rows.push(row)
    row.swap(first, second)
    rows.push(row)
  }

  rows
}

fn repeated_rows(fields: [Field], count: Count) -> List<List<Int>> {
  claim every row in result { fits(row, fields) }

  var groups = List<List<Int>>()
  if fields.size > 2 { groups.push(List.filled_by(fields.size, at => at)) }
  for (first, second) in field_pairs(fields) { groups.push([first, second]) }

  var rows: List<List<Int>> = [resting_row(fields)]
  for distance in 1..count {
    invariant every group in groups {
      every at in group { 0 <= at < fields.size }
    }

    // A signed field reaches one further below 0 than above it.
    groups.retain(group => group.all(at => distance - 1 <= fields[at].width.largest()))
    for value in [-distance, distance] {
      for group in groups {
        if rows.size == count { return rows }
        if group.all(at => fields[at].values().can_hold(value)) {
          rows.push(row_with(fields, group, value))
        }
      }
    }
  }

  rows
}
