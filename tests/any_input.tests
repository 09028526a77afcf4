// Checks the rules on whole reports, for generated fields, options and hashes.

import keyspread { FamilySpread, Field, HashBits, Options, Pair, Stride, Width }
import random
import ./hashes { sound }
import ./helpers { fields_of, flaws, is_on_listed_keys, report_on }

type Widths = List<Width> where 1 <= it.size <= 3
type Few = Int where 1 <= it <= 200
type Style = mixed | constant | sum | xor | product | first_only

fn Style.hash(self, key: [Int], hash_bits: HashBits) -> u64 {
  var state: u64 = 1
  for value in key {
    state = match self {
      :mixed => sound([value], state)
      :constant => state
      :sum => state +% u64.wrap(value)
      :xor => state ^ u64.wrap(value)
      :product => state *% u64.wrap(value)
      :first_only => sound(key[..1])
    }
  }

  state & (u64.max_value() >> (64 - hash_bits))
}

// Builds a key that many values share, and panics if a value doesn't fit its field.
fn checked_key(values: [Int], widths: [Width]) -> List<Int> {
  require values.size == widths.size

  for at, width in widths {
    count = i128(1) << width.bits
    low = if width.is_signed { -count / 2 } else { 0 }
    if not (low <= values[at] < low + count) { panic("a value doesn't fit its field") }
  }

  values.map(value => value / 3)
}

test "every report keeps the rules" (
  widths: Widths,
  hash_bits: HashBits,
  keys_per_family: Few,
  trials: Few,
  min_keys: Few,
  step: Stride,
  seed: u64,
) {
  style = each(Style.all)
  options = Options { hash_bits, keys_per_family, trials, min_keys, strides: [step], seed }
  report = keyspread.examine(
    fields_of(widths),
    values => checked_key(values, widths),
    key => style.hash(key, hash_bits),
    options,
  )
  expect report.text().starts_with("Grade: {report.grade()?.name else "none"}")

  for finding in report.findings {
    first = style.hash(finding.example.first.key, hash_bits)
    second = style.hash(finding.example.second.key, hash_bits)
    expect finding.example.first.key != finding.example.second.key
    match finding.flaw {
      :crowded_table(_, shape) => expect shape.bucket_of(first) == shape.bucket_of(second)
      :weak_input_bits(_, _) | :weak_hash_bits(_) | :stuck_hash_bits(_) => {}
      else => expect first == second
    }
  }

  for one in report.families {
    expect (one.spread.grade is none) == (one.spread.key_count < min_keys)
    if one.spread.grade is some(grade) {
      expect report.grade() is some(overall) and Int(overall) >= Int(grade)
    }

    for filled in one.spread.tables {
      expect filled.occupancy.sum(row => row.keys * row.buckets) == one.spread.key_count
    }
  }
}

test "listed keys are measured as on their own, and leave the rest of a report as it was" (
  widths: Widths,
  has_range: Bool,
  style: Style,
  hash_bits: HashBits,
  row_count: Few,
  size: Few,
  min_keys: Few,
  seed: u64,
) {
  var fields = fields_of(widths), rng = random.new(seed)
  if has_range {
    fields[0] = Field.between("f0", widths[0].values().least, widths[0].largest())
  }

  listed_rows = List.filled_by(row_count, _ => widths.map(width => width.wrap(rng.next())))
  options = Options {
    hash_bits,
    keys_per_family: size,
    key_space_limit: size,
    trials: 8,
    min_keys,
    seed,
  }

  reports = [options, Options { ..options, listed_rows }].map(
    chosen => keyspread.examine(
      fields,
      values => checked_key(values, widths),
      key => style.hash(key, hash_bits),
      chosen,
    )
  )
  (before, after) = (reports[0], reports[1])

  keys = listed_rows.map(row => checked_key(row, widths))
  spread = keyspread.examine_keys(keys, key => style.hash(key, hash_bits), options)
  expect after.families == before.families + [FamilySpread { family: :listed_keys, spread }]
  expect after.findings.filter(finding => not is_on_listed_keys(finding.flaw)) == before.findings
  expect after.patterns == before.patterns and after.mixing == before.mixing
  expect after.coverage == before.coverage and after.unflippable_fields == before.unflippable_fields

  grades = [before.grade(), spread.grade].filter_map(grade => grade)
  expect after.grade() == grades.max_by(grade => Int(grade))
}

test "a sound hash is never blamed" (widths: Widths, keys_per_family: Few, trials: Few, seed: u64) {
  hash_bits = each(16, 32, 64)
  options = Options { hash_bits, keys_per_family, trials, min_keys: 1, seed }
  expect report_on(fields_of(widths), key => sound(key, seed) >> (64 - hash_bits), options).findings
    .is_empty()
}

test "an ignored field is always found" (others: Widths, width: Width, seed: u64) {
  fields = fields_of([width].list() + others)
  report =
    report_on(fields, key => sound(key[1..]), Options { keys_per_family: 1, trials: 64, seed })
  expect flaws(report) == [:ignored_field("f0")]
}

test "two fields whose order is ignored are always found" (
  others: Widths,
  width: Width,
  seed: u64,
) {
  fields = fields_of([width, width].list() + others)
  options = Options { keys_per_family: 1, trials: 64, seed }
  report = report_on(fields, key => sound(key[..2].sorted() + key[2..]), options)
  expect report.findings.any(finding => finding.flaw == :always_collides(:swapped("f0", "f1")))
}

type KeptBits = Int where 1 <= it <= 12

test "no bit is weak or stuck when a sound hash is given only part of a field" (
  kept: KeptBits,
  width: Width,
  seed: u64,
) {
  hash_bits = each(8, 64)
  fields = [Field.unsigned("cut", 16), Field { name: "whole", width }]
  options = Options { hash_bits, keys_per_family: 1, trials: 256, seed }
  report = report_on(
    fields,
    key => sound([key[0] % (1 << kept), key[1]], seed) >> (64 - hash_bits),
    options,
  )
  for finding in report.findings {
    expect finding.flaw is not (:weak_input_bits(_, _) | :weak_hash_bits(_) | :stuck_hash_bits(_))
  }

  expect report.findings.any(
    finding => finding.flaw == :ignored_bits("cut", List.filled_by(16 - kept, bit => kept + bit))
  )
}

test "stuck bits are found in a field of any width, with any number of trials" (
  width: Width,
  trials: Few,
  seed: u64,
) {
  // Even in one pair, 57 stuck bits of 64 are more than luck explains.
  report = report_on(fields_of([width]), key => u64(key[0].count_ones()), Options {
    keys_per_family: 1,
    trials,
    seed,
  })

  expect report.findings.any(finding => {
    finding.flaw is :stuck_hash_bits(bits) and bits.count(bit => bit >= 7) == 57
  })
}

type ManyWidths = List<Width> where 1 <= it.size <= 8

test "every field is counted, every bit flipped and every two fields swapped" (widths: ManyWidths) {
  fields = fields_of(widths)
  report = report_on(fields, key => sound(key), Options { keys_per_family: 2, trials: 1 })
  patterns = report.patterns.map(one => one.pattern)
  for at, field in fields {
    expect report.spread_of(:counter(field.name))?.key_count == 2
    flipped = report.mixing.filter(input => input.field == field.name and input.pairs == 1)
    expect flipped.map(input => input.bit) == List.filled_by(field.width.bits, bit => bit)
    expect patterns.has(:changed(field.name))
    for earlier in fields[..at] { expect patterns.has(:swapped(earlier.name, field.name)) }
  }
}
