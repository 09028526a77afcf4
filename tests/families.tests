import keyspread { Field, HashTooWide, InvalidFields, Options }
import ./hashes { mix_int, sound }
import ./helpers { named, report_on, xy }

test "a sound hash is good on every family" {
  report = report_on(xy, key => sound(key))
  expect report.families.size == 14
  expect report.families.all(one => one.spread.grade == :good)
}

test "a hash that cuts a field to 32 bits fails only the long strides" {
  report = report_on([Field.signed("id", 64)], key => mix_int(key[0] & 0xffff_ffff))
  expect report.spread_of(:counter("id"))?.grade == :good
  expect report.spread_of(:stride("id", 1 << 20))?.grade == :good
  expect report.spread_of(:stride("id", 1 << 32))?.grade == :poor
  expect report.spread_of(:swapped_fields) is none
}

test "a small multiplier passes each counter, and collides on a grid" {
  report = report_on(xy, key => mix_int(31 * key[0] + key[1]))
  expect report.spread_of(:counter("x"))?.grade == :good
  expect report.spread_of(:grid) is some(grid) and grid.hash_collisions.is_excessive()
}

test "values that build equal keys are counted once, and aren't collisions" {
  report = keyspread.examine(
    xy,
    values => (values[0].floor_mod(12), values[1]),
    key => sound([key.0, key.1]),
  )
  expect report.spread_of(:counter("x")) is some(months)
    and months.key_count == 12
    and months.grade is none
  expect report.spread_of(:counter("y"))?.key_count == 3072
  expect report.families.all(one => one.spread.example is none)
}

test "fields and hashes that can't be examined are refused" {
  expect report_on([], _ => 0) fails InvalidFields.no_fields
  expect report_on(xy + xy, _ => 0) fails InvalidFields.duplicate_name("x")
  expect report_on(xy, _ => 1 << 32, Options { hash_bits: 32 }) fails HashTooWide { .. }
}

test "a refusal says what to change" {
  expect "{InvalidFields.no_fields}" == "a key needs at least one field"
  expect "{InvalidFields.duplicate_name("x")}" == "two fields are named x"
  expect "{HashTooWide { hash: 256, hash_bits: 8 }}"
    == "the hash 0x100 is wider than hash_bits, which is 8"
}

test "a hash of floats is examined through the integers that stand for them" {
  report = keyspread.examine([Field.signed("x", 32)], values => values[0], x => F64(x).bits())
  expect report.spread_of(:counter("x"))?.grade == :poor
}

test "a family counts every key that was asked for, past the default too" {
  report =
    report_on(xy, key => sound(key), Options { keys_per_family: 5000, trials: 1, strides: [8] })
  for one in report.families {
    expect one.spread.key_count
      == if one.family is :sparse_bits { 1 + 64 + 64 * 63 / 2 } else { 5000 }
  }
}

test "signed fields are repeated with their negative values too" {
  fields = [Field.signed("x", 6), Field.signed("y", 6)]
  report = report_on(fields, key => if key[0] == key[1] and key[0] < 0 { 0 } else { sound(key) })
  expect report.spread_of(:repeated_fields) is some(spread)
    and spread.key_count == 64
    and spread.grade == :poor
}
