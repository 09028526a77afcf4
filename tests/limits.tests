// Pins the answers at the limits that README.md describes. They aren't the best possible answers,
// so if one improves, change the README too.

import keyspread { Field, HashBits, Options, Report }
import ./hashes { chained, mix, mix_int }
import ./helpers { flaws, is_on_listed_keys, named, report_on, xy }

test "a multiplier only sometimes collides if the builder sorts its fields" {
  report = keyspread.examine(xy, values => values.sorted(), key => mix_int(101 * key[0] + key[1]))
  expect report.grade() == :fair
  expect flaws(report) == [:sometimes_collides(:same_weighted_sum(101, "x", "y"))]
  expect report.findings[0].explanation.contains("in 440 of 991 pairs")
}

// Examines a hash with some listed keys that all collide.
fn report_on_colliding(count: Size) -> Report<List<Int>> {
  listed_rows: List<List<Int>> = List.filled_by(count, at => [at, -1237 * at])
  report_on(xy, key => mix_int(1237 * key[0] + key[1]), Options { listed_rows })
}

test "63 listed keys can all collide in a good report" {
  report = report_on_colliding(63)
  expect report.grade() == :good and report.findings.is_empty()
  expect report.spread_of(:listed_keys) is some(listed)
    and listed.key_count == 63
    and listed.hash_collisions.observed == 62.0
    and listed.grade is none
}

test "64 listed keys that all collide are poor" {
  report = report_on_colliding(64)
  expect report.grade() == :poor
  expect flaws(report) is [:crowded_table(:listed_keys, _), :equal_hashes(:listed_keys)]
  expect report.findings[1].explanation.contains("63 of 64 keys repeat a hash")
}

test "listed keys don't clear a field that's called ignored" {
  report = report_on(
    [Field.unsigned("port", 16), Field.unsigned("id", 32)],
    key => if key[0] == 8080 { chained(key[0], key[1]) } else { mix_int(key[0]) },
    Options { listed_rows: List.filled_by(4000, id => [8080, id]) },
  )
  expect report.grade() == :poor and flaws(report).has(:ignored_field("id"))
  expect report.spread_of(:listed_keys) is some(listed)
    and listed.key_count == 4000
    and listed.hash_collisions.observed == 0.0
    and listed.grade == :good
}

test "a multiplier isn't named if every pair that follows it has a shared key" {
  (k, grade, repeats) = each((100, "good", 0.0), (99, "fair", 99.0), (98, "poor", 198.0))
  report = keyspread.examine(
    [Field.between("x", 0, 99), Field.between("y", 0, 100)],
    values => (values[0], min(values[1], 99)),
    key => mix_int(k * key.0 + key.1),
  )
  expect report.grade()?.name == grade and report.coverage == :every_key
  expect named(report) == List.filled(Int(k == 98), "Always 98 * x + y")
  expect report.spread_of(:whole_key_space) is some(all)
    and all.key_count == 10_000
    and all.hash_collisions.observed == repeats
}

test "two small weights collide on the grid of two fields" {
  report = report_on(xy, key => mix_int(17 * key[0] + 31 * key[1]))
  expect report.grade() == :fair
  expect flaws(report) is [:equal_hashes(:grid), :crowded_table(:grid, _)]
  expect report.findings[0].explanation.contains("946 of 3,072 keys repeat a hash")
}

test "two small weights pass once a key has a third field" {
  report = report_on(
    [Field.signed("z", 32)].list() + xy,
    key => mix(mix_int(key[0]) +% u64.wrap(17 * key[1] + 31 * key[2])),
  )
  expect report.grade() == :good
}

test "XOR of separately mixed fields is fair for a flag alone" {
  fields = [Field.unsigned("id", 32), Field.unsigned("flag", 1)]
  report = report_on(fields, key => mix_int(key[0]) ^ mix(mix_int(key[1])))
  expect report.grade() == :fair and flaws(report) == [:weak_input_bits("flag", [0])]
}

fn report_on_top_bits(hash_bits: HashBits) -> Report<List<Int>> {
  report_on(xy, key => chained(key[0], key[1]) >> (64 - hash_bits), Options { hash_bits })
}

test "a sound hash of 13 bits crowds a table of each family, and one of 14 is good" {
  report = report_on_top_bits(13)
  expect report.grade() == :fair and report.families.size == 14 and report.findings.size == 14
  for one in report.families {
    expect flaws(report).any(flaw => flaw is :crowded_table(family, _) and family == one.family)
  }

  expect report_on_top_bits(14).grade() == :good
}
