// Checks the family of the whole key space, and what the report says of it.

import keyspread { Family, Field, Options }
import ./hashes { chained, mix_int, sound }
import ./helpers { date_report, report_on, xy }

const square: List<Field> = [Field.between("x", 0, 1999), Field.between("y", 0, 1999)]

test "every date is tried, and those that repeat a hash are counted" {
  (days, repeats, text) = each((31, 0.0, "none repeats"), (30, 1199.0, "1,199 repeat"))
  report = date_report(days)
  expect report.coverage == :every_key
  expect report.spread_of(:whole_key_space) is some(all)
    and all.key_count == 37_200
    and all.hash_collisions.observed == repeats
  expect report.text().contains("Every key was tried: 37,200 keys, of which {text} a hash.")
}

test "every key is tried up to the limit, whatever the other families' size" {
  keys_per_family = each(1, 3072, 40_000)
  expect date_report(31, Options { keys_per_family, key_space_limit: 37_200 }).coverage
    == :every_key

  sampled = date_report(31, Options { keys_per_family, key_space_limit: 37_199 })
  expect sampled.coverage == :sample and sampled.grade() == :good
  expect sampled.text().contains("Only a sample") and not sampled.text().contains("Every key")
}

test "a sample shows a multiplier that's too large to be named" {
  good = report_on(square, key => mix_int(2000 * key[0] + key[1]))
  expect good.coverage == :sample and good.grade() == :good

  flawed = report_on(square, key => mix_int(1237 * key[0] + key[1]))
  expect flawed.findings.any(finding => finding.flaw == :equal_hashes(:whole_key_space))
}

test "a sample is drawn evenly, by the seed" {
  rows = Family.whole_key_space.rows(square, 16_000, 7)
  expect rows.size == 16_000 and rows == Family.whole_key_space.rows(square, 16_000, 7)
  expect rows != Family.whole_key_space.rows(square, 16_000, 8)

  cells = rows.group_by(row => (row[0] / 500, row[1] / 500))
  expect cells.size == 16 and cells.all((_, drawn) => 880 < drawn.size < 1120)
}

test "a constant beside 16 bits just fits the default limit" {
  report = report_on([Field.between("x", 5, 5), Field.unsigned("y", 16)], key => mix_int(key[1]))
  expect report.coverage == :every_key and report.spread_of(:whole_key_space)?.key_count == 65_536
  expect report_on([Field.between("x", 0, 65_536)], key => sound(key)).coverage == :sample
}

test "ranges of every Int are sampled" {
  fields = ["x", "y"].map(name => Field.between(name, Int.min_value(), Int.max_value()))
  report = report_on(fields, key => chained(key[0], key[1]))
  expect report.coverage == :sample and report.spread_of(:whole_key_space)?.key_count == 65_536
}

test "equal keys are counted once, and too few keys get a count but no grade" {
  report = keyspread.examine(
    [Field.between("x", 1, 100)],
    values => values[0] % 10,
    key => mix_int(max(key, 1)),
  )
  expect report.spread_of(:whole_key_space) is some(all) and all.grade is none
  expect report.text().contains("Every key was tried: 10 keys, of which 1 repeats a hash.")
}

test "a key with only widths has no such family" {
  report = report_on(xy, key => sound(key))
  expect report.coverage is none and report.spread_of(:whole_key_space) is none
}
