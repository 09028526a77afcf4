// Checks the family of the keys that a user lists, and what the report says of it.

import keyspread { Field, Flaw, HashTooWide, InvalidFields, InvalidRow, Options, Report, Spread }
import ./hashes { chained, mix_int, sound }
import ./helpers { date_report, report_on, xy }

// Every x below `x_count`, with every y below `y_count`.
fn block(x_count: Size, y_count: Size) -> List<List<Int>> {
  List.filled_by(x_count * y_count, at => [at / y_count, at % y_count])
}

fn listed_in(report: Report<List<Int>>) -> Spread<List<Int>> {
  report.spread_of(:listed_keys) else panic("some rows were listed")
}

test "listed keys show a flaw that no other family reaches" {
  listed_rows = block(2, 2000)
  report = report_on(xy, key => mix_int(1237 * key[0] + key[1]), Options { listed_rows })
  expect report.grade() == :fair

  finding = report.findings[0]
  expect finding.flaw == :equal_hashes(:listed_keys)
  expect listed_rows.has(finding.example.first.key) and listed_rows.has(finding.example.second.key)
  expect report.text().contains("Equal hashes on listed keys: 763 of 4,000 keys repeat a hash")

  // So many equal hashes also crowd a table. That's a second finding.
  expect report.findings is [_, crowded] and crowded.flaw is :crowded_table(:listed_keys, _)
}

test "listed keys get the findings that another family of the same keys does" {
  fields = [Field.between("x", 0, 1), Field.between("y", 0, 1999)]
  options = Options { listed_rows: block(2, 2000) }
  report = report_on(fields, key => mix_int(1237 * key[0] + key[1]), options)
  explanations = report.findings.map(finding => finding.explanation)
  whole = explanations.filter(text => text.contains("whole key space"))
  expect whole.size == 2
  expect explanations.filter(text => text.contains("listed keys"))
    == whole.map(text => text.replace("whole key space", "listed keys"))
}

test "with no rows there's no such family" {
  report = report_on(xy, key => mix_int(1237 * key[0] + key[1]))
  expect report.grade() == :good and report.spread_of(:listed_keys) is none
  expect not report.text().contains("listed")
}

test "listed keys come last in the table, and no limit cuts them short" {
  limits = each(Options {}, Options { keys_per_family: 100, key_space_limit: 100 })
  options = Options { ..limits, listed_rows: block(2, 2000) }
  report = report_on(xy, key => chained(key[0], key[1]), options)
  expect report.grade() == :good and listed_in(report).key_count == 4000

  (above_note, _) = report.text().cut_text("\n\nA ratio compares")
  expect above_note.lines().last() is some(line)
    and line.words().list() is ["listed", "keys", "4,000", "0", _, _, _, "good"]
}

test "listed keys need 64 distinct keys for a grade, however often they're repeated" {
  copies = each(1, 3)
  count = each(63, 64)
  options = Options { listed_rows: block(count, 1).repeat(copies) }
  listed = listed_in(report_on(xy, key => chained(key[0], key[1]), options))
  expect listed.key_count == count
  expect if count == 63 { listed.grade is none } else { listed.grade == :good }
}

test "listed keys alone can give a report its grade" {
  options = Options { keys_per_family: 10 }
  expect report_on(xy, key => sound(key), options).grade() is none
  expect report_on(xy, key => sound(key), Options { ..options, listed_rows: block(8, 8) }).grade()
    == :good
}

fn slowdown(spread: Spread<List<Int>>) -> F64 { spread.worst_table()?.slowdown() else 1.0 }

// The findings that the text shows with their example keys.
fn shown_in(report: Report<List<Int>>) -> List<Text> {
  text = report.text()
  text.split_text("\n\n").filter(part => part.count(" -> 0x") == 2).map(part => "{part}")
}

test "the text shows the findings of listed keys, though seven families are slower" {
  options = Options { indexings: [:low_bits] }
  before = report_on(xy, key => u64.wrap(key[0] ^ key[1]), options)
  after = report_on(xy, key => u64.wrap(key[0] ^ key[1]), Options {
    ..options,
    listed_rows: block(10, 10),
  })

  listed = listed_in(after)
  expect listed.grade == :poor
  expect after.families.count(one => slowdown(one.spread) > slowdown(listed)) == 7

  expect shown_in(after).filter(text => text.contains("listed keys")) is [crowded, equal]
    and crowded.starts_with("poor  Crowded table on listed keys")
    and equal.starts_with("fair  Equal hashes on listed keys: 84 of 100 keys repeat a hash")
  expect shown_in(after).filter(text => not text.contains("listed keys")) == shown_in(before)
  for report in [before, after] { expect report.text().contains("Not shown: 12 findings") }
}

test "listed keys that are the slowest don't take another family's place in the text" {
  fields = [Field.signed("id", 64)]
  options = Options { indexings: [:low_bits], keys_per_family: 100 }
  listed_rows: List<List<Int>> = List.filled_by(1000, at => [at << 32])
  before = report_on(fields, key => u64.wrap(key[0]), options)
  after = report_on(fields, key => u64.wrap(key[0]), Options { ..options, listed_rows })
  expect after.families.max_by(one => slowdown(one.spread))?.family == :listed_keys
  expect before.text().contains("Not shown") and after.text().count("Crowded table") == 4
  expect shown_in(after).filter(text => not text.contains("listed keys")) == shown_in(before)
}

test "the days of one year are counted apart from the whole key space" {
  var listed_rows = List<List<Int>>()
  for at, days in [31, 28, 31, 30, 31, 30, 31, 31, 30, 31, 30, 31] {
    for day in 1..=days { listed_rows.push([2027, at + 1, day]) }
  }

  report = date_report(30, Options { listed_rows })
  listed = listed_in(report)
  expect listed.key_count == 365 and listed.hash_collisions.observed == 6.0
  expect listed.grade == :fair and report.families.last()?.family == :listed_keys
  expect report.grade() == :poor and report.findings.size == 3
  expect report.text().contains("Every key was tried: 37,200 keys, of which 1,199 repeat a hash.")
}

test "examining keys on their own ignores the listed rows" {
  options = Options { listed_rows: block(10, 10) + [[]] }
  expect keyspread.examine_keys([1, 2, 3], mix_int, options).key_count == 3
}

test "a hash that's only too wide for a listed key is refused" {
  options = Options { hash_bits: 32, listed_rows: [[123_456, 789]] }
  expect report_on(
    xy,
    key => if key == [123_456, 789] { 1 << 32 } else { 0 },
    options,
  ) fails HashTooWide { .. }
}

const mixed_fields: List<Field> = [
  Field.signed("x", 8),
  Field.unsigned("flag", 1),
  Field.between("month", 1, 12),
]

fn never_built(_values: [Int]) -> Int { panic("no key is built before the rows are checked") }

fn refusal_of(listed_rows: List<List<Int>>) -> InvalidRow? {
  _ = keyspread.examine(mixed_fields, never_built, _ => 0, Options {
    listed_rows,
  }) catch InvalidRow(reason) {
    return reason
  }

  none
}

test refusal_of {
  [[]]                    => :wrong_size(0)
  [[0, 0, 1], [0, 0], []] => :wrong_size(1)
  [[0, 0, 1, 1]]          => :wrong_size(0)
  [[128, 2, 1]]           => :out_of_range(0, "x")
  [[-129, 0, 1]]          => :out_of_range(0, "x")
  [[0, -1, 1]]            => :out_of_range(0, "flag")
  [[0, 0, 0]]             => :out_of_range(0, "month")
  [[0, 0, 1], [0, 0, 13]] => :out_of_range(1, "month")
}

test "a refusal says which row to mend" {
  expect "{InvalidRow.wrong_size(7)}" == "listed_rows[7] doesn't have one value for each field"
  expect "{InvalidRow.out_of_range(7, "y")}" == "the value of y in listed_rows[7] is out of range"
}

test "the fields are checked before the rows" {
  expect report_on([], _ => 0, Options { listed_rows: [[1]] }) fails InvalidFields.no_fields
}

test "a row may hold each field's least or greatest value" {
  options = Options { listed_rows: [[-128, 0, 1], [127, 1, 12]] }
  expect report_on(mixed_fields, key => sound(key), options).grade() == :good
}
