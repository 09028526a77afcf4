// Checks what's said of hashes whose fields are described by their ranges.

import keyspread { Family, Field, Flaw, Options, Report }
import ./hashes { chained, mix_int, sound }
import ./helpers { date_fields, date_report, flaws, named, report_on }

// Returns a finding's two keys, in order.
fn example_of(report: Report<List<Int>>, flaw: Flaw) -> List<List<Int>> {
  finding = report.findings.first_where(one => one.flaw == flaw) else panic("the flaw wasn't found")
  [finding.example.first.key, finding.example.second.key].sorted()
}

test "a hash under which no two dates collide is good" {
  report = date_report(31)
  expect report.grade() == :good and report.spread_of(:counter("year"))?.key_count == 100
  expect Family.counter("year").rows(date_fields, 3072, 0).all(row => row[1..] == [1, 1])
  expect report.spread_of(:counter("month")) is some(months)
    and months.key_count == 12
    and months.grade is none
}

test "a hash that gives a month 30 days is poor, and a 31st shows it" {
  report = date_report(30)
  expect report.grade() == :poor and named(report) == ["Always 30 * month + day"]
  dates = example_of(report, :always_collides(:same_weighted_sum(30, "month", "day")))
  expect dates[0][2] == 31 and dates[1] == [dates[0][0], dates[0][1] + 1, 1]
}

test "two ranges are swapped with the values that both hold" {
  least = each(99, 100, 101)
  fields = [Field.between("a", 0, 100), Field.between("b", least, 200)]
  report = report_on(fields, key => chained(min(key[0], key[1]), max(key[0], key[1])))
  if least == 99 {
    expect report.grade() == :poor
    expect example_of(report, :always_collides(:swapped("a", "b"))) == [[99, 100], [100, 99]]
  } else {
    expect report.grade() == :good
  }
}

test "a bit that just two values can flip is tried on those" {
  fields = [Field.between("x", 0, 256), Field.between("y", 0, 99_999)]
  report = report_on(fields, key => chained(key[0] & 255, key[1]))
  expect report.grade() == :poor
  expect example_of(report, :ignored_bits("x", [8])).map(key => key[0]) == [0, 256]
}

test "a bit that no value can flip isn't mentioned" {
  fields = [Field.between("x", 256, 511), Field.between("y", 0, 99_999)]
  report = report_on(fields, key => chained(key[0] & 255, key[1]))
  expect report.grade() == :good and not report.text().contains(" of x")
}

test "a constant isn't ignored, but two values that no flip joins can be" {
  y = Field.unsigned("y", 16)
  constant = report_on([Field.between("x", 5, 5), y], key => mix_int(key[1]))
  expect constant.grade() == :good and not constant.text().contains("Not judged")

  varying = report_on([Field.between("x", 7, 8), y], key => mix_int(key[1]))
  expect varying.grade() == :poor and flaws(varying).has(:ignored_field("x"))
}

test "the text says when a field's mixing wasn't judged" {
  fields = [Field.between("x", 7, 8), Field.unsigned("y", 16)]
  report = report_on(fields, key => chained(key[0], key[1]))
  expect report.grade() == :good and report.unflippable_fields == ["x"]
  expect report.text()
    .contains("Not judged: the mixing of x, since no single flip stays in its range.")
}

test "a bit that only counts near the resting key is weak, even if that key can't flip it" {
  fields = [Field.between("x", 1001, 2000), Field.between("y", -(1 << 60), -5000)]
  report =
    report_on(fields, key => sound(if key[0] < 1600 and key[1] == -5000 { key } else { key[1..] }))
  expect flaws(report).has(:weak_input_bits("x", List.filled_by(10, bit => bit)))
  expect not flaws(report).any(flaw => flaw is :ignored_field(_) | :ignored_bits(_, _))
}

test "ranges may hold every Int" {
  fields = ["x", "y"].map(name => Field.between(name, Int.min_value(), Int.max_value()))
  expect report_on(fields, key => chained(key[0], key[1])).grade() == :good

  report = report_on(fields, key => u64.wrap(key[0] ^ key[1]))
  expect report.grade() == :poor and flaws(report).has(:always_collides(:swapped("x", "y")))
}
