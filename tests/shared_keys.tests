// Checks what's said when a key builder adjusts a few of its values, so that several combinations
// build one key.

import keyspread { Report }
import ./hashes { mix_int }
import ./multipliers { named }
import ./ranges { date_fields }

// What a builder does with a day that's past the end of its month.
type Calendar = clamps | rolls_over

fn Calendar.date(self, values: [Int]) -> List<Int> {
  [year, month, day] = values else panic("a date has three fields")
  last_day = match month {
    2 => if year % 4 == 0 { 29 } else { 28 }
    4 | 6 | 9 | 11 => 30
    else => 31
  }

  if day <= last_day { return [year, month, day] }
  match self {
    :clamps => [year, month, last_day]
    :rolls_over => [year, month + 1, day - last_day]
  }
}

// Examines a hash that mixes a weighted sum of a real date's year, month and day.
fn Calendar.report(self, per_year: Int, per_month: Int) -> Report<List<Int>> {
  keyspread.examine(
    date_fields,
    values => @date(values),
    date => mix_int(per_year * date[0] + per_month * date[1] + date[2]),
  )
}

test "a sound hash of real dates is good" {
  expect each(Calendar.all).report(372, 31).grade() == :good
}

test "a multiplier of real dates is poor, and every date is still counted" {
  (per_year, k, repeats) = each((2000, 12, "20,225"), (360, 30, "699"))
  report = each(Calendar.all).report(per_year, k)
  expect report.grade() == :poor and named(report) == ["Always {k} * month + day"]
  expect report.text()
    .contains("Every key was tried: 36,525 keys, of which {repeats} repeat a hash.")
}

test "each multiplier that two real dates can collide by is named" {
  k = each(2..31)
  report = each(Calendar.all).report(2000, k)
  expect report.grade() == :poor and named(report) == ["Always {k} * month + day"]
}

test "an ignored field of real dates has one finding, and none for its bits or patterns" {
  (per_year, per_month, name) = each((0, 31, "year"), (31, 0, "month"))
  flaws = each(Calendar.all).report(per_year, per_month).findings.map(finding => finding.flaw)
  on_field = flaws.filter(flaw => match flaw {
    :ignored_field(field) | :ignored_bits(field, _) | :weak_input_bits(field, _) => field == name
    :always_collides(pattern) | :sometimes_collides(pattern) => pattern.field_names().has(name)
    else => false
  })

  expect on_field == [:ignored_field(name)]
}
