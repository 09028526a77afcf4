// Checks that each experiment follows the options.

import keyspread { Options, Report }
import ./hashes { sound }
import ./helpers { report_on, xy }

fn symmetric_report(seed: u64) -> Report<List<Int>> {
  report_on(xy, key => sound(key.sorted()), Options { keys_per_family: 64, trials: 16, seed })
}

// Returns a key that the swapped family drew, one that a pattern drew, and one for a flipped bit.
fn drawn_keys(seed: u64) -> List<List<Int>> {
  report = symmetric_report(seed)
  examples = [
    report.spread_of(:swapped_fields)?.example,
    report.patterns.first_where(one => one.pattern == :swapped("x", "y"))?.example,
    report.mixing[0].typical_pair(0),
  ]
  examples.map(pair => pair?.first.key else panic("each experiment has an example"))
}

test "the same seed gives the same report" {
  expect symmetric_report(7).text() == symmetric_report(7).text()
  expect drawn_keys(7) == drawn_keys(7)
}

test "another seed gives other keys in every random experiment" {
  experiment = each(0..3)
  expect drawn_keys(7)[experiment] != drawn_keys(8)[experiment]
}

test "patterns and bits get the trials that were asked for, past the default too" {
  report = report_on(xy, key => sound(key), Options { keys_per_family: 1, trials: 1500 })
  expect report.mixing.all(input => input.pairs == 1500)

  // A pattern's pairs are left out when their small values repeat.
  expect report.patterns.all(one => 1200 < one.pairs <= 1500)
}

test "a stride that's given twice is reported once" {
  once = report_on(xy, key => u64.wrap(key[0] + key[1]), Options { strides: [4096, 8] })
  twice = report_on(xy, key => u64.wrap(key[0] + key[1]), Options { strides: [4096, 8, 4096] })
  expect twice.findings.size == once.findings.size and twice.text() == once.text()
}
