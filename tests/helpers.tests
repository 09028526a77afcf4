// Fields, options and ways to make and read a report, for any test file to use.

import keyspread { Field, Flaw, Options, Report, Width }
import ./hashes { mix_int }

// The size of a multiplier that's tried.
pub type Factor = Int where 2 <= it <= 1024

// These options leave the families with no findings, and make a report quicker.
pub const few_keys = Options { keys_per_family: 1 }

pub const xy: List<Field> = [Field.signed("x", 32), Field.signed("y", 32)]
pub const wide_xy: List<Field> = [Field.signed("x", 64), Field.signed("y", 64)]

pub const date_fields: List<Field> = [
  Field.between("year", 1970, 2069),
  Field.between("month", 1, 12),
  Field.between("day", 1, 31),
]

pub fn fields_of(widths: [Width]) -> List<Field> {
  List.filled_by(widths.size, at => Field { name: "f{at}", width: widths[at] })
}

pub fn values_of(field: Field) -> List<Int> {
  List.filled_by(Int(field.values().span()) + 1, at => field.values().least + at)
}

// Examines a hash whose key is just the list of its fields' values.
pub fn report_on(
  fields: [Field],
  hash: pure fn([Int]) -> u64,
  options: Options = Options {},
) -> Report<List<Int>> {
  keyspread.examine(fields, values => values.list(), key => hash(key), options)
}

fn build_date(values: [Int]) -> List<Int> {
  require 1970 <= values[0] <= 2069 and 1 <= values[1] <= 12 and 1 <= values[2] <= 31

  values.list()
}

// Examines a hash that takes every month to have this many days.
pub fn date_report(days: Int, options: Options = Options {}) -> Report<List<Int>> {
  keyspread.examine(
    date_fields,
    build_date,
    date => mix_int(12 * days * date[0] + days * date[1] + date[2]),
    options,
  )
}

pub fn flaws<K: Key + Copy + Owned>(report: Report<K>) -> List<Flaw> {
  report.findings.map(finding => finding.flaw)
}

// Lists what the findings say of multipliers, as in "Always 31 * x + y".
pub fn named<K: Key + Copy + Owned>(report: Report<K>) -> List<Text> {
  report.findings.filter(finding => finding.explanation.contains(" * ")).map(finding => {
    finding.explanation.cut_text(" had ").0.replace("collides: keys with the same ", "")
  })
}

pub fn is_on_listed_keys(flaw: Flaw) -> Bool {
  flaw is :equal_hashes(:listed_keys) | :crowded_table(:listed_keys, _)
}
