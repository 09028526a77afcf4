// Checks the family of the keys that a user lists, and what the report says of it.

import keyspread { Field, InvalidFields, InvalidRow, Options }
import ./hashes { report_on, sound, xy }

const mixed_fields: List<Field> = [
  Field.signed("x", 8),
  Field.unsigned("flag", 1),
  Field.between("month", 1, 12),
]

fn never_built(_values: [Int]) -> Int { panic("no key is built before the rows are checked") }

fn refusal_of(listed_rows: List<List<Int>>) -> InvalidRow? {
  _ = keyspread.examine(mixed_fields, never_built, _ => 0, Options {
    listed_rows,
  }) catch InvalidRow(reason) {
    return reason
  }

  none
}

test refusal_of {
  [[]]                    => :wrong_size(0)
  [[0, 0, 1], [0, 0], []] => :wrong_size(1)
  [[0, 0, 1, 1]]          => :wrong_size(0)
  [[128, 2, 1]]           => :out_of_range(0, "x")
  [[-129, 0, 1]]          => :out_of_range(0, "x")
  [[0, -1, 1]]            => :out_of_range(0, "flag")
  [[0, 0, 0]]             => :out_of_range(0, "month")
  [[0, 0, 1], [0, 0, 13]] => :out_of_range(1, "month")
}

test "a refusal says which row to mend" {
  expect "{InvalidRow.wrong_size(7)}" == "listed_rows[7] doesn't have one value for each field"
  expect "{InvalidRow.out_of_range(7, "y")}" == "the value of y in listed_rows[7] is out of range"
}

test "the fields are checked before the rows" {
  expect report_on([], _ => 0, Options { listed_rows: [[1]] }) fails InvalidFields.no_fields
}

test "a row may hold each field's least or greatest value" {
  options = Options { listed_rows: [[-128, 0, 1], [127, 1, 12]] }
  expect report_on(mixed_fields, key => sound(key), options).grade() == :good
}
