// Checks the rows that a user lists. Their key builder may rely on each value fitting its field,
// and to skip a row would hide one of their real keys, so a row that doesn't fit is refused.

import ./fields { Field, fits }

// A case's number is the row's position in the list, from 0. Its text is the name of a field.
pub type InvalidRow = wrong_size(Size) | out_of_range(Size, Text)

InvalidRow is Shown {
  fn text(self) -> Text {
    match self {
      :wrong_size(index) => "listed_rows[{index}] doesn't have one value for each field"
      :out_of_range(index, name) => "the value of {name} in listed_rows[{index}] is out of range"
    }
  }
}

pub fn validate_rows(rows: [List<Int>], fields: [Field]) fails InvalidRow {
  claim succeeds == every row in rows { fits(row, fields) }

  for index, row in rows {
    if row.size != fields.size { fail :wrong_size(index) }
    for at, field in fields {
      if not field.values().can_hold(row[at]) { fail :out_of_range(index, field.name) }
    }
  }
}
