// Writes numbers the way that a report shows them.

// Writes a count or a mean, to no more places than are worth reading.
pub fn number_text(number: F64) -> Text {
  if 0.0 < number < 0.01 { return "<0.01" }
  if number < 100.0 and number != number.round() {
    return number.to_fixed(if number < 10.0 { 2 } else { 1 })
  }

  number.round().to_int()?.with_commas() else number.to_fixed(0)
}

test number_text {
  0.0    => "0"
  1e-13  => "<0.01"
  2.496  => "2.50"
  7.0    => "7"
  31.26  => "31.3"
  1536.6 => "1,537"
  1e19   => "10000000000000000000"
}

// Writes rising bit numbers, with each run of them as a range.
pub fn bits_text(bits: [Int]) -> Text {
  var runs = List<(Int, Int)>()
  for bit in bits {
    if edit runs.last() is some(run) and run.1 < bit and run.1 + 1 == bit {
      run.1 = bit
    } else {
      runs.push((bit, bit))
    }
  }

  ranges = runs.map(((low, high)) => if low == high { "{low}" } else { "{low}-{high}" })
  "{if bits.size == 1 { "bit" } else { "bits" }} {ranges.join(", ")}"
}

test bits_text {
  [5]                  => "bit 5"
  [0, 1, 2, 7, 62, 63] => "bits 0-2, 7, 62-63"
}
