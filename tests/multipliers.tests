// Checks what's said of hashes that combine two fields as k * a + b.

import keyspread { Field, Options, Report }
import ./hashes { mix_int, report_on, sound, xy }

// Lists what the findings say of multipliers, as in "Always 31 * x + y".
pub fn named<K: Key + Copy + Owned>(report: Report<K>) -> List<Text> {
  report.findings.filter(finding => finding.explanation.contains(" * ")).map(finding => {
    finding.explanation.cut_text(" had ").0.replace("collides: keys with the same ", "")
  })
}

fn int_fields(count: Size) -> List<Field> { List.filled_by(count, at => Field.signed("f{at}", 32)) }

test "a small multiplier is poor, and is named" {
  k = each(31, 101, 397, 1024)
  report = report_on(xy, key => mix_int(k * key[0] + key[1]))
  expect report.grade() == :poor and named(report) == ["Always {k} * x + y"]
}

test "a negative multiplier of the later field is named" {
  report = report_on(xy, key => mix_int(key[0] - 397 * key[1]))
  expect report.grade() == :poor and named(report) == ["Always -397 * y + x"]
}

test "a fold of fourteen fields has a finding for every two neighbors" {
  report = report_on(int_fields(14), key => {
    var state = 0
    for value in key { state = 37 *% state +% value }
    mix_int(state)
  })

  expect report.grade() == :poor
  expect named(report) == List.filled_by(13, at => "Always 37 * f{at} + f{at + 1}")
}

test "one careless step among twenty fields is picked out" {
  fields = int_fields(18) + [Field.signed("s", 32), Field.signed("t", 32)]
  report = report_on(fields, key => sound(key[..18] + [101 * key[18] + key[19]]))
  expect report.grade() == :poor and named(report) == ["Always 101 * s + t"]
}

test "a multiplier that's larger than the other field's range is sound" {
  (y_bits, is_sound) = each((6, true), (7, false))
  fields = [Field.unsigned("x", 16), Field.unsigned("y", y_bits)]
  report = report_on(fields, key => mix_int(101 * key[0] + key[1]))
  if is_sound {
    expect report.grade() == :good
  } else {
    expect report.grade() == :poor and named(report) == ["Always 101 * x + y"]
  }
}

test "a multiplier in the key builder makes equal keys, and no collisions" {
  expect keyspread.examine(xy, values => 101 * values[0] + values[1], mix_int).grade() == :good
}

test "of the multipliers that fit a hash's low byte, just the one nearest 0 is named" {
  expect named(report_on(xy, key => mix_int((31 * key[0] + key[1]) & 255))) == ["Always 31 * x + y"]
}

test "no multiplier is named beside a sum or a difference" {
  (sign, text) = each((1, "x + y"), (-1, "x - y"))
  report = report_on(xy, key => mix_int((key[0] + sign * key[1]) & 255))
  expect report.text().contains("Always collides: keys with the same {text}")
  expect named(report).is_empty()
}
