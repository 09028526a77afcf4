// Checks what's said of hashes that combine two fields as k * a + b.

import keyspread { Field, Flaw, Options, Report }
import ./hashes { mix_int, sound }
import ./helpers { few_keys, named, report_on, wide_xy, xy }

fn int_fields(count: Size) -> List<Field> { List.filled_by(count, at => Field.signed("f{at}", 32)) }

test "a small multiplier is poor, and is named" {
  k = each(31, 101, 397, 1024)
  report = report_on(xy, key => mix_int(k * key[0] + key[1]))
  expect report.grade() == :poor and named(report) == ["Always {k} * x + y"]
}

test "a negative multiplier of the later field is named" {
  report = report_on(xy, key => mix_int(key[0] - 397 * key[1]))
  expect report.grade() == :poor and named(report) == ["Always -397 * y + x"]

  finding = report.findings[0]
  (first, second) = (finding.example.first.key, finding.example.second.key)
  expect finding.flaw == :always_collides(:same_weighted_sum(-397, "y", "x"))
  expect first != second and first[0] - 397 * first[1] == second[0] - 397 * second[1]
}

test "a fold of fourteen fields has a finding for every two neighbors" {
  report = report_on(int_fields(14), key => {
    var state = 0
    for value in key { state = 37 *% state +% value }
    mix_int(state)
  })

  expect report.grade() == :poor
  expect named(report) == List.filled_by(13, at => "Always 37 * f{at} + f{at + 1}")
}

test "one careless step among twenty fields is picked out" {
  fields = int_fields(18) + [Field.signed("s", 32), Field.signed("t", 32)]
  report = report_on(fields, key => sound(key[..18] + [101 * key[18] + key[19]]))
  expect report.grade() == :poor and named(report) == ["Always 101 * s + t"]
}

test "a multiplier that's larger than the other field's range is sound" {
  (y_bits, is_sound) = each((6, true), (7, false))
  fields = [Field.unsigned("x", 16), Field.unsigned("y", y_bits)]
  report = report_on(fields, key => mix_int(101 * key[0] + key[1]))
  if is_sound {
    expect report.grade() == :good
  } else {
    expect report.grade() == :poor and named(report) == ["Always 101 * x + y"]
  }
}

test "a multiplier in the key builder makes equal keys, and no collisions" {
  expect keyspread.examine(xy, values => 101 * values[0] + values[1], mix_int).grade() == :good
}

test "of the multipliers that fit a hash's low byte, just the one nearest 0 is named" {
  expect named(report_on(xy, key => mix_int((31 * key[0] + key[1]) & 255))) == ["Always 31 * x + y"]
}

test "no multiplier is named beside a sum or a difference" {
  (sign, text) = each((1, "x + y"), (-1, "x - y"))
  report = report_on(xy, key => mix_int((key[0] + sign * key[1]) & 255))
  expect report.text().contains("Always collides: keys with the same {text}")
  expect named(report).is_empty()
}

test "a tie goes to the positive multiplier, and then to the earlier field" {
  // Modulo 256, 128 is -128. Modulo 26, 5 * -5 is 1, and modulo 24, so is 5 * 5.
  (k, modulus, expected) =
    each((-128, 256, "128 * x + y"), (-5, 26, "5 * y + x"), (5, 24, "5 * x + y"))
  report = report_on(xy, key => mix_int((k * key[0] + key[1]).floor_mod(modulus)), few_keys)
  expect named(report) == ["Always {expected}"]
}

test "a multiplier past the limit isn't found, and nor are two weights" {
  (x_weight, y_weight) = each((1025, 1), (-1025, 1), (1237, 1), (101, 103))
  report = report_on(xy, key => mix_int(x_weight * key[0] + y_weight * key[1]))

  // 1,025 has just two bits set, so a family happens to reach it.
  expect (report.grade() == :good) == (x_weight.abs() != 1025)
  for finding in report.findings {
    expect finding.flaw is :equal_hashes(:sparse_bits) | :crowded_table(:sparse_bits, _)
  }
}

test "a field that's ignored or dropped has no multiplier, though 256 * x + y collides" {
  expect named(report_on(xy, key => mix_int(key[1] & 255), few_keys)).is_empty()
  expect named(keyspread.examine(xy, values => values[1], y => mix_int(y & 255), few_keys))
    .is_empty()
}

test "a multiplier that makes equal keys doesn't hide one that makes collisions" {
  report = keyspread.examine(xy, values => 31 * values[0] + values[1], key => mix_int(key & 255))
  expect named(report) == ["Always -33 * y + x"]
}

test "a multiplier of either field hides the rarer patterns in the same two" {
  a = each(0, 1)
  report = report_on(xy, key => mix_int((6 * key[a] + key[1 - a]) & 255), few_keys)
  expect report.findings.all(finding => {
    if finding.flaw is :sometimes_collides(pattern) { pattern is :changed(_) } else { true }
  })
}

test "one collision among thousands of multipliers is luck for a 40-bit hash, but not for 64 bits" {
  (hash_bits, is_luck) = each((32, true), (40, true), (64, false))
  fields = [Field.unsigned("x", 1), Field.unsigned("y", 10)]
  options = Options { hash_bits, keys_per_family: 1 }
  report = report_on(fields, key => mix_int(1023 * key[0] + key[1]) >> (64 - hash_bits), options)
  expect report.findings.is_empty() == is_luck and named(report).is_empty() == is_luck
}

test "of the multipliers that sometimes fit a hash's low byte, just the one nearest 0 is named" {
  report = report_on(
    xy,
    key => if key[1] % 5000 > 4000 { sound(key) } else { mix_int((31 * key[0] + key[1]) & 255) },
    Options { keys_per_family: 1, seed: u64(each(0..8)) },
  )
  expect named(report) == ["Sometimes 31 * x + y"]
}

test "a multiplier of clamped fields sometimes collides, which is fair" {
  report = report_on(wide_xy, key => {
    [x, y] = key.map(value => value.clamp(-1_000_000, 1_000_000)) else panic("there are two fields")
    mix_int(101 * x + y)
  }, few_keys)

  flaw = Flaw.sometimes_collides(:same_weighted_sum(101, "x", "y"))
  expect report.findings.first_where(finding => finding.flaw == flaw)?.grade == :fair
}

test "no multiplier is named for collisions that have another cause" {
  style = each(0..5)
  report = report_on(
    xy,
    key => match style {
      0 => sound(key.map(value => value.clamp(-1_000_000, 1_000_000)))
      1 => sound(key.map(value => value >> 16))
      2 => sound([key[0] / 2, key[1] & 255])
      3 => sound(key) % 100
      else => u64(Int(sound(key) % 100 == 0))
    },
    Options { keys_per_family: 1, seed: u64(each(0..8)) },
  )

  expect not report.patterns.any(one => one.pattern is :same_weighted_sum(_, _, _))
}

test "a multiplier doesn't always collide if the key of all zeros has a hash of its own" {
  report = report_on(
    xy + [Field.signed("other", 16)],
    key => if key == [0, 0, 0] { 0 } else { sound([2 * key[0] + key[1], key[2]]) },
    Options { keys_per_family: 1, seed: 62 },
  )
  expect named(report) == ["Sometimes 2 * x + y"]
}

const wide_and_byte: List<Field> = [Field.unsigned("a", 32), Field.unsigned("b", 8)]

test "a near miss isn't named in place of the multiplier, when the total's low bits are dropped" {
  report = report_on(wide_and_byte, key => mix_int((101 * key[0] + key[1]) >> 10))
  expect named(report) == ["Always 101 * a + b"]
}

test "with any seed, the multiplier that's named for such a hash collided in all of its pairs" {
  (k, shift) = each((101, 10), (31, 12))
  options = Options { ..few_keys, seed: u64(each(0..100)) }
  report = report_on(wide_and_byte, key => mix_int((k * key[0] + key[1]) >> shift), options)
  expect named(report) is [text] and text.starts_with("Always")
}

test "a multiplier is named though its b changes the hash in just a few pairs" {
  report = report_on(
    [Field.unsigned("a", 32), Field.unsigned("b", 6)],
    key => sound([(15 * key[0] + key[1]) >> 12]),
    Options { keys_per_family: 1, trials: 256, seed: 22 },
  )
  expect named(report) is [text] and text.starts_with("Always")
}
