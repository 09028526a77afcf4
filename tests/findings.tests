import keyspread { Field, Flaw, Options, Report }
import ./hashes { mix, mix_int, sound }
import ./helpers { few_keys, flaws, report_on, xy }

test "a sound hash has no findings" {
  report = report_on(xy, key => sound(key))
  expect report.findings.is_empty() and report.grade() == :good
}

test "ignored fields are named, and aren't also said to be swappable" {
  fields = ["a", "b", "c"].map(name => Field.unsigned(name, 16))
  report = report_on(fields, key => mix_int(key[1]), few_keys)
  expect flaws(report) == [:ignored_field("a"), :ignored_field("c")] and report.grade() == :poor

  example = report.findings[0].example
  expect example.first.key[0] != example.second.key[0]
    and example.first.key[1..] == example.second.key[1..]
}

test "a symmetric hash is poor, and its example is a key and its mirror image" {
  report = report_on(xy, key => sound(key.sorted()))
  finding = report.findings[0]
  expect finding.flaw == :always_collides(:swapped("x", "y")) and report.grade() == :poor
  expect finding.example.first.key == finding.example.second.key.reversed()
  expect flaws(report).has(:equal_hashes(:swapped_fields))
}

test "the usual spatial hash sometimes collides on opposite points" {
  report = report_on(xy, key => mix_int((key[0] * 73_856_093) ^ (key[1] * 19_349_663)), few_keys)
  expect flaws(report) == [:sometimes_collides(:negated("x", "y"))] and report.grade() == :fair
}

test "a crowded table is explained against random placement" {
  options = Options { indexings: [:low_bits], strides: [1 << 20] }
  report = report_on([Field.unsigned("id", 32)], key => u64(key[0]), options)
  expect report.findings[0].explanation
    == "Crowded table on stride 2^20 in id: in 16,384 buckets by low bits, "
      + "3,071 (random: 271) keys collide, the fullest bucket holds 3,072 (random: 3.54), "
      + "and a lookup takes 1,537 (random: 1.09) probes with chaining "
      + "or 1,537 (random: 1.12) with linear probing."
}

test "families with too few keys give no findings, and no grade" {
  tiny = [Field.unsigned("day", 5)]
  expect report_on(tiny, key => sound(key)).grade() is none

  constant = report_on(tiny, _ => 0)
  expect constant.families.all(one => one.spread.grade is none)
  expect flaws(constant) == [:ignored_field("day")]
}

test "bits that a shift pushes out are ignored, and the rest aren't blamed" {
  report = report_on([Field.signed("id", 64)], key => mix(u64.wrap(key[0]) <<% 3), few_keys)
  finding = report.findings[0]
  expect flaws(report) == [:ignored_bits("id", [61, 62, 63])] and report.grade() == :poor
  expect finding.example.first.hash == finding.example.second.hash
}

test "a field that's added after the mixing has weak bits, and the other doesn't" {
  fields = [Field.unsigned("id", 32), Field.unsigned("kind", 3)]
  report = report_on(fields, key => mix_int(key[0]) +% u64(key[1]), few_keys)
  expect flaws(report) == [:weak_input_bits("kind", [0, 1, 2])] and report.grade() == :fair
}

test "a hash bit that copies one input bit is weak" {
  report = report_on(xy, key => (sound(key) & ~u64(4)) | u64(key[0] & 4), few_keys)
  finding = report.findings.first_where(one => one.flaw == :weak_hash_bits([2]))
  expect finding is some(found) and found.example.first.hash & 4 == found.example.second.hash & 4
}

test "an ignored field doesn't make a narrow one look weak" {
  fields = [Field.unsigned("id", 6), Field.unsigned("kind", 2)]
  expect flaws(report_on(fields, key => sound(key[1..]), few_keys)) == [:ignored_field("id")]
}

const wide_and_narrow: List<Field> = [Field.unsigned("f0", 32), Field.unsigned("f1", 2)]

test "a well mixed field isn't blamed for another field's ignored bits" {
  report = report_on(wide_and_narrow, key => mix(mix_int(key[0] & 15) ^ u64(key[1])), few_keys)
  expect flaws(report) == [
    :ignored_bits("f0", List.filled_by(28, bit => 4 + bit)),
    :sometimes_collides(:changed("f0")),
  ]
  expect report.text().count("Not judged") == 2
  expect report.text().contains("Not judged: bits 0-3 of f0 gave too few hashes to show a bias.")
  expect report.text().contains("Not judged: bits 0-1 of f1 gave too few hashes to show a bias.")
}

test "nor is it blamed when the other field is reduced to a few values by all of its bits" {
  report = report_on(wide_and_narrow, key => sound([key[0] % 13, key[1]]), few_keys)
  expect report.findings.all(finding => finding.flaw is :sometimes_collides(_))
}

test "a weak field is still found beside another field's ignored bits" {
  report = report_on(wide_and_narrow, key => mix_int(key[0] & 255) +% u64(key[1]), few_keys)
  expect flaws(report)
    is [:ignored_bits("f0", _), :sometimes_collides(:changed("f0")), :weak_input_bits("f1", _)]
}

test "a product's weak bits are found, though a quarter of its keys share a hash" {
  report = report_on(wide_and_narrow, key => u64(key[0] * key[1]), few_keys)
  expect flaws(report).has(:weak_input_bits("f0", List.filled_by(32, bit => bit)))
}

test "a hash bit is weak once half of the input bits bias it" {
  (unmixed_bits, is_weak) = each((15, false), (16, true))
  fields = [Field.unsigned("mixed", 16), Field.unsigned("unmixed", unmixed_bits)]
  report = report_on(fields, key => mix_int(key[0]) ^ u64(key[1]), few_keys)
  expect flaws(report).any(flaw => flaw is :weak_hash_bits(_)) == is_weak
}

test "a 31-bit hash that ignores the order of two flags is poor" {
  flags = [Field.unsigned("a", 1), Field.unsigned("b", 1)]
  report = report_on(flags, key => sound(key.sorted()) >> 33, Options { hash_bits: 31 })
  expect flaws(report)
    == [:always_collides(:swapped("a", "b")), :always_collides(:same_sum("a", "b"))]
}

test "a field isn't called ignored because its few pairs happen to collide" {
  options = Options { trials: each(1024, 1), seed: u64(each(0..8)) }
  report = report_on([Field.unsigned("suit", 2)], key => u64(key[0].count_ones() % 2), options)
  expect not flaws(report).has(:ignored_field("suit"))
}
