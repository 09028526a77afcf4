// Checks what's said of hashes that treat small keys better than large ones.

import keyspread { Field, Flaw, Options, Report, Width }
import /src/wording { bits_text }
import ./hashes { mix_int, sound }
import ./helpers { few_keys, fields_of, flaws, report_on, wide_xy }

type Widths = List<Width> where 1 <= it.size <= 4
type Trials = Int where 1 <= it <= 64

// What a hash does to a key before it mixes it.
type Loss = clamps_each_field | drops_large_keys | drops_keys_with_two_bits

fn Loss.hash(self, key: [Int], limit: u16) -> u64 {
  clamped = key.map(value => value.clamp(-Int(limit), limit))
  match self {
    :clamps_each_field => sound(clamped)
    :drops_large_keys => if clamped == key { sound(key) } else { 0 }
    :drops_keys_with_two_bits => if key.sum(value => value.count_ones()) < 2 {
      sound(key)
    } else {
      0
    }
  }
}

fn calls_ignored(report: Report<List<Int>>, field: Str, bit: Int) -> Bool {
  report.mixing.any(input => input.field == field and input.bit == bit and input.is_ignored())
    or report.findings.any(finding => match finding.flaw {
      :ignored_field(name) => name == field
      :ignored_bits(name, bits) => name == field and bits.has(bit)
      else => false
    })
}

fn calls_weak(report: Report<List<Int>>, field: Str, bit: Int) -> Bool {
  report.findings.any(finding => {
    finding.flaw is :weak_input_bits(name, bits) and name == field and bits.has(bit)
  })
}

test "no bit is called ignored if it changes the hash of the key of all zeros" (
  widths: Widths,
  limit: u16,
  trials: Trials,
  seed: u64,
) {
  loss = each(Loss.all)
  fields = fields_of(widths)
  options = Options { keys_per_family: 1, trials, seed }
  report = report_on(fields, key => loss.hash(key, limit), options)
  zeros = fields.map(_ => 0)
  for at, field in fields {
    for bit in 0..field.width.bits {
      var flipped = copy zeros
      flipped[at] = field.width.wrap(1 << bit)
      if loss.hash(flipped, limit) != loss.hash(zeros, limit) {
        expect not calls_ignored(report, field.name, bit)
      }
    }
  }
}

test "a bit that only counts beside small values is weak, and one that never counts is ignored" (
  width: Width,
  used_bits: u64,
  trials: Trials,
  seed: u64,
) {
  (low, high) = each((0, 0), (1, 1000), (-1000, -1))
  fields = fields_of([width, Width { bits: 64, is_signed: true }])
  mask = used_bits & (u64.max_value() >> (64 - width.bits))
  report = report_on(
    fields,
    key => sound([if low <= key[1] <= high { key[0] & Int.wrap(mask) } else { 0 }, key[1]]),
    Options { keys_per_family: 1, trials, seed },
  )
  for bit in 0..width.bits {
    is_used = (mask >> bit) & 1 == 1
    expect calls_weak(report, "f0", bit) == is_used
    expect calls_ignored(report, "f0", bit) == not is_used
  }

  expect not report.findings.any(one => one.flaw is :weak_hash_bits(_) | :stuck_hash_bits(_))
}

test "no pattern always collides if the hash is sound while the other fields are 0" (
  left: Width,
  right: Width,
  seed: u64,
) {
  fields = fields_of([left, right].list() + List.filled(8, Width { bits: 1, is_signed: false }))
  report = report_on(
    fields,
    key => if key[2..].all(flag => flag == 0) { sound(key) } else { sound(key[2..]) },
    Options { keys_per_family: 1, trials: 4, seed },
  )
  expect not report.patterns.any(one => one.always_collides())
}

// The keys in which a builder keeps its first field.
type Kept = always | at_rest | beside_small_values | in_one_of_two_kinds

fn Kept.has(self, other: Int) -> Bool {
  match self {
    :always => true
    :at_rest => other == 0
    :beside_small_values => 1 <= other <= 1000
    :in_one_of_two_kinds => other & 1 == 1
  }
}

test "the bits that are said never to change the key are just those that the builder drops" (
  width: Width,
  used_bits: u64,
  trials: Trials,
  seed: u64,
) {
  kept = each(Kept.all)
  mask = used_bits & (u64.max_value() >> (64 - width.bits))
  text = keyspread
    .examine(
      fields_of([width, Width { bits: 64, is_signed: true }]),
      values => (if kept.has(values[1]) { values[0] & Int.wrap(mask) } else { 0 }, values[1]),
      key => sound([key.0, key.1]),
      Options { keys_per_family: 1, trials, seed },
    )
    .text()

  dropped = List.filled_by(width.bits, bit => bit).filter(bit => (mask >> bit) & 1 == 0)
  expect text.lines().filter(line => line.contains("never changed the key")).map(line => "{line}")
    == List.filled(
      Int(not dropped.is_empty()),
      "Not judged: {bits_text(dropped)} of f0 never changed the key.",
    )
}

test "a field isn't called ignored because a huge value in another drowns it" {
  fields = [Field.unsigned("x", 62), Field.unsigned("y", 16)]
  report = report_on(fields, key => mix_int(key[0].saturating_mul(1 << 16).saturating_add(key[1])))
  expect report.spread_of(:counter("y"))?.grade == :good
  expect flaws(report).has(:sometimes_collides(:changed("y"))) and report.grade() == :poor
}

test "a field isn't called ignored if it only counts while all the others are 0" {
  fields = List.filled_by(16, at => Field.unsigned("f{at}", 2))
  report = report_on(
    fields,
    key => if key[1..].all(value => value == 0) { sound(key) } else { sound(key[1..]) },
    Options { keys_per_family: 1, trials: 8 },
  )
  expect flaws(report) == [:sometimes_collides(:changed("f0")), :weak_input_bits("f0", [0, 1])]
  expect not report.text().contains("Not judged: bits 0-1 of f0")
}

fn clamping_hash(key: [Int]) -> u64 { sound(key.map(value => value.clamp(-1_000_000, 1_000_000))) }

test "a hash that clamps its fields has weak bits and crowded tables, and ignores nothing" {
  report = report_on(wide_xy, clamping_hash)
  expect not flaws(report).any(flaw => flaw is :ignored_bits(_, _) | :ignored_field(_))
  expect not report.mixing.any(input => input.is_ignored())
  for name in ["x", "y"] {
    weak = Flaw.weak_input_bits(name, List.filled_by(63, bit => bit))
    expect report.findings.first_where(finding => finding.flaw == weak)?.grade == :fair
  }

  expect report.grade() == :poor and report.findings[0].flaw is :crowded_table(_, _)
}

test "bits that only count in small keys are explained by the pairs that were tried" {
  report = report_on(wide_xy, clamping_hash, few_keys)
  finding = report.findings.first_where(one => one.flaw is :weak_input_bits("x", _))
    else panic("x has weak bits")
  expect finding.explanation
    == "Weak input: bits 0-62 of x. Flipping bits 0-62 only changed the hash once small keys were "
      + "tried. Bit 0 changed it in 1 of 1,025 pairs."
  expect finding.example.has_same_hash()
  expect finding.example.first.key[0] ^ finding.example.second.key[0] == 1
}

test "bits that don't count in small keys either are ignored" {
  report = report_on([Field.unsigned("id", 16)], key => mix_int(key[0] & 15))
  expect flaws(report).has(:ignored_bits("id", List.filled_by(12, bit => 4 + bit)))
  expect report.grade() == :poor
}
