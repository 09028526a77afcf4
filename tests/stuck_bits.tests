// Checks which hash bits are called stuck.

import keyspread { Field, Flaw, Options, Report }
import ./hashes { mix_int, sound }
import ./helpers { few_keys, flaws, report_on, wide_xy, xy }

fn stuck_in(report: Report<List<Int>>) -> List<Int> {
  report.findings.flat_map(finding => match finding.flaw {
    :stuck_hash_bits(bits) => bits
    else => []
  })
}

fn year_on_top(key: [Int]) -> u64 { (mix_int(key[1]) <<% 32) | (mix_int(key[0]) >> 32) }

test year_on_top {
  [0, 2023] => 0x501b_53c1_e220_a839
  [0, 2024] => 0xf88e_ecd5_e220_a839
}

test "hash bits that two years differ in aren't stuck, but are weak" {
  fields = [Field.unsigned("id", 32), Field.between("year", 2023, 2024)]
  report = report_on(fields, year_on_top, Options { indexings: [:prime_modulo] })
  stuck = stuck_in(report)
  expect stuck == [32, 33, 35, 37, 38, 39, 46, 49, 51, 53, 54, 56, 57, 58, 60, 62]

  others = List.filled_by(32, at => 32 + at).filter(bit => not stuck.has(bit))
  expect report.findings.any(finding => finding.flaw == :weak_hash_bits(others))
}

test "a small range in a hash's low bits isn't stuck" {
  (greatest, shift) = each((2, 2), (4, 3))
  fields = [Field.unsigned("id", 32), Field.between("part", 1, greatest)]
  expect stuck_in(report_on(fields, key => (mix_int(key[0]) <<% shift) | u64(key[1]))).is_empty()
}

type Span = Int where 0 <= it <= 5

test "the bits that come from a range are stuck just when all of its values agree on them" (
  least: i16,
  span: Span,
  seed: u64,
) {
  tops = List.filled_by(span + 1, at => sound([least + at], seed) <<% 32)
  report = report_on(
    [Field.unsigned("id", 32), Field.between("part", least, least + span)],
    key => tops[key[1] - least] | (mix_int(key[0]) >> 32),
    Options { keys_per_family: 8, key_space_limit: 1, trials: 64, seed },
  )

  expect stuck_in(report) == List
    .filled_by(32, at => 32 + at)
    .filter(bit => tops.all(top => ((top ^ tops[0]) >> bit) & 1 == 0))
}

test "a hash bit isn't stuck if it differs between families, but listed keys have no say" {
  fields = [Field.unsigned("id", 32), Field.between("side", 1, 2)]

  // Each family has one key, which has side 1 unless it's drawn.
  options = Options { keys_per_family: 1, key_space_limit: 1, seed: u64(each(0..8)) }
  drawn = keyspread.Family.whole_key_space.rows(fields, 1, options.seed)[0]
  report = report_on(fields, key => (mix_int(key[0]) <<% 2) | u64(key[1]), Options {
    ..options,
    listed_rows: [[0, 1], [0, 2]],
  })

  expect stuck_in(report) == if drawn[1] == 1 { [0, 1].list() } else { [] }
}

test "a narrow hash has stuck bits until its width is given" {
  report = report_on(xy, key => sound(key) >> 4, few_keys)
  expect flaws(report) == [:stuck_hash_bits([60, 61, 62, 63])]
  expect report_on(xy, key => sound(key) >> 4, Options { hash_bits: 60 }).grade() == :good
}

test "stuck bits are found, from just one to all but one" {
  live = each(1, 2, 3, 8, 63)
  report = report_on(xy, key => sound(key) >> (64 - live), few_keys)
  expect flaws(report).has(:stuck_hash_bits(List.filled_by(64 - live, bit => live + bit)))
}

test "a hash that's just a parity bit has stuck bits" {
  report = report_on([Field.unsigned("id", 32)], key => u64(key[0].count_ones() % 2), few_keys)
  expect flaws(report).has(:stuck_hash_bits(List.filled_by(63, bit => 1 + bit)))
}

test "a 32-bit hash of only 64 keys has stuck bits" {
  report = report_on([Field.unsigned("square", 6)], key => sound(key) >> 32)
  expect flaws(report).has(:stuck_hash_bits(List.filled_by(32, bit => 32 + bit)))
}

test "a hash bit that only small keys change isn't stuck" {
  // Random keys only give two hashes. In one trial, luck explains 43 stuck bits, but not 59.
  (top_bit, is_stuck) = each((4, true), (20, false))
  report = report_on(wide_xy[..1], key => u64(key[0].clamp(0, 1 << top_bit)), few_keys)
  higher_bits = Flaw.stuck_hash_bits(List.filled_by(63 - top_bit, bit => top_bit + 1 + bit))
  found = flaws(report).filter(flaw => flaw is :stuck_hash_bits(_))
  expect found == List.filled(Int(is_stuck), higher_bits)
}
