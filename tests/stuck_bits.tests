// Checks which hash bits are called stuck.

import keyspread { Field, Options, Report }
import ./hashes { mix_int, report_on }

fn stuck_in(report: Report<List<Int>>) -> List<Int> {
  report.findings.flat_map(finding => match finding.flaw {
    :stuck_hash_bits(bits) => bits
    else => []
  })
}

fn year_on_top(key: [Int]) -> u64 { (mix_int(key[1]) <<% 32) | (mix_int(key[0]) >> 32) }

test year_on_top {
  [0, 2023] => 0x501b_53c1_e220_a839
  [0, 2024] => 0xf88e_ecd5_e220_a839
}

test "hash bits that two years differ in aren't stuck, but are weak" {
  fields = [Field.unsigned("id", 32), Field.between("year", 2023, 2024)]
  report = report_on(fields, year_on_top, Options { indexings: [:prime_modulo] })
  stuck = stuck_in(report)
  expect stuck == [32, 33, 35, 37, 38, 39, 46, 49, 51, 53, 54, 56, 57, 58, 60, 62]

  others = List.filled_by(32, at => 32 + at).filter(bit => not stuck.has(bit))
  expect report.findings.any(finding => finding.flaw == :weak_hash_bits(others))
}

test "a small range in a hash's low bits isn't stuck" {
  (greatest, shift) = each((2, 2), (4, 3))
  fields = [Field.unsigned("id", 32), Field.between("part", 1, greatest)]
  expect stuck_in(report_on(fields, key => (mix_int(key[0]) <<% shift) | u64(key[1]))).is_empty()
}
