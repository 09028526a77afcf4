import keyspread { Field, Options }
import ./hashes { mix_int, sound }
import ./helpers { few_keys, report_on, xy }

test "under the identity, each bit flips just itself" {
  report = report_on([Field.signed("id", 64)], key => u64.wrap(key[0]), few_keys)
  expect report.mixing.size == 64
  for bit, input in report.mixing {
    expect input.field == "id" and input.bit == bit and not input.is_ignored()
    expect input.flips == List.filled_by(64, hash_bit => if hash_bit == bit { 1024 } else { 0 })
    expect input.is_biased(0) and input.is_biased(bit)
  }
}

test "under a sound hash, no bit is biased" {
  for input in report_on(xy, key => sound(key), few_keys).mixing {
    for hash_bit in 0..64 { expect not input.is_biased(hash_bit) }
  }
}

test "a hash bit that's the AND of three others is biased, and its example is typical" {
  report = report_on([Field.unsigned("id", 32)], key => {
    hash = sound(key)
    (hash & ~u64(1)) | (hash & (hash >> 1) & (hash >> 2) & 1)
  }, few_keys)

  for input in report.mixing {
    expect input.is_biased(0) and not input.is_biased(1)
    pair = input.typical_pair(0) else panic("pairs were tried")
    expect pair.first.key[0] ^ pair.second.key[0] == 1 << input.bit
    expect pair.first.hash & 1 == pair.second.hash & 1
  }
}

test "a bit that the hash drops is ignored, and one that the builder drops isn't tried" {
  report = keyspread.examine(
    [Field.unsigned("id", 8)],
    values => values[0] / 2,
    key => mix_int(key / 2),
    few_keys,
  )
  expect report.mixing.filter(input => input.is_ignored()).map(input => input.bit) == [1]
  expect report.mixing.map(input => input.pairs) == [0, 64, 64, 64, 64, 64, 64, 64]
}

test "trying the same two keys again is no evidence of bias" {
  [input] = report_on([Field.unsigned("flag", 1)], key => sound(key), few_keys).mixing
    else panic("there's one bit")
  expect input.pairs == 1 and not input.is_biased(0)
}

test "pairs that repeat two hashes, in either order, are worth one trial" {
  (mask, trials) = each((1, 1), (15, 8), (63, 32))
  input = report_on([Field.unsigned("id", 6)], key => mix_int(key[0] & mask), few_keys).mixing[0]
  expect input.pairs == 32 and input.independent_pairs == trials
}

test "pairs are worth little if half of them repeat the same two hashes" {
  report =
    report_on([Field.unsigned("id", 6)], key => mix_int(min(key[0], 32 + key[0] % 2)), few_keys)
  expect report.mixing[0].independent_pairs == 32 * 32 / (16 * 16 + 16)
}

test "pairs that repeat two pairs of hashes 49 times each are worth two trials" {
  report = keyspread.examine(
    [Field.unsigned("id", 8)],
    values => values[0] % 196,
    id => mix_int(id % 4),
    Options { keys_per_family: 1, trials: 4096 },
  )
  expect report.mixing[0].pairs == 98 and report.mixing[0].independent_pairs == 2
}
