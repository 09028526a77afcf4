import keyspread { Field, Options }
import ./hashes { chained, mix_int }
import ./helpers { report_on, wide_xy }

test "a report gives the grade, each finding with its keys, and the families" {
  options = Options { hash_bits: 16, indexings: [:low_bits], strides: [256, 4096] }
  report =
    keyspread.examine([Field.unsigned("id", 16)], values => values[0], id => u64(id), options)
  expect report.text_with(id => "#{id}") == """
    Grade: poor, with 4 findings

    poor  Crowded table on stride 256 in id: in 512 buckets by low bits, 254
          (random: 54.4) keys collide, the fullest bucket holds 128 (random: 3.67),
          and a lookup takes 64.5 (random: 1.25) probes with chaining or 64.5
          (random: 1.49) with linear probing.
            #0 -> 0x0, bucket 0
            #512 -> 0x200, bucket 0

    poor  Crowded table on sparse bits: in 256 buckets by low bits, 100 (random:
          30.8) keys collide, the fullest bucket holds 37 (random: 3.47), and a
          lookup takes 7.96 (random: 1.27) probes with chaining or 40.5 (random:
          1.56) with linear probing.
            #0 -> 0x0, bucket 0
            #256 -> 0x100, bucket 0

    fair  Weak input: bits 0-15 of id. Bit 0 of id flips hash bit 0 in 100% of 1,006
          pairs (random: 50%).
            #62132 -> 0xf2b4
            #62133 -> 0xf2b5

    fair  Weak output: hash bits 0-15. Bit 0 of id flips hash bit 0 in 100% of 1,006
          pairs (random: 50%).
            #62132 -> 0xf2b4
            #62133 -> 0xf2b5

    family              keys  same hash  low bits  grade
    counter in id      3,072          0      0.9x  good
    stride 256 in id     256          0     43.2x  poor
    stride 4096 in id     16          0      8.0x  none (too few keys)
    sparse bits          137          0     26.0x  poor

    A ratio compares linear probing with random placement, at the worst table size.
    """
}

test "only the three slowest families are shown in detail" {
  text = report_on([Field.signed("id", 64)], key => u64.wrap(key[0]), Options {
    indexings: [:low_bits],
  }).text()

  expect text.count("Crowded table") == 3 and text.contains("Crowded table on stride 2^48 in id")
  expect text.contains("Not shown: 4 findings") and text.contains("Weak input: bits 0-63 of id")
}

test "bits that couldn't be judged are named" {
  text = keyspread.examine([Field.unsigned("id", 4)], values => values[0] / 2, mix_int).text()
  expect text.starts_with("Grade: none (too few keys), with 0 findings")
  expect text.contains("Not judged: bit 0 of id never changed the key.")
  expect text.contains("Not judged: bits 1-3 of id gave too few keys to show a bias.")
}

test "the bits of fields that the builder clamps aren't said never to change the key" {
  report = keyspread.examine(
    wide_xy,
    values => values.map(value => value.clamp(-1_000_000, 1_000_000)),
    key => chained(key[0], key[1]),
  )
  expect report.grade() == :good and not report.text().contains("never changed the key")
  expect report.text().contains("Not judged: bits 0-63 of x gave too few keys to show a bias.")
}

test "the bits of a field that the builder drops never changed the key" {
  text = keyspread.examine(wide_xy, values => values[0], mix_int).text()
  expect text.count("Not judged") == 1
  expect text.contains("Not judged: bits 0-63 of y never changed the key.")
}

test "each explanation has its own numbers" {
  report = report_on([Field.unsigned("id", 8)], key => mix_int(key[0] / 8) >> 4)
  explanations = report.findings.map(finding => finding.explanation)
  changed = report.patterns[0]
  expect explanations.has("Ignored bits: flipping bits 0-2 of id never changed the hash.")
  expect explanations.has(
    "Sometimes collides: keys that differ only in id had the same hash in "
      + "{changed.collisions.observed} of {changed.pairs} pairs (random: <0.01)."
  )
  expect explanations.has(
    "Equal hashes on counter in id: 224 of 256 keys repeat a hash (random: <0.01)."
  )
  expect explanations.has(
    "Stuck output: hash bits 60-63 never changed. "
      + "If the hash is meant to be narrower, set hash_bits."
  )
}

test "each indexing has its own column" {
  options = Options { hash_bits: 16, indexings: [:high_bits, :low_bits], strides: [256] }
  text = report_on([Field.unsigned("id", 16)], key => u64(key[0]), options).text()
  expect text.contains("family             keys  same hash  high bits  low bits  grade")
  expect text.contains("stride 256 in id    256          0       0.9x     43.2x  poor")
}
