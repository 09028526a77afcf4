// Checks the rules on whole reports, for generated ranges.

import keyspread { Field, Options, Stride, Width }
import ./hashes { hash_of_total, sound }
import ./helpers { Factor, few_keys, flaws, named, report_on }

type Few = Int where 1 <= it <= 64

// Stands for a range, which stops early if it gets to the greatest Int.
data Bounds { least: Int, span: u64 }

fn Bounds.greatest(self) -> Int { Int(min(i128(@least) + @span, i128(Int.max_value()))) }
fn Bounds.field(self, name: Str) -> Field { Field.between(name, @least, @greatest()) }
fn Bounds.has(self, value: Int) -> Bool { @least <= value <= @greatest() }

fn quick_options(seed: u64) -> Options {
  Options { ..few_keys, key_space_limit: 1, trials: 64, seed }
}

test "the builder is never given a value outside its range" (
  a: Bounds,
  b: Bounds,
  width: Width,
  size: Few,
  step: Stride,
  seed: u64,
) {
  // A hash with few values sets off the searches for exceptions.
  hashes = u64(each(1, 2, 1 << 40))
  report = keyspread.examine(
    [a.field("a"), Field { name: "w", width }, b.field("b")],
    values => {
      if not (a.has(values[0]) and width.can_hold(values[1]) and b.has(values[2])) {
        panic("a value doesn't fit its field")
      }

      values.list()
    },
    key => sound(key) % hashes,
    Options {
      keys_per_family: 4 * size,
      key_space_limit: size,
      trials: size,
      strides: [step],
      seed,
    },
  )
  expect report.text().contains(" was tried: ")
}

test "a sound hash of ranges is never blamed" (a: Bounds, b: Bounds, size: Few, seed: u64) {
  hash_bits = each(16, 64)
  options = Options {
    hash_bits,
    keys_per_family: size,
    key_space_limit: 8 * size,
    trials: 2 * size,
    min_keys: 1,
    seed,
  }

  report =
    report_on([a.field("a"), b.field("b")], key => sound(key, seed) >> (64 - hash_bits), options)
  expect report.grade() == :good
}

test "an ignored range is found, unless it's a constant" (a: Bounds, b: Bounds, seed: u64) {
  report = report_on([a.field("a"), b.field("b")], key => sound(key[1..]), quick_options(seed))
  found = flaws(report)
  expect if a.least == a.greatest() { found.is_empty() } else { found == [:ignored_field("a")] }
}

test "an ignored order is found just when two ranges share two values" (
  a: Bounds,
  b: Bounds,
  seed: u64,
) {
  report = report_on([a.field("a"), b.field("b")], key => sound(key.sorted()), quick_options(seed))
  if max(a.least, b.least) < min(a.greatest(), b.greatest()) {
    expect report.findings.any(finding => finding.flaw == :always_collides(:swapped("a", "b")))
  } else {
    expect report.findings.is_empty()
  }
}

test "a multiplier is named just when two keys in range can collide by it" (
  a: Bounds,
  drawn: Bounds,
  factor: Factor,
  is_negative: Bool,
  trials: Few,
  seed: u64,
) {
  k = if is_negative { -factor } else { factor }
  b = Bounds { ..drawn, span: each(drawn.span, u64(factor), u64(factor - 1)) }
  report = report_on(
    [a.field("a"), b.field("b")],
    key => hash_of_total(k, key[0], key[1]),
    Options { ..quick_options(seed), trials },
  )

  if a.least < a.greatest() and i128(b.greatest()) - b.least >= factor {
    expect report.grade() == :poor and named(report) == ["Always {k} * a + b"]
  } else {
    expect report.findings.is_empty()
  }
}

type Short = Bounds where it.span <= 9

test "when every key is said to be tried, the counts are those of a list of every key" (
  a: Short,
  b: Short,
  key_space_limit: Few,
  hashes: Few,
  seed: u64,
) {
  var all = List<u64>()
  for x in a.least..=a.greatest() {
    for y in b.least..=b.greatest() { all.push(sound([x, y]) % u64(hashes)) }
  }

  options = Options { ..quick_options(seed), key_space_limit }
  report = report_on([a.field("a"), b.field("b")], key => sound(key) % u64(hashes), options)
  spread = report.spread_of(:whole_key_space) else panic("the key has ranges")
  if all.size <= key_space_limit {
    expect report.coverage == :every_key and spread.key_count == all.size
    expect spread.hash_collisions.observed == F64(all.size - Set.of(all).size)
  } else {
    expect report.coverage == :sample and spread.key_count <= key_space_limit
  }
}
