// Checks which multiplier is named, for generated fields, multipliers and hashes.

import keyspread { Field, HashBits, Options, Width }
import ./hashes { hash_of_total, sound }
import ./helpers { Factor, fields_of, named, report_on, values_of, xy }

type Others = List<Width> where it.size <= 3
type Trials = Int where 1 <= it <= 32

test "any multiplier is named, wherever its fields are, if two keys can collide by it" (
  a_width: Width,
  b_width: Width,
  others: Others,
  factor: Factor,
  is_negative: Bool,
  trials: Trials,
  seed: u64,
) {
  k = if is_negative { -factor } else { factor }
  fields =
    fields_of([a_width, b_width].list() + others).sorted_by(field => sound([field.name[1]], seed))
  a = fields.find_where(field => field.name == "f0") else panic("f0 is a field")
  b = fields.find_where(field => field.name == "f1") else panic("f1 is a field")
  rest = List.filled_by(fields.size, at => at).filter(at => at != a and at != b)
  report = report_on(
    fields,
    key => hash_of_total(k, key[a], key[b], rest.map(at => key[at])),
    Options { keys_per_family: 1, trials, seed },
  )

  if factor < i128(1) << b_width.bits {
    expect report.grade() == :poor and named(report) == ["Always {k} * f0 + f1"]
  } else {
    expect report.findings.is_empty()
  }
}

type Narrow = Width where it.bits <= 5
type Small = Int where 1 <= it <= 40

// Whether some two keys have the same k * a + b, and all such keys collide. `a` is 0 or 1.
fn always_collides(k: Int, a: Int, hashes: Map<List<Int>, u64>) -> Bool {
  groups = hashes.entry_list().group_by(one => k * one.key[a] + one.key[1 - a]).values()
  groups.size < hashes.size and groups.all(group => group.all(one => one.value == group[0].value))
}

// Works out slowly, from every key's hash, what should be named. Of the multipliers that always
// collide, that's the one nearest 0, then the positive one, then the one of the earlier field.
fn should_name(hashes: Map<List<Int>, u64>) -> List<Text> {
  // These are an ignored field, the sum and the difference.
  for (k, a) in [(0, 0), (0, 1), (1, 0), (-1, 0)] {
    if always_collides(k, a, hashes) { return [] }
  }

  for factor in 2..32 {
    for (k, a) in [(factor, 0), (factor, 1), (-factor, 0), (-factor, 1)] {
      if always_collides(k, a, hashes) { return ["Always {k} * f{a} + f{1 - a}"] }
    }
  }

  []
}

fn expect_listed_multiplier(
  fields: [Field],
  weights: (i8, i8),
  divisor: Int,
  modulus: Small,
  seed: u64,
) {
  var hashes = Map<List<Int>, u64>()
  for x in values_of(fields[0]) {
    for y in values_of(fields[1]) {
      total = Int(weights.0) * x + Int(weights.1) * y
      hashes[[x, y]] = sound([total.floor_div(divisor).floor_mod(modulus)])
    }
  }

  report = report_on(fields, key => hashes.get(key) else panic("every key is listed"), Options {
    keys_per_family: 1,
    trials: 64,
    seed,
  })

  expect named(report).filter(text => text.starts_with("Always")) == should_name(hashes)
}

test "the multiplier that's said to always collide is the one that a list of every key gives" (
  left: Narrow,
  right: Narrow,
  weights: (i8, i8),
  modulus: Small,
  seed: u64,
) {
  expect_listed_multiplier(fields_of([left, right]), weights, each(1, 3, 16), modulus, seed)
}

type Span = Int where 0 <= it < 32

test "the multiplier of two ranges is the one that a list of every key gives too" (
  left: (i16, Span),
  right: (i16, Span),
  weights: (i8, i8),
  modulus: Small,
  seed: u64,
) {
  fields = [
    Field.between("f0", left.0, left.0 + left.1),
    Field.between("f1", right.0, right.0 + right.1),
  ]
  expect_listed_multiplier(fields, weights, each(1, 3, 16), modulus, seed)
}

test "a multiplier is named however little of the total the hash keeps" (
  factor: Factor,
  seed: u64,
) {
  style = each(0..4)
  report = report_on(
    xy,
    key => {
      total = factor * key[0] + key[1]
      sound([
        match style {
          0 => total >> 24
          1 => total.clamp(-100_000, 100_000)
          2 => Int(sound([total]) % 2)
          else => Int(sound([total]) % 50 == 0)
        },
      ])
    },
    Options { keys_per_family: 1, trials: 16, seed },
  )

  expect named(report) == ["Always {factor} * x + y"]
}

type Medium = Width where it.bits <= 12

test "a sound hash of any width has no multiplier" (
  left: Medium,
  right: Medium,
  hash_bits: HashBits,
  seed: u64,
) {
  options = Options { hash_bits, keys_per_family: 1, trials: 64, seed }
  report = report_on(fields_of([left, right]), key => sound(key, seed) >> (64 - hash_bits), options)
  expect not report.patterns.any(one => one.pattern is :same_weighted_sum(_, _, _))
}

// Which keys a hash treats better than the rest.
type Spared = all_zeros | small_values | large_values | negative_y | small_other | large_other

fn Spared.has(self, key: [Int]) -> Bool {
  is_small = key[..2].all(value => -5000 < value < 5000)
  match self {
    :all_zeros => key == [0, 0, 0]
    :small_values => is_small
    :large_values => not is_small
    :negative_y => key[1] < 0
    :small_other => -1000 < key[2] < 1000
    :large_other => not (-1000 < key[2] < 1000)
  }
}

test "a multiplier that spares some keys sometimes collides" (
  factor: Factor,
  is_negative: Bool,
  seed: u64,
) {
  spared = each(Spared.all)
  k = if is_negative { -factor } else { factor }

  // About half of the other field's values are small, so these few trials meet both kinds.
  report = report_on(
    xy + [Field.signed("other", 12)],
    key => if spared.has(key) { sound(key) } else { sound([k * key[0] + key[1], key[2]], 1) },
    Options { keys_per_family: 1, trials: 128, seed },
  )
  expect named(report) == ["Sometimes {k} * x + y"]
}

type Spare = Int where 0 <= it <= 2
type Shift = Int where 0 <= it <= 5

test "no multiplier that has failed is named for a hash that another always collides by" (
  factor: Factor,
  is_negative: Bool,
  spare_bits: Spare,
  extra_shift: Shift,
  seed: u64,
) {
  // With so little room in b, the multipliers near k only fail in about one pair of a thousand.
  fields = [Field.unsigned("a", 32), Field.unsigned("b", factor.bit_width() + spare_bits)]
  k = if is_negative { -factor } else { factor }
  report = report_on(fields, key => sound([(k * key[0] + key[1]) >> (7 + extra_shift)]), Options {
    keys_per_family: 1,
    trials: 256,
    seed,
  })

  // None is named beside an ignored field, a sum or a difference.
  has_plainer_flaw = report.patterns.any(one => {
    one.always_collides() and one.pattern is :changed(_) | :same_sum(_, _) | :same_difference(_, _)
  })

  expect has_plainer_flaw or (named(report) is [text] and text.starts_with("Always"))
}
