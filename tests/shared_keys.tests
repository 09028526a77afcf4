// Checks what's said when a key builder adjusts a few of its values, so that several combinations
// build one key.

import keyspread { Field, Options, Report }
import random
import ./hashes { mix_int, sound }
import ./helpers { date_fields, flaws, named }

// What a builder does with a day that's past the end of its month.
type Calendar = clamps | rolls_over

fn Calendar.date(self, values: [Int]) -> List<Int> {
  [year, month, day] = values else panic("a date has three fields")
  last_day = match month {
    2 => if year % 4 == 0 { 29 } else { 28 }
    4 | 6 | 9 | 11 => 30
    else => 31
  }

  if day <= last_day { return [year, month, day] }
  match self {
    :clamps => [year, month, last_day]
    :rolls_over => [year, month + 1, day - last_day]
  }
}

// Examines a hash that mixes a weighted sum of a real date's year, month and day.
fn Calendar.report(self, per_year: Int, per_month: Int) -> Report<List<Int>> {
  keyspread.examine(
    date_fields,
    values => @date(values),
    date => mix_int(per_year * date[0] + per_month * date[1] + date[2]),
  )
}

test "a sound hash of real dates is good" {
  expect each(Calendar.all).report(372, 31).grade() == :good
}

test "a multiplier of real dates is poor, and every date is still counted" {
  (per_year, k, repeats) = each((2000, 12, "20,225"), (360, 30, "699"))
  report = each(Calendar.all).report(per_year, k)
  expect report.grade() == :poor and named(report) == ["Always {k} * month + day"]
  expect report.text()
    .contains("Every key was tried: 36,525 keys, of which {repeats} repeat a hash.")
}

test "each multiplier that two real dates can collide by is named" {
  k = each(2..31)
  report = each(Calendar.all).report(2000, k)
  expect report.grade() == :poor and named(report) == ["Always {k} * month + day"]
}

test "an ignored field of real dates has one finding, and none for its bits or patterns" {
  (per_year, per_month, name) = each((0, 31, "year"), (31, 0, "month"))
  report = each(Calendar.all).report(per_year, per_month)
  on_field = flaws(report).filter(flaw => match flaw {
    :ignored_field(field) | :ignored_bits(field, _) | :weak_input_bits(field, _) => field == name
    :always_collides(pattern) | :sometimes_collides(pattern) => pattern.field_names().has(name)
    else => false
  })

  expect on_field == [:ignored_field(name)]
}

type Span = Int where 1 <= it <= 8
type LongSpan = Int where 19 <= it <= 40
type Factor = Int where 2 <= it <= 41

// Which combinations of a and b a builder turns into others. Each shares a tenth of them at most.
type Adjustment = clamps_top | clamps_bottom | wraps_top | scatters

// Lists the key that's built from each combination of two fields' values.
fn Adjustment.keys(self, fields: [Field], seed: u64) -> Map<List<Int>, List<Int>> {
  (a, b) = (fields[0].values(), fields[1].values())
  var built = Map<List<Int>, List<Int>>(), rng = random.new(seed)
  for x in a.least..=a.greatest {
    for y in b.least..=b.greatest {
      built[[x, y]] = [
        x,
        match self {
          :clamps_top => min(y, b.greatest - 1)
          :clamps_bottom => max(y, b.least + 1)
          :wraps_top => if y == b.greatest { b.least } else { y }
          :scatters => y
        },
      ]
    }
  }

  if self is :scatters {
    var rows = built.keys()
    rng.shuffle(edit rows)
    for at in 0..rows.size / 20 { built[rows[2 * at]] = rows[2 * at + 1] }
  }

  built
}

fn report_with(
  built: Map<List<Int>, List<Int>>,
  fields: [Field],
  hash: pure fn([Int]) -> u64,
  options: Options,
) -> Report<List<Int>> {
  keyspread.examine(
    fields,
    values => built.get(values) else panic("every combination is listed"),
    key => hash(key),
    options,
  )
}

// The keys that just one combination builds.
fn unshared(built: Map<List<Int>, List<Int>>) -> List<List<Int>> {
  built.values().group_by(key => key).values().filter(same => same.size == 1).map(same => same[0])
}

test "a multiplier is named just when two keys that aren't shared can collide by it" (
  a: (i8, Span),
  b: (i8, LongSpan),
  factor: Factor,
  is_negative: Bool,
  trials: Span,
  seed: u64,
) {
  fields = [Field.between("a", a.0, Int(a.0) + a.1), Field.between("b", b.0, Int(b.0) + b.1)]
  built = each(Adjustment.all).keys(fields, seed)
  k = if is_negative { -factor } else { factor }
  options = Options { keys_per_family: 1, trials, seed }
  report = report_with(built, fields, key => mix_int(k * key[0] + key[1]), options)

  totals = unshared(built).map(key => k * key[0] + key[1])
  expect named(report) == List.filled(Int(Set.of(totals).size < totals.size), "Always {k} * a + b")
}

test "patterns and bits are judged on the keys that aren't shared, and on flips of the resting key" (
  a: (i8, Span),
  b: (i8, LongSpan),
  seed: u64,
) {
  fields = [Field.between("a", a.0, Int(a.0) + a.1), Field.between("b", b.0, Int(b.0) + b.1)]
  built = each(Adjustment.all).keys(fields, seed)
  alone = Set.of(unshared(built))

  // This ignores b, apart from in shared keys.
  options = Options { keys_per_family: 1, trials: 256, seed }
  report =
    report_with(built, fields, key => sound(if alone.has(key) { key[..1] } else { key }), options)

  resting = fields.map(field => field.values().resting())
  var counted = List<Int>()
  for bit in 0..fields[1].width.bits {
    flipped = fields[1].flip(resting[1], bit) else continue
    keys = [resting, [resting[0], flipped]].map(row => built.get(row) else panic("it's in range"))
    if keys[0] != keys[1] and not keys.all(key => alone.has(key)) { counted.push(bit) }
  }

  expect report.findings.any(finding => finding.flaw == :ignored_field("b")) == counted.is_empty()
  for input in report.mixing {
    if input.field == "b" and input.pairs > 0 {
      expect input.is_ignored() == not counted.has(input.bit)
    }
  }

  for one in report.patterns {
    if one.example is some(pair) {
      expect alone.has(pair.first.key) and alone.has(pair.second.key)
    }
  }
}

test "keys are only left out if every key is tried, and at most a tenth of the combinations share" {
  (span, key_space_limit, is_left_out) = each((19, 200, true), (18, 200, false), (19, 199, false))
  fields = [Field.between("a", 0, 9), Field.between("b", 0, span)]
  built = Adjustment.clamps_top.keys(fields, 0)
  report =
    report_with(built, fields, key => mix_int(5 * key[0] + key[1]), Options { key_space_limit })
  expect named(report).has("Always 5 * a + b") == is_left_out
}

test "an ignored order is still found if only shared keys can be swapped" {
  report = keyspread.examine(
    [Field.between("a", 1, 100), Field.between("b", 0, 2)],
    values => [1 + (values[0] - 1) % 98, values[1]].list(),
    key => sound(key.sorted()),
  )
  expect report.findings.any(finding => finding.flaw == :always_collides(:swapped("a", "b")))
}

test "a bit whose only pairs are left out isn't said never to change the key" {
  // Bit 5 of b only joins 0 and 32, and 32 builds a shared key.
  fields = [Field.between("a", 0, 9), Field.between("b", 0, 32)]
  text =
    report_with(Adjustment.clamps_top.keys(fields, 0), fields, key => sound(key), Options {}).text()
  expect not text.contains("never changed the key")
}
