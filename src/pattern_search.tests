import /tests/hashes { sound }
import /tests/helpers { values_of }
import ./fields { Width }
import ./options { Options }

fn two_fields(left: Width, right: Width) -> List<Field> {
  [Field { name: "a", width: left }, Field { name: "b", width: right }]
}

// Tries the patterns on a key that's just the list of its fields' values.
fn results_for(
  fields: [Field],
  hash: pure fn([Int]) -> u64,
  options: Options,
) -> List<PatternResult<List<Int>>> {
  try_patterns(Setup(fields, Set<List<Int>>(), options), values => values.list(), key => hash(key))
}

// Hashes all that a pattern in a and b leaves the same, so that just its own pairs collide.
fn hash_blind_to(pattern: Pattern, key: [Int]) -> u64 {
  (a, b) = (i128(key[0]), i128(key[1]))
  (first, second): (i128, i128) = match pattern {
    :changed(name) => if name == "a" { (0, b) } else { (a, 0) }
    :swapped(_, _) => (min(a, b), max(a, b))
    :repeated(_, _) => if a == b { (0, 0) } else { (a, b) }
    :same_sum(_, _) => (a + b, 0)
    :same_difference(_, _) => (a - b, 0)
    :negated(_, _) => if (a, b) < (-a, -b) { (a, b) } else { (-a, -b) }
    :same_weighted_sum(k, name, _) => (if name == "a" { k * a + b } else { k * b + a }, 0)
  }

  sound([first, first >> 64, second, second >> 64].map(half => Int.wrap(half)))
}

// Lists the keys whose values are -1, 0 or 1. If any two keys follow a pattern, two of these do.
fn smallest_keys(left: Width, right: Width) -> List<List<Int>> {
  var rows = List<List<Int>>()
  for a in -1..=1 {
    for b in -1..=1 {
      if left.wrap(u64.wrap(a)) == a and right.wrap(u64.wrap(b)) == b { rows.push([a, b]) }
    }
  }

  rows
}

test "each pattern is found in fields of any widths that can follow it" (
  left: Width,
  right: Width,
  seed: u64,
) {
  fields = two_fields(left, right)
  options = Options { trials: 64, seed }
  for at, one in results_for(fields, _ => 0, options) {
    hashes = smallest_keys(left, right).map(key => hash_blind_to(one.pattern, key))
    results = results_for(fields, key => hash_blind_to(one.pattern, key), options)
    expect results[at].always_collides() == (Set.of(hashes).size < hashes.size)
  }
}

test "a pattern doesn't always collide if it spares a quarter of the wider field's values" (
  narrow: Width,
  seed: u64,
) {
  pattern =
    each(Pattern.same_sum("a", "b"), Pattern.same_difference("a", "b"), Pattern.negated("a", "b"))
  fields = two_fields(Width { bits: 64, is_signed: true }, narrow)
  results = results_for(
    fields,
    key => if key[0] >= 1 << 62 { sound(key) } else { hash_blind_to(pattern, key) },
    Options { trials: 256, seed },
  )
  expect not results.any(one => one.pattern == pattern and one.always_collides())
}

type Tiny = Width where it.bits <= 2

test "a pattern doesn't always collide if just one key of tiny fields breaks it" (
  left: Tiny,
  right: Tiny,
  pick: u8,
  seed: u64,
) {
  fields = two_fields(left, right)
  options = Options { trials: each(1, 64), seed }
  rows = smallest_keys(left, right)
  odd = rows[Int(pick) % rows.size]
  for at, placed in patterns_for(fields) {
    usual = hash_blind_to(placed.pattern, odd)
    if rows.count(key => hash_blind_to(placed.pattern, key) == usual) < 2 { continue }
    results = results_for(
      fields,
      key => if key == odd { ~usual } else { hash_blind_to(placed.pattern, key) },
      options,
    )
    expect not results[at].always_collides()
  }
}

test "no pattern always collides if it only does so beside another field's larger values" (
  left: Width,
  right: Width,
  other: Width,
  seed: u64,
) {
  fields = two_fields(left, right) + [Field { name: "other", width: other }]
  results = results_for(fields, key => if -1000 < key[2] < 1000 { sound(key) } else { 0 }, Options {
    trials: each(1, 64),
    seed,
  })

  expect not results.any(one => one.always_collides())
}

type Span = Int where 0 <= it <= 5
type Shift = Int where -5 <= it <= 5

fn short_field(name: Str, base: Int, shift: Shift, span: Span) -> Field {
  least = base.saturating_add(shift)
  Field.between(name, least, least.saturating_add(span))
}

test "each pattern is found in just the ranges that hold two keys which follow it" (
  a: (Shift, Span),
  b: (Shift, Span),
  seed: u64,
) {
  base = each(0, 100, Int.min_value(), Int.max_value())
  fields = [short_field("a", base, a.0, a.1), short_field("b", base, b.0, b.1)]
  rows = values_of(fields[0]).flat_map(x => values_of(fields[1]).map(y => [x, y].list()))
  all: List<Pattern> = [
    :changed("a"),
    :swapped("a", "b"),
    :repeated("a", "b"),
    :same_sum("a", "b"),
    :same_difference("a", "b"),
    :negated("a", "b"),
    :same_weighted_sum(3, "a", "b"),
    :same_weighted_sum(-5, "b", "a"),
  ]
  for pattern in all {
    results = try_patterns(
      Setup(fields, Set<List<Int>>(), Options { trials: 64, seed }),
      values => if rows.has(values.list()) { values.list() } else { panic("out of range") },
      key => hash_blind_to(pattern, key),
    )
    expect results.any(one => one.pattern == pattern and one.always_collides())
      == (Set.of(rows.map(row => hash_blind_to(pattern, row))).size < rows.size)
  }
}

test "a pattern is found at the very ends of long ranges" (seed: u64) {
  far = 1 << 62
  (pattern, a, b) = each(
    (Pattern.swapped("a", "b"), (-far, far), (far - 1, Int.max_value())),
    (Pattern.repeated("a", "b"), (Int.min_value(), 1 - far), (-far, far)),
    (Pattern.negated("a", "b"), (-1, far), (Int.min_value(), 0)),
    (Pattern.same_sum("a", "b"), (far, far + 1), (Int.min_value(), -far)),
    (Pattern.same_weighted_sum(1024, "a", "b"), (-far, 1 - far), (far, far + 1024)),
  )

  results = results_for(
    [Field.between("a", a.0, a.1), Field.between("b", b.0, b.1)],
    key => hash_blind_to(pattern, key),
    Options { trials: 64, seed },
  )
  expect results.any(one => one.pattern == pattern and one.always_collides())
}
