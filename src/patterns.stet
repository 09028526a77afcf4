// The patterns that relate two keys, and how to draw and measure the pairs that follow one.

import random
import ./baseline { Measure }
import ./fields { Field, FieldBits, fits, random_values, resting_row, with_values }
import ./keys { HashBits, Pair }
import ./mixing { flip_in_small_keys }
import ./ranges { Range }
import ./setup { Setup }
import ./weighted_sums { Factor, can_offset, offsetting_values }

// That makes 1,024 pairs in a search for an exception to a pattern.
const tries_per_width = 16

// How the two keys of a pair are related. The texts name fields, and all the other fields are the
// same in both keys.
pub type Pattern =
  // a and b
  | changed(Text)
  // (a, b) and (b, a)
  | swapped(Text, Text)
  // (a, a) and (b, b)
  | repeated(Text, Text)
  // (a + c, b) and (a, b + c)
  | same_sum(Text, Text)
  // (a, b) and (a + c, b + c)
  | same_difference(Text, Text)
  // (a, b) and (-a, -b)
  | negated(Text, Text)
  // (a + c, b) and (a, b + k * c), which have the same k * a + b. It holds k, a and b.
  | same_weighted_sum(Factor, Text, Text)

Pattern is Shown {
  fn text(self) -> Text {
    match self {
      :changed(name) => "keys that differ only in {name}"
      :swapped(a, b) => "keys with {a} and {b} swapped"
      :repeated(a, b) => "keys with {a} equal to {b}"
      :same_sum(a, b) => "keys with the same {a} + {b}"
      :same_difference(a, b) => "keys with the same {a} - {b}"
      :negated(a, b) => "keys with {a} and {b} negated"
      :same_weighted_sum(k, a, b) => "keys with the same {k} * {a} + {b}"
    }
  }
}

pub type PatternResult<K: Key + Copy + Owned> {
  pub readonly pattern: Pattern,
  // How many pairs of unequal keys were tried.
  pub readonly pairs: Size,
  // How many of those had the same hash.
  pub readonly collisions: Measure,
  // One of the pairs that did.
  pub readonly example: Pair<K>?,
}
  claim if @example is some(pair) { pair.first.hash == pair.second.hash }
  claim if @example is none {
    @collisions.observed == 0.0 and @collisions.chance == 1.0 and not @collisions.is_excessive()
  }

// Returns the share of the pairs that collided, from 0 to 1.
pub fn PatternResult.collision_rate(self) -> F64 {
  if @pairs == 0 { 0.0 } else { @collisions.observed / F64(@pairs) }
}

// Whether some pairs were tried, and every one of them collided.
pub fn PatternResult.always_collides(self) -> Bool { @collision_rate() == 1.0 }

// Whether some pair didn't collide.
internal fn PatternResult.has_failed(self) -> Bool { @pairs > 0 and not @always_collides() }

// Whether no pair broke the pattern, but there were too few to rule out luck.
internal fn PatternResult.is_unsettled(self) -> Bool {
  not @has_failed() and not @collisions.is_excessive()
}

// Allows for this pattern having been picked as the likeliest of many.
internal fn PatternResult.as_worst_of(take self, count: Int) -> PatternResult<K> {
  PatternResult { ..self, collisions: @collisions.as_worst_of(count) }
}

pub fn Pattern.field_names(self) -> List<Text> {
  match self {
    :changed(name) => [name]
    :swapped(a, b)
      | :repeated(a, b)
      | :same_sum(a, b)
      | :same_difference(a, b)
      | :negated(a, b)
      | :same_weighted_sum(_, a, b) => [a, b]
  }
}

// Measures a pattern in two fields.
pub fn try_pattern<K: Key + Copy + Owned>(
  placed: PlacedPattern,
  most_draws: Size,
  setup: Setup<K>,
  build: pure fn([Int]) -> K,
  hash: pure fn(K) -> u64,
  edit rng: random.Rng,
) -> PatternResult<K> {
  require placed.applies_to(setup.fields)
  claim if keys.always_fits(hash, setup.hash_bits) { succeeds }
  claim if succeeds { result.pattern == placed.pattern }
  claim if succeeds and result.example is some(pair) { pair.is_hashed_by(hash) }

  var pairs = draw_pairs(placed, most_draws, setup, build, hash, edit rng)
  if all_collide(pairs) and find_exception(placed, setup, build, hash) is some(exception) {
    pairs.push(exception)
  }

  summarize(placed.pattern, pairs, setup.hash_bits)
}

// Measures the keys that differ in just one field, with a longer search for an exception.
pub fn try_field<K: Key + Copy + Owned>(
  placed: PlacedPattern,
  setup: Setup<K>,
  build: pure fn([Int]) -> K,
  hash: pure fn(K) -> u64,
  edit rng: random.Rng,
) -> PatternResult<K> {
  require placed.applies_to(setup.fields) and placed.pattern is :changed(_)
  claim if keys.always_fits(hash, setup.hash_bits) { succeeds }
  claim if succeeds { result.pattern == placed.pattern }
  claim if succeeds and result.example is some(pair) { pair.is_hashed_by(hash) }

  var pairs = draw_pairs(placed, setup.trials, setup, build, hash, edit rng)
  if all_collide(pairs) and find_use_of_field(placed.left, setup, build, hash) is some(exception) {
    pairs.push(exception)
  }

  summarize(placed.pattern, pairs, setup.hash_bits)
}

// Draws keys that follow a pattern, until it has a pair for each trial or runs out of draws.
fn draw_pairs<K: Key + Copy + Owned>(
  placed: PlacedPattern,
  most_draws: Size,
  setup: Setup<K>,
  build: pure fn([Int]) -> K,
  hash: pure fn(K) -> u64,
  edit rng: random.Rng,
) -> List<Pair<K>> {
  require placed.applies_to(setup.fields)
  claim if keys.always_fits(hash, setup.hash_bits) { succeeds }
  claim if succeeds {
    every pair in result { pair.is_hashed_by(hash) }
  }

  var candidates = List<(K, K)>()
  for _ in 0..most_draws {
    if candidates.size == setup.trials { break }
    rows = related_rows(placed, setup.fields, edit rng) else break
    (first, second) = (build(rows.0), build(rows.1))
    if setup.is_pair(first, second) { candidates.push((first, second)) }
  }

  keys.disjoint_pairs(candidates, hash, setup.hash_bits)
}

fn all_collide<K: Key + Copy + Owned>(pairs: [Pair<K>]) -> Bool {
  not pairs.is_empty() and pairs.all(pair => pair.has_same_hash())
}

fn summarize<K: Key + Copy + Owned>(
  pattern: Pattern,
  pairs: [Pair<K>],
  hash_bits: HashBits,
) -> PatternResult<K> {
  colliding = pairs.count(pair => pair.has_same_hash())
  PatternResult {
    pattern,
    pairs: pairs.size,
    collisions: baseline.colliding_pairs(colliding, pairs.size, hash_bits),
    example: pairs.first_where(pair => pair.has_same_hash()),
  }
}

// Looks harder for two keys that follow a pattern and don't collide, before "always" is said of it.
// The trials may be few, and they leave the other fields' values huge, so this tries every width.
fn find_exception<K: Key + Copy + Owned>(
  placed: PlacedPattern,
  setup: Setup<K>,
  build: pure fn([Int]) -> K,
  hash: pure fn(K) -> u64,
) -> Pair<K>? {
  require placed.applies_to(setup.fields)
  claim if keys.always_fits(hash, setup.hash_bits) { succeeds }
  claim if succeeds and result is some(pair) {
    pair.is_hashed_by(hash) and not pair.has_same_hash()
  }

  var rng = random.new(setup.seed)
  for bits in 1..=64 {
    for attempt in 0..tries_per_width {
      // Even when they're cut to one bit, many fields are seldom all at rest.
      rows = try related_rows(placed, setup.fields, edit rng, bits, others_rest: attempt == 0)
      (first, second) = (build(rows.0), build(rows.1))
      if not setup.is_pair(first, second) { continue }
      if keys.told_apart(first, second, hash, setup.hash_bits) is some(pair) { return pair }
    }
  }

  none
}

// Looks for two keys that differ only in the field at `at`, and don't collide.
pub fn find_use_of_field<K: Key + Copy + Owned>(
  at: Int,
  setup: Setup<K>,
  build: pure fn([Int]) -> K,
  hash: pure fn(K) -> u64,
) -> Pair<K>? {
  require 0 <= at < setup.fields.size
  claim if keys.always_fits(hash, setup.hash_bits) { succeeds }
  claim if succeeds and result is some(pair) {
    pair.is_hashed_by(hash) and not pair.has_same_hash()
  }

  if find_exception(change_of(at, setup.fields), setup, build, hash) is some(pair) { return pair }

  // To call a field ignored is to say so of each of its bits.
  for bit in 0..setup.fields[at].width.bits {
    if flip_in_small_keys(at, bit, setup, build, hash) is some(pair) { return pair }
  }

  none
}

// A pattern, with the positions of its fields. If it has one field, both are that field's.
pub data PlacedPattern { pattern: Pattern, left: Int, right: Int }

pub inline fn PlacedPattern.applies_to(self, fields: [Field]) -> Bool {
  0 <= @left < fields.size and 0 <= @right < fields.size and match @pattern {
    :negated(_, _) => can_negate(fields[@left], fields[@right])
    :same_weighted_sum(k, _, _) => can_offset(k, fields[@left].values(), fields[@right].values())
    else => true
  }
}

pub fn change_of(at: Int, fields: [Field]) -> PlacedPattern {
  require 0 <= at < fields.size

  PlacedPattern { pattern: :changed(fields[at].name), left: at, right: at }
}

// Whether two fields are tried with both negated. Two widths have to be signed, but with a range
// it's enough that some two keys follow the pattern.
pub fn can_negate(left: Field, right: Field) -> Bool {
  claim if result { left.values().holds(0) and right.values().holds(0) }

  (a, b) = (left.values(), right.values())
  if left.range is none and right.range is none {
    left.width.is_signed and right.width.is_signed
  } else {
    a.can_hold(0) and b.can_hold(0) and (a.least < 0 < a.greatest or b.least < 0 < b.greatest)
  }
}

// Draws two rows of values that follow a pattern, with the fields cut to `most_bits`. The other
// fields are random, or all at rest. Returns none if the fields have no values to draw for it.
fn related_rows(
  placed: PlacedPattern,
  fields: [Field],
  edit rng: random.Rng,
  most_bits: FieldBits = 64,
  others_rest: Bool = false,
) -> (List<Int>, List<Int>)? {
  require placed.applies_to(fields)
  claim if result is some((first, second)) { fits(first, fields) and fits(second, fields) }

  // Half of the pairs have smaller values, so that "always" isn't said of a hash that only
  // mishandles huge ones.
  (left, right) = (fields[placed.left].values(), fields[placed.right].values())
  widest = max(left.span_bits(), right.span_bits()).clamp(1, most_bits)
  bits = if rng.chance(0.5) { widest } else { 1 + rng.below(widest) }
  (before, after) = try related_values(placed.pattern, left, right, bits, edit rng)

  row = if others_rest { resting_row(fields) } else { random_values(fields, edit rng, most_bits) }

  (
    with_values(row, placed.left, placed.right, before),
    with_values(row, placed.left, placed.right, after),
  )
}

// Draws the values of a pattern's two fields, cut to `bits`, for one key and then for the other.
fn related_values(
  pattern: Pattern,
  whole_left: Range,
  whole_right: Range,
  bits: FieldBits,
  edit rng: random.Rng,
) -> ((Int, Int), (Int, Int))? {
  require if pattern is :same_weighted_sum(k, _, _) { can_offset(k, whole_left, whole_right) }
  require if pattern is :negated(_, _) { whole_left.can_hold(0) and whole_right.can_hold(0) }

  (left, right) = ranges_to_draw(pattern, whole_left, whole_right, bits)

  // Every pattern makes all of these draws. Skipping some would change the report for each seed.
  in_both = left.overlap(right).map(overlap => (overlap.draw(edit rng), overlap.draw(edit rng)))
  stepped = equal_steps(left, right, edit rng)

  match pattern {
    :changed(_) | :repeated(_, _) => in_both.map(((a, b)) => ((a, a), (b, b)))
    :swapped(_, _) => in_both.map(((a, b)) => ((a, b), (b, a)))
    :same_sum(_, _) => stepped.map(((low, high)) => ((high.0, low.1), (low.0, high.1)))
    :same_difference(_, _) => stepped
    :negated(_, _) => stepped.map(((_, high)) => (high, (-high.0, -high.1)))
    // Only the first key is cut, since the second has to be at least k away. At one bit it's at
    // rest, so that the search for an exception always tries the resting key.
    :same_weighted_sum(k, _, _) => {
      start = if bits == 1 {
        (left.resting(), right.resting())
      } else {
        (left.draw(edit rng), right.draw(edit rng))
      }

      offsetting_values(k, start, whole_left, whole_right, bits, edit rng)
    }
  }
}

// Cuts the ranges of a pattern's two fields to `bits`, around the values that can follow it.
fn ranges_to_draw(pattern: Pattern, left: Range, right: Range, bits: FieldBits) -> (Range, Range) {
  require if pattern is :negated(_, _) { left.can_hold(0) and right.can_hold(0) }

  match pattern {
    // A value that goes in both fields has to fit both, which it may only do far from 0.
    :swapped(_, _) | :repeated(_, _) if left.overlap(right) is some(overlap) =>
      (left.cut(bits, overlap.resting()), right.cut(bits, overlap.resting()))
    :negated(_, _) => (like_signed(left).cut(bits), like_signed(right).cut(bits))
    else => (left.cut(bits), right.cut(bits))
  }
}

// Returns the values whose negations a range holds too, and one more below them, as a signed width
// has. So the higher end of any step in it can be negated.
fn like_signed(range: Range) -> Range {
  require range.can_hold(0)

  most = Int(min(-i128(range.least), i128(range.greatest)))
  Range(-most - 1, most)
}

// Draws a value of each range, and then both raised by one step. They stay in their own fields, so
// a narrow field doesn't limit a wide one's values. Returns none if either range is a constant.
fn equal_steps(left: Range, right: Range, edit rng: random.Rng) -> ((Int, Int), (Int, Int))? {
  if left.is_constant() or right.is_constant() { return none }

  step = 1 + rng.below(max(min(left.radius(), right.radius()).ceil_div(2), 1))
  (left_low, left_high) = left.values_apart(step, edit rng)
  (right_low, right_high) = right.values_apart(step, edit rng)
  ((left_low, right_low), (left_high, right_high))
}
