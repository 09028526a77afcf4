// Looks for ways to change a key that leave its hash the same.

import random
import ./baseline { Measure }
import ./fields { Field, Width, field_pairs, fits, random_values, shared_value }
import ./keys { Pair }
import ./mixing { flip_in_small_keys }
import ./options { Options }

// That makes 1,024 pairs in a search for an exception to a pattern.
const tries_per_width = 16

// How the two keys of a pair are related. The texts name fields, and all the other fields are the
// same in both keys.
pub type Pattern =
  // a and b
  | changed(Text)
  // (a, b) and (b, a)
  | swapped(Text, Text)
  // (a, a) and (b, b)
  | repeated(Text, Text)
  // (a + c, b) and (a, b + c)
  | same_sum(Text, Text)
  // (a, b) and (a + c, b + c)
  | same_difference(Text, Text)
  // (a, b) and (-a, -b)
  | negated(Text, Text)

Pattern is Shown {
  fn text(self) -> Text {
    match self {
      :changed(name) => "keys that differ only in {name}"
      :swapped(a, b) => "keys with {a} and {b} swapped"
      :repeated(a, b) => "keys with {a} equal to {b}"
      :same_sum(a, b) => "keys with the same {a} + {b}"
      :same_difference(a, b) => "keys with the same {a} - {b}"
      :negated(a, b) => "keys with {a} and {b} negated"
    }
  }
}

pub type PatternResult<K: Key + Copy + Owned> {
  pub readonly pattern: Pattern,
  // How many pairs of unequal keys were tried.
  pub readonly pairs: Size,
  // How many of those had the same hash.
  pub readonly collisions: Measure,
  // One of the pairs that did.
  pub readonly example: Pair<K>?,
}
  claim if @example is some(pair) { pair.first.hash == pair.second.hash }
  claim if @example is none {
    @collisions.observed == 0.0 and not @collisions.is_excessive()
  }

// Returns the share of the pairs that collided, from 0 to 1.
pub fn PatternResult.collision_rate(self) -> F64 {
  if @pairs == 0 { 0.0 } else { @collisions.observed / F64(@pairs) }
}

// Whether some pairs were tried, and every one of them collided.
pub fn PatternResult.always_collides(self) -> Bool { @collision_rate() == 1.0 }

pub fn Pattern.field_names(self) -> List<Text> {
  match self {
    :changed(name) => [name]
    :swapped(a, b)
      | :repeated(a, b)
      | :same_sum(a, b)
      | :same_difference(a, b)
      | :negated(a, b) => [a, b]
  }
}

// Whether these patterns change each field, and swap every two.
pub spec fn covers(patterns: [Pattern], fields: [Field]) -> Bool {
  every later in 0..fields.size {
    patterns.has(:changed(fields[later].name)) and every earlier in 0..later {
      patterns.has(:swapped(fields[earlier].name, fields[later].name))
    }
  }
}

pub fn try_patterns<K: Key + Copy + Owned>(
  fields: [Field],
  build: pure fn([Int]) -> K,
  hash: pure fn(K) -> u64,
  options: Options,
) -> List<PatternResult<K>> {
  claim if keys.always_fits(hash, options.hash_bits) { succeeds }
  claim if succeeds { covers(result.map(one => one.pattern), fields) }
  claim if succeeds {
    every one in result {
      if one.example is some(pair) { pair.is_hashed_by(hash) }
    }
  }

  var rng = random.new(options.seed), results = List<PatternResult<K>>()
  wanted = patterns_for(fields)
  for at, placed in wanted {
    invariant results.map(one => one.pattern) == wanted[..at].map(done => done.pattern)

    candidates = List.filled_by(options.trials, _ => {
      (first, second) = related_rows(placed, fields, edit rng)
      (build(first), build(second))
    })

    var pairs = keys.disjoint_pairs(candidates, hash, options.hash_bits)
    if not pairs.is_empty()
        and pairs.all(pair => pair.has_same_hash())
        and find_exception(placed, fields, build, hash, options) is some(exception) {
      pairs.push(exception)
    }

    colliding = pairs.count(pair => pair.has_same_hash())
    results.push(PatternResult {
      pattern: placed.pattern,
      pairs: pairs.size,
      collisions: baseline.colliding_pairs(colliding, pairs.size, options.hash_bits),
      example: pairs.first_where(pair => pair.has_same_hash()),
    })
  }

  results
}

// Looks harder for two keys that follow a pattern and don't collide, before "always" is said of it.
// The trials may be few, and they leave the other fields' values huge, so this tries every width.
fn find_exception<K: Key + Copy + Owned>(
  placed: PlacedPattern,
  fields: [Field],
  build: pure fn([Int]) -> K,
  hash: pure fn(K) -> u64,
  options: Options,
) -> Pair<K>? {
  require placed.applies_to(fields)
  claim if keys.always_fits(hash, options.hash_bits) { succeeds }
  claim if succeeds and result is some(pair) {
    pair.is_hashed_by(hash) and not pair.has_same_hash()
  }

  var rng = random.new(options.seed)
  for bits in 1..=64 {
    narrowed = fields.map(field => Field { ..field, width: field.width.at_most(bits) })
    for attempt in 0..tries_per_width {
      // Even when they're cut to one bit, many fields are seldom all 0.
      (first, second) = related_rows(placed, narrowed, edit rng, among_zeros: attempt == 0)
      if keys.told_apart(build(first), build(second), hash, options.hash_bits) is some(pair) {
        return pair
      }
    }
  }

  // To call a field ignored is to say so of each of its bits.
  if placed.pattern is :changed(_) {
    for bit in 0..fields[placed.left].width.bits {
      if flip_in_small_keys(placed.left, bit, fields, build, hash, options) is some(pair) {
        return pair
      }
    }
  }

  none
}

// A pattern, with the positions of its fields. If it has one field, both are that field's.
data PlacedPattern { pattern: Pattern, left: Int, right: Int }

inline fn PlacedPattern.applies_to(self, fields: [Field]) -> Bool {
  0 <= @left <= @right < fields.size
    and (@pattern is not :negated(_, _)
      or (fields[@left].width.is_signed and fields[@right].width.is_signed))
}

fn patterns_for(fields: [Field]) -> List<PlacedPattern> {
  claim every placed in result { placed.applies_to(fields) }
  claim covers(result.map(placed => placed.pattern), fields)

  var all = List.filled_by(fields.size, at => PlacedPattern {
    pattern: :changed(fields[at].name),
    left: at,
    right: at,
  })

  pairs = field_pairs(fields)
  for at, (left, right) in pairs {
    invariant every done in pairs[..at] {
      any placed in all {
        placed.pattern == :swapped(fields[done.0].name, fields[done.1].name)
      }
    }

    a = fields[left].name
    b = fields[right].name
    var patterns: List<Pattern> = [
      :swapped(a, b),
      :repeated(a, b),
      :same_sum(a, b),
      :same_difference(a, b),
    ]
    if fields[left].width.is_signed and fields[right].width.is_signed {
      patterns.push(:negated(a, b))
    }

    all.append(patterns.map(pattern => PlacedPattern { pattern, left, right }))
  }

  all
}

// Draws two rows of values that follow a pattern. The other fields are random, or all 0.
fn related_rows(
  placed: PlacedPattern,
  fields: [Field],
  edit rng: random.Rng,
  among_zeros: Bool = false,
) -> (List<Int>, List<Int>) {
  require placed.applies_to(fields)
  claim fits(result.0, fields) and fits(result.1, fields)

  // Half of the pairs have smaller values, so that "always" isn't said of a hash that only
  // mishandles huge ones.
  widest = max(fields[placed.left].width.bits, fields[placed.right].width.bits)
  bits = if rng.chance(0.5) { widest } else { 1 + rng.below(widest) }
  left = fields[placed.left].width.at_most(bits)
  right = fields[placed.right].width.at_most(bits)
  (before, after) = related_values(placed.pattern, left, right, edit rng)

  var first = if among_zeros {
    List.filled(fields.size, 0)
  } else {
    random_values(fields, edit rng)
  }

  var second = copy first
  first[placed.left] = before.0
  first[placed.right] = before.1
  second[placed.left] = after.0
  second[placed.right] = after.1
  (first, second)
}

// Draws the values of a pattern's two fields, for one key and then for the other.
fn related_values(
  pattern: Pattern,
  left: Width,
  right: Width,
  edit rng: random.Rng,
) -> ((Int, Int), (Int, Int)) {
  // A value that goes in both fields has to fit both.
  a = shared_value(left, right, edit rng)
  b = shared_value(left, right, edit rng)

  // These stay in their own fields, so a narrow field doesn't limit a wide one's values.
  step = 1 + rng.below(min(left.largest(), right.largest()) / 2 + 1)
  (left_low, left_high) = left.values_apart(step, edit rng)
  (right_low, right_high) = right.values_apart(step, edit rng)

  match pattern {
    :changed(_) | :repeated(_, _) => ((a, a), (b, b))
    :swapped(_, _) => ((a, b), (b, a))
    :same_sum(_, _) => ((left_high, right_low), (left_low, right_high))
    :same_difference(_, _) => ((left_low, right_low), (left_high, right_high))
    // A signed field holds the negation of every value but its lowest.
    :negated(_, _) => ((left_high, right_high), (-left_high, -right_high))
  }
}
