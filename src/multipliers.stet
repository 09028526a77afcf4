// Looks for a k such that keys with the same k * a + b collide, where a and b are two fields. There
// are too many to measure each as a pattern, so the search narrows them down in steps.
//
// 1. `try_multipliers` takes every two fields, unless a plainer flaw explains their collisions.
// 2. `shortlist_for` surveys all of their multipliers at once, on a few pairs each.
// 3. A `Screen` tries each one that the survey didn't break on more pairs, nearest 0 first.
// 4. `best_multiplier` measures each one that the screen didn't break, until one always collides.
//    If none does, it falls back on one that sometimes collides.
// 5. `try_multipliers` keeps that result if luck doesn't explain it.

import random
import ./baseline
import ./fields { Field, FieldBits, field_pairs, fits, random_values, resting_row, with_values }
import ./keys { Hashed }
import ./patterns { Pattern, PatternResult, PlacedPattern, find_use_of_field, try_pattern }
import ./setup { Setup }
import ./weighted_sums { Factor, can_offset, largest_factor, offsetting_values, reach_of }

// The square root of largest_factor, which makes a survey take the fewest keys.
const spacing = 32

// Each attempt takes 256 hashes for every two fields, where a pattern takes 2,048 by default.
const survey_attempts = 16

// How many pairs a multiplier has to pass, before those further from 0 are passed over.
const tries_per_multiplier = 1024

// The widest that fields are usually cut to, in the attempts that use smaller values.
const small_bits = 32

// How many rows are drawn, at most, to find keys in which two fields count. If those are one of 32
// kinds of key, the chance of missing them all is less than one in a trillion.
const draws_for_rare_keys = 1024

// Stands for k * a + b, with the positions of the two fields.
data Multiplier { k: Factor, a: Int, b: Int }

inline fn Multiplier.applies_to(self, fields: [Field]) -> Bool {
  0 <= @a < fields.size
    and 0 <= @b < fields.size
    and can_offset(@k, fields[@a].values(), fields[@b].values())
}

// Returns at most one result for every two fields, and only if it collides beyond luck. `others`
// has the results of the other patterns.
pub fn try_multipliers<K: Key + Copy + Owned>(
  others: [PatternResult<K>],
  setup: Setup<K>,
  build: pure fn([Int]) -> K,
  hash: pure fn(K) -> u64,
  edit rng: random.Rng,
) -> List<PatternResult<K>> {
  claim if keys.always_fits(hash, setup.hash_bits) { succeeds }
  claim if succeeds {
    every one in result {
      if one.example is some(pair) { pair.is_hashed_by(hash) }
    }
  }

  certain = Set.of(others.filter(one => one.always_collides()).map(one => one.pattern))
  broken = Set.of(others.filter(one => one.has_failed()).map(one => one.pattern))

  // No multiplier is to blame if the hash ignores a field, or the key builder drops it.
  is_used = List.filled_by(setup.fields.size, at => {
    broken.has(:changed(setup.fields[at].name))
      or find_use_of_field(at, setup, build, hash) is not none
  })

  var results = List<PatternResult<K>>()
  for (earlier, later) in field_pairs(setup.fields) {
    (a, b) = (setup.fields[earlier].name, setup.fields[later].name)
    if not (is_used[earlier] and is_used[later]) { continue }
    if certain.has(:same_sum(a, b)) or certain.has(:same_difference(a, b)) { continue }

    best = best_multiplier(earlier, later, setup, build, hash, edit rng) else continue

    // Each multiplier had a chance to collide by luck, since a narrow key type has no fresh pairs
    // to measure the best one on.
    one = best.as_worst_of(multipliers_for(earlier, later, setup.fields).size)
    if one.collisions.is_excessive() { results.push(one) }
  }

  results
}

// Measures the first of two fields' multipliers that never fails. If they all do, it returns the
// first that came close, or else the one that stood out.
fn best_multiplier<K: Key + Copy + Owned>(
  earlier: Int,
  later: Int,
  setup: Setup<K>,
  build: pure fn([Int]) -> K,
  hash: pure fn(K) -> u64,
  edit rng: random.Rng,
) -> PatternResult<K>? {
  require 0 <= earlier < later < setup.fields.size
  claim if keys.always_fits(hash, setup.hash_bits) { succeeds }
  claim if succeeds and result is some(one) and one.example is some(pair) {
    pair.is_hashed_by(hash)
  }

  shortlist = shortlist_for(earlier, later, setup, build, hash)
  var screen = Screen(setup.seed), near_miss: PatternResult<K>? = none
  for multiplier in shortlist.unbroken {
    // The rows that the screen keeps go back to the key builder, so they have to fit.
    invariant screen.suits(setup.fields)

    if screen.run(multiplier, setup, build, hash) is not :all_collided { continue }
    one = measure(multiplier, setup, build, hash, edit rng)
    if one.always_collides() { return one }
    if near_miss is none { near_miss = one }

    // The keys that broke this one may only come up at a width that the screen didn't try, and then
    // thousands more would get past it too.
    screen.widest_cut = 64
  }

  if near_miss is not none { return near_miss }
  measure(try shortlist.standout, setup, build, hash, edit rng)
}

fn measure<K: Key + Copy + Owned>(
  multiplier: Multiplier,
  setup: Setup<K>,
  build: pure fn([Int]) -> K,
  hash: pure fn(K) -> u64,
  edit rng: random.Rng,
) -> PatternResult<K> {
  require multiplier.applies_to(setup.fields)
  claim if keys.always_fits(hash, setup.hash_bits) { succeeds }
  claim if succeeds and result.example is some(pair) { pair.is_hashed_by(hash) }

  Multiplier { k, a, b } = multiplier
  pattern = Pattern.same_weighted_sum(k, setup.fields[a].name, setup.fields[b].name)
  placed = PlacedPattern { pattern, left: a, right: b }

  // A few trials would all build equal keys if the two fields seldom count.
  most_draws = max(setup.trials, draws_for_rare_keys)
  try_pattern(placed, most_draws, setup, build, hash, edit rng)
}

// Lists the multipliers that two fields can follow, with the one to name in a tie first.
fn multipliers_for(earlier: Int, later: Int, fields: [Field]) -> List<Multiplier> {
  require 0 <= earlier < later < fields.size
  claim every one in result { one.applies_to(fields) }

  (left, right) = (fields[earlier].values(), fields[later].values())
  var all = List<Multiplier>()
  for size in 2..=largest_factor {
    for k in [size, -size] {
      if can_offset(k, left, right) { all.push(Multiplier { k, a: earlier, b: later }) }
      if can_offset(k, right, left) { all.push(Multiplier { k, a: later, b: earlier }) }
    }
  }

  all
}

// What a survey of two fields' multipliers leaves to be tried.
data Shortlist {
  // Those that no pair of keys broke, with the one to name in a tie first.
  unbroken: List<Multiplier>,
  // One that stands out for making some keys collide.
  standout: Multiplier?,
}

fn shortlist_for<K: Key + Copy + Owned>(
  earlier: Int,
  later: Int,
  setup: Setup<K>,
  build: pure fn([Int]) -> K,
  hash: pure fn(K) -> u64,
) -> Shortlist {
  require 0 <= earlier < later < setup.fields.size
  claim if keys.always_fits(hash, setup.hash_bits) { succeeds }
  claim if succeeds {
    every one in result.unbroken { one.applies_to(setup.fields) }
  }

  claim if succeeds and result.standout is some(one) { one.applies_to(setup.fields) }

  starts = survey_starts(earlier, later, setup, build)
  forward = survey(earlier, later, starts, setup, build, hash)
  backward = survey(later, earlier, starts, setup, build, hash)
  surveyed = multipliers_for(earlier, later, setup.fields).map(one => {
    (one, if one.a == earlier { forward.of(one.k) } else { backward.of(one.k) })
  })

  unbroken = surveyed.filter(((_, seen)) => seen.may_hold()).map(((one, _)) => one)
  Shortlist { unbroken, standout: first_to_stand_out(surveyed) }
}

// Returns the first multiplier that cancels out about as often as any, unless the others do so
// often enough for that to be luck, as they do if the hash has few values.
fn first_to_stand_out(surveyed: [(Multiplier, Tally)]) -> Multiplier? {
  claim if result is some(one) {
    any item in surveyed { item.0 == one }
  }

  counts = surveyed.map(((_, seen)) => seen.cancellations())
  most = try counts.max()
  others = counts.sum(count => F64(count)) - F64(most)
  if not baseline.event_count(most, others / F64(counts.size)).is_excessive() { return none }

  // Two that fit equally well are tried on different keys, so their counts can differ a little.
  surveyed.first_where(((_, seen)) => F64(seen.cancellations()) >= 0.75 * F64(most))?.0
}

// What the pairs of keys that follow one multiplier were seen to do.
data Tally {
  has_collided: Bool = false,
  has_differed: Bool = false,
  was_left_out: Bool = false,
  // Has a bit for each attempt in which the steps in a and in b each changed the hash alone, but
  // not together. A hash that saturates, or drops part of each field, collides without that.
  cancelled_in: u64 = 0,
}

// All of a survey's pairs for one multiplier may have the same value of b, such as a month's 31st
// day. So if some were left out, the multiplier may still collide elsewhere.
fn Tally.may_hold(self) -> Bool { (@has_collided or @was_left_out) and not @has_differed }

fn Tally.cancellations(self) -> Int { @cancelled_in.count_ones() }

// `halfway` has the hashes of the two keys that take just one of the steps from first to second.
// This needs more than `Setup.is_pair` tells: a shared key leaves the multiplier in doubt, and
// steps that build equal keys have still canceled out.
fn Tally.add<K: Key + Copy + Owned>(
  edit self,
  attempt: Int,
  first: Hashed<K>,
  second: Hashed<K>,
  halfway: (u64, u64),
  setup: Setup<K>,
) {
  require 0 <= attempt < survey_attempts

  if setup.has_shared_key(first.key, second.key) {
    @was_left_out = true
  } else if first.hash != second.hash {
    @has_differed = true
  } else {
    @has_collided = @has_collided or first.key != second.key
    if first.hash != halfway.0 and first.hash != halfway.1 { @cancelled_in |= 1 << attempt }
  }
}

type Tallies { items: [Tally; 2 * largest_factor + 1] }

fn Tallies.of(self, k: Factor) -> edit Tally { @items[k + largest_factor] }

// The two keys that have one value of b, and a value of a or the next.
data Column<K: Key + Copy + Owned> { lower: Hashed<K>, upper: Hashed<K> }

// Draws the rows for a survey of the fields at `a` and `b`. It passes over those in which either
// doesn't count, such as a variant's other kinds, since they can't show how the two are combined.
fn survey_starts<K: Key + Copy + Owned>(
  a: Int,
  b: Int,
  setup: Setup<K>,
  build: pure fn([Int]) -> K,
) -> List<List<Int>> {
  require 0 <= a < setup.fields.size and 0 <= b < setup.fields.size
  claim result.size <= survey_attempts and every row in result { fits(row, setup.fields) }

  var rng = random.new(setup.seed), starts = List<List<Int>>()
  for attempt in 0..draws_for_rare_keys {
    if starts.size >= min(setup.trials, survey_attempts) { break }
    row = start_row(setup.fields, attempt, edit rng)
    if counts_in(row, a, setup.fields, build) and counts_in(row, b, setup.fields, build) {
      starts.push(row)
    }
  }

  starts
}

// Whether a row's key changes when the field at `at` is moved to one of its ends.
fn counts_in<K: Key + Copy + Owned>(
  row: [Int],
  at: Int,
  fields: [Field],
  build: pure fn([Int]) -> K,
) -> Bool {
  require 0 <= at < fields.size and row.size == fields.size

  (key, values) = (build(row), fields[at].values())
  [values.least, values.greatest].any(
    end => build(with_values(copy row, at, at, (end, end))) != key
  )
}

// Tries every k for the fields at `a` and `b`, around each of a few keys.
//
// When a steps by 1, b has to step by -k. So b is given 32 low values in a row, and 32 high ones
// that are 32 apart. Every distance up to 1,024 lies between one of each, so 128 keys hold a pair
// for each of the 2,046 multipliers.
fn survey<K: Key + Copy + Owned>(
  a: Int,
  b: Int,
  starts: [List<Int>],
  setup: Setup<K>,
  build: pure fn([Int]) -> K,
  hash: pure fn(K) -> u64,
) -> Tallies {
  require 0 <= a < setup.fields.size and 0 <= b < setup.fields.size
  require starts.size <= survey_attempts
    and every start in starts { start.size == setup.fields.size }
  claim if keys.always_fits(hash, setup.hash_bits) { succeeds }

  reach = reach_of(setup.fields[b].values())
  lows = List.filled_by(min(spacing, reach), at => at)
  offsets = lows + List.filled_by(reach.ceil_div(spacing), at => reach - spacing * at)

  var tallies = Tallies { items: [Tally {}; 2 * largest_factor + 1] }
  if setup.fields[a].values().is_constant() { return tallies }
  for attempt, start in starts {
    (a_value, a_next) = setup.fields[a].values().step_near(start[a], 1)
    (b_value, _) = setup.fields[b].values().step_near(start[b], reach)
    columns = offsets.map(offset => {
      lower = build(with_values(copy start, a, b, (a_value, b_value + offset)))
      upper = build(with_values(copy start, a, b, (a_next, b_value + offset)))
      Column {
        lower: keys.hashed(lower, hash, setup.hash_bits),
        upper: keys.hashed(upper, hash, setup.hash_bits),
      }
    })

    for high in lows.size..offsets.size {
      for low in 0..lows.size {
        distance = offsets[high] - offsets[low]
        if distance < 2 { break }
        near = columns[low]
        far = columns[high]
        tallies.of(distance)
          .add(attempt, near.upper, far.lower, (near.lower.hash, far.upper.hash), setup)
        tallies.of(-distance)
          .add(attempt, near.lower, far.upper, (near.upper.hash, far.lower.hash), setup)
      }
    }
  }

  tallies
}

// Tries multipliers on more pairs, one after another. A survey's steps are too short and too few to
// tell them apart if the hash drops low bits, or gives most keys the same value.
type Screen {
  rng: random.Rng,
  // A key that breaks one multiplier tends to break the next, so the last two are tried first.
  // Otherwise a hash that's nearly constant would need a long search for each of thousands.
  breakers: List<List<Int>> = [],
  // The most bits that the fields are cut to, in the attempts that use smaller values.
  widest_cut: FieldBits = small_bits,
}

fn Screen.new(seed: u64) -> Screen { Screen { rng: random.new(seed) } }

spec fn Screen.suits(self, fields: [Field]) -> Bool {
  every row in @breakers { fits(row, fields) }
}

type Screening = all_collided | broken | no_pairs

// Tries a multiplier until a pair of keys breaks it, and keeps that pair's rows for the next one.
fn Screen.run<K: Key + Copy + Owned>(
  edit self,
  one: Multiplier,
  setup: Setup<K>,
  build: pure fn([Int]) -> K,
  hash: pure fn(K) -> u64,
) -> Screening {
  require one.applies_to(setup.fields) and @breakers.all(row => row.size == setup.fields.size)
  claim if keys.always_fits(hash, setup.hash_bits) { succeeds }
  claim if (old self).suits(setup.fields) { @suits(setup.fields) }

  var has_collided = false
  for attempt in 0..tries_per_multiplier {
    start = @breakers.get(attempt) else start_row(setup.fields, attempt, edit @rng, @widest_cut)
    bits = some_width(attempt, edit @rng, @widest_cut)
    rows = one.rows_from(start, setup.fields, bits, edit @rng)
    (first, second) = (build(rows.0), build(rows.1))
    if not setup.is_pair(first, second) { continue }
    if keys.told_apart(first, second, hash, setup.hash_bits) is not none {
      @breakers = [rows.0, rows.1]
      return :broken
    }

    has_collided = true
  }

  if has_collided { :all_collided } else { :no_pairs }
}

// Draws the row that an attempt starts from. The first is the resting key's.
fn start_row(
  fields: [Field],
  attempt: Int,
  edit rng: random.Rng,
  widest_cut: FieldBits = small_bits,
) -> List<Int> {
  claim fits(result, fields)

  if attempt == 0 { return resting_row(fields) }
  bits = some_width(attempt, edit rng, widest_cut)
  random_values(fields, edit rng, bits)
}

// Every other attempt cuts the fields to fewer bits, for a hash that saturates on huge values.
fn some_width(attempt: Int, edit rng: random.Rng, widest_cut: FieldBits) -> FieldBits {
  if attempt % 2 == 0 { 64 } else { 1 + rng.below(widest_cut) }
}

// Draws two rows that follow this multiplier, and have the other fields of `start`.
fn Multiplier.rows_from(
  self,
  start: [Int],
  fields: [Field],
  bits: FieldBits,
  edit rng: random.Rng,
) -> (List<Int>, List<Int>) {
  require @applies_to(fields) and start.size == fields.size
  claim if fits(start, fields) { fits(result.0, fields) and fits(result.1, fields) }

  (a, b) = (fields[@a].values(), fields[@b].values())
  (before, after) = offsetting_values(@k, (start[@a], start[@b]), a, b, bits, edit rng)
  (with_values(start, @a, @b, before), with_values(start, @a, @b, after))
}
