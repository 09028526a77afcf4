// Measures how each bit of a key affects each bit of its hash.

import random
import ./baseline
import ./fields { Field, random_values, resting_row }
import ./flips { can_flip, flip_near }
import ./keys { Bit, HashBits, Pair, has_bit }
import ./ranges { CutBits }
import ./setup { Setup }

// With the resting key, that makes 257 small keys.
const small_keys_per_width = 4
const small_key_count = 1 + 64 * small_keys_per_width

// What flipping one bit of one field did to the hashes of random keys. Bit 0 is the lowest.
pub type InputBit<K: Key + Copy + Owned> {
  pub readonly field: Text,
  pub readonly bit: Int,
  // How many pairs of unequal keys were tried, apart from any that were left out for a shared key.
  pub readonly pairs: Size,
  // How many independent trials those pairs are worth. It's fewer if they repeat the same hashes.
  pub readonly independent_pairs: Int,
  // For each bit of the hash, how many pairs differed in it. A random hash gives about half.
  pub readonly flips: List<Int>,
  // A few of the pairs, which between them show all that any hash bit was seen to do.
  pub readonly examples: List<Pair<K>>,
  // Whether the random keys made this bit look ignored, but it changed the hash of a small key.
  // That pair is counted with the others, and is the only one whose hashes differ.
  pub readonly only_counts_in_small_keys: Bool = false,
  // Whether the key builder seems to drop this bit, since no flip changed a random or a small key.
  pub readonly is_dropped: Bool = false,
} where 1 <= flips.size <= 64
  claim examples_match(@examples, @flips, @pairs)
  claim if @only_counts_in_small_keys { @pairs > 0 }

// Whether each hash bit has an example of a flip if any pair flipped it, and one of no flip if any
// left it alone. If no bit ever flipped, each example is a collision.
spec fn examples_match<K: Key + Copy + Owned>(
  examples: [Pair<K>],
  flips: [Int],
  pairs: Int,
) -> Bool {
  opaque

  (every hash_bit in 0..min(flips.size, 64) {
    0 <= flips[hash_bit] <= pairs
      and (if flips[hash_bit] > 0 { shows(examples, hash_bit, true) })
      and if flips[hash_bit] < pairs { shows(examples, hash_bit, false) }
  })
    and if flips.all(count => count == 0) {
      examples.all(pair => pair.first.hash == pair.second.hash)
    }
}

// Whether one of these pairs flips a hash bit, or if not `is_flipped`, leaves it alone.
spec fn shows<K: Key + Copy + Owned>(pairs: [Pair<K>], hash_bit: Bit, is_flipped: Bool) -> Bool {
  any pair in pairs { has_bit(flipped_bits(pair), hash_bit) == is_flipped }
}

// Whether flipping this bit never changed the hash, in more pairs than luck explains.
pub fn InputBit.is_ignored(self) -> Bool {
  @flips.all(count => count == 0)
    and baseline.colliding_pairs(@pairs, @pairs, @flips.size).is_excessive()
}

// Whether enough independent pairs were tried for even the plainest bias to show.
pub fn InputBit.has_enough_pairs(self) -> Bool { baseline.can_show_bias(@independent_pairs) }

// How far the flips of an input bit were seen to reach.
pub type Effect =
  // They never changed the key.
  | dropped
  // No pair's hashes differed. That's an ignored bit, if there were enough pairs to rule out luck.
  | changes_only_keys
  | changes_hash_of_small_keys
  | changes_hash

internal fn InputBit.effect(self) -> Effect {
  if @is_dropped { return :dropped }
  if @only_counts_in_small_keys { return :changes_hash_of_small_keys }
  if @flips.any(count => count > 0) { :changes_hash } else { :changes_only_keys }
}

// Why nothing can be said of an input bit's bias.
pub type Unjudged = never_changed_key | too_few_keys | too_few_hashes

internal fn InputBit.why_unjudged(self) -> Unjudged? {
  match @effect() {
    :dropped => :never_changed_key
    // Such a bit is weak, however few its pairs.
    :changes_hash_of_small_keys => none
    :changes_only_keys | :changes_hash => {
      if @has_enough_pairs() { return none }
      if baseline.can_show_bias(@pairs) { :too_few_hashes } else { :too_few_keys }
    }
  }
}

// Whether this bit flips a bit of the hash too seldom or too often.
pub fn InputBit.is_biased(self, hash_bit: Int) -> Bool {
  require 0 <= hash_bit < @flips.size

  baseline.is_biased(@flips[hash_bit], @pairs, @independent_pairs)
}

// Returns two keys that differ in this bit, and do to a hash bit what most of the pairs did.
pub fn InputBit.typical_pair(self, hash_bit: Int) -> Pair<K>? {
  require 0 <= hash_bit < @flips.size
  claim if @pairs > 0 { result is not none }

  usually_flips = @flips[hash_bit] > @pairs / 2
  @examples.first_where(pair => has_bit(flipped_bits(pair), hash_bit) == usually_flips)
}

// Whether the resting key keeps its hash when a bit of the field at `at` is flipped, or can't have
// that bit flipped.
pub spec fn is_idle_at_rest<K: Key + Copy + Owned>(
  at: Int,
  bit: Int,
  fields: [Field],
  build: pure fn([Int]) -> K,
  hash: pure fn(K) -> u64,
) -> Bool {
  resting = resting_row(fields)
  0 <= at < fields.size
    and 0 <= bit < fields[at].width.bits
    and if fields[at].flip(resting[at], bit) is some(flipped) {
      hash(build(resting)) == hash(build(resting[..at] + [flipped] + resting[at + 1..]))
    }
}

// Whether this bit is only called ignored if the resting key agrees.
spec fn InputBit.is_fairly_judged(
  self,
  fields: [Field],
  build: pure fn([Int]) -> K,
  hash: pure fn(K) -> u64,
) -> Bool {
  if @is_ignored() {
    any at in 0..fields.size {
      fields[at].name == @field and is_idle_at_rest(at, @bit, fields, build, hash)
    }
  }
}

spec fn InputBit.is_measured_with(self, hash: pure fn(K) -> u64, hash_bits: HashBits) -> Bool {
  @flips.size == hash_bits and every pair in @examples { pair.is_hashed_by(hash) }
}

pub fn measure_mixing<K: Key + Copy + Owned>(
  setup: Setup<K>,
  build: pure fn([Int]) -> K,
  hash: pure fn(K) -> u64,
) -> List<InputBit<K>> {
  claim if keys.always_fits(hash, setup.hash_bits) { succeeds }
  claim if succeeds {
    every input in result { input.is_measured_with(hash, setup.hash_bits) }
  }

  claim if succeeds {
    every input in result { input.is_fairly_judged(setup.fields, build, hash) }
  }

  var rng = random.new(setup.seed), results = List<InputBit<K>>()
  for at, field in setup.fields {
    invariant every input in results { input.is_measured_with(hash, setup.hash_bits) }
    invariant every input in results { input.is_fairly_judged(setup.fields, build, hash) }

    for bit in 0..field.width.bits {
      invariant every input in results { input.is_measured_with(hash, setup.hash_bits) }
      invariant every input in results { input.is_fairly_judged(setup.fields, build, hash) }

      if not can_flip(field, bit) { continue }
      results.push(measure_bit(at, bit, setup, build, hash, edit rng))
    }
  }

  results
}

fn measure_bit<K: Key + Copy + Owned>(
  at: Int,
  bit: Int,
  setup: Setup<K>,
  build: pure fn([Int]) -> K,
  hash: pure fn(K) -> u64,
  edit rng: random.Rng,
) -> InputBit<K> {
  require 0 <= at < setup.fields.size and 0 <= bit < setup.fields[at].width.bits
  claim if keys.always_fits(hash, setup.hash_bits) { succeeds }
  claim if succeeds { result.is_fairly_judged(setup.fields, build, hash) }
  claim if succeeds { result.is_measured_with(hash, setup.hash_bits) }

  field = setup.fields[at]
  var candidates = List<(K, K)>(), has_changed_key = false
  for _ in 0..setup.trials {
    (before, after) = flipped_keys(at, bit, setup.fields, build, 64, edit rng) else break
    has_changed_key = has_changed_key or before != after
    if setup.is_pair(before, after) { candidates.push((before, after)) }
  }

  var pairs = keys.disjoint_pairs(candidates, hash, setup.hash_bits)
  input = summarize(field.name, bit, pairs, setup.hash_bits)

  // If the random keys show no change to the hash, or none to the key, small keys get a say.
  if input.is_ignored() and flip_in_small_keys(at, bit, setup, build, hash) is some(change) {
    pairs.push(change)
    with_change = summarize(field.name, bit, pairs, setup.hash_bits)
    return InputBit { ..with_change, only_counts_in_small_keys: true }
  }

  changes_key = has_changed_key or changes_small_key(at, bit, setup, build)
  InputBit { ..input, is_dropped: not changes_key }
}

// Whether flipping a bit of the field at `at` changes a small key. With a key builder that clamps
// huge values, it changes no others.
fn changes_small_key<K: Key + Copy + Owned>(
  at: Int,
  bit: Int,
  setup: Setup<K>,
  build: pure fn([Int]) -> K,
) -> Bool {
  require 0 <= at < setup.fields.size and 0 <= bit < setup.fields[at].width.bits

  has_changed = search_small_keys(at, bit, setup, build, (before, after, _) => {
    if before != after { some(true) } else { none }
  })

  has_changed else false
}

// Looks for a small key whose hash changes when a bit of the field at `at` is flipped, since a hash
// that saturates on huge values only uses the bit there.
pub fn flip_in_small_keys<K: Key + Copy + Owned>(
  at: Int,
  bit: Int,
  setup: Setup<K>,
  build: pure fn([Int]) -> K,
  hash: pure fn(K) -> u64,
) -> Pair<K>? {
  require 0 <= at < setup.fields.size and 0 <= bit < setup.fields[at].width.bits
  claim if keys.always_fits(hash, setup.hash_bits) { succeeds }
  claim if succeeds and result is some(pair) {
    pair.is_hashed_by(hash) and pair.fits(setup.hash_bits) and not pair.has_same_hash()
  }

  claim if succeeds and result is none { is_idle_at_rest(at, bit, setup.fields, build, hash) }

  search_small_keys(at, bit, setup, build, (before, after, is_resting_key) => {
    // A bit that changes the resting key's hash is never called ignored, even if a key is shared.
    if is_resting_key or setup.is_pair(before, after) {
      keys.told_apart(before, after, hash, setup.hash_bits)
    } else {
      none
    }
  })
}

// Flips a bit of the field at `at` in each small key, until `find` returns something. The small
// keys are the resting key, and then random keys with the fields cut to every width.
fn search_small_keys<K: Key + Copy + Owned, T: Owned, E>(
  at: Int,
  bit: Int,
  setup: Setup<K>,
  build: pure fn([Int]) -> K,
  find: pure fn(before: K, after: K, is_resting_key: Bool) -> T? fails E,
) -> T? fails E {
  require 0 <= at < setup.fields.size and 0 <= bit < setup.fields[at].width.bits

  // The search never gives up without trying the resting key.
  spec resting = resting_row(setup.fields)
  spec finds_none_at_rest = if setup.fields[at].flip(resting[at], bit) is some(flipped) {
    any first: K, second: K {
      first == build(resting)
        and second == build(resting[..at] + [flipped] + resting[at + 1..])
        and find(first, second, true) returns none
    }
  }

  claim if succeeds and result is none { finds_none_at_rest }

  // If the resting key can't flip this bit, a nearby key takes its place.
  field = setup.fields[at]
  flips_at_rest = field.flip(field.values().resting(), bit) is not none

  var rng = random.new(setup.seed)
  for attempt in 0..small_key_count {
    invariant attempt == 0 or finds_none_at_rest

    bits = attempt.ceil_div(small_keys_per_width)
    (before, after) = try flipped_keys(at, bit, setup.fields, build, bits, edit rng)
    if find(before, after, attempt == 0 and flips_at_rest) is some(found) { return found }
  }

  none
}

// Draws two keys that differ in a bit of the field at `at`, with the fields cut to `bits`. Returns
// none if no value of the field can flip that bit.
fn flipped_keys<K: Key + Copy + Owned>(
  at: Int,
  bit: Int,
  fields: [Field],
  build: pure fn([Int]) -> K,
  bits: CutBits,
  edit rng: random.Rng,
) -> (K, K)? {
  require 0 <= at < fields.size and 0 <= bit < fields[at].width.bits

  spec resting = resting_row(fields)

  claim if bits == 0 and fields[at].flip(resting[at], bit) is some(other) {
    result is some((first, second))
      and first == build(resting)
      and second == build(resting[..at] + [other] + resting[at + 1..])
  }

  var row = random_values(fields, edit rng, bits)
  (value, flipped) = try flip_near(fields[at], bit, row[at], bits, edit rng)
  row[at] = value
  before = build(row)
  row[at] = flipped
  (before, build(row))
}

// Names the fields that have several values, but no two that differ in just one bit.
pub fn unflippable_fields(fields: [Field]) -> List<Text> {
  fields
    .filter(field => not field.values().is_constant())
    .filter(field => not field.width.bits.any_below(bit => can_flip(field, bit)))
    .map(field => field.name)
}

fn summarize<K: Key + Copy + Owned>(
  field: Str,
  bit: Int,
  pairs: [Pair<K>],
  hash_bits: HashBits,
) -> InputBit<K> {
  require every pair in pairs { pair.fits(hash_bits) }
  claim result.field == field and result.bit == bit and result.flips.size == hash_bits
  claim if result.is_ignored() {
    every pair in pairs { pair.has_same_hash() }
  }

  claim every pair in result.examples { pairs.has(pair) }

  flips = count_flips(pairs, hash_bits)
  prove every pair in pairs {
    pair.first.hash == pair.second.hash
      or any hash_bit in 0..hash_bits { has_bit(flipped_bits(pair), hash_bit) }
  } by {
    unequal_hashes_flip_a_bit(pair.first.hash, pair.second.hash, hash_bits)
  }

  prove if flips.all(count => count == 0) {
    every hash_bit in 0..hash_bits { not shows(pairs, hash_bit, true) }
  }

  InputBit {
    field,
    bit,
    pairs: pairs.size,
    independent_pairs: count_independent(pairs),
    flips,
    examples: examples_from(pairs),
  }
}

fn flipped_bits<K: Key + Copy + Owned>(pair: Pair<K>) -> u64 { pair.first.hash ^ pair.second.hash }

// A hash that drops part of a key gives many pairs the same two hashes, and so the same flips.
// Counting each as a trial would make luck look like bias. So each different pair of hashes is one
// trial, weighted by its repeats. Hoeffding's bound for those is the bound for this many equal
// ones.
fn count_independent<K: Key + Copy + Owned>(pairs: [Pair<K>]) -> Int {
  if pairs.is_empty() { return 0 }
  var repeats = Map<(u64, u64), F64>(), colliding = 0.0
  repeats.reserve(pairs.size)
  for pair in pairs {
    // Equal hashes flip nothing, however lucky their value, so each such pair counts by itself.
    if pair.has_same_hash() {
      colliding += 1.0
    } else {
      hashes = (min(pair.first.hash, pair.second.hash), max(pair.first.hash, pair.second.hash))
      repeats.get_or_insert(hashes, 0.0) += 1.0
    }
  }

  squares = colliding + repeats.values().sum(weight => weight * weight)
  (F64(pairs.size).powi(2) / squares).to_int_clamped(1, pairs.size)
}

spec fn flips_of<K: Key + Copy + Owned>(pairs: [Pair<K>], hash_bit: Bit) -> Int {
  claim 0 <= result <= pairs.size
  claim (result > 0) == shows(pairs, hash_bit, true)
  claim (result < pairs.size) == shows(pairs, hash_bit, false)

  pairs.count(pair => has_bit(flipped_bits(pair), hash_bit))
}

proof fn unequal_hashes_flip_a_bit(a: u64, b: u64, hash_bits: HashBits) {
  require a < 1 << hash_bits, b < 1 << hash_bits

  spec lowest = (a ^ b).trailing_zeros()

  claim a == b or (lowest < hash_bits and has_bit(a ^ b, lowest))
}

fn count_flips<K: Key + Copy + Owned>(pairs: [Pair<K>], hash_bits: HashBits) -> List<Int> {
  claim result.size == hash_bits
  claim every bit in 0..hash_bits { result[bit] == flips_of(pairs, bit) }

  var flips = [0; 64]
  for at, pair in pairs {
    invariant every bit in 0..64 { 0 <= flips[bit] <= at }
    invariant every bit in 0..64 { flips[bit] == flips_of(pairs[..at], bit) }

    flipped = flipped_bits(pair)
    for hash_bit in 0..64 {
      invariant every bit in 0..64 { 0 <= flips[bit] <= at + Int(bit < hash_bit) }
      invariant every bit in 0..64 {
        flips[bit] == flips_of(pairs[..at], bit) + Int(bit < hash_bit and has_bit(flipped, bit))
      }

      flips[hash_bit] += Int(has_bit(flipped, hash_bit))
    }
  }

  flips[..hash_bits]
}

// Keeps each pair that's the first to flip some hash bit, or the first to leave one alone.
fn examples_from<K: Key + Copy + Owned>(pairs: [Pair<K>]) -> List<Pair<K>> {
  claim every pair in result { pairs.has(pair) }
  claim every bit in 0..64 {
    (if shows(pairs, bit, true) { shows(result, bit, true) })
      and if shows(pairs, bit, false) { shows(result, bit, false) }
  }

  var examples = List<Pair<K>>(), never_flipped = u64.max_value(), always_flipped = u64.max_value()
  for at, pair in pairs {
    invariant every bit in 0..64 {
      if has_bit(never_flipped, bit) {
        not shows(pairs[..at], bit, true)
      } else {
        shows(examples, bit, true)
      }
    }

    invariant every bit in 0..64 {
      if has_bit(always_flipped, bit) {
        not shows(pairs[..at], bit, false)
      } else {
        shows(examples, bit, false)
      }
    }

    flipped = flipped_bits(pair)
    if flipped & never_flipped != 0 or ~flipped & always_flipped != 0 { examples.push(pair) }
    never_flipped &= ~flipped
    always_flipped &= flipped
  }

  examples
}
