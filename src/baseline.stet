// What random placement would give, and how unlikely it is to do as badly as a hash did.

// A report makes tens of thousands of comparisons. With a level this low, a random hash is blamed
// in fewer than one report in ten thousand.
pub const false_alarm_chance = 1e-9

// With enough keys a tiny excess is no accident either, but nobody would feel it.
const excessive_ratio = 1.5
const excessive_bias = 0.1

// A number that's better when it's smaller, beside its average under random placement. `chance`
// estimates, from above, how often random placement gives at least the observed number.
pub data Measure { observed: F64, expected: F64, chance: F64 }

// Whether the number is well above random placement's, by more than luck explains.
pub fn Measure.is_excessive(self) -> Bool {
  @chance < false_alarm_chance and @observed >= excessive_ratio * @expected
}

// Allows for this being the worst of several numbers, any of which could have been unlucky.
pub fn Measure.as_worst_of(self, count: Int) -> Measure {
  if count <= 1 or @chance == 1.0 { return self }
  Measure { ..self, chance: min(1.0, @chance * F64(count)) }
}

// Measures a count of independent events, by the Chernoff bound.
pub fn event_count(count: Int, expected: F64) -> Measure {
  claim if count == 0 { not result.is_excessive() }

  observed = F64(count)
  chance = if count == 0 or observed <= expected {
    1.0
  } else {
    (observed - expected - observed * (observed / expected).ln()).exp()
  }

  Measure { observed, expected, chance }
}

// Measures how many of some independent tries succeeded, each with a chance of 1 in 2^bits. The
// bound is closer than event_count's, since it also weighs how few tries failed.
fn success_count(count: Int, tries: Int, bits: Int) -> Measure {
  observed = F64(count)
  expected = F64(tries) / 2.0.powi(bits)
  if count == 0 or observed <= expected { return Measure { observed, expected, chance: 1.0 } }

  failed = F64(tries) - observed
  var exponent = observed * (expected / observed).ln()
  if count < tries { exponent += failed * ((F64(tries) - expected) / failed).ln() }
  Measure { observed, expected, chance: exponent.exp() }
}

// Whether a bit flipped in a share of the pairs that's too far from half, by Hoeffding's bound. The
// pairs are worth as much as `trials` independent ones.
pub fn is_biased(flips: Int, pairs: Int, trials: Int) -> Bool {
  if pairs == 0 { return false }

  // Dividing last keeps a share of exactly 40% from rounding to just under the limit.
  bias = (F64(flips) - F64(pairs) / 2.0).abs() / F64(pairs)
  bias >= excessive_bias and 2.0 * (-2.0 * F64(trials) * bias * bias).exp() < false_alarm_chance
}

// Whether this many independent trials are enough for the plainest bias to show.
pub fn can_show_bias(trials: Int) -> Bool { is_biased(0, trials, trials) }

// Measures how many of a hash's bits stayed the same in each of some independent pairs of keys.
pub fn stuck_bits(count: Int, trials: Int, hash_bits: Int) -> Measure {
  success_count(count, hash_bits, trials)
}

// Measures how many of some independent pairs of keys had the same hash.
pub fn colliding_pairs(count: Int, pairs: Int, hash_bits: Int) -> Measure {
  success_count(count, pairs, hash_bits)
}

// Measures how many keys landed in a place that an earlier key had taken. Those events aren't
// independent, but their count is distributed like a count of independent ones (Vatutin and
// Mikhailov, 1982).
pub fn collisions(count: Int, keys: Int, places: F64) -> Measure {
  claim result.observed == F64(count)
  claim if count == 0 { not result.is_excessive() }

  // The closed form, keys - places * (1 - (1 - 1/places)^keys), cancels to 0 for 2^64 places.
  var expected = 0.0, share_taken = 0.0
  for _ in 0..keys {
    expected += share_taken
    share_taken += (1.0 - share_taken) / places
  }

  event_count(count, expected)
}

// Measures the number of keys in the fullest bucket.
pub fn fullest_bucket(count: Int, keys: Int, buckets: Int) -> Measure {
  claim if count <= 1 { not result.is_excessive() }

  one_bucket = event_count(count, F64(keys) / F64(buckets))
  Measure {
    observed: F64(count),
    expected: expected_fullest(keys, F64(buckets)),
    chance: if count <= 1 { 1.0 } else { min(1.0, F64(buckets) * one_bucket.chance) },
  }
}

// Adds up, for each count, the chance that some bucket holds at least that many. It treats the
// buckets as independent, which they nearly are.
fn expected_fullest(keys: Int, buckets: F64) -> F64 {
  // Item 0 is the chance that a bucket holds exactly one key, item 1 two keys, and so on.
  var holds_exactly = List<F64>(), chance = none_happens(1.0 / buckets, F64(keys))
  for count in 0..keys {
    chance *= F64(keys - count) / (F64(count + 1) * (buckets - 1.0))
    holds_exactly.push(chance)
    if chance * buckets < 1e-4 { break }
  }

  // Taking the likelier counts away from 1 would round off the rare ones, which a large table has.
  var holds_at_least = 0.0, expected = 0.0
  for at, exactly in reverse holds_exactly {
    holds_at_least += exactly
    expected += if at == 0 { 1.0 } else { 1.0 - none_happens(holds_at_least, buckets) }
  }

  expected
}

// The chance that none of some independent events happens, which is (1 - each_chance)^events.
fn none_happens(each_chance: F64, events: F64) -> F64 { (events * (-each_chance).log1p()).exp() }

// Measures the mean probes to find a key in a chained table, from the number of pairs of keys that
// share a bucket. That number's variance is below its mean, which gives Chebyshev's bound.
pub fn chained_probes(pairs: F64, keys: Size, buckets: Int) -> Measure {
  claim if pairs == 0.0 { not result.is_excessive() }

  expected_pairs = F64(keys) * F64(keys - 1) / (2.0 * F64(buckets))
  excess = pairs - expected_pairs
  chance = if pairs == 0.0 or excess <= 0.0 {
    1.0
  } else {
    min(1.0, expected_pairs / (excess * excess))
  }

  mean_probes(pairs, expected_pairs, keys, chance)
}

// Measures the mean probes to find a key by linear probing, from the total distance that the keys
// were pushed past their own buckets.
pub fn linear_probes(displacement: i128, keys: Int, buckets: Int) -> Measure {
  claim if displacement == 0 { not result.is_excessive() }

  expected = expected_displacement(keys, F64(buckets))
  chance = if displacement == 0 {
    1.0
  } else {
    displacement_chance(F64(displacement) - expected, F64(keys), F64(keys) / F64(buckets))
  }

  mean_probes(F64(displacement), expected, keys, chance)
}

// Every key takes one probe, and its share of the extra ones.
fn mean_probes(extra: F64, expected_extra: F64, keys: Int, chance: F64) -> Measure {
  if keys == 0 { return Measure { observed: 0.0, expected: 0.0, chance } }
  Measure { observed: 1.0 + extra / F64(keys), expected: 1.0 + expected_extra / F64(keys), chance }
}

// Knuth's exact formula (The Art of Computer Programming, 6.4, Theorem K).
fn expected_displacement(keys: Int, buckets: F64) -> F64 {
  var term = 1.0, total = 0.0
  for step in 1..keys {
    term *= F64(keys - step) / buckets
    total += term
    if term < F64.epsilon() { break }
  }

  F64(keys) * total / 2.0
}

// A small excess is close to normal (Flajolet, Poblete and Viola, 1998). A large one is likelier
// than that suggests, since one long run of full buckets can supply all of it. This blends the two
// tails. It's an approximation, which the tests compare with exact chances.
fn displacement_chance(excess: F64, keys: F64, load: F64) -> F64 {
  if excess <= 0.0 { return 1.0 }
  free = 1.0 - load
  variance =
    keys * load * (6.0 - 6.0 * load + 4.0 * load.powi(2) - load.powi(3)) / (12.0 * free.powi(4))
  normal_exponent = excess * excess / (2.0 * variance)

  // Each key that a run gains makes it less likely by a factor of e^run_decay.
  run_decay = -load.ln() - free
  long_run_exponent = (8.0 / 3.0 * (2.0 * run_decay).pow(1.5) * excess).sqrt()
  (-1.0 / (1.0 / normal_exponent + 1.0 / long_run_exponent)).exp()
}
