// Looks for ways to change a key that leave its hash the same. It tries each plain pattern that the
// fields can follow, and then looks for multipliers.

import random
import ./fields { Field, field_pairs }
import ./keys
import ./multipliers { try_multipliers }
import ./patterns {
  Pattern, PatternResult, PlacedPattern, can_negate, change_of, try_field, try_pattern,
}
import ./setup { Setup }

// Whether these patterns change each field, and swap every two.
pub spec fn covers(patterns: [Pattern], fields: [Field]) -> Bool {
  every later in 0..fields.size {
    patterns.has(:changed(fields[later].name)) and every earlier in 0..later {
      patterns.has(:swapped(fields[earlier].name, fields[later].name))
    }
  }
}

pub fn try_patterns<K: Key + Copy + Owned>(
  setup: Setup<K>,
  build: pure fn([Int]) -> K,
  hash: pure fn(K) -> u64,
) -> List<PatternResult<K>> {
  claim if keys.always_fits(hash, setup.hash_bits) { succeeds }
  claim if succeeds { covers(result.map(one => one.pattern), setup.fields) }
  claim if succeeds {
    every one in result {
      if one.example is some(pair) { pair.is_hashed_by(hash) }
    }
  }

  var rng = random.new(setup.seed), results = List<PatternResult<K>>()
  wanted = patterns_for(setup.fields)
  for at, placed in wanted {
    invariant results.map(one => one.pattern) == wanted[..at].map(done => done.pattern)

    results.push(match placed.pattern {
      :changed(_) => try_field(placed, setup, build, hash, edit rng)
      :swapped(_, _) => try_swap(placed, setup, build, hash, edit rng)
      else => try_pattern(placed, setup.trials, setup, build, hash, edit rng)
    })
  }

  results + try_multipliers(results, setup, build, hash, edit rng)
}

// An ignored order has to be reported, even if only shared keys can show it. So if the other keys
// leave a swap unsettled, it's tried again with none left out.
fn try_swap<K: Key + Copy + Owned>(
  placed: PlacedPattern,
  setup: Setup<K>,
  build: pure fn([Int]) -> K,
  hash: pure fn(K) -> u64,
  edit rng: random.Rng,
) -> PatternResult<K> {
  require placed.applies_to(setup.fields)
  claim if keys.always_fits(hash, setup.hash_bits) { succeeds }
  claim if succeeds { result.pattern == placed.pattern }
  claim if succeeds and result.example is some(pair) { pair.is_hashed_by(hash) }

  first_try = try_pattern(placed, setup.trials, setup, build, hash, edit rng)
  if setup.shared_keys.is_empty() or not first_try.is_unsettled() { return first_try }

  with_every_key = Setup { ..setup, shared_keys: Set() }
  retry = try_pattern(placed, setup.trials, with_every_key, build, hash, edit rng)
  if retry.always_collides() and retry.collisions.is_excessive() { retry } else { first_try }
}

fn patterns_for(fields: [Field]) -> List<PlacedPattern> {
  claim every placed in result { placed.applies_to(fields) }
  claim covers(result.map(placed => placed.pattern), fields)

  var all = List.filled_by(fields.size, at => change_of(at, fields))
  pairs = field_pairs(fields)
  for at, (left, right) in pairs {
    invariant every done in pairs[..at] {
      any placed in all {
        placed.pattern == :swapped(fields[done.0].name, fields[done.1].name)
      }
    }

    a = fields[left].name
    b = fields[right].name
    var patterns: List<Pattern> = [
      :swapped(a, b),
      :repeated(a, b),
      :same_sum(a, b),
      :same_difference(a, b),
    ]
    if can_negate(fields[left], fields[right]) { patterns.push(:negated(a, b)) }

    all.append(patterns.map(pattern => PlacedPattern { pattern, left, right }))
  }

  all
}
