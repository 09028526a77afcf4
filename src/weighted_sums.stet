// Finds values of two fields, a and b, that have the same k * a + b.

import random
import ./fields { FieldBits }
import ./ranges { Range }

pub const largest_factor = 1024

pub type Factor = Int where -largest_factor <= it <= largest_factor

// Whether a can take a step, and b has two values that are k apart to make up for it.
pub inline fn can_offset(k: Factor, a: Range, b: Range) -> Bool {
  not a.is_constant() and 2 <= k.abs() <= reach_of(b)
}

// The largest k that a step between two of these values can make up for.
pub fn reach_of(values: Range) -> Int { min(values.longest_step(), largest_factor) }

// Draws two values of (a, b) with the same k * a + b. The first is `start` if the fields have room,
// and the step to the second is no longer than `bits` allows, or else 1.
pub fn offsetting_values(
  k: Factor,
  start: (Int, Int),
  a: Range,
  b: Range,
  bits: FieldBits,
  edit rng: random.Rng,
) -> ((Int, Int), (Int, Int)) {
  require can_offset(k, a, b)

  spec before = result.0
  spec after = result.1

  claim a.holds(before.0) and a.holds(after.0) and b.holds(before.1) and b.holds(after.1)
  claim before != after and k * before.0 + before.1 == k * after.0 + after.1

  longest = min(a.cut(bits).radius(), b.cut(bits).radius() / k.abs())
  var step = 1 + rng.below(longest / 2 + 1)
  if rng.chance(0.5) { step = -step }
  if (a.step_near(start.0, step).0, b.step_near(start.1, -k * step).0) != start { step = -step }

  (a_before, a_after) = a.step_near(start.0, step)
  (b_before, b_after) = b.step_near(start.1, -k * step)
  ((a_before, b_before), (a_after, b_after))
}
