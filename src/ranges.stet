// The values that a field can take, and the ways to count and draw them.

import random

// How many bits a range is cut to. At 0, one value is left.
pub type CutBits = Int where 0 <= it <= 64

// The integers from least to greatest, with both included.
pub type Range { pub readonly least: Int, pub readonly greatest: Int } where least <= greatest

pub fn Range.new(least: Int, greatest: Int) -> Range {
  require least <= greatest

  Range { least, greatest }
}

pub spec fn Range.holds(self, value: Int) -> Bool { @least <= value <= @greatest }

pub spec fn Range.includes(self, other: Range) -> Bool {
  @least <= other.least and other.greatest <= @greatest
}

pub fn Range.can_hold(self, value: Int) -> Bool { @least <= value <= @greatest }

pub fn Range.is_constant(self) -> Bool { @least == @greatest }

// The value nearest 0.
pub fn Range.resting(self) -> Int {
  claim @holds(result)
  claim every value: Int {
    if @holds(value) { min(value, 0) <= result <= max(value, 0) }
  }

  Int(0).clamp(@least, @greatest)
}

// One less than the number of values.
pub fn Range.span(self) -> u64 {
  claim result == @greatest - @least

  u64(i128(@greatest) - @least)
}

// The fewest bits that this can be cut to without losing a value.
pub fn Range.span_bits(self) -> CutBits { @span().bit_width() }

// The largest Int that two values can differ by.
pub fn Range.longest_step(self) -> Int { Int(min(@span(), u64(Int.max_value()))) }

// How far the values reach from the resting one. It counts one less below, so that it fits an Int,
// and so that a width's radius is its largest value.
pub fn Range.radius(self) -> Int {
  claim 0 <= result <= @greatest - @least

  Int(max(i128(@greatest) - @resting(), i128(@resting()) - @least - 1))
}

// The values that both ranges hold, if there are any.
pub fn Range.overlap(self, other: Range) -> Range? {
  least = max(@least, other.least)
  greatest = min(@greatest, other.greatest)
  if least <= greatest { Range { least, greatest } } else { none }
}

// Returns the 2^bits values nearest to `center`, or all of them if there are no more than that.
pub fn Range.cut(self, bits: CutBits, center: Int = 0) -> Range {
  claim @includes(result)
  claim if bits == 0 {
    result.is_constant() and result.least == center.clamp(@least, @greatest)
  }

  count = i128(1) << bits
  if count > @span() { return self }
  least = (center - count / 2).clamp(@least, @greatest - count + 1)
  Range { least: Int(least), greatest: Int(least + count - 1) }
}

// Counts outward from the resting value in steps, below before above, as 0, -1, 1, -2. When one end
// runs out it goes on at the other, and returns none once both have.
pub fn Range.nth(self, position: Size, step: Int = 1) -> Int? {
  require step >= 1
  claim if result is some(value) { @holds(value) }

  resting = @resting()
  below = Range(@least, resting).span()
  above = Range(resting, @greatest).span()
  on_each_side = i128(min(below, above) / u64(step))
  (steps, goes_below) = if position <= 2 * on_each_side {
    (position.ceil_div(2), position % 2 == 1)
  } else {
    (position - Int(on_each_side), below > above)
  }

  distance = i128(steps) * step
  value = if goes_below { resting - distance } else { resting + distance }
  if @least <= value <= @greatest { Int(value) } else { none }
}

// Draws a value, each as likely as the next.
pub fn Range.draw(self, edit rng: random.Rng) -> Int {
  claim @holds(result)

  if @is_constant() { return @least }

  // More than half of the tries succeed, so all of them fail less than once in 2^64 draws.
  span = @span()
  mask = u64.max_value() >> span.leading_zeros()
  for _ in 0..64 {
    offset = (rng.next() -% u64.wrap(@least)) & mask
    if offset <= span { return Int(i128(@least) + offset) }
  }

  @least
}

// Draws a value, and another that's greater by `step`.
pub fn Range.values_apart(self, step: Int, edit rng: random.Rng) -> (Int, Int) {
  require 1 <= step and 2 * i128(step) - 1 <= @span()
  claim @holds(result.0) and @holds(result.1) and result.1 == result.0 + step

  value = @draw(edit rng)
  if value <= @greatest - step { (value, value + step) } else { (value - step, value) }
}

// Returns the value nearest to `start` that has room for a step, and where that step ends.
pub fn Range.step_near(self, start: Int, step: Int) -> (Int, Int) {
  require -@longest_step() <= step <= @longest_step()
  claim @holds(result.0) and @holds(result.1) and result.1 == result.0 + step

  value = start.clamp(@least - min(step, 0), @greatest - max(step, 0))
  (value, value + step)
}
