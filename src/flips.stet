// Finds the values of a field that stay in its range when a bit is flipped. There may be just two
// among billions, as there are for bit 32 of 0 to 2^32, so drawing until one turns up won't do.

import random
import ./fields { Field, Width }
import ./ranges { CutBits, Range }

// Whether two of a field's values differ in just this bit.
pub fn can_flip(field: Field, bit: Int) -> Bool {
  require 0 <= bit < field.width.bits

  pairs_in(field, bit) is not none
}

// Returns a value of the field with what flipping a bit makes of it, or none if no value can flip
// it. The value is `start` if that can, and is otherwise drawn from the 2^bits nearest pairs.
pub fn flip_near(
  field: Field,
  bit: Int,
  start: Int,
  bits: CutBits,
  edit rng: random.Rng,
) -> (Int, Int)? {
  require 0 <= bit < field.width.bits and field.values().can_hold(start)
  claim if result is some((value, flipped)) {
    field.values().holds(value) and field.values().holds(flipped)
  }

  claim if field.flip(start, bit) is some(flipped) { result == (start, flipped) }

  if field.flip(start, bit) is some(flipped) { return (start, flipped) }

  pairs = try pairs_in(field, bit)
  pair = pairs.cut(bits, pair_of(start, field.width, bit)).draw(edit rng)
  upper = try field.flip(lower_of(pair, field.width, bit), bit)
  (try field.flip(upper, bit), upper)
}

// Returns the numbers of the pairs that have both values in the field's range.
fn pairs_in(field: Field, bit: Int) -> Range? {
  require 0 <= bit < field.width.bits

  // Values come in runs of 2^bit, which take turns to be the lower and the upper of their pairs.
  // So an end of the range may be in a run whose partners are all outside it.
  (values, width) = (field.values(), field.width)
  var first = i128(pair_of(values.least, width, bit))
  var last = i128(pair_of(values.greatest, width, bit))
  run = i128(1) << bit
  if width.flip(values.least, bit) < values.least { first += run - first % run }
  if width.flip(values.greatest, bit) > values.greatest { last -= last % run + 1 }
  if first <= last { Range(Int(first), Int(last)) } else { none }
}

// A width's values make pairs that differ in just one bit. This numbers those from 0, in order.
fn pair_of(value: Int, width: Width, bit: Int) -> Int {
  require 0 <= bit < 64
  claim result >= 0

  offset = u64.wrap(value -% width.values().least)
  below = (u64(1) << bit) - 1
  Int(((offset >> 1) & ~below) | (offset & below))
}

// Returns the lower value of a numbered pair.
fn lower_of(pair: Int, width: Width, bit: Int) -> Int {
  require 0 <= bit < 64

  (number, below) = (u64.wrap(pair), (u64(1) << bit) - 1)
  width.values().least +% Int.wrap(((number & ~below) <<% 1) | (number & below))
}
