// The integer fields that a user's keys are built from.

import random
import ./ranges { CutBits, Range }

pub type FieldBits = Int where 1 <= it <= 64

// The values that an integer of some width can hold.
pub data Width { bits: FieldBits, is_signed: Bool } where is_signed or bits < 64

// A field with no range takes every value of its width.
pub data Field { name: Text, width: Width, range: Range? = none }
  where if range is some(values) { width == narrowest_width(values) }

// A report refers to fields by name, so no two can have the same one.
pub type InvalidFields = no_fields | duplicate_name(Text) | empty_range(Text)

InvalidFields is Shown {
  fn text(self) -> Text {
    match self {
      :no_fields => "a key needs at least one field"
      :duplicate_name(name) => "two fields are named {name}"
      :empty_range(name) => "the least value of {name} is above its greatest"
    }
  }
}

// A field that holds 0 to 2^bits - 1. Values are passed as Ints, so describe a u64 as a signed
// field of 64 bits, and convert its value with `u64.wrap`.
pub fn Field.unsigned(name: Str, bits: FieldBits) -> Field {
  require bits < 64

  Field { name, width: Width { bits, is_signed: false } }
}

// A field that holds -2^(bits - 1) to 2^(bits - 1) - 1.
pub fn Field.signed(name: Str, bits: FieldBits) -> Field {
  Field { name, width: Width { bits, is_signed: true } }
}

// A field that holds `least` to `greatest`, with both included.
pub fn Field.between(name: Str, least: Int, greatest: Int) -> Field fails InvalidFields {
  claim fails == (least > greatest)
  claim if succeeds {
    every value: Int { result.values().holds(value) == (least <= value <= greatest) }
  }

  if least > greatest { fail :empty_range(name) }
  range = Range(least, greatest)
  Field { name, width: narrowest_width(range), range }
}

fn narrowest_width(range: Range) -> Width {
  if range.least >= 0 {
    Width { bits: max(range.greatest.bit_width(), 1), is_signed: false }
  } else {
    Width { bits: max(range.greatest, -(range.least + 1)).bit_width() + 1, is_signed: true }
  }
}

pub spec fn Width.holds(self, value: Int) -> Bool {
  if @is_signed { -(1 << (@bits - 1)) <= value < 1 << (@bits - 1) } else { 0 <= value < 1 << @bits }
}

// Whether a row has one value for each field, and each field can hold its value.
pub spec fn fits(row: [Int], fields: [Field]) -> Bool {
  row.size == fields.size and every at in 0..fields.size { fields[at].values().holds(row[at]) }
}

// Reads the low bits of `raw` as a value of this width.
pub fn Width.wrap(self, raw: u64) -> Int {
  claim @holds(result)

  unused = 64 - @bits
  at_top = raw <<% unused
  if @is_signed { Int.wrap(at_top) >> unused } else { Int(at_top >> unused) }
}

pub fn Width.flip(self, value: Int, bit: Int) -> Int {
  require 0 <= bit < @bits
  claim @holds(result)

  @wrap(u64.wrap(value) ^ (1 << bit))
}

pub fn Width.largest(self) -> Int {
  claim result >= 0 and @holds(result) and not @holds(result + 1)

  Int.max_value() >> (if @is_signed { 64 - @bits } else { 63 - @bits })
}

pub fn Width.values(self) -> Range {
  claim every value: Int { result.holds(value) == @holds(value) }

  Range(if @is_signed { -@largest() - 1 } else { 0 }, @largest())
}

pub fn Width.can_hold(self, value: Int) -> Bool {
  claim result == @holds(value)

  @values().can_hold(value)
}

pub fn Field.values(self) -> Range {
  claim every value: Int {
    result.holds(value)
      == if @range is some(range) { range.holds(value) } else { @width.holds(value) }
  }

  @range else @width.values()
}

// Flips a bit of a value, or returns none if that takes it out of the field's range.
pub fn Field.flip(self, value: Int, bit: Int) -> Int? {
  require 0 <= bit < @width.bits
  claim if result is some(flipped) { @values().holds(flipped) }

  flipped = @width.flip(value, bit)
  if @values().can_hold(flipped) { flipped } else { none }
}

// Draws a value, with the field cut to at most `bits`.
fn Field.draw(self, bits: CutBits, edit rng: random.Rng) -> Int {
  claim @values().holds(result)
  claim if bits == 0 { result == @values().resting() }

  // This gives a width the same value as the last line would, but sooner.
  if @range is none and bits > 0 {
    return Width { bits: min(@width.bits, bits), is_signed: @width.is_signed }.wrap(rng.next())
  }

  @values().cut(bits).draw(edit rng)
}

// The row of the resting key.
pub fn resting_row(fields: [Field]) -> List<Int> {
  claim fits(result, fields)

  fields.map(field => field.values().resting())
}

// Draws a value for each field, cut to at most `bits`.
pub fn random_values(fields: [Field], edit rng: random.Rng, bits: CutBits = 64) -> List<Int> {
  claim fits(result, fields)
  claim if bits == 0 { result == resting_row(fields) }

  fields.map(field => field.draw(bits, edit rng))
}

// Returns a row with new values at two positions.
pub fn with_values(take row: List<Int>, left: Int, right: Int, values: (Int, Int)) -> List<Int> {
  require 0 <= left < row.size and 0 <= right < row.size

  row[left] = values.0
  row[right] = values.1
  row
}

pub fn validate(fields: [Field]) fails InvalidFields {
  claim fails == (fields.is_empty() or not fields.all_distinct(field => field.name))

  if fields.is_empty() { fail :no_fields }
  var names = Set<Text>()
  for field in fields {
    if not names.add(field.name) { fail :duplicate_name(field.name) }
  }
}

pub fn position_of(fields: [Field], name: Str) -> Int {
  require any field in fields { field.name == name }
  claim 0 <= result < fields.size

  fields.find_where(field => field.name == name) else panic("the name came from these fields")
}

// Lists the positions of every two fields, with the earlier one first.
pub fn field_pairs(fields: [Field]) -> List<(Int, Int)> {
  claim every pair in result { 0 <= pair.0 < pair.1 < fields.size }
  claim every later in 0..fields.size {
    every earlier in 0..later { result.has((earlier, later)) }
  }

  var pairs = List<(Int, Int)>()
  for first in 0..fields.size {
    invariant every earlier in 0..first {
      every later in earlier + 1..fields.size { pairs.has((earlier, later)) }
    }

    for second in first + 1..fields.size { pairs.push((first, second)) }
  }

  pairs
}
