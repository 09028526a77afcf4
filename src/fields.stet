// The integer fields that a user's keys are built from.

import random

pub type FieldBits = Int where 1 <= it <= 64

// The values that an integer of some width can hold.
pub data Width { bits: FieldBits, is_signed: Bool } where is_signed or bits < 64

pub data Field { name: Text, width: Width }

// A report refers to fields by name, so no two can have the same one.
pub type InvalidFields = no_fields | duplicate_name(Text)

InvalidFields is Shown {
  fn text(self) -> Text {
    match self {
      :no_fields => "a key needs at least one field"
      :duplicate_name(name) => "two fields are named {name}"
    }
  }
}

// A field that holds 0 to 2^bits - 1. Values are passed as Ints, so describe a u64 as a signed
// field of 64 bits, and convert its value with `u64.wrap`.
pub fn Field.unsigned(name: Str, bits: FieldBits) -> Field {
  require bits < 64

  Field { name, width: Width { bits, is_signed: false } }
}

// A field that holds -2^(bits - 1) to 2^(bits - 1) - 1.
pub fn Field.signed(name: Str, bits: FieldBits) -> Field {
  Field { name, width: Width { bits, is_signed: true } }
}

pub spec fn Width.holds(self, value: Int) -> Bool {
  if @is_signed { -(1 << (@bits - 1)) <= value < 1 << (@bits - 1) } else { 0 <= value < 1 << @bits }
}

// Whether a row has one value for each field, and each field can hold its value.
pub spec fn fits(row: [Int], fields: [Field]) -> Bool {
  row.size == fields.size and every at in 0..fields.size { fields[at].width.holds(row[at]) }
}

// Reads the low bits of `raw` as a value of this width.
pub fn Width.wrap(self, raw: u64) -> Int {
  claim @holds(result)

  unused = 64 - @bits
  at_top = raw <<% unused
  if @is_signed { Int.wrap(at_top) >> unused } else { Int(at_top >> unused) }
}

pub fn Width.flip(self, value: Int, bit: Int) -> Int {
  require 0 <= bit < @bits
  claim @holds(result)

  @wrap(u64.wrap(value) ^ (1 << bit))
}

pub fn Width.can_hold(self, value: Int) -> Bool {
  claim result == @holds(value)

  @smallest() <= value <= @largest()
}

// The largest Int that two values can differ by.
pub fn Width.longest_step(self) -> Int { Int.max_value() >> max(63 - @bits, 0) }

fn Width.smallest(self) -> Int {
  if @is_signed { -@largest() - 1 } else { 0 }
}

pub fn Width.largest(self) -> Int {
  claim result >= 0 and @holds(result) and not @holds(result + 1)

  Int.max_value() >> (63 - @magnitude_bits())
}

// Returns this width, cut to at most `bits`.
pub fn Width.at_most(self, bits: FieldBits) -> Width {
  claim every value: Int {
    if result.holds(value) { @holds(value) }
  }

  Width { bits: min(@bits, bits), is_signed: @is_signed }
}

fn Width.magnitude_bits(self) -> Int {
  if @is_signed { @bits - 1 } else { @bits }
}

// Counts outward from 0 in steps, as 0, 1, 2 or as 0, -1, 1, -2. Returns none once that no longer
// fits.
pub fn Width.nth(self, position: Size, step: Int = 1) -> Int? {
  require step >= 1
  claim if result is some(value) { @holds(value) }

  steps = if not @is_signed {
    position
  } else if position % 2 == 0 {
    position / 2
  } else {
    -(position + 1) / 2
  }

  value = try steps.checked_mul(step)
  if -@largest() - 1 <= value <= @largest() { value } else { none }
}

// Draws a value that both widths hold.
pub fn shared_value(a: Width, b: Width, edit rng: random.Rng) -> Int {
  claim a.holds(result) and b.holds(result)

  is_signed = a.is_signed and b.is_signed
  bits = if is_signed { min(a.bits, b.bits) } else { min(a.magnitude_bits(), b.magnitude_bits()) }
  if bits == 0 { 0 } else { Width { bits, is_signed }.wrap(rng.next()) }
}

// Draws a value, and another that's greater by `step`.
pub fn Width.values_apart(self, step: Int, edit rng: random.Rng) -> (Int, Int) {
  require 1 <= step <= @largest() / 2 + 1
  claim @holds(result.0) and @holds(result.1) and result.1 == result.0 + step

  value = @wrap(rng.next())
  if value <= @largest() - step { (value, value + step) } else { (value - step, value) }
}

// Returns the value nearest to `start` that has room for a step, and where that step ends.
pub fn Width.step_near(self, start: Int, step: Int) -> (Int, Int) {
  require -@longest_step() <= step <= @longest_step()
  claim @holds(result.0) and @holds(result.1) and result.1 == result.0 + step

  value = start.clamp(@smallest() - min(step, 0), @largest() - max(step, 0))
  (value, value + step)
}

// Draws a value for each field, cut to at most `bits`.
pub fn random_values(fields: [Field], edit rng: random.Rng, bits: FieldBits = 64) -> List<Int> {
  claim fits(result, fields)

  fields.map(field => field.width.at_most(bits).wrap(rng.next()))
}

// Returns a row with new values at two positions.
pub fn with_values(take row: List<Int>, left: Int, right: Int, values: (Int, Int)) -> List<Int> {
  require 0 <= left < row.size and 0 <= right < row.size

  row[left] = values.0
  row[right] = values.1
  row
}

pub fn validate(fields: [Field]) fails InvalidFields {
  claim fails == (fields.is_empty() or not fields.all_distinct(field => field.name))

  if fields.is_empty() { fail :no_fields }
  var names = Set<Text>()
  for field in fields {
    if not names.add(field.name) { fail :duplicate_name(field.name) }
  }
}

pub fn position_of(fields: [Field], name: Str) -> Int {
  require any field in fields { field.name == name }
  claim 0 <= result < fields.size

  fields.find_where(field => field.name == name) else panic("the name came from these fields")
}

// Lists the positions of every two fields, with the earlier one first.
pub fn field_pairs(fields: [Field]) -> List<(Int, Int)> {
  claim every pair in result { 0 <= pair.0 < pair.1 < fields.size }
  claim every later in 0..fields.size {
    every earlier in 0..later { result.has((earlier, later)) }
  }

  var pairs = List<(Int, Int)>()
  for first in 0..fields.size {
    invariant every earlier in 0..first {
      every later in earlier + 1..fields.size { pairs.has((earlier, later)) }
    }

    for second in first + 1..fields.size { pairs.push((first, second)) }
  }

  pairs
}
