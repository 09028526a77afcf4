// Hashes for the tests to examine.

import keyspread { Field, Options, Report, Width }

pub const xy: List<Field> = [Field.signed("x", 32), Field.signed("y", 32)]

pub fn fields_of(widths: [Width]) -> List<Field> {
  List.filled_by(widths.size, at => Field { name: "f{at}", width: widths[at] })
}

// Examines a hash whose key is just the list of its fields' values.
pub fn report_on(
  fields: [Field],
  hash: pure fn([Int]) -> u64,
  options: Options = Options {},
) -> Report<List<Int>> {
  keyspread.examine(fields, values => values.list(), key => hash(key), options)
}

// SplitMix64's finalizer, which passes for random.
pub fn mix(value: u64) -> u64 {
  var state = value +% 0x9e37_79b9_7f4a_7c15
  state = (state ^ (state >> 30)) *% 0xbf58_476d_1ce4_e5b9
  state = (state ^ (state >> 27)) *% 0x94d0_49bb_1331_11eb
  state ^ (state >> 31)
}

pub fn mix_int(value: Int) -> u64 { mix(u64.wrap(value)) }

// A sound hash of any number of fields. Each seed gives a different one.
pub fn sound(values: [Int], seed: u64 = 0) -> u64 {
  var state = mix(seed)
  for value in values { state = mix(state ^ u64.wrap(value)) }
  state
}
