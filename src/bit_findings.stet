// The findings about how bits mix.

part of findings

// An ignored input bit would make every hash bit look weak, and a stuck hash bit would do the same
// to every input bit. So those are reported first, and then set aside.
pub fn of_mixing<K: Key + Copy + Owned>(
  inputs: [InputBit<K>],
  hash_bits: Size,
) -> List<Finding<K>> {
  claim every finding in result { has_example(inputs, finding.example) }

  names = Set.of(inputs.map(input => input.field))
  used = inputs.filter(input => input.flips.any(count => count > 0))
  all_bits = List.filled_by(hash_bits, bit => bit)
  stuck = stuck_bits(used, all_bits)
  live = all_bits.filter(bit => not stuck.has(bit))

  var findings = List<Finding<K>>()
  for name in names {
    if of_ignored_bits(name, inputs) is some(finding) { findings.push(finding) }
    if of_weak_input_bits(name, used, live) is some(finding) { findings.push(finding) }
  }

  if of_stuck_hash_bits(used, stuck) is some(finding) { findings.push(finding) }
  if of_weak_hash_bits(used, live) is some(finding) { findings.push(finding) }
  findings
}

spec fn has_example<K: Key + Copy + Owned>(inputs: [InputBit<K>], pair: Pair<K>) -> Bool {
  any input in inputs { input.examples.has(pair) }
}

// Returns the hash bits that never changed, unless luck explains them. They're judged together,
// since a hash that has only a few live bits has too few values to show that any one bit is stuck.
fn stuck_bits<K: Key + Copy + Owned>(inputs: [InputBit<K>], hash_bits: [Int]) -> List<Int> {
  tried = inputs.filter(input => baseline.can_show_bias(input.pairs))
  trials = tried.map(input => input.independent_pairs).max() else return []
  stuck = hash_bits.filter(bit => inputs.all(input => input.flips[bit] == 0))
  if baseline.stuck_bits(stuck.size, trials, hash_bits.size).is_excessive() { stuck } else { [] }
}

fn of_ignored_bits<K: Key + Copy + Owned>(name: Str, inputs: [InputBit<K>]) -> Finding<K>? {
  claim if result is some(finding) { has_example(inputs, finding.example) }

  ignored = inputs.filter(input => input.field == name and input.is_ignored())
  first = try ignored.first()
  bits = ignored.map(input => input.bit)
  Finding {
    flaw: :ignored_bits(name, bits),
    grade: :poor,
    explanation: "Ignored bits: flipping {bits_text(bits)} of {name} never changed the hash.",
    example: first.examples[0],
  }
}

fn of_weak_input_bits<K: Key + Copy + Owned>(
  name: Str,
  inputs: [InputBit<K>],
  hash_bits: [Int],
) -> Finding<K>? {
  claim if result is some(finding) { has_example(inputs, finding.example) }

  weak = inputs.filter(input => input.field == name and hash_bits.any(bit => input.is_biased(bit)))
  (evidence, example) = try worst_bias(weak, hash_bits)
  bits = weak.map(input => input.bit)
  explanation = "Weak input: {bits_text(bits)} of {name}. {evidence}"
  Finding { flaw: :weak_input_bits(name, bits), grade: :fair, explanation, example }
}

fn of_stuck_hash_bits<K: Key + Copy + Owned>(inputs: [InputBit<K>], stuck: [Int]) -> Finding<K>? {
  claim if result is some(finding) { has_example(inputs, finding.example) }

  hash_bit = try stuck.first()
  input = try inputs.first()
  example = input.typical_pair(hash_bit) else panic("a bit that changes the hash has examples")
  explanation = "Stuck output: hash {bits_text(stuck)} never changed. "
    + "If the hash is meant to be narrower, set hash_bits."

  Finding { flaw: :stuck_hash_bits(stuck), grade: :fair, explanation, example }
}

fn of_weak_hash_bits<K: Key + Copy + Owned>(
  inputs: [InputBit<K>],
  hash_bits: [Int],
) -> Finding<K>? {
  claim if result is some(finding) { has_example(inputs, finding.example) }

  weak = hash_bits.filter(bit => 2 * inputs.count(input => input.is_biased(bit)) >= inputs.size)
  (evidence, example) = try worst_bias(inputs, weak)
  explanation = "Weak output: hash {bits_text(weak)}. {evidence}"
  Finding { flaw: :weak_hash_bits(weak), grade: :fair, explanation, example }
}

// Finds the input bit and the hash bit that are furthest from an even chance of a flip. Returns a
// sentence about them and a pair of keys that shows it, or none if there's no bias.
fn worst_bias<K: Key + Copy + Owned>(inputs: [InputBit<K>], hash_bits: [Int]) -> (Text, Pair<K>)? {
  claim if result is some((_, example)) { has_example(inputs, example) }

  var biased = List<(Int, Int)>()
  for at, input in inputs {
    for bit in hash_bits {
      if input.is_biased(bit) { biased.push((at, bit)) }
    }
  }

  (worst, hash_bit) = try biased.max_by(((at, bit)) => (flip_rate(inputs[at], bit) - 0.5).abs())
  input = inputs[worst]
  percent = (100.0 * flip_rate(input, hash_bit)).to_fixed(0)
  evidence = "Bit {input.bit} of {input.field} flips hash bit {hash_bit} in {percent}% of "
    + "{input.pairs.with_commas()} pairs (random: 50%)."

  (evidence, input.typical_pair(hash_bit) else panic("a biased bit has examples"))
}

fn flip_rate<K: Key + Copy + Owned>(input: InputBit<K>, hash_bit: Int) -> F64 {
  F64(input.flips[hash_bit]) / F64(input.pairs)
}
