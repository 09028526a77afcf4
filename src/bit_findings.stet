// The findings about how bits mix.

part of findings

// An ignored input bit would make every hash bit look weak, and a stuck hash bit would do the same
// to every input bit. So those are reported first, and then set aside. So is an input bit that only
// counts in small keys. Only the hash bits in `steady` may be called stuck.
fn of_mixing<K: Key + Copy + Owned>(
  inputs: [InputBit<K>],
  hash_bits: Size,
  steady: [Int],
) -> List<Finding<K>> {
  require every input in inputs { input.flips.size == hash_bits }
  claim every finding in result { has_example(inputs, finding.example) }
  claim every finding in result { finding.only_lists_ignored(inputs) }
  claim every finding in result { finding.only_lists_stuck(steady) }

  names = Set.of(inputs.map(input => input.field))
  used = inputs.filter(input => input.effect() is :changes_hash | :changes_hash_of_small_keys)
  widely_used = used.filter(input => input.effect() is :changes_hash)
  all_bits = List.filled_by(hash_bits, bit => bit)
  stuck = stuck_bits(used, all_bits, steady)
  live = all_bits.filter(bit => not stuck.has(bit))

  var findings = List<Finding<K>>()
  for name in names {
    if of_ignored_bits(name, inputs) is some(finding) { findings.push(finding) }
    if of_weak_input_bits(name, used, live) is some(finding) { findings.push(finding) }
  }

  if of_stuck_hash_bits(widely_used, stuck) is some(finding) { findings.push(finding) }
  if of_weak_hash_bits(widely_used, live) is some(finding) { findings.push(finding) }
  findings
}

spec fn has_example<K: Key + Copy + Owned>(inputs: [InputBit<K>], pair: Pair<K>) -> Bool {
  any input in inputs { input.examples.has(pair) }
}

// Whether each bit that the finding lists as ignored was measured as ignored.
pub spec fn Finding.only_lists_ignored(self, inputs: [InputBit<K>]) -> Bool {
  if @flaw is :ignored_bits(name, bits) {
    every bit in bits {
      any input in inputs {
        input.field == name and input.bit == bit and input.is_ignored()
      }
    }
  }
}

// Whether each bit that the finding lists as stuck is one of these.
pub spec fn Finding.only_lists_stuck(self, steady: [Int]) -> Bool {
  if @flaw is :stuck_hash_bits(bits) {
    every bit in bits { steady.has(bit) }
  }
}

// Whether each input bit has a count for each of these hash bits.
inline fn are_measured<K: Key + Copy + Owned>(hash_bits: [Int], inputs: [InputBit<K>]) -> Bool {
  inputs.all(input => hash_bits.all(bit => 0 <= bit < input.flips.size))
}

// Returns the hash bits that never changed, unless luck explains them. They're judged together,
// since a hash that has only a few live bits has too few values to show that any one bit is stuck.
fn stuck_bits<K: Key + Copy + Owned>(
  inputs: [InputBit<K>],
  hash_bits: [Int],
  steady: [Int],
) -> List<Int> {
  require are_measured(hash_bits, inputs)

  claim every bit in result { hash_bits.has(bit) and steady.has(bit) }

  // A bit that only counts in small keys can show that a hash bit changes, but its many collisions
  // are no sign that the others are stuck.
  trials = inputs
      .filter(input => input.effect() is :changes_hash)
      .map(input => input.independent_pairs)
      .max()
    else return []
  stuck = hash_bits.filter(bit => steady.has(bit) and inputs.all(input => input.flips[bit] == 0))
  if baseline.stuck_bits(stuck.size, trials, hash_bits.size).is_excessive() { stuck } else { [] }
}

// Returns the hash bits that are the same in all of the keys that were generated for the families.
// Single flips can't show that, since none leads from 1 to 2, or from 2023 to 2024.
fn steady_bits<K: Key + Copy + Owned>(families: [FamilySpread<K>]) -> List<Int> {
  claim every bit in result { is_steady(bit, families) }

  List.filled_by(64, bit => bit).filter(bit => is_steady(bit, families))
}

pub fn is_steady<K: Key + Copy + Owned>(bit: Int, families: [FamilySpread<K>]) -> Bool {
  0 <= bit < 64 and (always_have(families, bit, false) or always_have(families, bit, true))
}

fn always_have<K: Key + Copy + Owned>(families: [FamilySpread<K>], bit: Bit, is_set: Bool) -> Bool {
  families.all(one => one.family is :listed_keys or one.spread.always_has(bit, is_set))
}

fn of_ignored_bits<K: Key + Copy + Owned>(name: Str, inputs: [InputBit<K>]) -> Finding<K>? {
  claim if result is some(finding) { has_example(inputs, finding.example) }
  claim if result is some(finding) { finding.only_lists_ignored(inputs) }

  ignored = inputs.filter(input => input.field == name and input.is_ignored())
  first = try ignored.first()
  bits = ignored.map(input => input.bit)
  Finding {
    flaw: :ignored_bits(name, bits),
    grade: :poor,
    explanation: "Ignored bits: flipping {bits_text(bits)} of {name} never changed the hash.",
    example: first.examples[0],
  }
}

fn of_weak_input_bits<K: Key + Copy + Owned>(
  name: Str,
  inputs: [InputBit<K>],
  hash_bits: [Int],
) -> Finding<K>? {
  require are_measured(hash_bits, inputs)
  claim if result is some(finding) { has_example(inputs, finding.example) }
  claim if result is some(finding) { finding.flaw is :weak_input_bits(_, _) }

  weak = inputs.filter(input => {
    input.field == name
      and (input.effect() is :changes_hash_of_small_keys
        or hash_bits.any(bit => input.is_biased(bit)))
  })

  (evidence, example) = try (small_keys_evidence(weak) else worst_bias(weak, hash_bits))
  bits = weak.map(input => input.bit)
  explanation = "Weak input: {bits_text(bits)} of {name}. {evidence}"
  Finding { flaw: :weak_input_bits(name, bits), grade: :fair, explanation, example }
}

fn of_stuck_hash_bits<K: Key + Copy + Owned>(inputs: [InputBit<K>], stuck: [Int]) -> Finding<K>? {
  require are_measured(stuck, inputs)
  claim if result is some(finding) { has_example(inputs, finding.example) }
  claim if result is some(finding) { finding.flaw == :stuck_hash_bits(stuck) }

  hash_bit = try stuck.first()
  input = try inputs.first_where(one => one.pairs > 0)
  example = input.typical_pair(hash_bit) else panic("a bit that was tried has examples")
  explanation = "Stuck output: hash {bits_text(stuck)} never changed. "
    + "If the hash is meant to be narrower, set hash_bits."

  Finding { flaw: :stuck_hash_bits(stuck), grade: :fair, explanation, example }
}

fn of_weak_hash_bits<K: Key + Copy + Owned>(
  inputs: [InputBit<K>],
  hash_bits: [Int],
) -> Finding<K>? {
  require are_measured(hash_bits, inputs)
  claim if result is some(finding) { has_example(inputs, finding.example) }
  claim if result is some(finding) { finding.flaw is :weak_hash_bits(_) }

  weak = hash_bits.filter(bit => 2 * inputs.count(input => input.is_biased(bit)) >= inputs.size)
  (evidence, example) = try worst_bias(inputs, weak)
  explanation = "Weak output: hash {bits_text(weak)}. {evidence}"
  Finding { flaw: :weak_hash_bits(weak), grade: :fair, explanation, example }
}

// Returns a sentence about the bits that only count in small keys, and two keys that collide for
// want of one. Returns none if there are no such bits.
fn small_keys_evidence<K: Key + Copy + Owned>(inputs: [InputBit<K>]) -> (Text, Pair<K>)? {
  claim if result is some((_, example)) { has_example(inputs, example) }

  rare = inputs.filter(input => input.effect() is :changes_hash_of_small_keys)
  input = try rare.first()
  evidence = "Flipping {bits_text(rare.map(one => one.bit))} only changed the hash once small keys "
    + "were tried. Bit {input.bit} changed it in 1 of {input.pairs.with_commas()} pairs."

  (evidence, input.examples[0])
}

// Finds the input bit and the hash bit that are furthest from an even chance of a flip. Returns a
// sentence about them and a pair of keys that shows it, or none if there's no bias.
fn worst_bias<K: Key + Copy + Owned>(inputs: [InputBit<K>], hash_bits: [Int]) -> (Text, Pair<K>)? {
  require are_measured(hash_bits, inputs)
  claim if result is some((_, example)) { has_example(inputs, example) }

  input = try inputs.max_by(one => strongest_bias(one, hash_bits)?.1 else 0.0)
  (hash_bit, _) = try strongest_bias(input, hash_bits)
  percent = (100.0 * flip_rate(input, hash_bit)).to_fixed(0)
  evidence = "Bit {input.bit} of {input.field} flips hash bit {hash_bit} in {percent}% of "
    + "{input.pairs.with_commas()} pairs (random: 50%)."

  (evidence, input.typical_pair(hash_bit) else panic("a biased bit has examples"))
}

// Returns the hash bit that an input bit biases the most, and how far its rate is from a half.
fn strongest_bias<K: Key + Copy + Owned>(input: InputBit<K>, hash_bits: [Int]) -> (Int, F64)? {
  require every bit in hash_bits { 0 <= bit < input.flips.size }
  claim if result is some((bit, _)) { 0 <= bit < input.flips.size and input.pairs > 0 }

  var strongest: (Int, F64)? = none
  for bit in hash_bits {
    distance = (flip_rate(input, bit) - 0.5).abs()
    if distance > (strongest?.1 else 0.0) and input.is_biased(bit) { strongest = (bit, distance) }
  }

  strongest
}

fn flip_rate<K: Key + Copy + Owned>(input: InputBit<K>, hash_bit: Int) -> F64 {
  require 0 <= hash_bit < input.flips.size

  F64(input.flips[hash_bit]) / F64(input.pairs)
}
