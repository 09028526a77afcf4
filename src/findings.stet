// Turns measurements into findings, each with its evidence and two example keys.

part bit_findings

import ./baseline { Measure }
import ./families { Family }
import ./family_spreads { FamilySpread }
import ./keys { Bit, Pair }
import ./mixing { InputBit }
import ./patterns { Pattern, PatternResult }
import ./shapes { Shape }
import ./spread { Grade, Spread }
import ./wording { bits_text, number_text }

// A case's text is the name of a field.
pub type Flaw =
  | ignored_field(Text)
  | always_collides(Pattern)
  | sometimes_collides(Pattern)
  | equal_hashes(Family)
  // The shape is that of the family's worst table.
  | crowded_table(Family, Shape)
  // These bits of a field never change the hash.
  | ignored_bits(Text, List<Int>)
  // Each of these bits of a field flips some hash bit too seldom or too often, or only counts in
  // small keys.
  | weak_input_bits(Text, List<Int>)
  // These bits of the hash never change.
  | stuck_hash_bits(List<Int>)
  // Each of these bits of the hash is flipped too seldom or too often by half of the input bits, or
  // more.
  | weak_hash_bits(List<Int>)

pub type Finding<K: Key + Copy + Owned> {
  pub readonly flaw: Flaw,
  // This is fair or poor.
  pub readonly grade: Grade,
  // Says what was measured, and what a random hash would give.
  pub readonly explanation: Text,
  // Two keys that collide, or for weak or stuck bits, two that show the bias.
  pub readonly example: Pair<K>,
}
  claim @example_collides()
  claim @grade is not :good
  claim if @flaw is :ignored_field(_) | :ignored_bits(_, _) | :always_collides(_) {
    @grade is :poor
  }

// Whether the example collides in the way that the flaw says, if the flaw is a kind of collision.
pub spec fn Finding.example_collides(self) -> Bool {
  first = @example.first.hash
  second = @example.second.hash
  match @flaw {
    :ignored_field(_) | :ignored_bits(_, _) | :equal_hashes(_) => first == second
    :always_collides(_) | :sometimes_collides(_) => first == second
    :crowded_table(_, shape) => shape.bucket_of(first) == shape.bucket_of(second)
    :weak_input_bits(_, _) | :stuck_hash_bits(_) | :weak_hash_bits(_) => true
  }
}

// Returns what the measurements show to be wrong, with the poor findings first.
pub fn all_findings<K: Key + Copy + Owned>(
  families: [FamilySpread<K>],
  patterns: [PatternResult<K>],
  mixing: [InputBit<K>],
  hash_bits: Size,
) -> List<Finding<K>> {
  require every input in mixing { input.flips.size == hash_bits }
  claim every finding in result { is_from(finding.example, families, patterns, mixing) }
  claim every finding in result { finding.only_lists_ignored(mixing) }
  claim every finding in result {
    if finding.flaw is :stuck_hash_bits(bits) {
      every bit in bits { is_steady(bit, families) }
    }
  }

  claim has_poor_first(result)
  claim every one in patterns { tells_of(result, one) }
  claim every one in families { reflects(result, one.spread.grade) }

  var findings = of_patterns(patterns)

  // An ignored field has one finding, and not another for its bits.
  ignored_fields: List<Text> =
    findings.filter_map(finding => if finding.flaw is :ignored_field(name) { name } else { none })
  other_bits = mixing.filter(input => not ignored_fields.has(input.field))
  findings.append(of_mixing(other_bits, hash_bits, steady_bits(families)))
  for at, one in families {
    invariant every done in families[..at] { reflects(findings, done.spread.grade) }

    findings.append(of_family(one.family, one.spread))
  }

  findings.sort_by(finding => finding.grade != :poor)
  findings
}

pub spec fn has_poor_first<K: Key + Copy + Owned>(findings: [Finding<K>]) -> Bool {
  every later in 0..findings.size {
    every earlier in 0..later {
      if findings[later].grade is :poor { findings[earlier].grade is :poor }
    }
  }
}

// Whether a family's grade, if it's fair or poor, is also the grade of a finding.
pub spec fn reflects<K: Key + Copy + Owned>(findings: [Finding<K>], grade: Grade?) -> Bool {
  if grade is some(:fair | :poor) {
    any finding in findings { grade == finding.grade }
  }
}

spec fn is_from<K: Key + Copy + Owned>(
  example: Pair<K>,
  families: [FamilySpread<K>],
  patterns: [PatternResult<K>],
  mixing: [InputBit<K>],
) -> Bool {
  (any one in patterns { one.example == example })
    or (any input in mixing { input.examples.has(example) })
    or any one in families {
      one.spread.example == example or any filled in one.spread.tables { filled.example == example }
    }
}

// Leaves out the patterns that only echo a plainer flaw. Two ignored fields can also be swapped,
// and swapping (1, -1) also negates it.
fn of_patterns<K: Key + Copy + Owned>(results: [PatternResult<K>]) -> List<Finding<K>> {
  claim every finding in result {
    any one in results { one.example == finding.example }
  }

  claim every one in results { tells_of(result, one) }
  claim every finding in result {
    finding.flaw is not (:ignored_bits(_, _) | :stuck_hash_bits(_))
  }

  colliding = results.filter(one => one.collisions.is_excessive())
  certain = colliding.filter(one => one.always_collides()).map(one => one.pattern)
  var highest_rates = Map<List<Text>, F64>()
  for one in colliding {
    edit highest = highest_rates.get_or_insert(one.pattern.field_names().sorted(), 0.0)
    highest = max(highest, one.collision_rate())
  }

  var findings = List<Finding<K>>()
  for at, one in colliding {
    invariant every done in colliding[..at] {
      if done.always_collides() and not echoes(done.pattern, certain) {
        any finding in findings { finding.names(done.pattern) }
      }
    }

    is_plainest = one.always_collides()
      or highest_rates.get(one.pattern.field_names().sorted()) == one.collision_rate()
    if is_plainest and not echoes(one.pattern, certain) { findings.push(of_pattern(one)) }
  }

  prove every pattern in certain {
    if pattern is :changed(name) {
      any finding in findings { finding.flaw == :ignored_field(name) }
    }
  }

  prove every one in colliding {
    if echoes(one.pattern, certain) { tells_of(findings, one) }
  }

  prove every one in colliding { tells_of(findings, one) }

  findings
}

// Whether a pattern has two fields, and changing just one of them is certain to collide.
fn echoes(pattern: Pattern, certain: [Pattern]) -> Bool {
  pattern is not :changed(_) and pattern.field_names().any(name => certain.has(:changed(name)))
}

// Whether a pattern that always collides, beyond luck, has a finding, or one of its fields does.
pub spec fn tells_of<K: Key + Copy + Owned>(findings: [Finding<K>], one: PatternResult<K>) -> Bool {
  if one.always_collides() and one.collisions.is_excessive() {
    any finding in findings {
      finding.names(one.pattern)
        or (finding.flaw is :ignored_field(name) and one.pattern.field_names().has(name))
    }
  }
}

spec fn Finding.names(self, pattern: Pattern) -> Bool {
  if pattern is :changed(name) {
    @flaw == :ignored_field(name)
  } else {
    @flaw == :always_collides(pattern)
  }
}

fn of_pattern<K: Key + Copy + Owned>(one: PatternResult<K>) -> Finding<K> {
  require one.example is not none
  claim one.example == result.example
  claim result.names(one.pattern) == one.always_collides()

  example = one.example else never
  evidence = "{one.pattern} had the same hash in {number_text(one.collisions.observed)} of "
    + "{one.pairs.with_noun("pair", "pairs")} {at_random(one.collisions)}."

  (flaw, grade, label): (Flaw, Grade, Str) = match one.pattern {
    _ if not one.always_collides() =>
      (:sometimes_collides(one.pattern), :fair, "Sometimes collides")
    :changed(name) => (:ignored_field(name), :poor, "Ignored field")
    else => (:always_collides(one.pattern), :poor, "Always collides")
  }

  Finding { flaw, grade, explanation: "{label}: {evidence}", example }
}

// A family that has too few keys for a grade has no findings either.
fn of_family<K: Key + Copy + Owned>(family: Family, spread: Spread<K>) -> List<Finding<K>> {
  claim every finding in result {
    spread.example == finding.example or any one in spread.tables { one.example == finding.example }
  }

  claim if spread.grade is some(:fair | :poor) {
    any finding in result { spread.grade == finding.grade }
  }

  claim if spread.grade is not some(:fair | :poor) { result.is_empty() }
  claim every finding in result {
    finding.flaw is not (:ignored_bits(_, _) | :stuck_hash_bits(_))
  }

  grade = spread.grade else return []
  var findings = List<Finding<K>>()
  if spread.hash_collisions.is_excessive() {
    findings.push(Finding {
      flaw: :equal_hashes(family),
      // If there are enough to slow lookups badly, it's the table's finding that's poor.
      grade: :fair,
      explanation: "Equal hashes on {family}: {number_text(spread.hash_collisions.observed)} of "
        + "{spread.key_count.with_commas()} keys repeat a hash {at_random(spread.hash_collisions)}.",
      example: spread.example else panic("equal hashes have an example"),
    })
  }

  if spread.worst_table() is some(worst) {
    findings.push(Finding {
      flaw: :crowded_table(family, worst.shape),
      grade,
      explanation: "Crowded table on {family}: in {worst.shape}, "
        + "{compared(worst.collisions)} keys collide, "
        + "the fullest bucket holds {compared(worst.fullest_bucket)}, "
        + "and a lookup takes {compared(worst.chained_probes)} probes with chaining "
        + "or {compared(worst.linear_probes)} with linear probing.",
      example: worst.example else panic("a crowded table has an example"),
    })
  }

  findings
}

fn at_random(measure: Measure) -> Text { "(random: {number_text(measure.expected)})" }
fn compared(measure: Measure) -> Text { "{number_text(measure.observed)} {at_random(measure)}" }
