// Runs every experiment on a hash, and collects the results.

part report_text

import unicode
import unicode/wrapping
import ./families { Family, families_for }
import ./fields { Field }
import ./findings { Finding, of_family, of_mixing, of_patterns, tells_of }
import ./key_space { Coverage, coverage_of, has_range }
import ./keys
import ./mixing { InputBit, Unjudged, measure_mixing, unflippable_fields }
import ./options { Options }
import ./pattern_search { covers, try_patterns }
import ./patterns { PatternResult }
import ./setup { Setup }
import ./shared_keys { find_shared_keys }
import ./spread { Grade, Spread, measure }
import ./wording { bits_text, number_text }

pub data FamilySpread<K: Key + Copy + Owned> { family: Family, spread: Spread<K> }

// Whether the spread is that of the distinct keys that are built from the family's rows.
spec fn FamilySpread.describes_its_keys(
  self,
  fields: [Field],
  build: pure fn([Int]) -> K,
  hash: pure fn(K) -> u64,
  options: Options,
) -> Bool {
  rows = @family.rows(fields, @family.limit(options), options.seed, options.listed_rows)
  built = rows.map(row => build(row))

  // A caller's proof knows nothing of the rows or their set unless these calls are known to return.
  @family.rows(fields, @family.limit(options), options.seed, options.listed_rows) returns _
    and Set.of(built) returns _
    and @spread.describes(keys.hashes_of(Set.of(built), hash))
}

// Whether the spread, if it's that of the listed keys, is what measuring just those keys gives.
spec fn FamilySpread.is_as_on_its_own(
  self,
  build: pure fn([Int]) -> K,
  hash: pure fn(K) -> u64,
  options: Options,
) -> Bool {
  opaque

  if @family is :listed_keys {
    keys.distinct(
      options.listed_rows.map(row => build(row)),
      hash,
      options.hash_bits,
    ) returns distinct
      and measure(distinct, options) returns _
      and identical(@spread, measure(distinct, options))
  }
}

pub type Report<K: Key + Copy + Owned> {
  pub readonly options: Options,
  // What's wrong with the hash, with the poor findings first. The other fields are the evidence.
  pub readonly findings: List<Finding<K>>,
  pub readonly families: List<FamilySpread<K>>,
  // Whether the family :whole_key_space has every key. It's none for a key with only widths.
  pub readonly coverage: Coverage?,
  pub readonly patterns: List<PatternResult<K>>,
  // This leaves out each bit that no value of its field's range can flip.
  pub readonly mixing: List<InputBit<K>>,
  // The fields that have several values but no bit to flip, so that their mixing wasn't judged.
  pub readonly unflippable_fields: List<Text>,
}
  claim has_poor_first(@findings)
  claim every one in @families { one.spread.has_tables_for(@options) }

spec fn has_poor_first<K: Key + Copy + Owned>(findings: [Finding<K>]) -> Bool {
  every later in 0..findings.size {
    every earlier in 0..later {
      if findings[later].grade is :poor { findings[earlier].grade is :poor }
    }
  }
}

// Returns the grade of the worst finding. With no findings it's good, or none if every family had
// too few keys.
pub fn Report.grade(self) -> Grade? {
  claim (result == :poor) == @findings.any(finding => finding.grade is :poor)
  claim (result is some(:fair | :poor)) == not @findings.is_empty()
  claim (result is none)
    == (@findings.is_empty() and @families.all(one => one.spread.grade is none))

  if @findings.first() is some(worst) { return worst.grade }
  if @families.any(one => one.spread.grade is not none) { :good } else { none }
}

// Returns a family's measurements, or none if that family doesn't apply to the fields.
pub fn Report.spread_of(self, family: Family) -> read Spread<K>? {
  @families.first_where(one => one.family == family)?.spread
}

pub fn examine<K: Key + Copy + Owned>(
  fields: [Field],
  build: pure fn([Int]) -> K,
  hash: pure fn(K) -> u64,
  options: Options,
) -> Report<K> {
  claim if keys.always_fits(hash, options.hash_bits) { succeeds }
  claim if succeeds { covers(result.patterns.map(one => one.pattern), fields) }
  claim if succeeds {
    every finding in result.findings { finding.example.is_hashed_by(hash) }
  }

  claim if succeeds {
    every one in result.families { reflects(result.findings, one.spread.grade) }
  }

  claim if succeeds {
    every one in result.families { one.describes_its_keys(fields, build, hash, options) }
  }

  claim if succeeds {
    families_for(fields, options) returns _
      and result.families.map(one => one.family) == families_for(fields, options)
  }

  claim if succeeds {
    every one in result.families { one.is_as_on_its_own(build, hash, options) }
  }

  claim if succeeds and result.coverage is not none {
    result.coverage == coverage_of(fields, options.key_space_limit)
      and any one in result.families { one.family == :whole_key_space }
  }

  claim if succeeds {
    every finding in result.findings {
      if finding.flaw is :stuck_hash_bits(bits) {
        every bit in bits { is_steady(bit, result.families) }
      }
    }
  }

  families = spread_families(fields, build, hash, options)
  shared_keys = if families.first_where(one => one.family is :whole_key_space) is some(whole) {
    find_shared_keys(fields, build, whole.spread.key_count, options.key_space_limit)
  } else {
    Set<K>()
  }

  setup = Setup(fields, shared_keys, options)
  patterns = try_patterns(setup, build, hash)
  mixing = measure_mixing(setup, build, hash)
  findings = all_findings(families, patterns, mixing, options.hash_bits, steady_bits(families))
  Report {
    options,
    findings,
    families,
    coverage: if has_range(fields) { coverage_of(fields, options.key_space_limit) } else { none },
    patterns,
    mixing,
    unflippable_fields: unflippable_fields(fields),
  }
}

// Returns the hash bits that are the same in all of the keys that were generated for the families.
// Single flips can't show that, since none leads from 1 to 2, or from 2023 to 2024.
fn steady_bits<K: Key + Copy + Owned>(families: [FamilySpread<K>]) -> List<Int> {
  claim every bit in result { is_steady(bit, families) }

  List.filled_by(64, bit => bit).filter(bit => is_steady(bit, families))
}

fn is_steady<K: Key + Copy + Owned>(bit: Int, families: [FamilySpread<K>]) -> Bool {
  0 <= bit < 64 and (always_have(families, bit, false) or always_have(families, bit, true))
}

fn always_have<K: Key + Copy + Owned>(
  families: [FamilySpread<K>],
  bit: keys.Bit,
  is_set: Bool,
) -> Bool {
  families.all(one => one.family is :listed_keys or one.spread.always_has(bit, is_set))
}

// Returns what the measurements show to be wrong, with the poor findings first.
fn all_findings<K: Key + Copy + Owned>(
  families: [FamilySpread<K>],
  patterns: [PatternResult<K>],
  mixing: [InputBit<K>],
  hash_bits: Size,
  steady: [Int],
) -> List<Finding<K>> {
  require every input in mixing { input.flips.size == hash_bits }
  claim every finding in result { is_from(finding.example, families, patterns, mixing) }
  claim every finding in result { finding.only_lists_ignored(mixing) }
  claim every finding in result { finding.only_lists_stuck(steady) }
  claim has_poor_first(result)
  claim every one in patterns { tells_of(result, one) }
  claim every one in families { reflects(result, one.spread.grade) }

  var findings = of_patterns(patterns)

  // An ignored field has one finding, and not another for its bits.
  ignored_fields: List<Text> =
    findings.filter_map(finding => if finding.flaw is :ignored_field(name) { name } else { none })
  other_bits = mixing.filter(input => not ignored_fields.has(input.field))
  findings.append(of_mixing(other_bits, hash_bits, steady))
  for at, one in families {
    invariant every done in families[..at] { reflects(findings, done.spread.grade) }

    findings.append(of_family(one.family, one.spread))
  }

  findings.sort_by(finding => finding.grade != :poor)
  findings
}

// Whether a family's grade, if it's fair or poor, is also the grade of a finding.
spec fn reflects<K: Key + Copy + Owned>(findings: [Finding<K>], grade: Grade?) -> Bool {
  if grade is some(:fair | :poor) {
    any finding in findings { grade == finding.grade }
  }
}

spec fn is_from<K: Key + Copy + Owned>(
  example: keys.Pair<K>,
  families: [FamilySpread<K>],
  patterns: [PatternResult<K>],
  mixing: [InputBit<K>],
) -> Bool {
  (any one in patterns { one.example == example })
    or (any input in mixing { input.examples.has(example) })
    or any one in families {
      one.spread.example == example or any filled in one.spread.tables { filled.example == example }
    }
}

fn spread_families<K: Key + Copy + Owned>(
  fields: [Field],
  build: pure fn([Int]) -> K,
  hash: pure fn(K) -> u64,
  options: Options,
) -> List<FamilySpread<K>> {
  claim if keys.always_fits(hash, options.hash_bits) { succeeds }
  claim if succeeds {
    every one in result {
      one.spread.is_hashed_by(hash)
        and one.spread.has_tables_for(options)
        and (one.spread.grade is none) == (one.spread.key_count < options.min_keys)
    }
  }

  claim if succeeds {
    every one in result { one.describes_its_keys(fields, build, hash, options) }
  }

  claim if succeeds {
    families_for(fields, options) returns _
      and result.map(one => one.family) == families_for(fields, options)
  }

  claim if succeeds {
    every one in result { one.is_as_on_its_own(build, hash, options) }
  }

  claim if succeeds and has_range(fields) {
    any one in result { one.family == :whole_key_space }
  }

  families = families_for(fields, options)
  var results = List<FamilySpread<K>>()
  for at, family in families {
    invariant results.map(one => one.family) == families[..at]

    built = family.rows(fields, family.limit(options), options.seed, options.listed_rows)
      .map(row => build(row))
    distinct = keys.distinct(built, hash, options.hash_bits)
    one = FamilySpread { family, spread: measure(distinct, options) }
    results.push(one)
  }

  results
}
