// Runs every experiment on a hash, and collects the results.

part report_text

import unicode
import unicode/wrapping
import ./families { Family, families_for, rows_for }
import ./family_spreads { FamilySpread, spread_families }
import ./fields { Field }
import ./findings { Finding, all_findings, has_poor_first, is_steady, reflects }
import ./key_space { Coverage, coverage_of, has_every_row, has_range }
import ./keys
import ./mixing { InputBit, Unjudged, measure_mixing, unflippable_fields }
import ./options { Options }
import ./pattern_search { covers, try_patterns }
import ./patterns { PatternResult }
import ./setup { Setup }
import ./shared_keys { find_shared_keys }
import ./spread { Grade, Spread }
import ./wording { bits_text, number_text }

pub type Report<K: Key + Copy + Owned> {
  pub readonly options: Options,
  // What's wrong with the hash, with the poor findings first. The other fields are the evidence.
  pub readonly findings: List<Finding<K>>,
  pub readonly families: List<FamilySpread<K>>,
  // Whether the family :whole_key_space has every key. It's none for a key with only widths.
  pub readonly coverage: Coverage?,
  pub readonly patterns: List<PatternResult<K>>,
  // This leaves out each bit that no value of its field's range can flip.
  pub readonly mixing: List<InputBit<K>>,
  // The fields that have several values but no bit to flip, so that their mixing wasn't judged.
  pub readonly unflippable_fields: List<Text>,
}
  claim has_poor_first(@findings)
  claim every one in @families { one.spread.has_tables_for(@options) }

// Returns the grade of the worst finding. With no findings it's good, or none if every family had
// too few keys.
pub fn Report.grade(self) -> Grade? {
  claim (result == :poor) == @findings.any(finding => finding.grade is :poor)
  claim (result is some(:fair | :poor)) == not @findings.is_empty()
  claim (result is none)
    == (@findings.is_empty() and @families.all(one => one.spread.grade is none))

  if @findings.first() is some(worst) { return worst.grade }
  if @families.any(one => one.spread.grade is not none) { :good } else { none }
}

// Returns a family's measurements, or none if that family doesn't apply to the fields.
pub fn Report.spread_of(self, family: Family) -> read Spread<K>? {
  @families.first_where(one => one.family == family)?.spread
}

pub fn examine<K: Key + Copy + Owned>(
  fields: [Field],
  build: pure fn([Int]) -> K,
  hash: pure fn(K) -> u64,
  options: Options,
) -> Report<K> {
  claim if keys.always_fits(hash, options.hash_bits) { succeeds }
  claim if succeeds { covers(result.patterns.map(one => one.pattern), fields) }
  claim if succeeds {
    every finding in result.findings { finding.example.is_hashed_by(hash) }
  }

  claim if succeeds {
    every one in result.families { reflects(result.findings, one.spread.grade) }
  }

  claim if succeeds {
    every one in result.families { one.describes_its_keys(fields, build, hash, options) }
  }

  claim if succeeds {
    families_for(fields, options) returns _
      and result.families.map(one => one.family) == families_for(fields, options)
  }

  claim if succeeds {
    every one in result.families { one.is_as_on_its_own(build, hash, options) }
  }

  claim if succeeds and result.coverage is not none {
    result.coverage == coverage_of(fields, options.key_space_limit)
      and any one in result.families { one.family == :whole_key_space }
  }

  claim if succeeds and result.coverage == :every_key {
    rows_for(:whole_key_space, fields, options) returns _
      and has_every_row(rows_for(:whole_key_space, fields, options), fields)
  }

  claim if succeeds {
    every finding in result.findings {
      if finding.flaw is :stuck_hash_bits(bits) {
        every bit in bits { is_steady(bit, result.families) }
      }
    }
  }

  families = spread_families(fields, build, hash, options)
  shared_keys = find_shared_keys(families, fields, build, options.key_space_limit)
  setup = Setup(fields, shared_keys, options)
  patterns = try_patterns(setup, build, hash)
  mixing = measure_mixing(setup, build, hash)
  findings = all_findings(families, patterns, mixing, options.hash_bits)
  Report {
    options,
    findings,
    families,
    coverage: if has_range(fields) { coverage_of(fields, options.key_space_limit) } else { none },
    patterns,
    mixing,
    unflippable_fields: unflippable_fields(fields),
  }
}
