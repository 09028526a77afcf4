// The rules that users rely on, stated about the public functions. Nothing imports this file.
//
// A generic function is proved for the types and closures that it's given. Here the hash and the
// key builder are lookups in arbitrary maps, so the proofs cover every hash and builder of these
// keys.

// These cover the whole package. On keyspread.stet, the first would make each user's release prove
// the package again for their key type, which takes a minute and may fail.
must not panic
must terminate

import ./keyspread {
  Field, Grade, HashTooWide, InvalidFields, InvalidRow, Options, Pair, Report, Spread,
}
import ./src/families { Family, families_for, rows_for }
import ./src/fields { fits }
import ./src/findings { tells_of }
import ./src/key_space { has_every_row }
import ./src/keys { Bit, all_have }
import ./src/mixing { is_idle_at_rest }
import ./src/pattern_search { covers }

pub data Record { id: Int, name: Text }

fn hash_in(hashes: Map<Record, u64>, key: Record) -> u64 { hashes.get(key) else 0 }

fn record_in(records: Map<List<Int>, Record>, values: [Int]) -> Record {
  records.get(values) else Record { id: 0, name: "" }
}

// Whether a pair holds two unequal keys, with the hashes that the user's function gives them.
spec fn is_genuine(pair: Pair<Record>, hashes: Map<Record, u64>) -> Bool {
  pair.first.key != pair.second.key
    and pair.first.hash == hash_in(hashes, pair.first.key)
    and pair.second.hash == hash_in(hashes, pair.second.key)
}

spec fn examples_collide(spread: Spread<Record>, hashes: Map<Record, u64>) -> Bool {
  (if spread.example is some(pair) {
    is_genuine(pair, hashes) and pair.first.hash == pair.second.hash
  })
    and every filled in spread.tables {
      if filled.example is some(pair) {
        is_genuine(pair, hashes)
          and filled.shape.bucket_of(pair.first.hash) == filled.shape.bucket_of(pair.second.hash)
      }
    }
}

spec fn buckets_add_up(spread: Spread<Record>) -> Bool {
  every filled in spread.tables {
    filled.occupancy.sum(row => row.keys * row.buckets) == spread.key_count
  }
}

// Whether each bucket's count is the number of these keys whose hash picks it, and there's an
// example just when two of them have the same hash, or the same bucket. The count of keys that
// repeat a hash has to be exact too.
spec fn counts_are_right(
  spread: Spread<Record>,
  keys: Set<Record>,
  hashes: Map<Record, u64>,
) -> Bool {
  spread.key_count == keys.size and spread.describes(keys.keys().map(key => hash_in(hashes, key)))
}

// Whether each key that's generated for a report's families has a bit of its hash set, or if not
// `is_set`, has it clear.
spec fn keys_all_have(
  bit: Bit,
  is_set: Bool,
  report: Report<Record>,
  fields: [Field],
  records: Map<List<Int>, Record>,
  hashes: Map<Record, u64>,
  options: Options,
) -> Bool {
  every one in report.families {
    keys = Set.of(rows_for(one.family, fields, options).map(row => record_in(records, row)))
    one.family is :listed_keys
      or all_have(keys.keys().map(key => hash_in(hashes, key)), bit, is_set)
  }
}

pub fn examine_any_keys(
  sample: [Record],
  hashes: Map<Record, u64>,
  options: Options,
) -> Spread<Record> {
  claim fails == any key in sample { hash_in(hashes, key) >= 1 << options.hash_bits }
  claim if succeeds { result.key_count == Set.of(sample).size }
  claim if succeeds {
    examples_collide(result, hashes) and result.has_tables_for(options)
  }

  claim if succeeds {
    buckets_add_up(result) and counts_are_right(result, Set.of(sample), hashes)
  }

  claim if succeeds {
    (result.grade is none) == (Set.of(sample).size < options.min_keys)
  }

  keyspread.examine_keys(sample, key => hash_in(hashes, key), options)
}

pub fn examine_any_hash(
  fields: [Field],
  records: Map<List<Int>, Record>,
  hashes: Map<Record, u64>,
  options: Options,
) -> Report<Record> {
  // The builder is only given values that fit the fields, even by a call that goes on to fail.
  claim before record_in(_, values) { fits(values, fields) }

  // A call is refused if its fields or listed rows are invalid, and otherwise only for a hash
  // that's too wide.
  claim (fails InvalidFields) == (fields.is_empty() or not fields.all_distinct(field => field.name))
  claim (fails InvalidRow)
    == (not (fails InvalidFields) and any row in options.listed_rows { not fits(row, fields) })
  claim if every key: Record { hash_in(hashes, key) < 1 << options.hash_bits } {
    never fails HashTooWide
  }

  // Every family is reported, and counts each distinct key that was built for it once.
  claim if succeeds {
    result.families.map(one => one.family) == families_for(fields, options)
  }

  claim if succeeds {
    every one in result.families {
      keys = Set.of(rows_for(one.family, fields, options).map(row => record_in(records, row)))
      counts_are_right(one.spread, keys, hashes)
    }
  }

  claim if succeeds {
    every one in result.families {
      examples_collide(one.spread, hashes)
        and buckets_add_up(one.spread)
        and (one.spread.grade is none) == (one.spread.key_count < options.min_keys)
    }
  }

  claim if succeeds {
    every one in result.patterns {
      if one.example is some(pair) {
        is_genuine(pair, hashes) and pair.first.hash == pair.second.hash
      }
    }
  }

  claim if succeeds {
    every finding in result.findings {
      is_genuine(finding.example, hashes) and finding.example_collides()
    }
  }

  // If every key is said to have been tried, a family that's counted above has every row that fits.
  claim if succeeds and result.coverage == :every_key {
    (any one in result.families { one.family == :whole_key_space })
      and has_every_row(rows_for(:whole_key_space, fields, options), fields)
  }

  // No field is left out of the search for ignored fields, or for an ignored order.
  claim if succeeds { covers(result.patterns.map(one => one.pattern), fields) }

  // A pattern that collided in every pair, beyond luck, is reported, and makes the grade poor.
  claim if succeeds {
    every one in result.patterns {
      tells_of(result.findings, one)
        and if one.always_collides() and one.collisions.is_excessive() { result.grade() == :poor }
    }
  }

  // No bit is listed as ignored if flipping it in the resting key changes the hash.
  claim if succeeds {
    every finding in result.findings {
      if finding.flaw is :ignored_bits(name, bits) {
        every bit in bits {
          any at in 0..fields.size {
            fields[at].name == name
              and is_idle_at_rest(
                at,
                bit,
                fields,
                values => record_in(records, values),
                key => hash_in(hashes, key),
              )
          }
        }
      }
    }
  }

  // A hash bit is only called stuck if it's the same for all of the families' generated keys.
  claim if succeeds {
    every finding in result.findings {
      if finding.flaw is :stuck_hash_bits(bits) {
        every bit in bits {
          0 <= bit < 64
            and (keys_all_have(bit, false, result, fields, records, hashes, options)
              or keys_all_have(bit, true, result, fields, records, hashes, options))
        }
      }
    }
  }

  // A report never has a better grade than one of its families.
  claim if succeeds {
    every one in result.families {
      if one.spread.grade is some(grade) {
        result.grade() is some(overall) and severity(overall) >= severity(grade)
      }
    }
  }

  keyspread.examine(
    fields,
    values => record_in(records, values),
    key => hash_in(hashes, key),
    options,
  )
}

// The claims above share `rows_for` with the code, so they couldn't catch a slip in it.
pub proof fn rows_follow_the_options(family: Family, fields: [Field], options: Options) {
  require family.applies_to(fields)

  spec count = if family is :whole_key_space {
    options.key_space_limit
  } else {
    options.keys_per_family
  }

  claim rows_for(family, fields, options)
    == family.rows(fields, count, options.seed, options.listed_rows)
}

pub fn examine_any_listed_keys(
  fields: [Field],
  records: Map<List<Int>, Record>,
  hashes: Map<Record, u64>,
  options: Options,
) -> (Report<Record>, Spread<Record>) {
  // The listed keys are the last family if there are any, and otherwise there's no such family.
  claim if succeeds {
    not result.0.families.is_empty() and every at, one in result.0.families {
      (one.family is :listed_keys)
        == (at == result.0.families.size - 1 and not options.listed_rows.is_empty())
    }
  }

  // Their figures and grade are those of the same keys on their own.
  claim if succeeds {
    every one in result.0.families {
      if one.family is :listed_keys { identical(one.spread, result.1) }
    }
  }

  report = keyspread.examine(
    fields,
    values => record_in(records, values),
    key => hash_in(hashes, key),
    options,
  )
  sample = options.listed_rows.map(row => record_in(records, row))
  on_their_own = keyspread.examine_keys(sample, key => hash_in(hashes, key), options)

  // The report says this through an opaque function, which the prover would otherwise open last.
  prove every one in report.families {
    if one.family is :listed_keys { identical(one.spread, on_their_own) }
  } by {
    unfold one.is_as_on_its_own(
      values => record_in(records, values),
      key => hash_in(hashes, key),
      options,
    )
  }

  (report, on_their_own)
}

spec fn severity(grade: Grade) -> Int {
  match grade {
    :good => 0
    :fair => 1
    :poor => 2
  }
}

pub proof fn grade_is_the_worst_findings(report: Report<Record>) {
  claim every finding in report.findings {
    report.grade() is some(overall) and severity(overall) >= severity(finding.grade)
  }

  claim report.findings.is_empty()
    or any finding in report.findings { report.grade() == finding.grade }

  // A test that expects a good grade passes just when a family was graded and nothing was found.
  claim (report.grade() == :good)
    == (report.findings.is_empty() and any one in report.families { one.spread.grade is not none })
}

// This brings a report's text under the `must` lines for these keys too.
pub fn text_of_any_report(report: Report<Record>) -> Text { report.text_with(key => key.name) }
