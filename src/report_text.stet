// Writes a report for a person to read.

part of report

// One flaw tends to spoil many families in the same way, which would bury the other findings.
const detailed_families = 3

// Returns the grade, the findings with their example keys, and a table of the families.
pub fn Report.text<K: Key + Copy + Owned + Shown>(self) -> Text { @text_with(key => "{key}") }

// Like `text`, but writes each key with `show`.
pub fn Report.text_with(self, show: fn(K) -> Text) -> Text {
  var sections: List<Text> = [
    "Grade: {grade_text(@grade())}, with {@findings.size.with_noun("finding", "findings")}",
  ]
  if @coverage is some(coverage) and @spread_of(:whole_key_space) is some(spread) {
    sections.push(coverage_text(coverage, spread))
  }

  detailed = @detailed_findings()
  sections.append(detailed.map(finding => finding_text(finding, show)))
  if detailed.size < @findings.size {
    others = (@findings.size - detailed.size).with_noun("finding", "findings")
    sections.push("Not shown: {others} about the other families that are fair or poor below.")
  }

  sections.append(unjudged_notes(@mixing))
  for name in @unflippable_fields {
    sections.push("Not judged: the mixing of {name}, since no single flip stays in its range.")
  }

  sections.push(@families_text())
  sections.join("\n\n")
}

// Returns the findings about fields and bits, and those about the listed keys and the slowest few
// other families.
fn Report.detailed_findings(self) -> List<Finding<K>> {
  flawed = @families.filter(
    one => one.family is not :listed_keys and one.spread.grade is some(:fair | :poor)
  )
  ranked = flawed.sorted_by(one => -(one.spread.worst_table()?.slowdown() else 1.0))
  slowest = ranked.first_items(detailed_families).map(one => one.family)
  @findings.filter(finding => match finding.flaw {
    :equal_hashes(family) | :crowded_table(family, _) =>
      family is :listed_keys or slowest.has(family)
    else => true
  })
}

fn grade_text(grade: Grade?) -> Text { grade?.name else "none (too few keys)" }

fn coverage_text<K: Key + Copy + Owned>(coverage: Coverage, spread: Spread<K>) -> Text {
  tried = match coverage {
    :every_key => "Every key"
    :sample => "Only a sample of the key space"
  }

  repeats = spread.hash_collisions.observed
  subject: Text = if repeats == 0.0 { "none" } else { number_text(repeats) }
  "{tried} was tried: {spread.key_count.with_noun("key", "keys")}, "
    + "of which {subject} {if repeats > 1.0 { "repeat" } else { "repeats" }} a hash."
}

fn finding_text<K: Key + Copy + Owned>(finding: Finding<K>, show: fn(K) -> Text) -> Text {
  var lines = wrapping.at_spaces(finding.explanation, 74.0, word => F64(word.char_count()))
  for item in [finding.example.first, finding.example.second] {
    bucket = if finding.flaw is :crowded_table(_, shape) {
      ", bucket {shape.bucket_of(item.hash)}"
    } else {
      ""
    }

    lines.push("  {show(item.key)} -> 0x{item.hash.hex(1)}{bucket}")
  }

  "{finding.grade.name}  {lines.join("\n      ")}"
}

// Says which bits couldn't be judged, so that silence about them isn't taken for a pass.
fn unjudged_notes<K: Key + Copy + Owned>(inputs: [InputBit<K>]) -> List<Text> {
  var notes = List<Text>()
  for name, unjudged in inputs
      .filter(input => input.why_unjudged() is not none)
      .group_by(input => input.field) {
    for reason in Unjudged.all {
      bits = unjudged.filter(input => input.why_unjudged() == reason).map(input => input.bit)
      if not bits.is_empty() {
        notes.push("Not judged: {bits_text(bits)} of {name} {reason_text(reason)}.")
      }
    }
  }

  notes
}

table reason_text(reason: Unjudged) -> Str {
  :never_changed_key => "never changed the key"
  :too_few_keys      => "gave too few keys to show a bias"
  :too_few_hashes    => "gave too few hashes to show a bias"
}

fn Report.families_text(self) -> Text {
  var heading: List<Text> = ["family", "keys", "same hash"]
  heading.append(@options.indexings.map(indexing => "{indexing.title}"))
  heading.push("grade")

  var rows: List<List<Text>> = [heading]
  rows.append(@families.map(one => family_row(one, @options)))

  var alignments = List.filled(heading.size, unicode.Align.right)
  alignments[0] = :left
  alignments[heading.size - 1] = :left
  unicode.format_table(rows, alignments)
    + "\nA ratio compares linear probing with random placement, at the worst table size."
}

inline fn family_row<K: Key + Copy + Owned>(one: FamilySpread<K>, options: Options) -> List<Text> {
  var cells: List<Text> = [
    "{one.family}",
    one.spread.key_count.with_commas(),
    number_text(one.spread.hash_collisions.observed),
  ]
  for indexing in options.indexings {
    slowdowns = one.spread.tables
      .filter(filled => filled.shape.indexing == indexing)
      .map(filled => filled.slowdown())
    worst = slowdowns.max() else panic("each indexing has tables")
    cells.push("{worst.to_fixed(1)}x")
  }

  cells.push(grade_text(one.spread.grade))
  cells
}
