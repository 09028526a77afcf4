import /tests/helpers { fields_of }
import ./fields { Width }

const small: List<Field> = [Field.signed("x", 3), Field.unsigned("flag", 1)]

fn rows_of(family: Family, count: Count) -> List<List<Int>> { family.rows(small, count, 1) }

test rows_of {
  :counter("x"), 4    => [[0, 0], [-1, 0], [1, 0], [-2, 0]]
  :counter("flag"), 9 => [[0, 0], [0, 1]]
  :stride("x", 2), 9  => [[0, 0], [-2, 0], [2, 0], [-4, 0]]
  :stride("x", 3), 9  => [[0, 0], [-3, 0], [3, 0]]
  :grid, 6            => [[0, 0], [-1, 0], [1, 0], [0, 1], [-1, 1], [1, 1]]
  :sparse_bits, 8     => [[0, 0], [1, 0], [0, 1], [2, 0], [-4, 0], [1, 1], [2, 1], [-2, 0]]
  :repeated_fields, 9 => [[0, 0], [1, 1]]
}

test "with room to spare, the grid has every key, and sparse bits have every two bits" {
  expect Set.of(rows_of(:grid, 99)).size == 16
  expect Set.of(rows_of(:sparse_bits, 99)).size == 1 + 4 + 6
}

test "each swapped row has its twin" {
  rows = rows_of(:swapped_fields, 20)
  expect rows.size == 20 and rows.has([0, 1])
  for twins in rows.chunks(2) { expect twins[1] == twins[0].reversed() }
}

test "three fields are repeated all together, and two at a time" {
  three = ["a", "b", "c"].map(name => Field.unsigned(name, 8))
  expect repeated_rows(three, 6)[1..] == [[1, 1, 1], [1, 1, 0], [1, 0, 1], [0, 1, 1], [2, 2, 2]]
}

test "a lone field gets no swaps, and no stride that's too long for it" {
  families = families_for([Field.unsigned("id", 20)], Options { strides: [1000, 1 << 16, 1 << 20] })
  expect families.map(family => "{family}")
    == ["counter in id", "stride 1000 in id", "stride 2^16 in id", "sparse bits"]
}

type Widths = List<Width> where 1 <= it.size <= 5

test "every value fits its field" (widths: Widths, step: Stride, extra: u8, seed: u64) {
  fields = fields_of(widths)
  for family in families_for(fields, Options { strides: [step] }) {
    rows = family.rows(fields, 1 + Int(extra), seed)
    expect rows.size <= 1 + Int(extra)
    for row in rows {
      expect row.size == widths.size
      for at, value in row { expect widths[at].wrap(u64.wrap(value)) == value }
    }
  }
}

test "every two fields get their share of the swaps" {
  four = ["a", "b", "c", "d"].map(name => Field.unsigned(name, 32))
  var swaps = Map<List<Int>, Int>()
  for twins in Family.swapped_fields.rows(four, 1200, 1).chunks(2) {
    swaps.increment([0, 1, 2, 3].filter(at => twins[0][at] != twins[1][at]))
  }

  expect swaps.keys().sorted() == [[0, 1], [0, 2], [0, 3], [1, 2], [1, 3], [2, 3]]
  expect swaps.all((_, count) => 70 <= count <= 130)
}

type Narrow = Width where it.bits <= 3
type NarrowWidths = List<Narrow> where 1 <= it.size <= 3

fn all_combinations(fields: [Field]) -> List<List<Int>> {
  var rows: List<List<Int>> = [[]]
  for field in fields {
    values = List
      .filled_by(1 << field.width.bits, raw => field.width.wrap(u64(raw)))
      .filter(value => field.values().can_hold(value))
    rows = rows.flat_map(row => values.map(value => row + [value]))
  }

  rows
}

fn Family.has_row(self, fields: [Field], row: [Int]) -> Bool {
  resting = resting_row(fields)
  moved = List.filled_by(row.size, at => at).filter(at => row[at] != resting[at])
  match self {
    :counter(name) => Family.stride(name, 1).has_row(fields, row)
    :stride(name, step) =>
      moved.all(at => fields[at].name == name and (row[at] - resting[at]) % step == 0)
    :grid | :whole_key_space => true
    :listed_keys => panic("these tests list no rows")
    :sparse_bits => {
      flips = moved.map(at => u64.wrap(row[at] ^ resting[at]) <<% (64 - fields[at].width.bits))
      flips.sum(bits => bits.count_ones()) <= 2
    }
    :swapped_fields => field_pairs(fields).any(((a, b)) => {
      fields[a].values().can_hold(row[b]) and fields[b].values().can_hold(row[a])
    })
    :repeated_fields => Set.of(row).size == 1 or field_pairs(fields)
      .any(((a, b)) => { row[a] == row[b] and moved.all(at => at == a or at == b) })
  }
}

fn expect_every_kind(fields: [Field], seed: u64) {
  rows = all_combinations(fields)
  for family in families_for(fields, Options { strides: [2, 3] }) {
    expected = rows.filter(row => family.has_row(fields, row))

    // Swapped rows are drawn at random, so they need many draws for each.
    expect Set.of(family.rows(fields, 200 * (1 + expected.size), seed)) == Set.of(expected)
  }
}

test "with room to spare, each family has every key of its kind, and no other" (
  narrow: NarrowWidths,
  seed: u64,
) {
  expect_every_kind(fields_of(narrow), seed)
}

type Least = Int where -9 <= it <= 9
type Span = Int where 0 <= it <= 6
type ShortRanges = List<(Least, Span)> where 1 <= it.size <= 3

test "each family of ranges has every key of its kind too" (ranges: ShortRanges, seed: u64) {
  fields = List.filled_by(ranges.size, at => {
    (least, span) = ranges[at]
    Field.between("f{at}", least, least + span)
  })

  expect_every_kind(fields, seed)
}

fn values_in(family: Family, least: Int, greatest: Int, count: Count) -> List<Int> {
  family.rows([Field.between("x", least, greatest)], count, 1).map(row => row[0])
}

test values_in {
  :counter("x"), -3, 1000, 10      => [0, -1, 1, -2, 2, -3, 3, 4, 5, 6]
  :stride("x", 1000), -3, 1000, 10 => [0, 1000]
  :stride("x", 8), -100, -10, 3072 => [-10, -18, -26, -34, -42, -50, -58, -66, -74, -82, -90, -98]
  :sparse_bits, 1, 2, 10           => [1, 2]
  :sparse_bits, 7, 8, 10           => [7]
}

test "a stride is left out just when it reaches no second value of a range" {
  (least, greatest, is_kept) = each(
    (-100, -10, false),
    (-999, 999, false),
    (5000, 5999, false),
    (5000, 6000, true),
    (-1000, 3, true),
  )

  expect families_for([Field.between("x", least, greatest)], Options { strides: [1000] })
      .has(:stride("x", 1000))
    == is_kept
}
