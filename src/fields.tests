fn unsigned(bits: FieldBits) -> Width { Field.unsigned("a", bits).width }
fn signed(bits: FieldBits) -> Width { Field.signed("a", bits).width }

test "wrapping agrees with the built-in integer types" (raw: u64) {
  expect unsigned(8).wrap(raw) == u8.wrap(raw)
  expect unsigned(32).wrap(raw) == u32.wrap(raw)
  expect signed(16).wrap(raw) == i16.wrap(raw)
  expect signed(64).wrap(raw) == Int.wrap(raw)
}

test "counting visits each value once, and then stops" {
  positions = List.filled_by(10, i => i)
  expect positions.filter_map(i => unsigned(2).values().nth(i)) == [0, 1, 2, 3]
  expect positions.filter_map(i => signed(2).values().nth(i)) == [0, -1, 1, -2]
  expect positions.filter_map(i => signed(1).values().nth(i)) == [0, -1]
}

test "shared values are all those that both fields hold" {
  (a, b, expected) = each(
    (signed(2), signed(64), Set.of([-2, -1, 0, 1])),
    (signed(3), unsigned(8), Set.of([0, 1, 2, 3])),
    (unsigned(1), signed(8), Set.of([0, 1])),
    (signed(1), unsigned(8), Set.of([0])),
  )

  shared = a.values().overlap(b.values()) else panic("every width holds 0")
  var rng = random.new(1)
  expect Set.of(List.filled_by(100, _ => shared.draw(edit rng))) == expected
}

test "every two fields are paired once" {
  field = Field.signed("a", 8)
  expect field_pairs([field]).is_empty()
  expect field_pairs([field, field, field]) == [(0, 1), (0, 2), (1, 2)]
}

fn width_of(least: Int, greatest: Int) -> Width { Field.between("a", least, greatest).width }

test width_of {
  0, 0                             => unsigned(1)
  7, 8                             => unsigned(4)
  0, 255                           => unsigned(8)
  0, 256                           => unsigned(9)
  1, Int.max_value()               => unsigned(63)
  -1, 0                            => signed(1)
  -128, 127                        => signed(8)
  -128, 128                        => signed(9)
  -129, -129                       => signed(9)
  Int.min_value(), Int.max_value() => signed(64)
}

test "a least value above the greatest is refused, and the error names its field" {
  expect Field.between("month", 10, 9) fails :empty_range("month")
  expect Field.between("id", Int.max_value(), Int.min_value()) fails :empty_range("id")
  expect "{InvalidFields.empty_range("month")}" == "the least value of month is above its greatest"
}
