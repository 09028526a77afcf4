fn unsigned(bits: FieldBits) -> Width { Field.unsigned("a", bits).width }
fn signed(bits: FieldBits) -> Width { Field.signed("a", bits).width }

test "wrapping agrees with the built-in integer types" (raw: u64) {
  expect unsigned(8).wrap(raw) == u8.wrap(raw)
  expect unsigned(32).wrap(raw) == u32.wrap(raw)
  expect signed(16).wrap(raw) == i16.wrap(raw)
  expect signed(64).wrap(raw) == Int.wrap(raw)
}

test "counting visits each value once, and then stops" {
  positions = List.filled_by(10, i => i)
  expect positions.filter_map(i => unsigned(2).values().nth(i)) == [0, 1, 2, 3]
  expect positions.filter_map(i => signed(2).values().nth(i)) == [0, -1, 1, -2]
  expect positions.filter_map(i => signed(1).values().nth(i)) == [0, -1]
}

test "shared values are all those that both fields hold" {
  (a, b, expected) = each(
    (signed(2), signed(64), Set.of([-2, -1, 0, 1])),
    (signed(3), unsigned(8), Set.of([0, 1, 2, 3])),
    (unsigned(1), signed(8), Set.of([0, 1])),
    (signed(1), unsigned(8), Set.of([0])),
  )

  shared = a.values().overlap(b.values()) else panic("every width holds 0")
  var rng = random.new(1)
  expect Set.of(List.filled_by(100, _ => shared.draw(edit rng))) == expected
}

test "every two fields are paired once" {
  field = Field.signed("a", 8)
  expect field_pairs([field]).is_empty()
  expect field_pairs([field, field, field]) == [(0, 1), (0, 2), (1, 2)]
}
