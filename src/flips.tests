type Span = Int where 0 <= it <= 20

test "a bit is flipped in all the values that stay in range, and in no other" (
  least: Int,
  span: Span,
  seed: u64,
) {
  field = Field.between("x", least, least.saturating_add(span))
  values = List.filled_by(Int(field.values().span()) + 1, at => least + at)
  var rng = random.new(seed)
  for bit in 0..field.width.bits {
    able = values.filter(value => values.has(field.width.flip(value, bit)))
    expect can_flip(field, bit) == not able.is_empty()
    for start in values {
      for bits in [0, 1, 64] {
        pair = flip_near(field, bit, start, bits, edit rng)
        expect (pair is none) == able.is_empty()
        (value, flipped) = pair else continue
        expect able.has(value) and flipped == field.width.flip(value, bit)
        expect (value == start) == able.has(start)
      }
    }
  }
}

test "the few values that can flip a long range's top bit are all found" {
  bit = each(2..63)
  field = Field.between("x", 0, (1 << bit) + 2)
  var rng = random.new(1)
  expect Set.of(List.filled_by(100, _ => flip_near(field, bit, 3, 64, edit rng) else (0, 0)))
    == Set.of([0, 1, 2].map(low => (low, low + (1 << bit))))
}

test "a sign bit can only flip if the range holds more than half of its width" {
  var rng = random.new(1)
  expect not can_flip(Field.between("x", Int.min_value() + 1, 0), 63)
  expect flip_near(Field.between("x", Int.min_value(), 0), 63, -5, 64, edit rng)
    == (Int.min_value(), 0)
}
