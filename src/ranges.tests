// Lists the values by how far they are from `center`, with the lower of two first.
fn Range.by_distance(self, center: Int) -> List<Int> {
  List
    .filled_by(Int(@span()) + 1, at => @least + at)
    .sorted_by(value => (i128(value) - center).abs())
}

fn short_range(least: Int, span: u8) -> Range { Range(least, least.saturating_add(span)) }

type Step = Int where 1 <= it <= 300

test "counting goes outward from the value nearest 0, until both ends run out" (
  least: Int,
  span: u8,
  step: Step,
) {
  range = short_range(least, span)
  outward = range.by_distance(0)
  expect List.filled_by(300, at => at).filter_map(at => range.nth(at, step))
    == outward.filter(value => (value - outward[0]) % step == 0)
}

test "a cut keeps the values nearest its center" (least: Int, span: u8, center: Int) {
  bits = each(0..10)
  range = short_range(least, span)
  expect range.cut(bits, center).by_distance(center)
    == range.by_distance(center).first_items(1 << bits)
}

test "each third of a range gets a third of the draws" {
  (least, third) = each((7, 1), (-100, 11), (Int.min_value(), 1 << 62))
  range = Range(least, least + third + third + third - 1)
  var rng = random.new(1), counts = [0; 3]
  for _ in 0..30_000 {
    counts[Int((i128(range.draw(edit rng)) - least) / third)] += 1
  }

  expect counts.all(count => 9700 < count < 10_300)
}
