import keyspread { Field, Options, Pattern, Report }
import ./hashes { mix_int, sound }
import ./helpers { few_keys, report_on, xy }

fn always_colliding(fields: [Field], hash: pure fn([Int]) -> u64) -> List<Pattern> {
  report_on(fields, hash, few_keys).patterns
    .filter(one => one.always_collides())
    .map(one => one.pattern)
}

test "no pattern collides under a sound hash" {
  report = report_on(xy, key => sound(key), few_keys)
  expect report.patterns.size == 7
  expect report.patterns.all(one => one.pairs > 800 and one.example is none)
}

test "each careless way to combine two fields has its own patterns" {
  expect always_colliding(xy, key => mix_int(key[0])) == [:changed("y")]
  expect always_colliding(xy, key => mix_int(key[0]) +% mix_int(key[1])) == [:swapped("x", "y")]
  expect always_colliding(xy, key => mix_int(key[0]) ^ mix_int(key[1]))
    == [:swapped("x", "y"), :repeated("x", "y")]
  expect always_colliding(xy, key => mix_int(key[0] + key[1]))
    == [:swapped("x", "y"), :same_sum("x", "y")]
  expect always_colliding(xy, key => mix_int(key[0] - key[1]))
    == [:repeated("x", "y"), :same_difference("x", "y")]
  expect always_colliding(xy, key => mix_int(key[0] * key[1]))
    == [:swapped("x", "y"), :negated("x", "y")]
}

test "the two fields that can be swapped are picked out, though their widths differ" {
  fields = [Field.unsigned("from", 8), Field.signed("time", 64), Field.signed("to", 32)]
  expect always_colliding(fields, key => sound([min(key[0], key[2]), key[1], max(key[0], key[2])]))
    == [:swapped("from", "to")]
}

test "a field that's only capped isn't said to always collide" {
  expect always_colliding([Field.unsigned("age", 60)], key => mix_int(min(key[0], 1000))).is_empty()
}

test "swapping the ends of an undirected edge isn't a collision" {
  report = keyspread.examine(xy, values => values.sorted(), edge => sound(edge), few_keys)
  expect report.patterns.first_where(one => one.pattern == :swapped("x", "y"))?.pairs == 0
  expect report.patterns.all(one => one.example is none and not one.always_collides())
}

test "a flag that's added to an id, or taken from it, always collides" {
  fields = [Field.unsigned("id", 32), Field.unsigned("flag", 1)]
  (sign, pattern) =
    each((1, Pattern.same_sum("id", "flag")), (-1, Pattern.same_difference("id", "flag")))
  report =
    report_on(fields, key => mix_int(key[0] + sign * key[1]) >> 48, Options { hash_bits: 16 })
  expect report.grade() == :poor and report.findings[0].flaw == :always_collides(pattern)
}

test "a sum doesn't always collide if it's only the low byte's" {
  fields = [Field.unsigned("id", 32), Field.unsigned("kind", 8)]
  expect always_colliding(fields, key => sound([key[0] / 256, key[0] % 256 + key[1]]))
    == [:swapped("id", "kind")]
}
